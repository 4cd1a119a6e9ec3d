// Runs the package beside the model, and compares them at each step.

import neighbors { CapacityError, Move, Places, Relocation, Simulation }
import random { Rng }
import ./model { Model, promptings_between }
import ./worlds { population_of, rules_of }

// Takes a few steps in both the package and the model, and returns the moves.
pub fn replay(take world: Model, seed: Int) -> List<Move> {
  var model = world, states = List<Model>(), rng = random.stream(seed, 2)
  agents = List.filled_by(model.homes.size, agent => agent)
  rules = rules_of(model)
  start = population_of(model)
  var simulation = Simulation(start, rules, seed, model.choice)
  for change in model.all_changes() { expect rules.permits(start, change) == model.permits(change) }

  for _ in 0..12 {
    if model.is_resized { resize(edit simulation, edit model, edit rng) }

    expect simulation.population().homes == model.homes
    expect simulation.scores() == agents.map(agent => model.score(agent))
    expect simulation.discontented() == agents.filter(agent => not model.is_content(agent))
    expect simulation.held_back() == agents.filter(agent => model.is_held_back(agent))
    is_settled = not model.all_changes().any(change => model.permits(change))
    expect simulation.is_settled() == is_settled

    step = simulation.step()
    expect (step is none) == is_settled
    if is_settled and model.is_resized { continue }
    move = step else break
    expect model.permits(move.change())
    expect model.favorites(move.mover.agent).has(move.change())
    after = model.after(move.change())
    states.push(model)
    expect_recorded(move.mover, states, after)
    if move.partner is some(partner) { expect_recorded(partner, states, after) }
    expect move.unsettled
      == agents.filter(agent => model.is_content(agent) and not after.is_content(agent))
    model = after
  }

  expect_chains(simulation)
  simulation.moves
}

// Sets a few capacities in both the package and the model. Some of them can't be set.
pub fn resize(edit simulation: Simulation<Int>, edit model: Model, edit rng: Rng) {
  for _ in 0..rng.below(4) {
    (place, capacity) = (rng.between(-1, model.capacities.size), rng.between(-1, 4))
    if model.set_capacity(place, capacity, simulation.moves.size) {
      simulation.set_capacity(place, capacity)
    } else {
      expect simulation.set_capacity(place, capacity) fails CapacityError(_)
    }

    expect simulation.population().places.value == Places(model.capacities, model.links)
    expect simulation.capacity_changes == model.capacity_changes
  }
}

// `states` has the model before each move so far, including this one.
fn expect_recorded(relocation: Relocation, states: [Model], after: Model) {
  agent = relocation.agent
  before = states[states.size - 1]
  expect relocation.unsettled_by == states.find_last_where(state => state.is_content(agent))
  expect relocation.from == before.homes[agent] and relocation.to == after.homes[agent]
  expect relocation.score_before == before.score(agent)
  expect relocation.score_after == after.score(agent)
}

fn expect_chains(simulation: Simulation<Int>) {
  moves = simulation.moves
  ids = List.filled_by(moves.size, id => id)
  for first in ids {
    chain = simulation.chain_from(first)
    expect chain.moves == ids.filter(id => promptings_between(moves, first, id) is not none)
    expect chain.depth == ids.filter_map(id => promptings_between(moves, first, id)).max()
  }

  unprompted = ids.filter(id => moves[id].prompted_by() is none)
  expect simulation.chains() == unprompted.map(id => simulation.chain_from(id))
}
