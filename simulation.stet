// Lets the discontented take turns, and records what they do.

import ./held_back { HeldBackSearch }
import ./history { CapacityChange, Chain, Move, MoveId }
import ./past { Past }
import ./places { is_rising }
import ./population { AgentId, CapacityError, Population }
import ./recording { Causes, make_move }
import ./rounds { Rounds }
import ./rules { Rules, Score }
import ./town { Choice, Town }

pub type Outcome = settled | out_of_moves

pub type Simulation<Agent: Owned> {
  town: Town<Agent>,
  rounds: Rounds,
  pub readonly moves: List<Move>,
  pub readonly capacity_changes: List<CapacityChange>,
  causes: Causes,
  past: ProofOnly<Past<Agent>>,
}
  // The record tells what happened.
  claim @past.leads_up_to(@town) and @past.bears_out_moves(@moves, @town)
  claim @past.bears_out_capacities(@capacity_changes, @town)
  // It also tells what led to what.
  claim @past.bears_out_blame(@moves, @town.rules)
  claim @past.bears_out_causes(@causes.unsettled_by, @moves, @town)
  claim history.lists_promptings(@causes.prompted, @moves)
  // Nothing changes the rules or rewrites the record.
  claim every method {
    identical(@town.rules, old @town.rules)
      and (old @moves).is_prefix_of(@moves)
      and (old @past).is_prefix_of(@past)
  }
  claim every method except [set_capacity] { @capacity_changes == old @capacity_changes }
  // A call that adds nothing to the record leaves the run as it was.
  claim every pub method {
    if @moves.size == old @moves.size and @capacity_changes.size == old @capacity_changes.size {
      @town.is_same_town(old @town)
        and identical(@rounds, old @rounds)
        and identical(@causes, old @causes)
    }
  }

pub fn Simulation.new(
  take population: Population<Agent>,
  take rules: Rules<Agent>,
  seed: Int,
  choice: Choice = :random,
) -> Simulation<Agent> {
  claim identical(result.population(), old population) and identical(result.town.rules, old rules)
  claim result.moves.is_empty() and result.capacity_changes.is_empty()

  causes = Causes(population.homes.size)
  town = Town(population, rules, choice)
  spec start = town.population
  Simulation {
    town,
    rounds: Rounds(seed),
    moves: [],
    capacity_changes: [],
    causes,
    past: proof_only(Past { states: [start], befores: [] }),
  }
}

// Who lives where now.
pub fn Simulation.population(self) -> read Population<Agent> { @town.population }

// Each agent's score now.
pub fn Simulation.scores(self) -> [Score] {
  claim result.size == @population().homes.size
  claim every agent, score in result {
    identical(some(score), @town.rules.actual_score(@population(), agent))
  }

  @town.scores
}

// The agents who are discontented now, in rising order. A settled population may still have some.
pub fn Simulation.discontented(self) -> List<AgentId> {
  claim is_rising(result)
  claim every agent: AgentId {
    result.has(agent)
      == (agent < @population().homes.size and not @town.rules.is_content(@population(), agent))
  }

  @town.discontented.keys().sorted()
}

// The agents who have no permitted move or trade, but would have one if everybody's reach were
// unlimited. They're in rising order.
pub fn Simulation.held_back(self) -> List<AgentId> {
  claim is_rising(result)
  claim every agent: AgentId {
    result.has(agent) == @town.rules.holds_back(@population(), agent)
  }

  var search = HeldBackSearch(@town, @rounds.rng)
  @discontented().filter(agent => search.is_held_back(agent))
}

// Whether no permitted move or trade remains.
pub fn Simulation.is_settled(self) -> Bool {
  claim result == @town.rules.permits_nothing(@population())

  @town.is_settled(@rounds.waiting, @rounds.rng)
}

// Makes moves until the population is settled, or this call has made `max_moves`. There has to be a
// limit, since agents can chase each other forever. Another call carries on from where it stopped.
pub fn Simulation.run(edit self, max_moves: Size) -> Outcome {
  claim (result == :settled) == @town.rules.permits_nothing(@population())
  claim @moves.size <= old @moves.size + max_moves
  claim result == :settled or @moves.size == old @moves.size + max_moves
  claim @population().homes
    == history.replayed(old @town.population.homes, @moves[old @moves.size..])

  for _ in 0..max_moves {
    if @step() is none { return :settled }
  }

  if @is_settled() { :settled } else { :out_of_moves }
}

// Makes one move or trade and returns it, or returns none if the population is settled.
pub fn Simulation.step(edit self) -> Move? {
  spec rules = old @town.rules
  spec before = old @town.population
  claim (result is none) == rules.permits_nothing(before)
  claim if result is some(move) {
    rules.is_permitted(before, move.change())
      and before.leads_to(move.change(), @population())
      and identical(@moves, old @moves + [move])
  } else {
    identical(@population(), before) and identical(@moves, old @moves)
  }

  // Whatever the rules expected, nobody ends up somewhere else without really being better off.
  claim every agent, home in @population().homes {
    if home != before.homes[agent] {
      rules.actual_score(before, agent) is some(then)
        and rules.actual_score(@population(), agent) is some(now)
        and then < rules.content_at
        and now > then
    }
  }

  // And nobody ends up farther away than it can reach.
  claim every agent, home in @population().homes {
    if home != before.homes[agent] { rules.can_go(before, agent, before.homes[agent], home) }
  }

  change = try @rounds.next_pick(edit @town)
  move = make_move(edit @town, change, @causes.unsettled_by)
  @causes.add(@moves, move)
  proof @past.keeps_causes_true(
    @moves,
    move,
    old @town,
    @town,
    old @causes.unsettled_by,
    @causes.unsettled_by,
  )
  @moves.push(move)
  @past = proof_only(@past.with_move(before, @town.population))
  move
}

// Gives a place a new capacity, which counts at once. That isn't a move, so the round goes on. It's
// refused if those who live there wouldn't fit, and a refusal changes nothing.
pub fn Simulation.set_capacity(edit self, place: Int, capacity: Int) fails CapacityError {
  spec before = old @town.population
  claim succeeds == before.can_have_capacity(place, capacity)
  claim if fails or capacity == before.places.capacities[place] {
    identical(self, old self)
  } else {
    @population().places.capacities == before.places.capacities.with_item_at(place, capacity)
      and @capacity_changes
        == old @capacity_changes + [
          CapacityChange {
            place,
            old_capacity: before.places.capacities[place],
            new_capacity: capacity,
            moves_before: @moves.size,
          },
        ]
  }

  // Nobody is turned out or unsettled, and nobody gains or loses a turn.
  claim before.differs_only_in_capacities(@population()) and identical(@scores(), old @town.scores)
  claim identical(@moves, old @moves) and identical(@causes, old @causes)
  claim identical(@rounds, old @rounds)

  @town.population.check_capacity(place, capacity)
  old_capacity = @town.population.places.capacities[place]
  if capacity == old_capacity { return }

  @town.set_capacity(place, capacity)
  entry = CapacityChange { place, old_capacity, new_capacity: capacity, moves_before: @moves.size }
  @capacity_changes.push(entry)
}

// Returns the chain that a move began. It takes time in keeping with that chain's size.
pub fn Simulation.chain_from(self, move: MoveId) -> Chain {
  require move < @moves.size
  claim history.is_chain_from(result, @moves, move)

  history.chain_from(@moves, @causes.prompted, move)
}

// Returns a chain for each move that no other prompted. Every move is in exactly one of them.
pub fn Simulation.chains(self) -> List<Chain> {
  claim history.are_all_chains(result, @moves)

  history.all_chains(@moves)
}
