// Generated runs have to agree with the model.

import neighbors { Choice, Move, Simulation }
import random
import ./model { Few, Model }
import ./replay { replay, resize }
import ./worlds { population_of, random_model, roomy_model, rules_of, with_reaches }

test "every step agrees with the model" (
  seed: Int,
  content_at: Few,
  allows_moves: Bool,
  allows_trades: Bool,
) {
  _ = replay(random_model(seed, content_at, allows_moves, allows_trades), seed)
}

test "every step agrees with the model when reaches differ, however agents choose" (
  choice: Choice,
  seed: Int,
  content_at: Few,
  allows_moves: Bool,
  allows_trades: Bool,
) {
  model = with_reaches(random_model(seed, content_at, allows_moves, allows_trades))
  _ = replay(Model { ..model, choice }, seed)
}

test "every step agrees with the model on a roomy map" (
  seed: Int,
  choice: Choice,
  has_reaches: Bool,
) {
  // At 2, the places that are enough can differ in score. At 3, fewer are enough.
  model = Model { ..roomy_model(seed, each(2, 3)), choice }
  _ = replay(if has_reaches { with_reaches(model) } else { model }, seed)
}

test "every step agrees with the model while capacities change" (
  seed: Int,
  choice: Choice,
  content_at: Few,
  is_roomy: Bool,
  has_reaches: Bool,
) {
  world = if is_roomy {
    roomy_model(seed, content_at)
  } else {
    random_model(seed, content_at, true, true)
  }

  model = Model { ..world, choice, is_resized: true }
  _ = replay(if has_reaches { with_reaches(model) } else { model }, seed)
}

// One thing that a user may do with a run, between changes of capacity.
type Call = run(Few) | long_run | step | is_settled | held_back

fn Call.make(self, edit simulation: Simulation<Int>) {
  match self {
    :run(max_moves) => _ = simulation.run(max_moves)
    :long_run => _ = simulation.run(30)
    :step => _ = simulation.step()
    :is_settled => _ = simulation.is_settled()
    :held_back => _ = simulation.held_back()
  }
}

test "a run can be repeated from its listed changes of capacity, whatever calls made it" (
  seed: Int,
  choice: Choice,
  is_roomy: Bool,
  has_reaches: Bool,
  calls: [Call; 16],
) {
  world = if is_roomy { roomy_model(seed, 3) } else { random_model(seed, 3, true, true) }
  var model = if has_reaches { with_reaches(world) } else { world }, rng = random.stream(seed, 2)
  var first = Simulation(population_of(model), rules_of(model), seed, choice), again = copy first
  for call in calls {
    call.make(edit first)
    model.homes = first.population().homes.map(home => Int(home))
    resize(edit first, edit model, edit rng)
  }

  for id, move in first.moves {
    for change in first.capacity_changes.filter(change => change.moves_before == id) {
      again.set_capacity(change.place, change.new_capacity)
    }

    expect again.step() == move
  }
}

test "every option that ties in the model is taken for some seed" (
  seed: Int,
  choice: Choice,
  is_roomy: Bool,
) {
  world = if is_roomy { roomy_model(seed, 3) } else { random_model(seed, 3, true, true) }
  model = Model { ..with_reaches(world), choice }
  (start, rules) = (population_of(model), rules_of(model))
  var untaken = Set.of(start.agents.flat_map(agent => model.favorites(agent)))

  // No option has less than one chance in 500.
  for attempt in 0..20_000 {
    if untaken.is_empty() { break }
    var simulation = Simulation(start, rules, attempt, choice)
    untaken.swap_remove((try simulation.step()).change())
  }

  expect untaken.is_empty()
}

test "the model's worlds have plenty of moves, trades and chains" {
  var moves = List<Move>()
  for seed in 0..300 {
    moves.extend(replay(random_model(seed, 2, true, true), seed))
  }

  expect moves.count(move => move.partner is none) > 100
  expect moves.count(move => move.partner is not none) > 100
  expect moves.count(move => not move.unsettled.is_empty()) > 100
  expect moves.count(move => move.prompted_by() is not none) > 100
}

test "with reaches, the model's worlds still have moves and trades, and hold many back" {
  var moves = List<Move>(), held_back = 0
  for seed in 0..300 {
    model = with_reaches(random_model(seed, 2, true, true))
    moves.extend(replay(model, seed))
    held_back += Simulation(population_of(model), rules_of(model), seed).held_back().size
  }

  expect moves.count(move => move.partner is none) > 100
  expect moves.count(move => move.partner is not none) > 30
  expect held_back > 100
}

test "changes of capacity get many of the model's worlds moving that began settled" {
  var woken = 0
  for seed in 0..300 {
    model = random_model(seed, 2, true, true)
    if not Simulation(population_of(model), rules_of(model), seed).is_settled() { continue }
    if not replay(Model { ..model, is_resized: true }, seed).is_empty() { woken += 1 }
  }

  expect woken > 20
}
