// However a run is brought to rest, the same things have to happen after a change of capacity.

import neighbors { Choice, Places, Population, Simulation }
import /samples/boards { two_groups, wanting_alike }
import /samples/by_place { Agent, rules }
import /samples/ways { Way }

// Two agents start in place 0, and are content only in place 2.
fn two_climbers(capacities: [Int], seed: Int, choice: Choice) -> Simulation<Agent> {
  agents = List.filled(2, Agent { scores: [0.0, 1.0, 2.0] })
  Simulation(Population(Places(capacities, []), agents, [0, 0]), rules(2.0), seed, choice)
}

test "a new seat goes to the agent who had a turn left after the last move" (seed: Int) {
  way = each(Way.all)
  var simulation = two_climbers([2, 1, 0], seed, each(Choice.all))
  way.settle(edit simulation)
  expect simulation.moves.size == 1 and simulation.moves[0].mover.to == 1

  simulation.set_capacity(2, 1)
  way.settle(edit simulation)
  expect simulation.is_settled() and simulation.moves.size == 2
  expect simulation.population().homes[1 - simulation.moves[0].mover.agent] == 2
}

test "a run that makes no move doesn't change who gets a new seat, and either agent may" {
  var won_by_first = 0
  for seed in 0..1000 {
    var plain = two_climbers([2, 0, 0], seed, :random), asked = copy plain
    for (place, capacity) in [(0, 3), (2, 1)] {
      expect asked.run(100) == :settled and asked.moves.is_empty()
      asked.set_capacity(place, capacity)
      plain.set_capacity(place, capacity)
    }

    expect plain.run(100) == :settled and asked.run(100) == :settled
    expect plain.moves.size == 1 and asked.moves == plain.moves
    if plain.population().homes[0] == 2 { won_by_first += 1 }
  }

  // The standard deviation of the count is 16.
  expect 440 < won_by_first < 560
}

// Settles a board, gives every tenth place a second seat, and settles it again.
fn lesson(seed: Int, way: Way) -> Simulation<Int> {
  start = two_groups(Places.grid(20, 20), 360, seed)
  var simulation = Simulation(start, wanting_alike(0.75), seed)
  way.settle(edit simulation)
  for place in 0..400 by 10 { simulation.set_capacity(place, 2) }
  way.settle(edit simulation)
  simulation
}

test "a board that's given more seats ends the same, however it's settled" {
  set_time_limit(120s)
  seed = each(0..200)
  watched = lesson(seed, :by_short_runs)
  expect watched.is_settled()
  for way in Way.all.filter(way => way != :by_short_runs) {
    other = lesson(seed, way)
    expect other.moves == watched.moves and other.population().homes == watched.population().homes
  }
}
