// Changing a place's capacity during a run, in cases that can be worked out by hand.

import neighbors {
  Baseline, CapacityChange, CapacityError, Chain, Change, Choice, Places, Population, Reach, Rules,
  Simulation,
}
import /samples/by_place { Agent, alone, line, rules, stops }
import /samples/chases { chasing }

test "a settled run carries on once an empty lot is built on" (seed: Int, choice: Choice) {
  var simulation = Simulation(alone(line([1, 0, 1]), [0.0, 5.0, 0.0]), rules(5.0), seed, choice)
  expect simulation.run(10) == :settled and simulation.moves.is_empty()

  simulation.set_capacity(1, 1)
  expect simulation.population().places.seat_count == 3 and not simulation.is_settled()
  expect rules(5.0).permits(simulation.population(), Change { agent: 0, to: 1 })
  expect simulation.run(10) == :settled and stops(simulation) == [1]
  expect simulation.capacity_changes
    == [CapacityChange { place: 1, old_capacity: 0, new_capacity: 1, moves_before: 0 }]
}

test "nobody moves to a closed place, though it's as far as ever" (seed: Int, choice: Choice) {
  var simulation = Simulation(alone(line([1, 1, 1]), [0.0, 5.0, 9.0]), rules(5.0), seed, choice)
  simulation.set_capacity(2, 0)
  expect not rules(5.0).permits(simulation.population(), Change { agent: 0, to: 2 })
  expect simulation.run(10) == :settled and stops(simulation) == [1]
  expect simulation.population().places.distance(0, 2) == 2
}

test "an agent is held back just while a place beyond its reach is open" (
  seed: Int,
  choice: Choice,
) {
  start = alone(line([1, 1, 1, 0]), [0.0, 0.0, 0.0, 9.0], :links(2))
  var simulation = Simulation(start, rules(9.0), seed, choice)
  expect simulation.run(10) == :settled and simulation.held_back().is_empty()

  simulation.set_capacity(3, 1)
  expect simulation.is_settled() and simulation.held_back() == [0]

  simulation.set_capacity(3, 0)
  expect simulation.is_settled() and simulation.held_back().is_empty()
  expect simulation.capacity_changes == [
    CapacityChange { place: 3, old_capacity: 0, new_capacity: 1, moves_before: 0 },
    CapacityChange { place: 3, old_capacity: 1, new_capacity: 0, moves_before: 0 },
  ]
}

// The agent who wants no company won't go far.
fn chase_reach(agent: Int) -> Reach {
  if agent == 0 { :unlimited } else { :links(1) }
}

test "a chain carries across a change of capacity" (seed: Int, choice: Choice) {
  start = Population<Int>(line([1, 0, 1, 1, 0]), [0, 1], [0, 3])
  var simulation = Simulation(start, Rules { ..chasing(), reach: chase_reach }, seed, choice)
  expect simulation.run(10) == :settled and stops(simulation) == [2]
  expect simulation.moves[0].unsettled == [1]

  simulation.set_capacity(4, 1)
  expect simulation.run(10) == :settled and stops(simulation) == [2, 4, 3]
  expect simulation.moves.map(move => move.mover.agent) == [0, 1, 0]
  expect simulation.moves.map(move => move.prompted_by()) == [none, 0, 1]
  expect simulation.chains() == [Chain { moves: [0, 1, 2], depth: 2 }]
  expect simulation.capacity_changes
    == [CapacityChange { place: 4, old_capacity: 0, new_capacity: 1, moves_before: 1 }]
}

fn three_in_a_hall(seed: Int, choice: Choice) -> Simulation<Agent> {
  agents = List.filled(3, Agent { scores: [0.0, 1.0] })
  Simulation(Population(Places([4, 1], []), agents, [0, 0, 0]), rules(1.0), seed, choice)
}

test "one more seat takes just one more agent" (seed: Int, choice: Choice) {
  var simulation = three_in_a_hall(seed, choice)
  expect simulation.run(10) == :settled and stops(simulation) == [1]

  simulation.set_capacity(0, 3)
  simulation.set_capacity(1, 2)
  expect simulation.population().places.seat_count == 5
  expect simulation.run(10) == :settled and stops(simulation) == [1, 1]
}

test "a place can shrink to fit those who live there, and no further" {
  var simulation = three_in_a_hall(1, :random)
  capacity = each(0, 2)
  expect simulation.set_capacity(0, capacity) fails :too_many_occupants(0, capacity, 3)
  expect simulation.population().places.capacities == [4, 1]

  simulation.set_capacity(0, 3)
  expect not simulation.population().has_vacancy(0)

  _ = simulation.step()
  simulation.set_capacity(0, 2)
  expect simulation.population().places.capacities == [2, 1]
}

test "refusals, and a capacity that's the same, leave a run as it was" (seed: Int, choice: Choice) {
  var plain = Simulation(alone(line([1, 1, 1]), [0.0, 5.0, 5.0]), rules(5.0), seed, choice)
  var tried = copy plain
  negative = each(-1, Int.min_value())
  expect tried.set_capacity(1, negative) fails :negative_capacity(1, negative)
  expect tried.set_capacity(3, 1) fails :no_such_place(3)
  expect tried.set_capacity(-1, 1) fails :no_such_place(-1)
  expect tried.set_capacity(0, 0) fails :too_many_occupants(0, 0, 1)
  huge = each((1 << 56) - 1, Int.max_value())
  expect tried.set_capacity(1, huge) fails :too_many_seats(1, huge)
  tried.set_capacity(1, 1)

  expect tried.capacity_changes.is_empty()
  expect tried.population().places == plain.population().places
  expect tried.run(10) == plain.run(10) and tried.moves == plain.moves
}

test "the seats may add up to the limit, and a place's old ones don't count toward it" {
  var simulation = Simulation(alone(line([1, 1, 1]), [0.0, 0.0, 0.0]), rules(0.0), 1)
  simulation.set_capacity(1, (1 << 56) - 3)
  simulation.set_capacity(1, (1 << 56) - 2)
  expect simulation.population().places.seat_count == 1 << 56
  expect simulation.set_capacity(2, 2) fails :too_many_seats(2, 2)
}

test "a refusal says why" {
  expect "{CapacityError.no_such_place(9)}" == "place 9 doesn't exist"
  expect "{CapacityError.negative_capacity(3, -1)}"
    == "place 3 can't have a negative capacity, such as -1"
  expect "{CapacityError.too_many_occupants(3, 1, 2)}"
    == "place 3 can't have a capacity of 1 while it holds 2"
  expect "{CapacityError.too_many_seats(3, 5)}"
    == "a capacity of 5 for place 3 would give the map over 2^56 seats"
}

test "a negative capacity for a place that doesn't exist is refused for the place" {
  var simulation = Simulation(Population<Int>(Places([1, 1], []), [0, 1], [0, 1]), chasing(), 1)
  var refusal = ""
  simulation.set_capacity(9, -1) catch e { refusal = "{e}" }
  expect refusal == "place 9 doesn't exist"
}

fn share_in_place_1(population: Population<Agent>) -> F64 {
  Baseline { shuffles: 3000 }.compare(population, shuffled => F64(shuffled.homes[0])).expected()
}

test "a baseline goes by the new capacities" {
  var simulation = Simulation(alone(Places([1, 1], []), [0.0, 0.0]), rules(0.0), 1)
  simulation.set_capacity(1, 3)

  // The standard deviation of the share is 0.008.
  expect (share_in_place_1(simulation.population()) - 0.75).abs() < 0.03

  simulation.set_capacity(1, 0)
  expect share_in_place_1(simulation.population()) == 0.0
}

test "a change of capacity reaches neither the start, nor an earlier copy, nor another run" {
  start = alone(line([1, 0, 1]), [0.0, 5.0, 0.0])
  var simulation = Simulation(start, rules(5.0), 1), other = Simulation(start, rules(5.0), 1)
  simulation.set_capacity(1, 1)
  earlier = copy simulation.population()
  simulation.set_capacity(1, 2)

  expect simulation.population().places.capacities == [1, 2, 1]
  expect earlier.places.capacities == [1, 1, 1] and start.places.capacities == [1, 0, 1]
  expect other.run(10) == :settled and other.moves.is_empty()
}

test "a copy of a run has its own capacities, moves and chains" (seed: Int, choice: Choice) {
  start = Population<Int>(Places([2, 2], []), [0, 1], [0, 1])
  var original = Simulation(start, chasing(), seed, choice)
  expect original.run(3) == :out_of_moves and original.population().homes == [0, 0]

  var closed = copy original
  closed.set_capacity(1, 0)
  expect closed.run(2) == :settled and closed.moves.size == 3
  expect closed.chain_from(1) == Chain { moves: [1, 2], depth: 1 }

  expect original.run(2) == :out_of_moves and original.capacity_changes.is_empty()
  expect original.chain_from(1) == Chain { moves: [1, 2, 3, 4], depth: 3 }
}
