fn houses() -> Places { Places([2, 0, 1], [(0, 2)]) }

test "each agent is in the place that was given for it" {
  population = Population<Text>(houses(), ["ann", "bo"], [2, 0])
  expect population.homes == [2, 0] and population.occupants == [[1], [], [0]]
  expect population.has_vacancy(0) and not population.has_vacancy(1)
  expect not population.has_vacancy(2)
}

test "a bad placement is refused" {
  expect Population<Int>(houses(), [7, 8], [0]) fails :not_one_home_each(agents: 2, homes: 1)
  expect Population<Int>(houses(), [7, 8], [0, 3]) fails :no_such_place(agent: 1, place: 3)
  expect Population<Int>(houses(), [7], [-1]) fails :no_such_place(agent: 0, place: -1)
  expect Population<Int>(houses(), [7], [1]) fails :over_capacity(1)
  expect Population<Int>(houses(), [7, 8, 9], [0, 0, 0]) fails :over_capacity(0)
  expect Population<Int>.scattered(houses(), [1, 2, 3, 4], 1) fails :too_few_seats(
    agents: 4,
    seats: 3,
  )
}

test "scattering can fill every seat" (capacities: List<u8>, seed: Int) {
  places = Places(capacities.map(capacity => Int(capacity) % 4), [])
  population = Population.scattered(places, List.filled(places.seat_count, 0), seed)
  expect population.occupants.map(listed => listed.size) == places.capacities
}

test "a huge capacity costs nothing" {
  expect Population<Int>.scattered(Places([0, 1 << 55], []), [7, 8], 1).homes == [1, 1]
}

test "scattering makes every choice of seats equally likely" {
  var counts = Map<List<PlaceId>, Int>()
  for seed in 0..3000 {
    counts.increment(Population<Int>.scattered(houses(), [7, 8], seed).homes)
  }

  // Two agents can take three seats in six ways, and each placement is two of those. The standard
  // deviation of a count is 26.
  expect counts.size == 3
  expect counts.all((_, count) => 900 < count < 1100)
}

fn street() -> Population<Text> {
  places = Places([2, 3, 1, 1], [(0, 1), (1, 2), (2, 3)])
  Population<Text>(places, ["ann", "bo", "cy", "di", "ed"], [1, 0, 1, 0, 2])
}

test "an agent's neighbors are its housemates, and then those next door" {
  expect street().neighbors(0) == [2, 1, 3, 4]
  expect street().neighbors(4) == [0, 2]
}

test "a move needs a vacancy, and a trade needs a partner who lives there" {
  expect street().is_possible(Change { agent: 0, to: 3 })
  expect street().is_possible(Change { agent: 0, to: 2, partner: 4 })
  expect not street().is_possible(Change { agent: 0, to: 2 })
  expect not street().is_possible(Change { agent: 0, to: 1 })
  expect not street().is_possible(Change { agent: 0, to: 1, partner: 2 })
  expect not street().is_possible(Change { agent: 0, to: 3, partner: 4 })
}

test "a mover gets the neighbors that it expected" {
  change = Change { agent: each(0..5), to: each(0..4), partner: each(none, 0, 1, 2, 3, 4) }
  var population = street()
  if not population.is_possible(change) { return }

  expected = population.view_after(change)
  population.apply(change)
  expect population.homes[change.agent] == change.to
  expect population.view(change.agent) == expected
}

test "an error says which agent or place is at fault" {
  expect "{PlacementError.no_such_place(1, 9)}" == "agent 1 is in place 9, which doesn't exist"
  expect "{PlacementError.too_few_seats(4, 3)}" == "there are 4 agents, but only 3 seats"
}

test "a placement with several faults is refused for its count of homes first" {
  expect refusal([1, 1]) == "place 1 has more agents than its capacity"
  expect refusal([0, 1, 9]) == "there are 2 agents, but 3 homes"
}

fn refusal(homes: [Int]) -> Text? {
  _ = Population<Int>(Places([1, 1], []), [7, 8], homes) catch e { return "{e}" }
  none
}
