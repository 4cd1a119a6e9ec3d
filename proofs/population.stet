// Lemmas about random seats, and about what a move or trade does to each agent's neighbors.

part of population

// Seats are numbered from 0, place by place.
spec fn is_seat_of(capacities: [Size], place: Int, seat: Int) -> Bool {
  0 <= place < capacities.size and capacities[..place].sum() <= seat < capacities[..place + 1].sum()
}

proof fn own_seats_fit(capacities: [Size], seats: [Int], homes: [Int], place: Int) {
  require 0 <= place < capacities.size and seats.size == homes.size
  require seats.all_distinct(seat => seat)
  require every at, home in homes { is_seat_of(capacities, home, seats[at]) }
  claim homes.count_of(place) <= capacities[place]

  first = capacities[..place].sum()
  residents = range_list(0, homes.size).filter(at => homes[at] == place)
  pigeonhole_in_range(residents, at => seats.get(at) else 0, first, first + capacities[place])
}

proof fn same_members(a: [AgentId], b: [AgentId]) {
  require is_rising(a) and is_rising(b)
  require (every agent in a { b.has(agent) }) and every agent in b { a.has(agent) }
  claim a == b
}

// This holds for a trade's partner too, since the reversed trade leads to the same population.
proof fn mover_gets_expected<Agent: Owned>(
  before: Population<Agent>,
  change: Change,
  after: Population<Agent>,
) {
  require before.is_possible(change) and before.leads_to(change, after)
  claim after.sight(change.agent) == before.expected_sight(change)

  Change { agent, to, partner } = change
  linked = before.places.links[to]
  same_members(
    all_but(after.occupants[to], agent),
    all_but(before.occupants[to], partner else agent),
  )
  prove every place in linked {
    all_but(after.occupants[place], agent) == before.expected_at(change, place)
  } by {
    same_members(all_but(after.occupants[place], agent), before.expected_at(change, place))
  }

  flat_map_same(
    linked,
    place => all_but(after.occupants[place], agent),
    linked,
    place => before.expected_at(change, place),
  )
}

proof fn far_agent_keeps_neighbors<Agent: Owned>(
  before: Population<Agent>,
  change: Change,
  after: Population<Agent>,
  agent: AgentId,
) {
  require before.is_possible(change) and before.leads_to(change, after)
  require agent < after.homes.size
  require not after.is_near(after.homes[agent], before.homes[change.agent])
  require not after.is_near(after.homes[agent], change.to)
  claim after.sight(agent) == before.sight(agent)

  home = after.homes[agent]
  far_place_keeps_occupants(before, change, after, home)
}

proof fn far_place_keeps_occupants<Agent: Owned>(
  before: Population<Agent>,
  made: Change,
  after: Population<Agent>,
  place: PlaceId,
) {
  require before.is_possible(made) and before.leads_to(made, after)
  require place < before.occupants.size and not before.is_in_sight(made, place)
  claim after.occupants[place] == before.occupants[place]
  claim every linked in before.places.links[place] {
    after.occupants[linked] == before.occupants[linked]
  }

  same_members(after.occupants[place], before.occupants[place])
  prove every linked in before.places.links[place] {
    after.occupants[linked] == before.occupants[linked]
  } by {
    same_members(after.occupants[linked], before.occupants[linked])
  }
}

internal proof fn far_change_looks_the_same<Agent: Owned>(
  before: Population<Agent>,
  made: Change,
  after: Population<Agent>,
  other: Change,
) {
  require before.is_possible(made) and before.leads_to(made, after) and after.is_possible(other)
  require not before.is_in_sight(made, after.homes[other.agent])
    and not before.is_in_sight(made, other.to)
  claim before.is_possible(other) and before.homes[other.agent] == after.homes[other.agent]
  claim before.sight(other.agent) == after.sight(other.agent)
  claim before.expected_sight(other) == after.expected_sight(other)

  far_agent_keeps_neighbors(before, made, after, other.agent)
  far_place_keeps_occupants(before, made, after, other.to)
  linked = before.places.links[other.to]
  flat_map_same(
    linked,
    place => before.expected_at(other, place),
    linked,
    place => after.expected_at(other, place),
  )
}

internal proof fn capacities_are_unseen<Agent: Owned>(
  before: Population<Agent>,
  after: Population<Agent>,
  agent: AgentId,
) {
  require before.differs_only_in_capacities(after) and agent < before.homes.size
  claim after.sight(agent) == before.sight(agent)
}

internal proof fn capacities_are_unforeseen<Agent: Owned>(
  before: Population<Agent>,
  after: Population<Agent>,
  change: Change,
) {
  require before.differs_only_in_capacities(after)
  require before.is_possible(change) and after.is_possible(change)
  claim after.expected_sight(change) == before.expected_sight(change)
}
