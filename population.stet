// Who lives where.

part capacities, changes, proofs/population

import random { Rng }
import ./places { PlaceId, Places, is_rising, max_seats }
import ./seeds

// Agents are numbered from 0, in the order that they were given.
pub type AgentId = Size

pub type PlacementError =
  | not_one_home_each(agents: Int, homes: Int)
  | no_such_place(agent: AgentId, place: Int)
  | over_capacity(PlaceId)
  | too_few_seats(agents: Int, seats: Int)

PlacementError is Shown {
  fn text(self) -> Text {
    match self {
      :not_one_home_each(agents, homes) => "there are {agents} agents, but {homes} homes"
      :no_such_place(agent, place) => "agent {agent} is in place {place}, which doesn't exist"
      :over_capacity(place) => "place {place} has more agents than its capacity"
      :too_few_seats(agents, seats) => "there are {agents} agents, but only {seats} seats"
    }
  }
}

// A copy shares the places and the agents with the original.
pub type Population<Agent: Owned> {
  pub readonly places: Frozen<Places>,
  pub readonly agents: Frozen<List<Agent>>,
  // The place of each agent.
  pub readonly homes: List<PlaceId>,
  // The agents in each place. They're in rising order, so that what a score sees depends only on
  // who is where, and not on who came first.
  pub readonly occupants: List<List<AgentId>>,
}
  claim @homes.size == @agents.size and @occupants.size == @places.capacities.size
  // Every agent is listed at its home, and nowhere else, and only once.
  claim every agent, home in @homes { home < @occupants.size and @occupants[home].has(agent) }
  claim every place, listed in @occupants {
    every agent in listed { agent < @homes.size and @homes[agent] == place }
  }
  claim every listed in @occupants { is_rising(listed) }
  // No place is over its capacity.
  claim every place, listed in @occupants { listed.size <= @places.capacities[place] }

spec fn Population.is_made_of(self, places: Places, agents: [Agent]) -> Bool {
  identical(@places.value, places) and identical(@agents.value, agents)
}

// Whether some homes all exist, and none is named more often than it has seats.
spec fn fits(places: Places, homes: [Int]) -> Bool {
  (every home in homes { 0 <= home < places.capacities.size })
    and every place, capacity in places.capacities { homes.count_of(place) <= capacity }
}

// Puts each agent in the place that `homes` gives for it.
pub fn Population.new(
  take places: Places,
  take agents: List<Agent>,
  homes: [Int],
) -> Population<Agent> fails PlacementError {
  claim succeeds == (homes.size == old agents.size and fits(old places, homes))
  claim if succeeds {
    result.is_made_of(old places, old agents) and result.homes == homes
  }

  housed(Frozen.of(places), Frozen.of(agents), homes)
}

// Puts the agents in seats at random, so a place with twice the capacity draws twice as many.
pub fn Population.scattered(
  take places: Places,
  take agents: List<Agent>,
  seed: Int,
) -> Population<Agent> fails PlacementError {
  claim succeeds == (old agents.size <= old places.seat_count)
  claim if succeeds { result.is_made_of(old places, old agents) }

  if agents.size > places.seat_count {
    fail :too_few_seats(agents: agents.size, seats: places.seat_count)
  }

  var rng = seeds.for_scattering(seed)
  homes = random_homes(places, agents.size, edit rng)
  Population(places, agents, homes)
}

// The seats that a shuffle may use. With `occupied`, each place keeps its present number of agents.
pub type Seats = all | occupied

// Returns the same agents in the same places, seated at random.
internal fn Population.shuffled(self, seats: Seats, edit rng: Rng) -> Population<Agent> {
  claim identical(result.places, @places) and identical(result.agents, @agents)

  homes = match seats {
    :all => random_homes(@places, @homes.size, edit rng)
    :occupied => rng.sample(@homes, @homes.size).map(home => Int(home))
  }

  housed(@places, @agents, homes) catch e { panic("a shuffle gives each agent its own seat: {e}") }
}

fn housed<Agent: Owned>(
  take places: Frozen<Places>,
  take agents: Frozen<List<Agent>>,
  homes: [Int],
) -> Population<Agent> fails PlacementError {
  claim succeeds == (homes.size == old agents.size and fits(old places, homes))
  claim if succeeds {
    result.is_made_of(old places, old agents) and result.homes == homes
  }

  if homes.size != agents.size {
    fail :not_one_home_each(agents: agents.size, homes: homes.size)
  }

  var checked = List<PlaceId>(), occupants = List.filled(places.count(), List<AgentId>())
  for agent, place in homes {
    invariant every each, listed in occupants { listed.size == homes[..agent].count_of(each) }

    if not 0 <= place < places.count() { fail :no_such_place(agent, place) }
    if occupants[place].size == places.capacities[place] { fail :over_capacity(place) }
    occupants[place].push(agent)
    checked.push(place)
  }

  Population { places, agents, homes: checked, occupants }
}

// Draws different seats at random, and returns their places.
fn random_homes(places: Places, count: Size, edit rng: Rng) -> List<Int> {
  require count <= places.seat_count
  claim result.size == count and fits(places, result)

  var seats_through = List<Int>(), total = 0
  for place, capacity in places.capacities {
    invariant seats_through.size == place and total == places.capacities[..place].sum()
    invariant every each, through in seats_through {
      through == places.capacities[..each + 1].sum()
    }

    total += capacity
    seats_through.push(total)
  }

  seats = random_seats(places.seat_count, count, edit rng)
  homes = seats.map(seat => seats_through.partition_point(through => through <= seat))
  prove every at, home in homes { is_seat_of(places.capacities, home, seats[at]) }
  prove every place, capacity in places.capacities { homes.count_of(place) <= capacity } by {
    own_seats_fit(places.capacities, seats, homes, place)
  }

  homes
}

// This is a Fisher-Yates shuffle that stores only the seats it has displaced, so a huge capacity
// costs no memory.
fn random_seats(seat_count: Size, count: Size, edit rng: Rng) -> List<Int> {
  proved require count <= seat_count
  claim result.size == count and result.all_distinct(seat => seat)
  claim every seat in result { 0 <= seat < seat_count }

  var displaced = Map<Int, Int>(), seats = List<Int>()
  for next in 0..count {
    invariant every i in next..seat_count {
      0 <= seat_at(displaced, i) < seat_count and not seats.has(seat_at(displaced, i))
    }

    invariant every j in next..seat_count {
      every i in next..j { seat_at(displaced, i) != seat_at(displaced, j) }
    }

    drawn = next + rng.below(seat_count - next)
    seats.push(seat_at(displaced, drawn))
    displaced[drawn] = seat_at(displaced, next)
  }

  seats
}

fn seat_at(displaced: Map<Int, Int>, position: Int) -> Int { displaced.get(position) else position }

pub fn Population.has_vacancy(self, place: PlaceId) -> Bool {
  require place < @places.count()

  @occupants[place].size < @places.capacities[place]
}

// Returns the others in an agent's place, and then those in each linked place in turn.
pub fn Population.neighbors(self, agent: AgentId) -> List<AgentId> {
  require agent < @homes.size
  claim result == @sight(agent).neighbors
  claim every other: AgentId {
    result.has(other)
      == (other != agent and other < @homes.size and @is_near(@homes[other], @homes[agent]))
  }

  @view(agent).neighbors
}

// What an agent sees from a place. Its housemates come first among its neighbors.
internal data View { place: PlaceId, housemate_count: Size, neighbors: List<AgentId> }

// A View as claims describe it, with no limit on its size.
internal spec data Sight { place: PlaceId, housemate_count: Int, neighbors: List<AgentId> }

internal spec fn View.sight(self) -> Sight {
  Sight { place: @place, housemate_count: @housemate_count, neighbors: @neighbors }
}

internal fn Population.view(self, agent: AgentId) -> View {
  proved require agent < @homes.size
  claim result.sight() == @sight(agent)

  home = @homes[agent]
  linked = @places.links[home]
  var neighbors = List<AgentId>()
  neighbors.reserve(@occupants[home].size + linked.size)
  add_all_but(edit neighbors, @occupants[home], agent)
  housemate_count = neighbors.size
  for place in linked { add_all_but(edit neighbors, @occupants[place], agent) }
  View { place: home, housemate_count, neighbors }
}

internal spec fn Population.sight(self, agent: AgentId) -> Sight {
  require agent < @homes.size

  // The housemates are just the others in the same place, and the rest are those in linked places.
  claim 0 <= result.housemate_count <= result.neighbors.size
  claim every other: AgentId {
    result.neighbors[..result.housemate_count].has(other)
      == (other != agent and @homes.get(other) == @homes[agent])
  }

  claim every other: AgentId {
    result.neighbors[result.housemate_count..].has(other)
      == (@homes.get(other) is some(home) and @places.links[@homes[agent]].has(home))
  }

  home = @homes[agent]
  housemates = all_but(@occupants[home], agent)
  next_door = @places.links[home].flat_map(place => all_but(@occupants[place], agent))
  Sight { place: home, housemate_count: housemates.size, neighbors: housemates + next_door }
}

spec fn all_but(agents: [AgentId], left_out: AgentId) -> List<AgentId> {
  claim if is_rising(agents) { is_rising(result) }

  agents.filter(agent => agent != left_out)
}

fn add_all_but(edit found: List<AgentId>, agents: [AgentId], left_out: AgentId) {
  claim found == old found + all_but(agents, left_out)

  for agent in agents {
    if agent != left_out { found.push(agent) }
  }
}

// Returns two places and all that are linked to them. Some may be listed twice.
internal fn Population.places_near(self, first: PlaceId, second: PlaceId) -> List<PlaceId> {
  proved require first < @occupants.size and second < @occupants.size
  claim every place in result { place < @occupants.size }
  claim every place: PlaceId {
    result.has(place) == (@is_near(place, first) or @is_near(place, second))
  }

  [first, second].list() + @places.links[first] + @places.links[second]
}

// Returns the agents who are in any of some places, in rising order.
internal fn Population.agents_in(self, area: [PlaceId]) -> List<AgentId> {
  proved require every place in area { place < @occupants.size }
  claim is_rising(result) and every agent in result { agent < @homes.size }
  claim every agent, home in @homes {
    if area.has(home) { result.has(agent) }
  }

  var found = List<AgentId>()
  for at, place in area {
    invariant every agent, home in @homes {
      if area[..at].has(home) { found.has(agent) }
    }

    found.extend(@occupants[place])
  }

  found.sort()
  found.dedup()
  found
}
