// Moves and trades: whether there's room for one, what its movers would see, and making it.

part of population

// A move to a vacancy, or a trade if there's a partner. It's never a change of capacity.
pub data Change { agent: AgentId, to: PlaceId, partner: AgentId? = none }

// Whether there's room for a move or trade, whatever anyone thinks of it.
internal fn Population.is_possible(self, change: Change) -> Bool {
  // Nothing that has room is overlooked, or a population could be called settled too soon.
  claim if change.agent < @homes.size and change.to != @homes[change.agent] {
    result
      == if change.partner is some(other) {
        change.to < @occupants.size and @occupants[change.to].has(other)
      } else {
        change.to < @occupants.size and @occupants[change.to].size < @places.capacities[change.to]
      }
  }

  Change { agent, to, partner } = change
  if agent >= @homes.size or to >= @places.count() or to == @homes[agent] { return false }
  if partner is some(other) {
    other < @homes.size and @homes[other] == to
  } else {
    @has_vacancy(to)
  }
}

// Returns what an agent would see after its move or trade. It's gone from the place that it
// left, and its partner is there instead.
internal fn Population.view_after(self, change: Change) -> View {
  proved require @is_possible(change)
  claim result.sight() == @expected_sight(change)

  Change { agent, to, partner } = change
  linked = @places.links[to]
  var neighbors = List<AgentId>()
  neighbors.reserve(@occupants[to].size + linked.size)
  add_all_but(edit neighbors, @occupants[to], partner else agent)
  housemate_count = neighbors.size
  for place in linked {
    if place == @homes[agent] and partner is some(other) {
      add_all_but(edit neighbors, with_added(@occupants[place], other), agent)
    } else {
      add_all_but(edit neighbors, @occupants[place], agent)
    }
  }

  View { place: to, housemate_count, neighbors }
}

internal spec fn Population.expected_sight(self, change: Change) -> Sight {
  require @is_possible(change)

  housemates = all_but(@occupants[change.to], change.partner else change.agent)
  next_door = @places.links[change.to].flat_map(place => @expected_at(change, place))
  Sight { place: change.to, housemate_count: housemates.size, neighbors: housemates + next_door }
}

spec fn Population.expected_at(self, change: Change, place: PlaceId) -> List<AgentId> {
  require change.agent < @homes.size and place < @occupants.size

  if place == @homes[change.agent] and change.partner is some(other) {
    all_but(inserted(@occupants[place], other), change.agent)
  } else {
    all_but(@occupants[place], change.agent)
  }
}

spec fn inserted(agents: [AgentId], added: AgentId) -> List<AgentId> {
  claim if is_rising(agents) and not agents.has(added) { is_rising(result) }
  claim every agent: AgentId { result.has(agent) == (agent == added or agents.has(agent)) }

  at = agents.find_where(agent => agent > added) else agents.size
  agents[..at] + [added] + agents[at..]
}

// The same trade, as the partner sees it.
internal fn Population.reversed(self, change: Change, partner: AgentId) -> Change {
  require change.agent < @homes.size

  Change { agent: partner, to: @homes[change.agent], partner: change.agent }
}

// Whether a place is the other one, or is linked to it.
internal spec fn Population.is_near(self, place: PlaceId, other: PlaceId) -> Bool {
  require other < @occupants.size

  place == other or @places.links[other].has(place)
}

// Whether a move or trade can be seen from a place.
internal spec fn Population.is_in_sight(self, change: Change, place: PlaceId) -> Bool {
  require @is_possible(change)

  @is_near(place, @homes[change.agent]) or @is_near(place, change.to)
}

// Whether the mover, and its partner if it has one, are all that have moved.
internal spec fn Population.leads_to(self, change: Change, after: Population<Agent>) -> Bool {
  require @is_possible(change)

  identical(after.places, @places)
    and identical(after.agents, @agents)
    and every agent, home in after.homes {
      home
        == if agent == change.agent {
          change.to
        } else if agent == change.partner {
          @homes[change.agent]
        } else {
          @homes[agent]
        }
    }
}

internal fn Population.apply(edit self, change: Change) {
  proved require @is_possible(change)
  spec from = old @homes[change.agent]
  claim (old self).leads_to(change, self)
  claim every place, listed in @occupants {
    gain = if change.partner is none { Int(place == change.to) - Int(place == from) } else { 0 }
    listed.size == (old @occupants)[place].size + gain
  }

  // Those who move get the neighbors that they expected, and those far away keep theirs.
  claim @sight(change.agent) == (old self).expected_sight(change)
  claim if change.partner is some(other) {
    @sight(other) == (old self).expected_sight((old self).reversed(change, other))
  }

  claim every agent, home in @homes {
    @is_near(home, from) or @is_near(home, change.to) or @sight(agent) == (old self).sight(agent)
  }

  Change { agent, to, partner } = change
  left = @homes[agent]
  remove_listed(edit @occupants[left], agent)
  if partner is some(other) {
    remove_listed(edit @occupants[to], other)
    @occupants[left] = with_added(@occupants[left], other)
    @homes[other] = left
  }

  @occupants[to] = with_added(@occupants[to], agent)
  @homes[agent] = to

  // Stating this first keeps the search for the lemmas' conditions short.
  prove every place, listed in @occupants {
    every each in listed { each < @homes.size and @homes[each] == place }
  }

  proof mover_gets_expected(old self, change, self)
  proof if partner is some(other) {
    mover_gets_expected(old self, (old self).reversed(change, other), self)
  }

  prove every each, home in @homes {
    if not @is_near(home, left) and not @is_near(home, to) {
      @sight(each) == (old self).sight(each)
    }
  } by {
    far_agent_keeps_neighbors(old self, change, self, each)
  }
}

fn remove_listed(edit agents: List<AgentId>, removed: AgentId) {
  proved require is_rising(agents) and agents.has(removed)
  claim is_rising(agents) and agents.size == old agents.size - 1
  claim every agent: AgentId {
    agents.has(agent) == (agent != removed and (old agents).has(agent))
  }

  _ = agents.remove(agents.find(removed) else panic("an agent is listed at its home"))
}

fn with_added(agents: [AgentId], added: AgentId) -> List<AgentId> {
  claim result == inserted(agents, added)

  var all = copy agents
  all.insert(agents.find_where(agent => agent > added) else agents.size, added)
  all
}
