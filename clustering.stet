// Measures how far the agents of each group have gathered together.

import graph { UnionFind }
import ./baseline { Baseline, Comparison, Measurement }
import ./population { AgentId, Population }

// Two agents are neighbors if they're in the same place or in linked ones, and alike if they're in
// the same group. A cluster is as many alike agents as can be joined from neighbor to neighbor, so
// an agent with no neighbor like it is a cluster of one.
pub data Sorting {
  neighbor_pairs: Int,
  like_pairs: Int,
  // The agents who have neighbors, all of them alike.
  unmixed_agents: Int,
  cluster_count: Int,
  largest_cluster: Int,
}

// The fraction of neighboring pairs that are alike, or none if nobody has a neighbor.
pub fn Sorting.like_share(self) -> F64? {
  if @neighbor_pairs == 0 { none } else { F64(@like_pairs) / F64(@neighbor_pairs) }
}

// Each measure of a Sorting, beside its values in the same shuffles.
pub data Clustering {
  // A shuffle in which nobody has a neighbor has no share, and is left out of this comparison. It's
  // none if that leaves no shuffles, or if nobody has a neighbor now.
  like_share: Comparison?,
  unmixed_agents: Comparison,
  cluster_count: Comparison,
  largest_cluster: Comparison,
}

// Measures a population as it stands. The groups needn't be anything that the score looks at.
pub fn Sorting.of<Agent: Owned, Group: Key + Copy + Owned>(
  population: Population<Agent>,
  group_of: fn(Agent) -> Group,
) -> Sorting {
  measure(population, number_groups(population.agents, group_of))
}

// Measures a population, and compares it with random placement.
pub fn Clustering.of<Agent: Owned, Group: Key + Copy + Owned>(
  population: Population<Agent>,
  group_of: fn(Agent) -> Group,
  baseline: Baseline = Baseline {},
) -> Clustering {
  groups = number_groups(population.agents, group_of)
  observed = measure(population, groups)
  shuffles = baseline.map_shuffles(population, shuffled => measure(shuffled, groups))
  Clustering {
    like_share: compare_shares(observed, shuffles),
    unmixed_agents: compare_counts(observed, shuffles, each => each.unmixed_agents),
    cluster_count: compare_counts(observed, shuffles, each => each.cluster_count),
    largest_cluster: compare_counts(observed, shuffles, each => each.largest_cluster),
  }
}

fn compare_shares(observed: Sorting, shuffles: [Sorting]) -> Comparison? {
  shares = shuffles.filter_map(each => each.like_share())
  if shares.is_empty() { return none }
  Comparison {
    observed: try observed.like_share(),
    shuffled: shares.map(share => Measurement(share)),
  }
}

fn compare_counts(observed: Sorting, shuffles: [Sorting], count: fn(Sorting) -> Int) -> Comparison {
  Comparison {
    observed: F64(count(observed)),
    shuffled: shuffles.map(each => Measurement(F64(count(each)))),
  }
}

// The number of each agent's group, counting from 0.
data Groups { of_agent: List<Size>, count: Size }

fn number_groups<Agent: Owned, Group: Key + Copy + Owned>(
  agents: [Agent],
  group_of: fn(Agent) -> Group,
) -> Groups {
  var numbers = Map<Group, Size>(), of_agent = List<Size>()
  for agent in agents {
    next = numbers.size
    of_agent.push(numbers.get_or_insert(group_of(agent), next))
  }

  Groups { of_agent, count: numbers.size }
}

// A count of neighboring pairs, and of those that are alike.
data Pairs { all: Int = 0, alike: Int = 0 }

fn Pairs.add(edit self, more: Pairs) {
  @all += more.all
  @alike += more.alike
}

// Each place's groups are tallied once, and each link is counted from its fuller end, by visiting
// just the agents at the other. Visiting each pair, or a crowd once for each of its links, would
// take the square of a crowded place's size.
fn measure<Agent: Owned>(population: Population<Agent>, groups: Groups) -> Sorting {
  occupants = population.occupants
  var total = Pairs {}, clusters = UnionFind()

  // For each place, the pairs that include one of its residents.
  var around = List.filled(occupants.size, Pairs {})

  // For each group, how many of it live in the present place, and one of those.
  var tally = List.filled(groups.count, 0), resident = List<AgentId?>.filled(groups.count, none)
  for place, residents in occupants {
    if residents.is_empty() { continue }

    for earlier, agent in residents {
      group = groups.of_agent[agent]
      at_home = Pairs { all: earlier, alike: tally[group] }
      total.add(at_home)
      around[place].add(at_home)
      if resident[group] is some(alike) { _ = clusters.union(alike, agent) }
      tally[group] += 1
      resident[group] = agent
    }

    for linked in population.places.links[place] {
      if (occupants[linked].size, linked) > (residents.size, place) { continue }
      for agent in occupants[linked] {
        group = groups.of_agent[agent]
        across = Pairs { all: residents.size, alike: tally[group] }
        total.add(across)
        around[place].add(across)
        around[linked].add(across)
        if resident[group] is some(alike) { _ = clusters.union(alike, agent) }
      }
    }

    for agent in residents {
      tally[groups.of_agent[agent]] = 0
      resident[groups.of_agent[agent]] = none
    }
  }

  // Housemates have the same agents around them, so either all of them are unmixed or none is.
  var unmixed_agents = 0
  for place, pairs in around {
    if pairs.all > 0 and pairs.alike == pairs.all { unmixed_agents += occupants[place].size }
  }

  var sizes = List.filled(population.homes.size, 0)
  for root in clusters.labels(sizes.size) { sizes[root] += 1 }

  Sorting {
    neighbor_pairs: total.all,
    like_pairs: total.alike,
    unmixed_agents,
    cluster_count: sizes.count(size => size > 0),
    largest_cluster: sizes.max() else 0,
  }
}
