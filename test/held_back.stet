// If the discontented are all drawn by the same few places, it shouldn't take long to tell who's
// held back, wherever those places are and however far the agents can go.

import neighbors { Places, Population, Reach, Rules, Score, Simulation, Surroundings }
import random
import /samples/boards { settled_board }

const side = 300
const cells = side * side

// A seeker wants its favorite place. A host lives in such a place, and wants any other.
data Agent { favorite: Int, is_host: Bool, reach: Reach }

fn score(agent: Agent, around: Surroundings<Agent>) -> Score {
  F64(Int((around.place == agent.favorite) != agent.is_host))
}

fn reach(agent: Agent) -> Reach { agent.reach }

data Layout {
  favorite_count: Size,
  // Whether a seeker has to trade with a host, or its favorite place is vacant.
  has_hosts: Bool,
  // Each seeker has one of these.
  reaches: [Reach],
}

fn Layout.population(self, seed: Int) -> Population<Agent> {
  var rng = random.new(seed), homes = List.filled_by(cells, place => place)
  rng.shuffle(edit homes)
  favorites = homes.split_off(cells - @favorite_count)
  homes.truncate(cells * 9 / 10)
  var agents = homes.map(_ => Agent {
    favorite: favorites[rng.below(favorites.size)],
    is_host: false,
    reach: @reaches[rng.below(@reaches.size)],
  })

  if @has_hosts {
    agents.append(favorites.map(favorite => Agent { favorite, is_host: true, reach: :unlimited }))
    homes.extend(favorites)
  }

  Population(Places.grid(side, side), agents, homes)
}

fn Agent.is_out_of_reach(self, home: Int) -> Bool {
  :links(limit) = @reach else return false
  max((home % side - @favorite % side).abs(), (home / side - @favorite / side).abs()) > limit
}

fn check_layout(layout: Layout, seed: Int) {
  start = layout.population(seed)
  simulation = Simulation(start, Rules<Agent> { score, content_at: 1.0, reach }, seed)
  began = Clock.monotonic()
  held_back = Set.of(simulation.held_back())
  taken = Clock.monotonic() - began

  // The slowest takes under a second. The margin allows for a busy machine.
  if taken > 5s { panic("{layout} took {taken}") }

  for id, agent in start.agents {
    if not agent.is_host and held_back.has(id) != agent.is_out_of_reach(start.homes[id]) {
      panic("{layout} has the wrong answer for agent {id}")
    }
  }
}

// A long run ends by finding everyone stuck, so nobody's reach has to be searched again.
fn check_after_run() {
  homes = List.filled_by(cells * 9 / 10, at => cells - 1 - at)
  agents = List.filled(homes.size, Agent { favorite: 0, is_host: false, reach: :links(6) })
  start = Population(Places.grid(side, side), agents, homes)
  var simulation = Simulation(start, Rules<Agent> { score, content_at: 1.0, reach }, 1)
  began = Clock.monotonic()
  if simulation.run(1) != :settled { panic("somebody got to the corner") }
  ran = Clock.monotonic()
  if simulation.held_back().size != agents.size { panic("somebody isn't held back") }
  taken = Clock.monotonic() - ran
  if taken > (ran - began) / 4 { panic("it took {taken}, after a run of {ran - began}") }
}

// Everyone wants all its neighbors alike, and only goes next door.
fn check_two_groups() {
  simulation = settled_board(300, 1.0, :links(1), 45_475)
  began = Clock.monotonic()
  count = simulation.held_back().size
  taken = Clock.monotonic() - began
  if count != 62_861 or taken > 2s { panic("{count} were found to be held back, in {taken}") }
}

fn main() {
  check_two_groups()
  check_after_run()

  mixes: [List<Reach>] = [[:links(1)], [:unlimited], [:links(0), :links(2), :unlimited]]
  for seed, reaches in mixes {
    for favorite_count in [1, 12] {
      for has_hosts in [false, true] {
        check_layout(Layout { favorite_count, has_hosts, reaches }, seed)
      }
    }
  }
}
