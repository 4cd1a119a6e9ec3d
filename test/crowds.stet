// A map with crowded places shouldn't take much longer to measure than a checkerboard does, if it
// has as many agents and no more links. Its count of pairs has to be right too.

import neighbors { Baseline, Clustering, Places, Population, Rules, Score, Sorting, Surroundings }
import /samples/boards { two_groups }

const side = 100
const agent_count = side * side
const room_count = agent_count / 2

// Half of the seats are in some halls, each of which is linked to all the single rooms.
fn halls_and_rooms(hall_count: Size, halls_come_first: Bool) -> Places {
  halls = List.filled(hall_count, room_count / hall_count)
  rooms = List.filled(room_count, 1)
  (first, second) = if halls_come_first { (halls, rooms) } else { (rooms, halls) }
  var links = List<(Int, Int)>()
  for a in 0..first.size {
    for b in 0..second.size { links.push((a, first.size + b)) }
  }

  Places(first + second, links)
}

type Layout = one_crowd | ring_of_crowds | hall_first | hall_last | four_halls

fn Layout.places(self) -> Places {
  match self {
    :one_crowd => Places([agent_count], [])
    :ring_of_crowds => Places.grid(10, 1, capacity: agent_count / 10, wraps: true)
    :hall_first => halls_and_rooms(1, true)
    :hall_last => halls_and_rooms(1, false)
    :four_halls => halls_and_rooms(4, true)
  }
}

fn time_to_measure(take places: Places, group_count: Int) -> Duration {
  population = Population.scattered(places, List.filled_by(agent_count, index => index), 1)
  began = Clock.monotonic()
  _ = Clustering.of(population, agent => agent % group_count, Baseline { shuffles: 19 })
  Clock.monotonic() - began
}

fn like_count(group: Int, around: Surroundings<Int>) -> Score {
  F64(around.neighbors.count(other => other == group))
}

// Scoring everyone is a slow way to count each like pair from both sides.
fn has_right_count(take places: Places) -> Bool {
  population = two_groups(places, agent_count / 4, 1)
  rules = Rules<Int> { score: like_count, content_at: 0.0 }
  var seen = 0.0
  for agent in 0..population.homes.size { seen += rules.score_of(population, agent) }
  seen == F64(2 * Sorting.of(population, group => group).like_pairs)
}

fn main() -> u8 {
  if not Layout.all.all(layout => has_right_count(layout.places())) { panic("a count is wrong") }

  var is_slow = false
  for group_count in [2, agent_count] {
    plain = time_to_measure(Places.grid(side, side), group_count)
    for layout in Layout.all {
      taken = time_to_measure(layout.places(), group_count)

      // The margin allows for a busy machine.
      if taken > plain * 10 + 500ms {
        Log.line("{layout} with {group_count} groups took {taken}, and a checkerboard {plain}")
        is_slow = true
      }
    }
  }

  if is_slow { 1 } else { 0 }
}
