// A hall that's linked to many rooms shouldn't take much longer to measure than a checkerboard.

import neighbors { Baseline, Clustering, Places, Population }

const side = 100
const agent_count = side * side

fn time_to_measure(take places: Places) -> Duration {
  population = Population.scattered(places, List.filled_by(agent_count, index => index), 1)
  began = Clock.monotonic()
  _ = Clustering.of(population, agent => agent % 2, Baseline { shuffles: 19 })
  Clock.monotonic() - began
}

fn main() {
  rooms = agent_count / 2
  links = List.filled_by(rooms, room => (0, room + 1))
  plain = time_to_measure(Places.grid(side, side))
  taken = time_to_measure(Places([rooms].list() + List.filled(rooms, 1), links))
  if taken > plain * 10 + 500ms {
    panic("the hall took {taken}, and a checkerboard took {plain}")
  }
}
