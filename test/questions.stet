// Asking about a large run shouldn't take much longer than making it.

import neighbors { Places, Population, Reach, Rules, Score, Simulation, Surroundings }

fn like_share(group: Int, around: Surroundings<Int>) -> Score {
  around.share(other => other == group) else 0.0
}

fn same_for_all(_group: Int, reach: Reach) -> Reach { reach }

// The board is 90% full.
fn settled(side: Size, content_at: Score, reach: Reach, move_count: Size) -> Simulation<Int> {
  agents = List.filled_by(side * side * 9 / 10, index => index % 2)
  start = Population.scattered(Places.grid(side, side, wraps: true), agents, 1)
  rules = Rules<Int> { score: like_share, content_at, reach: same_for_all(_, reach) }
  var simulation = Simulation(start, rules, 1)
  if simulation.run(move_count) != :settled or simulation.moves.size != move_count {
    panic("it didn't settle after {move_count} moves")
  }

  simulation
}

fn check_held_back() {
  simulation = settled(300, 1.0, :links(1), 45_475)
  began = Clock.monotonic()
  count = simulation.held_back().size
  taken = Clock.monotonic() - began
  if count != 62_861 or taken > 2s { panic("{count} were found to be held back, in {taken}") }
}

fn check_chains() {
  simulation = settled(600, 0.5, :unlimited, 110_007)
  began = Clock.monotonic()
  var total = 0
  for id in 0..simulation.moves.size { total += simulation.chain_from(id).moves.size }
  taken = Clock.monotonic() - began
  if total != 242_903 or taken > 2s { panic("the chains held {total} moves, and took {taken}") }
}

fn check_distances() {
  simulation = settled(300, 0.5, :unlimited, 27_240)
  places = simulation.population().places
  began = Clock.monotonic()
  total = simulation.moves.sum(move => {
    places.distance(move.mover.from, move.mover.to) else panic("a board has no islands")
  })

  taken = Clock.monotonic() - began
  if total != 2_716_779 or taken > 5s { panic("the moves went {total} links, and took {taken}") }
}

fn main() {
  check_held_back()
  check_chains()
  check_distances()
}
