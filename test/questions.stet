// Asking about a large run shouldn't take much longer than making it.

import neighbors { Places, Reach, Score, Simulation }
import random
import /samples/boards { two_groups, wanting_alike }

// The board is 90% full.
fn settled(side: Size, content_at: Score, reach: Reach, move_count: Size) -> Simulation<Int> {
  start = two_groups(Places.grid(side, side, wraps: true), side * side * 9 / 10, 1)
  var simulation = Simulation(start, wanting_alike(content_at, reach), 1)
  if simulation.run(move_count) != :settled or simulation.moves.size != move_count {
    panic("it didn't settle after {move_count} moves")
  }

  simulation
}

fn check_held_back() {
  simulation = settled(300, 1.0, :links(1), 45_475)
  began = Clock.monotonic()
  count = simulation.held_back().size
  taken = Clock.monotonic() - began
  if count != 62_861 or taken > 2s { panic("{count} were found to be held back, in {taken}") }
}

fn check_chains() {
  simulation = settled(600, 0.5, :unlimited, 110_007)
  began = Clock.monotonic()
  var total = 0
  for id in 0..simulation.moves.size { total += simulation.chain_from(id).moves.size }
  taken = Clock.monotonic() - began
  if total != 242_903 or taken > 2s { panic("the chains held {total} moves, and took {taken}") }
}

fn check_distances() {
  simulation = settled(300, 0.5, :unlimited, 27_240)
  places = simulation.population().places
  began = Clock.monotonic()
  total = simulation.moves.sum(move => {
    places.distance(move.mover.from, move.mover.to) else panic("a board has no islands")
  })

  taken = Clock.monotonic() - began
  if total != 2_716_779 or taken > 5s { panic("the moves went {total} links, and took {taken}") }
}

fn gap(a: Int, b: Int, length: Int, wraps: Bool) -> Int {
  direct = (a - b).abs()
  if wraps { min(direct, length - direct) } else { direct }
}

fn check_board(columns: Size, rows: Size, diagonals: Bool, wraps: Bool) {
  board = Places.grid(columns, rows, diagonals: diagonals, wraps: wraps)
  var rng = random.new(columns)
  began = Clock.monotonic()
  for _ in 0..30_000 {
    (from, to) = (rng.below(board.count()), rng.below(board.count()))
    across = gap(from % columns, to % columns, columns, wraps)
    down = gap(from / columns, to / columns, rows, wraps)
    expected = if diagonals { max(across, down) } else { across + down }
    if board.distance(from, to) != expected { panic("the distance from {from} to {to} is wrong") }
    if Clock.monotonic() - began > 1s { panic("{columns} by {rows} took over a second") }
  }
}

// On a board of any shape and kind, a distance should be quick to tell however long it is.
fn check_boards() {
  // On a side of one or two cells, wrapping adds no links.
  shapes = [
    (300, 300),
    (1000, 1000),
    (173, 521),
    (90_000, 1),
    (1, 90_000),
    (45_000, 2),
    (2, 45_000),
  ]
  for (columns, rows) in shapes {
    for diagonals in [false, true] {
      for wraps in [false, true] { check_board(columns, rows, diagonals, wraps) }
    }
  }
}

fn main() {
  check_held_back()
  check_chains()
  check_distances()
  check_boards()
}
