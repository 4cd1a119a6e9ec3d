// On a board of any shape and kind, a distance should be quick to tell however long it is.

import neighbors { Places }
import random
import /samples/boards { settled_board }

fn check_moves_of_a_run() {
  simulation = settled_board(300, 0.5, :unlimited, 27_240)
  places = simulation.population().places
  began = Clock.monotonic()
  total = simulation.moves.sum(move => {
    places.distance(move.mover.from, move.mover.to) else panic("a board has no islands")
  })

  taken = Clock.monotonic() - began
  if total != 2_716_779 or taken > 5s { panic("the moves went {total} links, and took {taken}") }
}

fn gap(a: Int, b: Int, length: Int, wraps: Bool) -> Int {
  direct = (a - b).abs()
  if wraps { min(direct, length - direct) } else { direct }
}

fn check_board(columns: Size, rows: Size, diagonals: Bool, wraps: Bool) {
  board = Places.grid(columns, rows, diagonals: diagonals, wraps: wraps)
  var rng = random.new(columns)
  began = Clock.monotonic()
  for _ in 0..30_000 {
    (from, to) = (rng.below(board.count()), rng.below(board.count()))
    across = gap(from % columns, to % columns, columns, wraps)
    down = gap(from / columns, to / columns, rows, wraps)
    expected = if diagonals { max(across, down) } else { across + down }
    if board.distance(from, to) != expected { panic("the distance from {from} to {to} is wrong") }
    if Clock.monotonic() - began > 1s { panic("{columns} by {rows} took over a second") }
  }
}

fn check_boards() {
  // On a side of one or two cells, wrapping adds no links.
  shapes = [
    (300, 300),
    (1000, 1000),
    (173, 521),
    (90_000, 1),
    (1, 90_000),
    (45_000, 2),
    (2, 45_000),
  ]
  for (columns, rows) in shapes {
    for diagonals in [false, true] {
      for wraps in [false, true] { check_board(columns, rows, diagonals, wraps) }
    }
  }
}

fn main() {
  check_moves_of_a_run()
  check_boards()
}
