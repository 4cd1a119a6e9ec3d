// With no reach or choice given, a seed has to keep giving the run that it always has. The numbers
// here were recorded before either existed.

import neighbors { Places, Rules, Score, Simulation }
import /samples/boards { like_share, two_groups }

// Boils the runs of several seeds down to one number.
fn fingerprint(places: Places, agent_count: Size, content_at: Score) -> Int {
  var mixed = 0
  for seed in 0..8 {
    start = two_groups(places, agent_count, seed)
    var simulation = Simulation(start, Rules<Int> { score: like_share, content_at }, seed)
    _ = simulation.run(400)
    for move in simulation.moves {
      for number in [Int(move.mover.agent), move.mover.to, move.partner?.agent else -1] {
        mixed = (mixed * 1_000_003 + number).floor_mod(1_000_000_007)
      }
    }
  }

  mixed
}

test "a board with vacancies gives its recorded runs" {
  expect fingerprint(Places.grid(12, 12), 130, 0.5) == 325_168_610
}

test "a board where many get stuck gives its recorded runs" {
  expect fingerprint(Places.grid(10, 10, wraps: true), 92, 0.8) == 315_404_071
}

test "a full board gives its recorded runs" {
  expect fingerprint(Places.grid(10, 10, diagonals: false), 100, 0.6) == 560_512_668
}

test "a map of shared places, some with no route, gives its recorded runs" {
  expect fingerprint(Places([6, 0, 9, 4, 7, 5], [(0, 1), (1, 2), (3, 4)]), 26, 0.7) == 552_513_381
}
