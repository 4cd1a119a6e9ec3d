// What a seed gives: the same runs as ever, and draws that are independent of each other.

import neighbors { Baseline, Choice, Places, Population, Reach, Rules, Score, Simulation, Sorting }
import random
import /samples/boards { like_share, two_groups, wanting_alike }
import /samples/ladders { climb, ladder, movers }

// These rules leave the reach to its default.
fn plain(content_at: Score) -> Rules<Int> { Rules<Int> { score: like_share, content_at } }

// Boils the runs of several seeds down to one number.
fn fingerprint(
  places: Places,
  agent_count: Size,
  rules: Rules<Int>,
  choice: Choice = :random,
) -> Int {
  var mixed = 0
  for seed in 0..8 {
    start = two_groups(places, agent_count, seed)
    var simulation = Simulation(start, rules, seed, choice)
    _ = simulation.run(400)
    for move in simulation.moves {
      for number in [Int(move.mover.agent), move.mover.to, move.partner?.agent else -1] {
        mixed = (mixed * 1_000_003 + number).floor_mod(1_000_000_007)
      }
    }
  }

  mixed
}

test "a board with vacancies gives its recorded runs" {
  expect fingerprint(Places.grid(12, 12), 130, plain(0.5)) == 325_168_610
}

test "a board where many get stuck gives its recorded runs" {
  expect fingerprint(Places.grid(10, 10, wraps: true), 92, plain(0.8)) == 315_404_071
}

test "a full board gives its recorded runs" {
  expect fingerprint(Places.grid(10, 10, diagonals: false), 100, plain(0.6)) == 560_512_668
}

test "a map of shared places, some with no route, gives its recorded runs" {
  expect fingerprint(Places([6, 0, 9, 4, 7, 5], [(0, 1), (1, 2), (3, 4)]), 26, plain(0.7))
    == 552_513_381
}

test "each way of choosing gives its recorded runs, with a reach and without" {
  (choice, reach, recorded) = each(
    (Choice.best, Reach.unlimited, 513_802_867),
    (Choice.nearest, Reach.unlimited, 590_378_168),
    (Choice.random, Reach.links(2), 359_757_151),
    (Choice.best, Reach.links(2), 15_171_608),
    (Choice.nearest, Reach.links(2), 890_351_940),
  )

  expect fingerprint(Places.grid(12, 12), 130, wanting_alike(0.5, reach), choice) == recorded
}

// Here many searches stop close to the limit in choices.stet, so even a small edit to that shows.
test "a board where the nearest gain is often far away gives its recorded runs" {
  expect fingerprint(Places.grid(16, 16), 200, plain(0.7), :nearest) == 425_105_304
}

// The first thing that the scattering, the run and the baseline each leave to chance. Each is a
// choice between 0 and 1.
fn first_draws(seed: Int) -> [Int; 3] {
  pair = Places([1, 1], [])
  home = Population<Int>.scattered(pair, [7], seed).homes[0]
  first_mover = movers(climb(ladder([:climber, :climber]), seed, 1))[0]
  seated = Population<Int>(pair, [7], [0])
  shuffle = Baseline { shuffles: 1, seed }.compare(seated, shuffled => F64(shuffled.homes[0]))
  [home, first_mover, Int(shuffle.shuffled[0] == 1.0)]
}

test "one seed gives independent draws to the user, the scattering, the run and the baseline" {
  var counts = Map<(Int, [Int; 3]), Int>()
  for seed in 0..3200 {
    var own = random.new(seed)
    counts.increment((own.below(2), first_draws(seed)))
  }

  // The standard deviation of a count is 14.
  expect counts.size == 16
  expect counts.all((_, count) => 150 < count < 250)
}

test "none of the user's numbered streams foretells the scattering, the run or the baseline" {
  draws = List.filled_by(256, seed => first_draws(seed))
  for index in 0..1000 {
    var agreements = [0; 3]
    for seed, drawn in draws {
      var own = random.stream(seed, index)
      guess = own.below(2)
      for at, draw in drawn { agreements[at] += Int(draw == guess) }
    }

    // By chance, half of them agree, with a standard deviation of 8.
    expect agreements.all(count => 80 < count < 176)
  }
}

test "agents that were drawn with the scattering's own seed don't start out sorted" {
  seed = each(1..4)
  var rng = random.new(seed)
  groups = List.filled_by(690, _ => rng.below(2))
  start = Population.scattered(Places.grid(48, 16), groups, seed)

  // At random, half of the pairs are alike, with a standard deviation of 0.01.
  expect 0.46 < (try Sorting.of(start, group => group).like_share()) < 0.54
}

test "no replicate starts out sorted when each draws its agents from a stream of its own" {
  var rng = random.stream(1, each(0..6))
  groups = List.filled_by(690, _ => rng.below(2))
  start = Population.scattered(Places.grid(48, 16), groups, 1)
  expect 0.46 < (try Sorting.of(start, group => group).like_share()) < 0.54
}
