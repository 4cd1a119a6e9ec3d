import ./places { Places }
import ./samples/rows { row }

test "a comparison's statistics" {
  comparison = Comparison { observed: 7.0, shuffled: [2.0, 4.0, 4.0, 4.0, 5.0, 5.0, 7.0, 9.0] }
  expect comparison.expected() == 5.0 and comparison.spread() == 2.0
  expect comparison.z_score() == 1.0

  // The tie counts on both sides.
  expect comparison.chance_as_high() == 3.0 / 9.0 and comparison.chance_as_low() == 8.0 / 9.0
}

test "a value below its shuffles has a negative z-score" {
  comparison = Comparison { observed: 1.0, shuffled: [2.0, 4.0, 4.0, 4.0, 5.0, 5.0, 7.0, 9.0] }
  expect comparison.z_score() == -2.0
  expect comparison.chance_as_high() == 1.0 and comparison.chance_as_low() == 1.0 / 9.0
}

test "the statistics don't depend on a measure's unit" {
  unit = F64(2.0).pow(each(-1070.0, -700.0, -1.0, 700.0, 1020.0))
  shuffled =
    [-9.0, -7.0, -7.0, -7.0, -6.0, -6.0, -4.0, -2.0].map(value => Measurement(value * unit))
  comparison = Comparison { observed: 14.0 * unit, shuffled }
  expect comparison.expected() == -6.0 * unit and comparison.spread() == 2.0 * unit
  expect comparison.z_score() == 10.0
}

test "the largest measurements have a mean and a spread" {
  comparison = Comparison { observed: 0.0, shuffled: [F64.max_value(), -F64.max_value()] }
  expect comparison.expected() == 0.0 and comparison.spread() == F64.max_value()
  expect comparison.z_score() == 0.0
}

test "there's a z-score whenever the shuffles vary" (comparison: Comparison) {
  varies = comparison.shuffled.any(value => value != comparison.shuffled[0])
  expect (comparison.z_score() is not none) == varies
  expect comparison.expected().is_finite() and comparison.spread().is_finite()
}

test "shuffles that never vary give no z-score" {
  comparison = Comparison { observed: 0.1, shuffled: List.filled(each(1, 3, 199), 0.1) }
  expect comparison.expected() == 0.1 and comparison.z_score() is none
  expect comparison.chance_as_high() == 1.0 and comparison.chance_as_low() == 1.0
}

test "every arrangement of the allowed seats is equally likely" {
  (seats, arrangements) = each((Seats.all, 24), (Seats.occupied, 6))
  baseline = Baseline { shuffles: 400 * arrangements, seats }
  var counts = Map<List<Size>, Int>()
  for homes in baseline.map_shuffles(row("x.ox"), shuffled => shuffled.homes) {
    expect seats == :all or not homes.has(1)
    counts.increment(homes)
  }

  // The standard deviation of a count is just under 20.
  expect counts.size == arrangements
  expect counts.all((_, count) => 320 < count < 480)
}

test "a place is drawn in proportion to the seats that a shuffle may use" {
  // Of the 6 seats, 4 are in the first place. Of the 3 that are occupied, 1 is.
  (seats, share) = each((Seats.all, 4.0 / 6.0), (Seats.occupied, 1.0 / 3.0))
  agent = each(0..3)
  population = Population<Int>(Places([4, 0, 2], []), [7, 8, 9], [0, 2, 2])
  comparison = Baseline { shuffles: 3000, seats }.compare(
    population,
    shuffled => F64(Int(shuffled.homes[agent] == 0)),
  )

  // The standard deviation of the mean is under 0.009.
  expect (comparison.expected() - share).abs() < 0.035
}

test "a measure of the user's is shuffled among just the seats that were asked for" {
  (seats, homes) =
    each((Seats.all, [0.0, 1.0, 2.0, 3.0].list()), (Seats.occupied, [0.0, 2.0, 3.0].list()))
  comparison = Baseline { seats }.compare(row("x.ox"), shuffled => F64(shuffled.homes[0]))
  expect comparison.shuffled.all(home => homes.has(home))
  expect homes.all(home => comparison.shuffled.any(drawn => drawn == home))
}

test "a measure of the user's is compared with its shuffles" {
  comparison = Baseline { shuffles: 2000 }.compare(row("....x"), each => F64(each.homes[0]))
  expect comparison.observed == 4.0 and comparison.shuffled.size == 2000
  expect 1.9 < comparison.expected() < 2.1 and 0.17 < comparison.chance_as_high() < 0.23
}

test "a baseline repeats with its seed, and doesn't repeat a scattering with that seed" (
  seed: Int,
) {
  population = Population.scattered(Places.grid(6, 6), List.filled(20, 0), seed)
  baseline = Baseline { shuffles: 3, seed }
  placements = baseline.map_shuffles(population, shuffled => shuffled.homes)
  expect placements == baseline.map_shuffles(population, shuffled => shuffled.homes)
  expect not placements.has(population.homes)
}

fn first_homes(baseline: Baseline) -> Comparison {
  baseline.compare(row("xoxo..xo"), shuffled => F64(shuffled.homes[0]))
}

test "another seed gives other shuffles" (seed: Int, other: Int, seats: Seats) {
  is_same = first_homes(Baseline { seed, seats }) == first_homes(Baseline { seed: other, seats })
  expect is_same == (seed == other)
}

test "a baseline's defaults are those in the README" {
  expect Baseline {} == Baseline { shuffles: 199, seed: 0, seats: :all }
}
