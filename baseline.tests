import ./places { Places }
import ./samples { row }

test "a comparison's statistics" {
  comparison = Comparison { observed: 7.0, shuffled: [2.0, 4.0, 4.0, 4.0, 5.0, 5.0, 7.0, 9.0] }
  expect comparison.expected() == 5.0 and comparison.spread() == 2.0
  expect comparison.z_score() == 1.0

  // The tie counts on both sides.
  expect comparison.chance_as_high() == 3.0 / 9.0 and comparison.chance_as_low() == 8.0 / 9.0
}

test "shuffles that never vary give no z-score" {
  comparison = Comparison { observed: 0.1, shuffled: List.filled(each(1, 3, 199), 0.1) }
  expect comparison.expected() == 0.1 and comparison.z_score() is none
  expect comparison.chance_as_high() == 1.0 and comparison.chance_as_low() == 1.0
}

test "every arrangement of the allowed seats is equally likely" {
  (seats, arrangements) = each((Seats.all, 24), (Seats.occupied, 6))
  baseline = Baseline { shuffles: 400 * arrangements, seats }
  var counts = Map<List<Size>, Int>()
  for homes in baseline.map_shuffles(row("x.ox"), shuffled => shuffled.homes) {
    expect seats == :all or not homes.has(1)
    counts.increment(homes)
  }

  // The standard deviation of a count is just under 20.
  expect counts.size == arrangements
  expect counts.all((_, count) => 320 < count < 480)
}

test "a measure of the user's is compared with its shuffles" {
  comparison = Baseline { shuffles: 2000 }.compare(row("....x"), each => F64(each.homes[0]))
  expect comparison.observed == 4.0 and comparison.shuffled.size == 2000
  expect 1.9 < comparison.expected() < 2.1 and 0.17 < comparison.chance_as_high() < 0.23
}

test "a baseline repeats with its seed, and doesn't repeat a scattering with that seed" (
  seed: Int,
) {
  population = Population.scattered(Places.grid(6, 6), List.filled(20, 0), seed)
  baseline = Baseline { shuffles: 3, seed }
  placements = baseline.map_shuffles(population, shuffled => shuffled.homes)
  expect placements == baseline.map_shuffles(population, shuffled => shuffled.homes)
  expect not placements.has(population.homes)
}
