// Compares a measure of a population with the same measure after shuffling it.

import math
import ./population { Population, Seats }
import ./seeds

pub type ShuffleCount = Size where it >= 1, "a baseline needs at least one shuffle"

pub data Baseline { shuffles: ShuffleCount = 199, seed: Int = 0, seats: Seats = :all }

pub type Measurement = F64 where it.is_finite(), "a measurement has to be finite"

pub data Comparison { observed: Measurement, shuffled: List<Measurement> }
  where not shuffled.is_empty()

// The mean over the shuffles.
pub fn Comparison.expected(self) -> F64 {
  moments = @moments()
  moments.mean * moments.unit
}

// The standard deviation over the shuffles.
pub fn Comparison.spread(self) -> F64 {
  moments = @moments()
  moments.spread * moments.unit
}

// How many standard deviations the observed value is above the expected one. It's none if every
// shuffle gave the same value.
pub fn Comparison.z_score(self) -> F64? {
  Moments { unit, mean, spread } = @moments()
  if spread == 0.0 { none } else { (@observed / unit - mean) / spread }
}

// The mean and the spread, in a unit near the largest shuffled value. Without it, the squares of a
// tiny measure such as a likelihood would round to 0, and those of a huge one would overflow.
data Moments { unit: F64, mean: F64, spread: F64 }

fn Comparison.moments(self) -> Moments {
  var largest = 0.0
  for value in @shuffled { largest = max(largest, value.abs()) }

  // Keeping just the exponent gives a power of two, so dividing by it adds no rounding error.
  unit = F64.from_bits(max(largest.bits() >> 52, 1) << 52)
  count = F64(@shuffled.size)

  // Measuring from the first value keeps the mean exact when they're all the same.
  first = @shuffled[0] / unit
  mean = first + math.sum_of(@shuffled, value => value / unit - first) / count
  variance = math.sum_of(@shuffled, value => (value / unit - mean).powi(2)) / count
  Moments { unit, mean, spread: variance.sqrt() }
}

// Estimates the chance that random placement gives a value at least as high as the observed one.
// The observed value counts as one more shuffle, so the estimate is never 0.
pub fn Comparison.chance_as_high(self) -> F64 {
  @chance(@shuffled.count(value => value >= @observed))
}

// The same, for a value at least as low.
pub fn Comparison.chance_as_low(self) -> F64 {
  @chance(@shuffled.count(value => value <= @observed))
}

fn Comparison.chance(self, count: Int) -> F64 { F64(count + 1) / F64(@shuffled.size + 1) }

// Compares a measure of your own with the baseline.
pub fn Baseline.compare<Agent: Owned>(
  self,
  population: Population<Agent>,
  measure: fn(Population<Agent>) -> Measurement,
) -> Comparison {
  Comparison { observed: measure(population), shuffled: @map_shuffles(population, measure) }
}

internal fn Baseline.map_shuffles<Agent: Owned, Result: Owned>(
  self,
  population: Population<Agent>,
  measure: fn(Population<Agent>) -> Result,
) -> List<Result> {
  var rng = seeds.for_shuffles(@seed)
  List.filled_by(@shuffles, _ => measure(population.shuffled(@seats, edit rng)))
}
