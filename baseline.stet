// Compares a measure of a population with the same measure after shuffling it.

import math
import ./population { Population, Seats }
import ./seeds

pub type ShuffleCount = Size where it >= 1, "a baseline needs at least one shuffle"

pub data Baseline { shuffles: ShuffleCount = 199, seed: Int = 0, seats: Seats = :all }

pub type Measurement = F64 where it.is_finite(), "a measurement has to be finite"

pub data Comparison { observed: Measurement, shuffled: List<Measurement> }
  where not shuffled.is_empty()

// The mean over the shuffles.
pub fn Comparison.expected(self) -> F64 {
  // Measuring from the first value keeps the mean exact when they're all the same.
  first = @shuffled[0]
  first + math.sum_of(@shuffled, value => F64(value) - first) / F64(@shuffled.size)
}

// The standard deviation over the shuffles.
pub fn Comparison.spread(self) -> F64 {
  mean = @expected()
  (math.sum_of(@shuffled, value => (value - mean).powi(2)) / F64(@shuffled.size)).sqrt()
}

// How many standard deviations the observed value is above the expected one. It's none if every
// shuffle gave the same value.
pub fn Comparison.z_score(self) -> F64? {
  spread = @spread()
  if spread == 0.0 { none } else { (@observed - @expected()) / spread }
}

// Estimates the chance that random placement gives a value at least as high as the observed one.
// The observed value counts as one more shuffle, so the estimate is never 0.
pub fn Comparison.chance_as_high(self) -> F64 {
  @chance(@shuffled.count(value => value >= @observed))
}

// The same, for a value at least as low.
pub fn Comparison.chance_as_low(self) -> F64 {
  @chance(@shuffled.count(value => value <= @observed))
}

fn Comparison.chance(self, count: Int) -> F64 { F64(count + 1) / F64(@shuffled.size + 1) }

// Compares a measure of your own with the baseline.
pub fn Baseline.compare<Agent: Owned>(
  self,
  population: Population<Agent>,
  measure: fn(Population<Agent>) -> Measurement,
) -> Comparison {
  Comparison { observed: measure(population), shuffled: @map_shuffles(population, measure) }
}

internal fn Baseline.map_shuffles<Agent: Owned, Result: Owned>(
  self,
  population: Population<Agent>,
  measure: fn(Population<Agent>) -> Result,
) -> List<Result> {
  var rng = seeds.for_shuffles(@seed)
  List.filled_by(@shuffles, _ => measure(population.shuffled(@seats, edit rng)))
}
