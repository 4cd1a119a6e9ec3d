// Runs a quarter of a million places through the built package.

import neighbors { Baseline, Clustering, Places, Simulation }
import /samples/boards { two_groups, wanting_alike }

fn main() {
  start = two_groups(Places.grid(500, 500, wraps: true), 225_000, 1)
  var simulation = Simulation(start, wanting_alike(0.3), 1)
  if simulation.run(start.agents.size) != :settled { panic("it didn't settle") }
  if simulation.chains().sum(chain => chain.moves.size) != simulation.moves.size {
    panic("the chains don't cover the moves")
  }

  clustering = Clustering.of(simulation.population(), group => group, Baseline { shuffles: 3 })
  share = clustering.like_share else panic("nobody has a neighbor")
  if share.observed < 0.7 { panic("the share is only {share.observed}") }
  if (share.expected() - 0.5).abs() > 0.005 { panic("the baseline is {share.expected()}") }
}
