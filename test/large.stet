// Runs a quarter of a million places through the built package.

import neighbors {
  Baseline, Clustering, Places, Population, Rules, Score, Simulation, Surroundings,
}

fn like_share(group: Int, around: Surroundings<Int>) -> Score {
  around.share(other => other == group) else 0.0
}

fn main() {
  agents = List.filled_by(225_000, index => index % 2)
  start = Population.scattered(Places.grid(500, 500, wraps: true), agents, 1)
  var simulation = Simulation(start, Rules<Int> { score: like_share, content_at: 0.3 }, 1)
  if simulation.run(agents.size) != :settled { panic("it didn't settle") }
  if simulation.chains().sum(chain => chain.moves.size) != simulation.moves.size {
    panic("the chains don't cover the moves")
  }

  clustering = Clustering.of(simulation.population(), group => group, Baseline { shuffles: 3 })
  share = clustering.like_share else panic("nobody has a neighbor")
  if share.observed < 0.7 { panic("the share is only {share.observed}") }
  if (share.expected() - 0.5).abs() > 0.005 { panic("the baseline is {share.expected()}") }
}
