// Schelling's two groups, for the tests, the scripts and the benchmark.

import neighbors { Places, Population, Reach, Rules, Score, Simulation, Surroundings }

// The share of an agent's neighbors who are in its group. Living alone scores 0.
pub fn like_share<Group: Owned + Equal>(group: Group, around: Surroundings<Group>) -> Score {
  around.share(other => other == group) else 0.0
}

pub fn same_for_all(_agent: Int, reach: Reach) -> Reach { reach }

// Everyone wants the same share of like neighbors, and has the same reach.
pub fn wanting_alike(share: Score, reach: Reach = :unlimited) -> Rules<Int> {
  Rules<Int> { score: like_share, content_at: share, reach: same_for_all(_, reach) }
}

// Scatters agents who are in groups 0 and 1 by turns.
pub fn two_groups(take places: Places, count: Size, seed: Int) -> Population<Int> {
  Population.scattered(places, List.filled_by(count, index => index % 2), seed)
}

// Settles a wrapped board that's 90% full, which has to take just the moves that were recorded.
pub fn settled_board(
  side: Size,
  content_at: Score,
  reach: Reach,
  move_count: Size,
) -> Simulation<Int> {
  start = two_groups(Places.grid(side, side, wraps: true), side * side * 9 / 10, 1)
  var simulation = Simulation(start, wanting_alike(content_at, reach), 1)
  if simulation.run(move_count) != :settled or simulation.moves.size != move_count {
    panic("it didn't settle after {move_count} moves")
  }

  simulation
}
