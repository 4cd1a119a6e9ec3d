// Asking whether a town is settled after every move shouldn't take much longer than one long run.

import neighbors { Places, Population, Rules, Score, Simulation, Surroundings }

fn like_share(group: Int, around: Surroundings<Int>) -> Score {
  around.share(other => other == group) else 0.0
}

fn main() {
  agents = List.filled_by(36_000, index => index % 2)
  start = Population.scattered(Places.grid(200, 200), agents, 1)
  rules = Rules<Int> { score: like_share, content_at: 0.3 }

  var whole = Simulation(start, rules, 1), watched = Simulation(start, rules, 1)
  began = Clock.monotonic()
  _ = whole.run(agents.size)
  ran = Clock.monotonic()
  while not watched.is_settled() { _ = watched.step() }

  (plain, taken) = (ran - began, Clock.monotonic() - ran)
  if taken > plain * 10 + 1s { panic("watching took {taken}, and one run took {plain}") }
}
