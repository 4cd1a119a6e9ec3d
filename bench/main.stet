// Times a large checkerboard. The arguments are its side, the percentage of cells that are filled,
// and the percentage of like neighbors that an agent wants.

import neighbors {
  Baseline, Clustering, Places, Population, Rules, Score, Simulation, Surroundings,
}

fn like_share(group: Int, around: Surroundings<Int>) -> Score {
  around.share(other => other == group) else 0.0
}

fn main() -> u8 {
  [side, filled, wanted] = Env.args().filter_map(arg => Size.of(try arg.to_int())) else {
    Log.line("give a side, a percentage filled and a percentage wanted, as in: 300 90 30")
    return 2
  }

  began = Clock.monotonic()
  agents = List.filled_by(side * side * filled / 100, index => index % 2)
  start = Population.scattered(Places.grid(side, side, wraps: true), agents, 1)
  rules = Rules<Int> { score: like_share, content_at: F64(wanted) / 100.0 }
  var simulation = Simulation(start, rules, 1)
  built = Clock.monotonic()
  Console.print("{agents.size} agents placed in {(built - began).ms()} ms")

  outcome = simulation.run(10 * agents.size)
  chains = simulation.chains()
  ran = Clock.monotonic()
  Console.print("{outcome} after {simulation.moves.size} moves in {(ran - built).ms()} ms")
  Console.print("{chains.size} chains, {simulation.discontented().size} still discontented")

  _ = Clustering.of(simulation.population(), group => group, Baseline { shuffles: 19 })
  Console.print("19 shuffles measured in {(Clock.monotonic() - ran).ms()} ms")
  0
}
