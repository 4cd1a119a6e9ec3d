// Times a large checkerboard. The arguments are its side, the percentage of cells that are filled,
// and the percentage of like neighbors that an agent wants. A way of choosing may follow, and then
// a reach.

import neighbors { Baseline, Choice, Clustering, Places, Reach, Simulation }
import /samples/boards { two_groups, wanting_alike }

fn usage() -> u8 {
  Log.line("give a side, a percentage filled and a percentage wanted, as in: 300 90 30")
  Log.line("random, best or nearest may follow, and then a reach, as in: 300 90 30 best 3")
  2
}

fn main() -> u8 {
  args = Env.args()
  [side, filled, wanted] =
    args.first_items(3).filter_map(arg => Size.of(try arg.to_int())) else return usage()
  var choice = Choice.random, reach = Reach.unlimited
  if args.size > 3 {
    choice = Choice.all.first_where(each => args[3] == each.name) else return usage()
  }

  if args.size > 4 {
    reach = :links(Size.of(args[4].to_int() else return usage()) else return usage())
  }

  began = Clock.monotonic()
  agent_count = side * side * filled / 100
  start = two_groups(Places.grid(side, side, wraps: true), agent_count, 1)
  var simulation = Simulation(start, wanting_alike(F64(wanted) / 100.0, reach), 1, choice)
  built = Clock.monotonic()
  Console.print("{agent_count} agents placed in {(built - began).ms()} ms")

  outcome = simulation.run(10 * agent_count)
  chains = simulation.chains()
  ran = Clock.monotonic()
  Console.print("{outcome} after {simulation.moves.size} moves in {(ran - built).ms()} ms")
  Console.print("{chains.size} chains, {simulation.discontented().size} still discontented")

  held_back = simulation.held_back()
  asked = Clock.monotonic()
  Console.print("{held_back.size} found to be held back in {(asked - ran).ms()} ms")

  _ = Clustering.of(simulation.population(), group => group, Baseline { shuffles: 19 })
  Console.print("19 shuffles measured in {(Clock.monotonic() - asked).ms()} ms")
  0
}
