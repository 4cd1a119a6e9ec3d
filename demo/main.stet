// Schelling's checkerboard. Everyone would be content in a minority of one in three, and the town
// divides anyway. How much depends on how far they go, and how they choose.

import neighbors {
  Choice, Clustering, Comparison, Move, Places, Population, Reach, Rules, Score, Simulation,
  Sorting, Surroundings,
}

const columns = 48
const rows = 16
const seed = 1

table Household | mark: Str {
  hash          | "#"
  dot           | "."
}

// Someone who has no neighbors at all counts as having none like them.
fn like_share(me: Household, around: Surroundings<Household>) -> Score {
  around.share(other => other == me) else 0.0
}

fn next_door(_me: Household) -> Reach { :links(1) }

fn main() {
  households = List.filled_by(690, index => Household.all[index % 2])
  start = Population.scattered(Places.grid(columns, rows), households, seed)
  print_map("Before", start)

  rules = Rules<Household> { score: like_share, content_at: 1.0 / 3.0 }
  var simulation = Simulation(start, rules, seed)
  outcome = simulation.run(max_moves: 10_000)
  ending = match outcome {
    :settled => "Settled"
    :out_of_moves => "Still not settled"
  }

  print_map("{ending} after {simulation.moves.size} moves and trades", simulation.population())
  print_clustering(Clustering.of(simulation.population(), household => household))

  if simulation.chains().max_by(chain => chain.moves.size) is some(longest) {
    Console.print("\nThe longest chain:")
    for id in longest.moves { Console.print("  {id}: {describe(simulation.moves[id])}") }
  }

  Console.print("\nFrom the same start     moves   mean links   pairs alike   held back")
  for choice in Choice.all { print_run("{choice.name}, anywhere", start, rules, choice) }
  print_run("random, next door", start, Rules { ..rules, reach: next_door }, :random)
}

fn print_run(title: Str, start: Population<Household>, rules: Rules<Household>, choice: Choice) {
  var simulation = Simulation(start, rules, seed, choice)
  outcome = simulation.run(max_moves: 10_000)
  links = simulation.moves.sum(move => {
    start.places.distance(move.mover.from, move.mover.to) else panic("a board has no islands")
  })

  sorting = Sorting.of(simulation.population(), household => household)
  cells = [
    title.pad_end(20),
    "{simulation.moves.size}".pad_start(9),
    (F64(links) / F64(simulation.moves.size)).to_fixed(1).pad_start(13),
    (F64(sorting.like_pairs) / F64(sorting.neighbor_pairs)).to_fixed(2).pad_start(14),
    "{simulation.held_back().size}".pad_start(12),
  ]

  Console.print(cells.join("") + if outcome == :settled { "" } else { "   (not settled)" })
}

fn print_map(title: Str, town: Population<Household>) {
  Console.print("{title}:")
  for row in town.occupants.chunks(columns) {
    marks = row.map(cell => if cell.first() is some(agent) { town.agents[agent].mark } else { " " })
    Console.print("  |{marks.join("")}|")
  }

  Console.print("")
}

fn print_clustering(clustering: Clustering) {
  Console.print("                        observed   at random")
  if clustering.like_share is some(share) { print_comparison("Share of pairs alike", share, 2) }
  print_comparison("Only like neighbors", clustering.unmixed_agents, 0)
  print_comparison("Clusters", clustering.cluster_count, 0)
  print_comparison("Largest cluster", clustering.largest_cluster, 0)
}

fn print_comparison(name: Str, comparison: Comparison, digits: u8) {
  observed = comparison.observed.to_fixed(digits)
  random = "{comparison.expected().to_fixed(digits)} ± {comparison.spread().to_fixed(digits)}"
  Console.print("{name.pad_end(24)}{observed.pad_start(8)}   {random}")
}

fn describe(move: Move) -> Text {
  var text = if move.partner is some(partner) {
    "agents {move.mover.agent} and {partner.agent} traded places"
  } else {
    "agent {move.mover.agent} moved to place {move.mover.to}"
  }

  if move.prompted_by() is some(cause) { text.add(" because of move {cause}") }
  if not move.unsettled.is_empty() { text.add(", which unsettled {move.unsettled}") }
  text
}
