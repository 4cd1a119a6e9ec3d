// Schelling's checkerboard. Everyone would be content in a minority of one in three, and the town
// divides anyway.

import neighbors {
  Clustering, Comparison, Move, Places, Population, Rules, Score, Simulation, Surroundings,
}

const columns = 48
const rows = 16
const seed = 1

table Household | mark: Str {
  hash          | "#"
  dot           | "."
}

// Someone who has no neighbors at all counts as having none like them.
fn like_share(me: Household, around: Surroundings<Household>) -> Score {
  around.share(other => other == me) else 0.0
}

fn main() {
  households = List.filled_by(690, index => Household.all[index % 2])
  start = Population.scattered(Places.grid(columns, rows), households, seed)
  print_map("Before", start)

  rules = Rules<Household> { score: like_share, content_at: 1.0 / 3.0 }
  var simulation = Simulation(start, rules, seed)
  outcome = simulation.run(max_moves: 10_000)
  ending = match outcome {
    :settled => "Settled"
    :out_of_moves => "Still not settled"
  }

  print_map("{ending} after {simulation.moves.size} moves and trades", simulation.population())
  print_clustering(Clustering.of(simulation.population(), household => household))

  if simulation.chains().max_by(chain => chain.moves.size) is some(longest) {
    Console.print("\nThe longest chain:")
    for id in longest.moves { Console.print("  {id}: {describe(simulation.moves[id])}") }
  }
}

fn print_map(title: Str, town: Population<Household>) {
  Console.print("{title}:")
  for row in town.occupants.chunks(columns) {
    marks = row.map(cell => if cell.first() is some(agent) { town.agents[agent].mark } else { " " })
    Console.print("  |{marks.join("")}|")
  }

  Console.print("")
}

fn print_clustering(clustering: Clustering) {
  Console.print("                        observed   at random")
  if clustering.like_share is some(share) { print_comparison("Share of pairs alike", share, 2) }
  print_comparison("Only like neighbors", clustering.unmixed_agents, 0)
  print_comparison("Clusters", clustering.cluster_count, 0)
  print_comparison("Largest cluster", clustering.largest_cluster, 0)
}

fn print_comparison(name: Str, comparison: Comparison, digits: u8) {
  observed = comparison.observed.to_fixed(digits)
  random = "{comparison.expected().to_fixed(digits)} ± {comparison.spread().to_fixed(digits)}"
  Console.print("{name.pad_end(24)}{observed.pad_start(8)}   {random}")
}

fn describe(move: Move) -> Text {
  var text = if move.partner is some(partner) {
    "agents {move.mover.agent} and {partner.agent} traded places"
  } else {
    "agent {move.mover.agent} moved to place {move.mover.to}"
  }

  if move.prompted_by() is some(cause) { text.add(" because of move {cause}") }
  if not move.unsettled.is_empty() { text.add(", which unsettled {move.unsettled}") }
  text
}
