// A chain should take time in keeping with its own size, however many other moves there are, and
// even if it's asked for between one move and the next.

import neighbors { Places, Population, Simulation }
import random
import /samples/boards { settled_board }
import /samples/chases { chasing }

// Each pair chases between two rooms of its own, so its moves make one chain. A closed place
// between the rooms keeps them out of each other's sight.
fn chases(pair_count: Size) -> Simulation<Int> {
  capacities = List.filled_by(3 * pair_count, place => if place % 3 == 1 { 0 } else { 2 })
  agents = List.filled_by(2 * pair_count, agent => agent)
  homes = agents.map(agent => agent / 2 * 3 + agent % 2 * 2)
  links = agents.map(agent => (homes[agent], agent / 2 * 3 + 1))
  Simulation(Population(Places(capacities, links), agents, homes), chasing(:links(2)), 1)
}

// Asks about earlier moves, drawn at random, as the run goes on.
fn check_chases(pair_count: Size) {
  var simulation = chases(pair_count), rng = random.new(pair_count)
  var moves_by_pair = List.filled(pair_count, List<Int>()), total = 0, taken = 0s
  for made in 0..200_000 {
    move = simulation.step() else panic("the chase ended")
    moves_by_pair[move.mover.agent / 2].push(made)

    // The longer the chains are, the fewer are asked for.
    if total > 5 * made { continue }
    first = rng.between(0, made)
    began = Clock.monotonic()
    chain = simulation.chain_from(first)
    taken += Clock.monotonic() - began
    total += chain.moves.size

    expected = moves_by_pair[simulation.moves[first].mover.agent / 2].filter(id => id >= first)
    if chain.moves != expected or chain.depth != expected.size - 1 { panic("a chain is wrong") }

    // The margin allows for a busy machine.
    if taken > 3us * total + 500ms { panic("{pair_count} pairs took {taken} for {total} moves") }
  }
}

// Asks about every move, once the run is over.
fn check_settled_board() {
  simulation = settled_board(600, 0.5, :unlimited, 110_007)
  began = Clock.monotonic()
  var total = 0
  for id in 0..simulation.moves.size { total += simulation.chain_from(id).moves.size }
  taken = Clock.monotonic() - began
  if total != 242_903 or taken > 2s { panic("the chains held {total} moves, and took {taken}") }
}

fn main() {
  check_settled_board()
  for pair_count in [1, 30, 1000, 30_000, 200_000] { check_chases(pair_count) }
}
