// A chain should take time in keeping with its own size, however many other moves there are, and
// even if it's asked for between one move and the next.

import neighbors { Places, Population, Reach, Rules, Score, Simulation, Surroundings }
import random

// An even agent wants company, and an odd one wants none.
fn chase(agent: Int, around: Surroundings<Int>) -> Score {
  F64(if agent % 2 == 0 { around.housemates().size } else { 1 - around.housemates().size })
}

fn next_door(_agent: Int) -> Reach { :links(1) }

// Each pair chases around two rooms of its own, so its moves make one chain.
fn chases(pair_count: Size) -> Simulation<Int> {
  agents = List.filled_by(2 * pair_count, agent => agent)
  links = List.filled_by(pair_count, pair => (2 * pair, 2 * pair + 1))
  start = Population(Places(List.filled(agents.size, 2), links), agents, agents)
  Simulation(start, Rules<Int> { score: chase, content_at: 1.0, reach: next_door }, 1)
}

// Asks about earlier moves, drawn at random, as the run goes on.
fn check(pair_count: Size) {
  var simulation = chases(pair_count), rng = random.new(pair_count)
  var moves_by_pair = List.filled(pair_count, List<Int>()), total = 0, taken = 0s
  for made in 0..200_000 {
    move = simulation.step() else panic("the chase ended")
    moves_by_pair[move.mover.agent / 2].push(made)

    // The longer the chains are, the fewer are asked for.
    if total > 5 * made { continue }
    first = rng.between(0, made)
    began = Clock.monotonic()
    chain = simulation.chain_from(first)
    taken += Clock.monotonic() - began
    total += chain.moves.size

    expected = moves_by_pair[simulation.moves[first].mover.agent / 2].filter(id => id >= first)
    if chain.moves != expected or chain.depth != expected.size - 1 { panic("a chain is wrong") }

    // The margin allows for a busy machine.
    if taken > 3us * total + 500ms { panic("{pair_count} pairs took {taken} for {total} moves") }
  }
}

fn main() {
  for pair_count in [1, 30, 1000, 30_000, 200_000] { check(pair_count) }
}
