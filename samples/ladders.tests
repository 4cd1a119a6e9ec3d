// Everyone starts at the foot of a ladder that has room for them all on each rung. Nobody is in
// anyone's way, so the moves show the order of the turns.

import neighbors { AgentId, Places, Population, Rules, Score, Simulation, Surroundings }

pub const top = 499
const enough = 1000.0

// A climber always wants a higher rung. So does anyone else, unless it has the company that it
// likes.
pub type Resident = climber | likes_housemates(Int)

fn height(agent: Resident, around: Surroundings<Resident>) -> Score {
  if agent == :likes_housemates(around.housemates().size) { enough } else { F64(around.place) }
}

pub fn ladder(take agents: List<Resident>) -> Population<Resident> {
  Population(Places(List.filled(top + 1, agents.size), []), agents, List.filled(agents.size, 0))
}

pub fn climb(start: Population<Resident>, seed: Int, max_moves: Size) -> Simulation<Resident> {
  var simulation = Simulation(start, Rules<Resident> { score: height, content_at: enough }, seed)
  _ = simulation.run(max_moves)
  simulation
}

pub fn movers(simulation: Simulation<Resident>) -> List<AgentId> {
  simulation.moves.map(move => move.mover.agent)
}
