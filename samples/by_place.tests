// Agents whose scores depend only on their places, so that a run can be worked out by hand.

import neighbors { PlaceId, Places, Population, Reach, Rules, Score, Simulation, Surroundings }

// The scores are listed from place 0 up.
pub data Agent { scores: List<F64>, reach: Reach = :unlimited }

fn score(agent: Agent, around: Surroundings<Agent>) -> Score { agent.scores[around.place] }
fn reach(agent: Agent) -> Reach { agent.reach }
pub fn rules(content_at: Score) -> Rules<Agent> { Rules<Agent> { score, content_at, reach } }

// Links each place to the next.
pub fn line(capacities: [Int]) -> Places {
  Places(capacities, List.filled_by(capacities.size - 1, place => (place, place + 1)))
}

// Puts agents in a line of single seats, which has a place for each of their scores.
pub fn lined_up(take agents: List<Agent>, homes: [Int]) -> Population<Agent> {
  Population(line(List.filled(agents[0].scores.size, 1)), agents, homes)
}

// Puts one agent in place 0.
pub fn alone(
  take places: Places,
  take scores: List<F64>,
  reach: Reach = :unlimited,
) -> Population<Agent> {
  Population(places, [Agent { scores, reach }], [0])
}

// Where each move took its mover.
pub fn stops<Mover: Owned>(simulation: Simulation<Mover>) -> List<PlaceId> {
  simulation.moves.map(move => move.mover.to)
}
