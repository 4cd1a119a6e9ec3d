// The ways in which a user may split up or watch a run.

import neighbors { Simulation }

pub type Way = at_once | at_once_twice | by_short_runs | by_steps | asking_each_time

// More moves than any sample takes to settle.
const plenty = 225_000

// Makes this way's next calls, and returns whether there's more to do.
pub fn Way.advance<Agent: Owned>(self, edit simulation: Simulation<Agent>) -> Bool {
  match self {
    :at_once => simulation.run(plenty) == :out_of_moves
    :at_once_twice => {
      _ = simulation.run(plenty)
      simulation.run(plenty) == :out_of_moves
    }
    :by_short_runs => simulation.run(1) == :out_of_moves
    :by_steps => simulation.step() is not none
    :asking_each_time => {
      if simulation.is_settled() { return false }
      _ = simulation.step()
      true
    }
  }
}

pub fn Way.settle<Agent: Owned>(self, edit simulation: Simulation<Agent>) {
  while @advance(edit simulation) {}
}
