// Agents who unsettle each other with every move, and so make long chains and never settle.

import neighbors { Reach, Rules, Score, Surroundings }
import ./boards { same_for_all }

// An even agent wants company, and an odd one wants none.
fn chase(agent: Int, around: Surroundings<Int>) -> Score {
  F64(if agent % 2 == 0 { around.neighbors.size } else { 1 - around.neighbors.size })
}

pub fn chasing(reach: Reach = :unlimited) -> Rules<Int> {
  Rules<Int> { score: chase, content_at: 1.0, reach: same_for_all(_, reach) }
}
