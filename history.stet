// The record of a run.

import ./places { PlaceId }
import ./population { AgentId, Change }
import ./rules { Score }

// One agent's part in a move.
pub data Relocation {
  agent: AgentId,
  from: PlaceId,
  to: PlaceId,
  score_before: Score,
  score_after: Score,
}

// A move to a vacancy, or a trade if there's a partner.
pub data Move {
  mover: Relocation,
  partner: Relocation?,
  // The agents who were content before this move and not after it, in rising order.
  unsettled: List<AgentId>,
}

pub fn Move.change(self) -> Change {
  Change { agent: @mover.agent, to: @mover.to, partner: @partner?.agent }
}
