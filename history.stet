// The record of a run.

import ./places { PlaceId, is_rising }
import ./population { AgentId, Change, Population }
import ./rules { Rules, Score }

// Moves are numbered from 0, in the order that they were made.
pub type MoveId = Size

// One agent's part in a move.
pub data Relocation {
  agent: AgentId,
  from: PlaceId,
  to: PlaceId,
  score_before: Score,
  score_after: Score,
  // The move that last turned this agent from content to discontented. It's none if the agent has
  // been discontented from the start.
  unsettled_by: MoveId?,
}

// A move to a vacancy, or a trade if there's a partner.
pub data Move {
  mover: Relocation,
  partner: Relocation?,
  // The agents who were content before this move and not after it, in rising order.
  unsettled: List<AgentId>,
}

pub fn Move.change(self) -> Change {
  Change { agent: @mover.agent, to: @mover.to, partner: @partner?.agent }
}

// Returns the move that prompted this one. A trade waits until both of its agents are discontented,
// so if they were unsettled by different moves, it's the later one.
pub fn Move.prompted_by(self) -> MoveId? {
  first = @mover.unsettled_by else return @partner?.unsettled_by
  second = @partner?.unsettled_by else return first
  max(first, second)
}

// A move, those that it prompted, those that they prompted, and so on.
pub data Chain {
  // In the order that they were made, so the one that began the chain is first.
  moves: List<MoveId>,
  // The longest line of promptings. It's 0 if the first move prompted nothing.
  depth: Size,
}

// Whether a move is a full and true account of what changed between two populations.
internal spec fn is_record_of<Agent: Owned>(
  move: Move,
  rules: Rules<Agent>,
  before: Population<Agent>,
  after: Population<Agent>,
) -> Bool {
  rules.is_permitted(before, move.change())
    and before.leads_to(move.change(), after)
    and is_gain(move.mover, rules, before, after)
    and (if move.partner is some(partner) { is_gain(partner, rules, before, after) })
    and is_rising(move.unsettled)
    and every agent: AgentId {
      move.unsettled.has(agent)
        == (rules.is_content(before, agent) and not rules.is_content(after, agent))
    }
}

// Whether a relocation has its agent's real places and scores, and those are a discontented agent's
// gain.
spec fn is_gain<Agent: Owned>(
  relocation: Relocation,
  rules: Rules<Agent>,
  before: Population<Agent>,
  after: Population<Agent>,
) -> Bool {
  Relocation { agent, from, to, score_before, score_after, .. } = relocation
  before.homes.get(agent) == from
    and after.homes.get(agent) == to
    and identical(some(score_before), rules.actual_score(before, agent))
    and identical(some(score_after), rules.actual_score(after, agent))
    and score_before < rules.content_at
    and score_before < score_after
}

// Returns everyone's place after some moves, as a user would work it out from the record alone.
internal spec fn replayed(homes: List<PlaceId>, moves: [Move]) -> List<PlaceId> {
  last = moves.last() else return homes
  moved = relocated(replayed(homes, moves[..moves.size - 1]), last.mover)
  if last.partner is some(partner) { relocated(moved, partner) } else { moved }
}

spec fn relocated(homes: List<PlaceId>, relocation: Relocation) -> List<PlaceId> {
  if relocation.agent < homes.size {
    homes.with_item_at(relocation.agent, relocation.to)
  } else {
    homes
  }
}

// Whether a move's causes come before it, and each did unsettle its agent.
internal spec fn is_explained(move: Move, earlier: [Move]) -> Bool {
  has_its_cause(move.mover, earlier)
    and if move.partner is some(partner) { has_its_cause(partner, earlier) }
}

spec fn has_its_cause(relocation: Relocation, earlier: [Move]) -> Bool {
  names_unsettler(relocation.unsettled_by, relocation.agent, earlier)
}

internal spec fn names_unsettler(cause: MoveId?, agent: AgentId, moves: [Move]) -> Bool {
  if cause is some(id) { id < moves.size and moves[id].unsettled.has(agent) }
}

// Whether each of a move's agents is blamed on the move that ended its last spell of content. The
// states are the populations before each move, up to this one.
internal spec fn blames_rightly<Agent: Owned>(
  move: Move,
  rules: Rules<Agent>,
  states: [Population<Agent>],
) -> Bool {
  was_last_content(move.mover.agent, move.mover.unsettled_by, rules, states)
    and if move.partner is some(partner) {
      was_last_content(partner.agent, partner.unsettled_by, rules, states)
    }
}

// Whether an agent was content just before a move and never since, or with no move, never at all.
internal spec fn was_last_content<Agent: Owned>(
  agent: AgentId,
  cause: MoveId?,
  rules: Rules<Agent>,
  states: [Population<Agent>],
) -> Bool {
  if cause is some(id) {
    id < states.size
      and rules.is_content(states[id], agent)
      and every later in id + 1..states.size { not rules.is_content(states[later], agent) }
  } else {
    every state in states { not rules.is_content(state, agent) }
  }
}

internal fn chain_from(moves: [Move], first: MoveId) -> Chain {
  require first < moves.size

  var depths = Map<MoveId, Size>.of_pairs([(first, 0)]), deepest: Size = 0
  for id in first + 1..moves.size {
    cause = moves[id].prompted_by() else continue
    depth = (depths.get(cause) else continue) + 1
    depths[id] = depth
    deepest = max(deepest, depth)
  }

  Chain { moves: depths.keys(), depth: deepest }
}

data Position { chain: Size, depth: Size }

// Returns the chain of each move that nothing prompted.
internal fn all_chains(moves: [Move]) -> List<Chain> {
  claim result.sum(chain => chain.moves.size) == moves.size

  var chains = List<Chain>(), positions = List<Position>()
  for id, move in moves {
    if move.prompted_by() is some(cause) {
      position = Position { chain: positions[cause].chain, depth: positions[cause].depth + 1 }
      edit chain = chains[position.chain]
      chain.moves.push(id)
      chain.depth = max(chain.depth, position.depth)
      positions.push(position)
    } else {
      positions.push(Position { chain: chains.size, depth: 0 })
      chains.push(Chain { moves: [id], depth: 0 })
    }
  }

  chains
}
