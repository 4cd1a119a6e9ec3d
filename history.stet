// The record of a run.

part proofs/history

import ./places { PlaceId, is_rising }
import ./population { AgentId, Change, Population }
import ./rules { Rules, Score }

// Moves are numbered from 0, in the order that they were made.
pub type MoveId = Size

// One agent's part in a move.
pub data Relocation {
  agent: AgentId,
  from: PlaceId,
  to: PlaceId,
  score_before: Score,
  score_after: Score,
  // The move that last turned this agent from content to discontented. It's none if the agent has
  // been discontented from the start.
  unsettled_by: MoveId?,
}

// A move to a vacancy, or a trade if there's a partner.
pub data Move {
  mover: Relocation,
  partner: Relocation?,
  // The agents who were content before this move and not after it, in rising order.
  unsettled: List<AgentId>,
}

pub fn Move.change(self) -> Change {
  Change { agent: @mover.agent, to: @mover.to, partner: @partner?.agent }
}

// Returns the move that prompted this one. A trade waits until both of its agents are discontented,
// so if they were unsettled by different moves, it's the later one.
pub fn Move.prompted_by(self) -> MoveId? {
  claim (result else -1) == max(@mover.unsettled_by else -1, @partner?.unsettled_by else -1)

  first = @mover.unsettled_by else return @partner?.unsettled_by
  second = @partner?.unsettled_by else return first
  max(first, second)
}

// A move, those that it prompted, those that they prompted, and so on.
pub data Chain {
  // In the order that they were made, so the one that began the chain is first.
  moves: List<MoveId>,
  // The longest line of promptings. It's 0 if the first move prompted nothing.
  depth: Size,
}

// A place's capacity being set to a different one. It isn't a move, and is in no chain.
pub data CapacityChange {
  place: PlaceId,
  old_capacity: Size,
  new_capacity: Size,
  // How many moves had been made, which is also the number of the next one.
  moves_before: Size,
}

// Whether a move is a full and true account of what changed between two populations.
internal spec fn is_record_of<Agent: Owned>(
  move: Move,
  rules: Rules<Agent>,
  before: Population<Agent>,
  after: Population<Agent>,
) -> Bool {
  rules.is_permitted(before, move.change())
    and before.leads_to(move.change(), after)
    and is_gain(move.mover, rules, before, after)
    and (if move.partner is some(partner) { is_gain(partner, rules, before, after) })
    and is_rising(move.unsettled)
    and every agent: AgentId {
      move.unsettled.has(agent)
        == (rules.is_content(before, agent) and not rules.is_content(after, agent))
    }
}

// Whether a relocation has its agent's real places and scores, and those are a discontented agent's
// gain.
spec fn is_gain<Agent: Owned>(
  relocation: Relocation,
  rules: Rules<Agent>,
  before: Population<Agent>,
  after: Population<Agent>,
) -> Bool {
  Relocation { agent, from, to, score_before, score_after, .. } = relocation
  before.homes.get(agent) == from
    and after.homes.get(agent) == to
    and identical(some(score_before), rules.actual_score(before, agent))
    and identical(some(score_after), rules.actual_score(after, agent))
    and score_before < rules.content_at
    and score_before < score_after
}

// Returns everyone's place after some moves, as a user would work it out from the record alone.
internal spec fn replayed(homes: List<PlaceId>, moves: [Move]) -> List<PlaceId> {
  last = moves.last() else return homes
  moved = relocated(replayed(homes, moves[..moves.size - 1]), last.mover)
  if last.partner is some(partner) { relocated(moved, partner) } else { moved }
}

spec fn relocated(homes: List<PlaceId>, relocation: Relocation) -> List<PlaceId> {
  if relocation.agent < homes.size {
    homes.with_item_at(relocation.agent, relocation.to)
  } else {
    homes
  }
}

// Returns the capacities that were in force for a move, as a user would work them out from the
// record alone.
internal spec fn capacities_for(
  move: Int,
  start: List<Size>,
  changes: [CapacityChange],
) -> List<Size> {
  last = changes.last() else return start
  before = capacities_for(move, start, changes[..changes.size - 1])
  if last.moves_before <= move and last.place < before.size {
    before.with_item_at(last.place, last.new_capacity)
  } else {
    before
  }
}

// Whether a move's causes come before it, and each did unsettle its agent.
internal spec fn is_explained(move: Move, earlier: [Move]) -> Bool {
  has_its_cause(move.mover, earlier)
    and if move.partner is some(partner) { has_its_cause(partner, earlier) }
}

spec fn has_its_cause(relocation: Relocation, earlier: [Move]) -> Bool {
  names_unsettler(relocation.unsettled_by, relocation.agent, earlier)
}

internal spec fn names_unsettler(cause: MoveId?, agent: AgentId, moves: [Move]) -> Bool {
  if cause is some(id) { id < moves.size and moves[id].unsettled.has(agent) }
}

// Whether each of a move's agents is blamed on the move that ended its last spell of content. The
// states are the populations before each move, up to this one.
internal spec fn blames_rightly<Agent: Owned>(
  move: Move,
  rules: Rules<Agent>,
  states: [Population<Agent>],
) -> Bool {
  was_last_content(move.mover.agent, move.mover.unsettled_by, rules, states)
    and if move.partner is some(partner) {
      was_last_content(partner.agent, partner.unsettled_by, rules, states)
    }
}

// Whether an agent was content just before a move and never since, or with no move, never at all.
internal spec fn was_last_content<Agent: Owned>(
  agent: AgentId,
  cause: MoveId?,
  rules: Rules<Agent>,
  states: [Population<Agent>],
) -> Bool {
  if cause is some(id) {
    id < states.size
      and rules.is_content(states[id], agent)
      and every later in id + 1..states.size { not rules.is_content(states[later], agent) }
  } else {
    every state in states { not rules.is_content(state, agent) }
  }
}

// Counts the promptings that lead from one move to another, if any do.
spec fn promptings_between(moves: [Move], first: MoveId, last: MoveId) -> Int? {
  decreases last
  claim if result is some(count) { count >= 0 and first <= last < moves.size }

  if last >= moves.size { return none }
  if last == first { return 0 }
  cause = try moves[last].prompted_by()
  if cause >= last { return none }
  (try promptings_between(moves, first, cause)) + 1
}

// Whether a chain has just the moves that one move led to, in order, and its longest line's length.
internal spec fn is_chain_from(chain: Chain, moves: [Move], first: MoveId) -> Bool {
  is_rising(chain.moves)
    and (every id: MoveId {
      chain.moves.has(id) == (promptings_between(moves, first, id) is not none)
    })
    and (every id in chain.moves {
      promptings_between(moves, first, id) is some(count) and count <= chain.depth
    })
    and any id in chain.moves { promptings_between(moves, first, id) == chain.depth }
}

// Whether each chain is that of a move which nothing prompted, and each move is in exactly one.
internal spec fn are_all_chains(chains: [Chain], moves: [Move]) -> Bool {
  (every chain in chains {
    chain.moves.first() is some(first)
      and first < moves.size
      and moves[first].prompted_by() is none
      and is_chain_from(chain, moves, first)
  })
    and (every id in 0..moves.size {
      any chain in chains { chain.moves.has(id) }
    })
    and every j in 0..chains.size {
      every i in 0..j {
        every id in chains[i].moves { not chains[j].moves.has(id) }
      }
    }
}

// Whether there's a list for each move, of just the later ones that it prompted.
internal spec fn lists_promptings(prompted: [List<MoveId>], moves: [Move]) -> Bool {
  opaque
  prompted.size == moves.size and every cause, listed in prompted {
    every id: MoveId {
      listed.has(id) == (cause < id < moves.size and moves[id].prompted_by() == cause)
    }
  }
}

// Brings the lists of promptings up to date with a move that's about to follow the earlier ones.
internal fn add_prompting(edit prompted: List<List<MoveId>>, earlier: [Move], move: Move) {
  proved require lists_promptings(prompted, earlier)
  claim lists_promptings(prompted, earlier + [move])

  if move.prompted_by() is some(cause) { prompted[cause].push(earlier.size) }
  prompted.push([])
}

// Follows the promptings outward, one depth at a time, and so looks at no move outside the chain.
internal fn chain_from(moves: [Move], prompted: [List<MoveId>], first: MoveId) -> Chain {
  require first < moves.size
  proved require lists_promptings(prompted, moves)
  claim is_chain_from(result, moves, first)

  var found = Set.of([first]), deepest: List<MoveId> = [first], depth: Size = 0
  loop {
    invariant not deepest.is_empty()
    invariant every id: MoveId {
      deepest.has(id) == (promptings_between(moves, first, id) == depth)
    }

    invariant every id: MoveId {
      found.has(id) == (promptings_between(moves, first, id) is some(count) and count <= depth)
    }

    next = deepest.flat_map(id => prompted[id])
    prove every id: MoveId {
      next.has(id) == (promptings_between(moves, first, id) == depth + 1)
    }

    if next.is_empty() { break }
    found.extend(next)
    deepest = next
    depth += 1
  }

  prove every id: MoveId {
    if promptings_between(moves, first, id) is some(count) { count <= depth }
  } by {
    has_no_gap(moves, first, id, depth)
  }

  Chain { moves: found.keys().sorted(), depth }
}

data Position { chain: Size, depth: Size }

// Returns the chain of each move that nothing prompted.
internal fn all_chains(moves: [Move]) -> List<Chain> {
  claim result.sum(chain => chain.moves.size) == moves.size
  claim are_all_chains(result, moves)

  var chains = List<Chain>(), positions = List<Position>()
  for id, move in moves {
    invariant positions.size == id
    invariant every chain in chains { chain.moves.size > 0 and is_rising(chain.moves) }
    invariant every at, chain in chains {
      every each in chain.moves {
        each < id and positions[each].chain == at and positions[each].depth <= chain.depth
      }
    }

    invariant every chain in chains { moves[chain.moves[0]].prompted_by() is none }
    invariant every chain in chains {
      any each in chain.moves { positions[each].depth == chain.depth }
    }

    invariant every each, position in positions {
      position.chain < chains.size
        and chains[position.chain].moves.has(each)
        and promptings_between(moves, chains[position.chain].moves[0], each) == position.depth
    }

    if move.prompted_by() is some(cause) {
      position = Position { chain: positions[cause].chain, depth: positions[cause].depth + 1 }
      edit chain = chains[position.chain]
      chain.moves.push(id)
      chain.depth = max(chain.depth, position.depth)
      positions.push(position)
    } else {
      positions.push(Position { chain: chains.size, depth: 0 })
      chains.push(Chain { moves: [id], depth: 0 })
    }
  }

  prove every chain in chains { is_chain_from(chain, moves, chain.moves[0]) } by {
    prove every id in 0..moves.size {
      if promptings_between(moves, chain.moves[0], id) is not none { chain.moves.has(id) }
    } by {
      has_one_beginning(moves, chain.moves[0], chains[positions[id].chain].moves[0], id)
    }
  }

  chains
}
