// Lemmas about chains.

part of history

proof fn has_one_beginning(moves: [Move], a: MoveId, b: MoveId, last: MoveId) {
  require promptings_between(moves, a, last) is not none
    and promptings_between(moves, b, last) is not none
  require moves[a].prompted_by() is none and moves[b].prompted_by() is none
  decreases last
  claim a == b

  if moves[last].prompted_by() is some(cause) { has_one_beginning(moves, a, b, cause) }
}

// If no move is just one prompting beyond a depth, none is any farther.
proof fn has_no_gap(moves: [Move], first: MoveId, last: MoveId, depth: Size) {
  require every id: MoveId { promptings_between(moves, first, id) != depth + 1 }
  decreases last
  claim if promptings_between(moves, first, last) is some(count) { count <= depth }

  if last < moves.size and moves[last].prompted_by() is some(cause) and cause < last {
    has_no_gap(moves, first, cause, depth)
  }
}

internal proof fn stays_discontented<Agent: Owned>(
  agent: AgentId,
  cause: MoveId?,
  rules: Rules<Agent>,
  states: [Population<Agent>],
  next: Population<Agent>,
) {
  require was_last_content(agent, cause, rules, states) and not rules.is_content(next, agent)
  claim was_last_content(agent, cause, rules, states + [next])
}
