// A lemma about what one more move does to the causes.

part of past

internal proof fn Past.keeps_causes_true(
  self,
  moves: [Move],
  move: Move,
  before: Town<Agent>,
  after: Town<Agent>,
  old_causes: [MoveId?],
  causes: [MoveId?],
) {
  require @leads_up_to(before) and @befores.size == moves.size
  require @bears_out_causes(old_causes, moves, before)
  require identical(after.rules, before.rules)
  require history.is_record_of(move, before.rules, before.population, after.population)
  require causes.size == old_causes.size and every agent, cause in causes {
    cause == if move.unsettled.has(agent) { moves.size } else { old_causes[agent] }
  }

  claim @with_move(before.population, after.population)
    .bears_out_causes(causes, moves + [move], after)

  rules = before.rules

  // No change of capacity since the last move has unsettled anyone.
  prove every agent: AgentId {
    rules.is_content(@states[moves.size], agent) == rules.is_content(before.population, agent)
  }

  prove every agent, cause in causes {
    rules.is_content(after.population, agent)
      or history.was_last_content(agent, cause, rules, @states)
  }

  // So each cause is still right once this move's population is added to the states.
  prove every agent, cause in causes {
    if not rules.is_content(after.population, agent) {
      history.was_last_content(agent, cause, rules, @states + [after.population])
    }
  } by {
    history.stays_discontented(agent, cause, rules, @states, after.population)
  }
}
