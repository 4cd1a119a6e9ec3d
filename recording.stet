// Writes down each move or trade as it's made, and keeps track of what led to what.

import ./history { Move, MoveId, Relocation }
import ./places { PlaceId }
import ./population { AgentId, Change }
import ./rules { Score }
import ./town { Town }

internal type Causes {
  // For each agent, the latest move that unsettled it.
  pub readonly unsettled_by: List<MoveId?>,
  // For each move, those that it has prompted.
  pub readonly prompted: List<List<MoveId>>,
}

internal fn Causes.new(agent_count: Size) -> Causes {
  Causes { unsettled_by: List<MoveId?>.filled(agent_count, none), prompted: [] }
}

// Takes account of a move that's about to follow the earlier ones.
internal fn Causes.add(edit self, earlier: [Move], move: Move) {
  proved require history.lists_promptings(@prompted, earlier)
  claim history.lists_promptings(@prompted, earlier + [move])
  claim @unsettled_by.size == old @unsettled_by.size
  claim every agent, cause in @unsettled_by {
    cause == if move.unsettled.has(agent) { earlier.size } else { (old @unsettled_by)[agent] }
  }

  for agent in move.unsettled { @unsettled_by[agent] = earlier.size }
  history.add_prompting(edit @prompted, earlier, move)
}

// Makes a move or trade, and returns its record.
internal fn make_move<Agent: Owned>(
  edit town: Town<Agent>,
  change: Change,
  causes: [MoveId?],
) -> Move {
  proved require town.rules.is_permitted(town.population, change)
  proved require causes.size == town.scores.size
  claim identical(town.rules, old town.rules) and result.change() == change
  claim history.is_record_of(result, town.rules, old town.population, town.population)
  claim result.mover.unsettled_by == causes[change.agent]
  claim if result.partner is some(partner) { partner.unsettled_by == causes[partner.agent] }

  mover_was = standing(town, change.agent)
  partner_was = change.partner.map(partner => standing(town, partner))
  unsettled = town.apply(change)
  Move {
    mover: relocation(town, mover_was, causes),
    partner: partner_was.map(was => relocation(town, was, causes)),
    unsettled,
  }
}

data Standing { agent: AgentId, place: PlaceId, score: Score }

fn standing<Agent: Owned>(town: Town<Agent>, agent: AgentId) -> Standing {
  Standing { agent, place: town.population.homes[agent], score: town.scores[agent] }
}

fn relocation<Agent: Owned>(town: Town<Agent>, before: Standing, causes: [MoveId?]) -> Relocation {
  after = standing(town, before.agent)
  Relocation {
    agent: before.agent,
    from: before.place,
    to: after.place,
    score_before: before.score,
    score_after: after.score,
    unsettled_by: causes[before.agent],
  }
}
