// All the populations that a run has been through, and what it means for its record to be true to
// them. Only claims use these, so they take no room in a running program.

part proofs/past

import ./history { CapacityChange, Move, MoveId }
import ./population { AgentId, Population }
import ./rules { Rules }
import ./town { Town }

internal spec data Past<Agent: Owned> {
  // The population at the start, and just after each move.
  states: List<Population<Agent>>,
  // The population just before each move.
  befores: List<Population<Agent>>,
}

internal spec fn Past.with_move(
  self,
  before: Population<Agent>,
  after: Population<Agent>,
) -> Past<Agent> {
  Past { states: @states + [after], befores: @befores + [before] }
}

internal spec fn Past.is_prefix_of(self, later: Past<Agent>) -> Bool {
  @states.is_prefix_of(later.states) and @befores.is_prefix_of(later.befores)
}

// Whether it leads up to a town, with nothing but capacities changing between moves. So the scores
// are still those that the last move left.
internal spec fn Past.leads_up_to(self, town: Town<Agent>) -> Bool {
  @states.size == @befores.size + 1
    and (every id, before in @befores { @states[id].differs_only_in_capacities(before) })
    and @states[@befores.size].differs_only_in_capacities(town.population)
    and every agent, score in town.scores {
      identical(some(score), town.rules.actual_score(@states[@befores.size], agent))
    }
}

// Whether each move is a true account of its step, and replaying them gives the present homes.
internal spec fn Past.bears_out_moves(self, moves: [Move], town: Town<Agent>) -> Bool {
  @befores.size == moves.size
    and @states.size == moves.size + 1
    and (every id, move in moves {
      history.is_record_of(move, town.rules, @befores[id], @states[id + 1])
    })
    and town.population.homes == history.replayed(@states[0].homes, moves)
}

// Whether each move went by the capacities that the record gives for it, and so will any later one.
internal spec fn Past.bears_out_capacities(
  self,
  listed: [CapacityChange],
  town: Town<Agent>,
) -> Bool {
  require @states.size > 0

  at_start = @states[0].places.capacities
  (every id, before in @befores {
    before.places.capacities == history.capacities_for(id, at_start, listed)
  })
    and every id: Int {
      if id >= @befores.size {
        town.population.places.capacities == history.capacities_for(id, at_start, listed)
      }
    }
}

// Whether each move's causes come before it and did unsettle its agents, and none is stale or left
// out.
internal spec fn Past.bears_out_blame(self, moves: [Move], rules: Rules<Agent>) -> Bool {
  require @states.size > moves.size

  (every id, move in moves { history.is_explained(move, moves[..id]) })
    and every id, move in moves { history.blames_rightly(move, rules, @states[..id + 1]) }
}

// The same, of the cause that each agent's next move would be given.
internal spec fn Past.bears_out_causes(
  self,
  causes: [MoveId?],
  moves: [Move],
  town: Town<Agent>,
) -> Bool {
  causes.size == town.scores.size
    and (every agent, cause in causes { history.names_unsettler(cause, agent, moves) })
    and every agent, cause in causes {
      town.rules.is_content(town.population, agent)
        or history.was_last_content(agent, cause, town.rules, @states)
    }
}
