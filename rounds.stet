// Whose turn it is. In a round, each agent who was discontented at its start gets one turn, in a
// random order.

import random { Rng }
import ./population { AgentId, Change }
import ./seeds
import ./town { Town }

internal type Rounds {
  pub readonly rng: Rng,
  // Those who have yet to take their turns in this round, with the next one last.
  pub readonly waiting: List<AgentId>,
}

internal fn Rounds.new(seed: Int) -> Rounds { Rounds { rng: seeds.for_turns(seed), waiting: [] } }

// Gives turns until somebody picks a move or trade. Only a whole round without one shows that the
// town is settled. In that case no turns or draws are used up, so that if a place is then given
// more seats, the round goes on from the last move.
internal fn Rounds.next_pick<Agent: Owned>(edit self, edit town: Town<Agent>) -> Change? {
  claim town.is_same_town(old town)
  claim if result is some(change) {
    town.rules.is_permitted(town.population, change)
  } else {
    town.rules.permits_nothing(town.population) and identical(self, old self)
  }

  var rng = copy @rng
  if take_turns(edit town, edit @waiting, edit rng) is some(change) {
    @rng = rng
    return change
  }

  var round = town.discontented.keys()
  rng.shuffle(edit round)

  // The new round leaves out nobody who could move.
  prove every change: Change {
    if town.rules.is_permitted(town.population, change) { round.has(change.agent) }
  } by {
    prove town.discontented.has(change.agent)
  }

  change = try take_turns(edit town, edit round, edit rng)
  @waiting = round
  @rng = rng
  change
}

// Gives turns to those who are waiting, until one picks an option. If none does, all still wait.
fn take_turns<Agent: Owned>(
  edit town: Town<Agent>,
  edit waiting: List<AgentId>,
  edit rng: Rng,
) -> Change? {
  claim town.is_same_town(old town)
  claim if result is some(change) {
    town.rules.is_permitted(town.population, change)
  } else {
    waiting == old waiting and every agent in waiting { town.is_stuck(agent) }
  }

  for at in reverse 0..waiting.size {
    if town.choose(waiting[at], edit rng) is some(change) {
      waiting.truncate(at)
      return change
    }
  }

  none
}
