// Finds who has no option, but would have one if everybody's reach were unlimited.

import random { Rng }
import ./population { AgentId, Change }
import ./survey { Survey }
import ./town { Town }

// An agent tries an eighth as many shortcuts as it has candidates, so that when they find nothing,
// they've added little to the cost of going through them all. No answer depends on this number.
const candidates_per_shortcut = 8

// Asks about one agent after another. What it keeps only affects how soon each answer is known.
internal type HeldBackSearch<Agent: Owned> {
  pub readonly town: read Town<Agent>,
  shortcuts: Shortcuts,
}
  claim every find in @shortcuts.finds { find.to < @town.population.places.count() }
  claim every method { identical(@town, old @town) }

internal fn HeldBackSearch.new(town: Town<Agent>, take rng: Rng) -> HeldBackSearch<Agent> {
  claim identical(result.town, town)

  HeldBackSearch { town, shortcuts: Shortcuts { finds: [], rng } }
}

internal fn HeldBackSearch.is_held_back(edit self, agent: AgentId) -> Bool {
  claim result == @town.rules.holds_back(@town.population, agent)

  @town.discontented.has(agent)
    and @find_permitted(agent) is none
    and @find_agreed(agent) is not none
}

fn HeldBackSearch.find_permitted(edit self, agent: AgentId) -> Change? {
  proved require agent < @town.scores.size
  claim if result is some(change) {
    change.agent == agent and @town.rules.is_permitted(@town.population, change)
  } else {
    @town.is_stuck(agent)
  }

  // This is true of everyone once a long run has settled.
  town = @town
  if town.memo.is_still_stuck(agent) { return none }

  var survey = Survey(town.population.places, town.population.homes[agent])
  if town.rules.reach_of(town.population, agent) is :links(_) {
    return town.options(agent, edit survey).first()
  }

  found = @shortcuts.find(town, agent, change => town.permits(change, edit survey))
  prove if found is some(change) { change.agent == agent }

  // A shortcut is tested like any other candidate, so it can't give a wrong answer.
  prove if found is some(change) { town.rules.is_permitted(town.population, change) }

  // And the search only gives up once it has been through them all.
  prove if found is none {
    every change in town.candidates(agent).remaining() {
      not town.rules.is_permitted(town.population, change)
    }
  }

  found
}

// Finds a move or trade that would be permitted if everybody's reach were unlimited.
fn HeldBackSearch.find_agreed(edit self, agent: AgentId) -> Change? {
  claim if result is some(change) {
    change.agent == agent and @town.rules.is_agreed(@town.population, change)
  } else {
    every change: Change {
      if change.agent == agent { not @town.rules.is_agreed(@town.population, change) }
    }
  }

  town = @town
  found = @shortcuts.find(town, agent, change => town.agrees_to(change))
  prove if found is some(change) { change.agent == agent }
  found
}

type Shortcuts {
  // The moves and trades that had to be searched for. They're tried first for later agents, so a
  // few places that draw everyone are only searched for once.
  finds: List<Change>,
  rng: Rng,
}

// Finds a move or trade that suits an agent, if there's one anywhere on the map.
fn Shortcuts.find<Agent: Owned>(
  edit self,
  town: Town<Agent>,
  agent: AgentId,
  suits: fn(Change) -> Bool,
) -> Change? {
  tries = town.candidate_count() / candidates_per_shortcut
  for earlier in reverse @finds.last_items(tries) {
    change = Change { ..earlier, agent }
    if suits(change) { return change }
  }

  // Guessing avoids going through the same useless places for every agent.
  found = town.guess(agent, tries - @finds.size, edit @rng, suits)
    else town.candidates(agent).first_where(suits)
    else return none
  @finds.push(found)
  found
}
