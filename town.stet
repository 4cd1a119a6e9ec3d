// A population under its rules, with the scores and vacancies kept up to date so that a permitted
// move or trade is quick to find. options.stet lists those, and choices.stet picks among them.

part choices, options, proofs/town

import random { Rng }
import ./places { PlaceId, is_rising }
import ./population { AgentId, Change, Population }
import ./rules { Rules, Score, is_from_home }
import ./stuck { StuckMemo }
import ./survey { Survey }

internal type Town<Agent: Owned> {
  pub readonly population: Population<Agent>,
  pub readonly rules: Rules<Agent>,
  choice: Choice,
  pub readonly scores: List<Score>,
  pub readonly discontented: Set<AgentId>,
  vacancies: Set<PlaceId>,
  pub readonly memo: StuckMemo,
}
  // Nothing that's kept is ever out of date.
  claim @scores.size == @population.homes.size
  claim every agent, score in @scores {
    identical(some(score), @rules.actual_score(@population, agent))
  }
  claim lists_the_discontented(@discontented, @scores, @rules.content_at)
  claim every place: PlaceId {
    @vacancies.has(place) == (place < @population.places.count() and @population.has_vacancy(place))
  }
  claim @memo.disturbed_at.size == @population.places.count()
    and @memo.stuck_at.size == @scores.size
  // The memo hides no permitted move or trade, since something has happened at one end of each.
  claim every change: Change {
    if @rules.is_permitted(@population, change) {
      max(@memo.disturbed_at[@population.homes[change.agent]], @memo.disturbed_at[change.to])
        > @memo.stuck_at[change.agent]
    }
  }

spec fn lists_the_discontented(listed: Set<AgentId>, scores: [Score], content_at: Score) -> Bool {
  every agent: AgentId {
    listed.has(agent) == (agent < scores.size and scores[agent] < content_at)
  }
}

// This leaves out who was found stuck, which only saves work. The order of the sets counts, since a
// turn draws from them.
internal spec fn Town.is_same_town(self, other: Town<Agent>) -> Bool {
  identical(@population, other.population)
    and identical(@rules, other.rules)
    and @choice == other.choice
    and identical(@scores, other.scores)
    and identical(@discontented, other.discontented)
    and identical(@vacancies, other.vacancies)
    and @memo.time == other.memo.time
    and @memo.disturbed_at == other.memo.disturbed_at
}

internal fn Town.new(
  take population: Population<Agent>,
  take rules: Rules<Agent>,
  choice: Choice = :random,
) -> Town<Agent> {
  claim identical(result.population, old population) and identical(result.rules, old rules)

  var scores = List<Score>(), discontented = Set<AgentId>(), vacancies = Set<PlaceId>()
  for agent in 0..population.homes.size {
    // A negative reach is refused now, and not when its agent first wants to move.
    _ = rules.reach_of(population, agent)

    score = rules.score_of(population, agent)
    scores.push(score)
    if score < rules.content_at { discontented.add(agent) }
  }

  for place in 0..population.places.count() {
    if population.has_vacancy(place) { vacancies.add(place) }
  }

  memo = StuckMemo(population.places.count(), scores.size)
  Town { population, rules, choice, scores, discontented, vacancies, memo }
}

// Makes a move or trade, and returns the agents who were content before it and now aren't.
internal fn Town.apply(edit self, change: Change) -> List<AgentId> {
  proved require @rules.is_permitted(@population, change)
  claim identical(@rules, old @rules) and (old @population).leads_to(change, @population)
  claim @scores[change.agent] > (old @scores)[change.agent]
  claim if change.partner is some(partner) { @scores[partner] > (old @scores)[partner] }
  claim is_rising(result)
  claim every agent: AgentId {
    result.has(agent) == (@discontented.has(agent) and not (old @discontented).has(agent))
  }

  left = @population.homes[change.agent]
  @population.apply(change)
  if change.partner is none {
    @vacancies.add(left)
    if not @population.has_vacancy(change.to) { @vacancies.swap_remove(change.to) }
  }

  // A score sees no further than the linked places, so nobody else's can have changed.
  area = @population.places_near(left, change.to)
  @memo.disturb(area)

  near = @population.agents_in(area)
  var unsettled = List<AgentId>()
  for at, agent in near {
    invariant @scores.size == (old @scores).size
    invariant lists_the_discontented(@discontented, @scores, @rules.content_at)
    invariant every each, score in @scores {
      if near[..at].has(each) {
        identical(some(score), @rules.actual_score(@population, each))
      } else {
        identical(score, (old @scores)[each])
      }
    }

    invariant is_rising(unsettled) and every each in unsettled { near[..at].has(each) }
    invariant every each: AgentId {
      unsettled.has(each) == (@discontented.has(each) and not (old @discontented).has(each))
    }

    score = @rules.score_of(@population, agent)
    was_content = @scores[agent] >= @rules.content_at
    is_content = score >= @rules.content_at
    @scores[agent] = score
    if was_content and not is_content {
      @discontented.add(agent)
      unsettled.push(agent)
    } else if is_content and not was_content {
      @discontented.swap_remove(agent)
    }
  }

  prove every other: Change {
    if @rules.is_permitted(@population, other) {
      area.has(@population.homes[other.agent])
        or area.has(other.to)
        or @rules.is_permitted(old @population, other)
    }
  } by {
    far_change_was_permitted(@rules, old @population, change, @population, other)
  }

  unsettled
}

// A score can't see capacities, so only the moves to this place are affected.
internal fn Town.set_capacity(edit self, place: PlaceId, capacity: Size) {
  proved require @population.can_have_capacity(place, capacity)
  claim identical(@rules, old @rules) and identical(@scores, old @scores)
  claim (old @population).differs_only_in_capacities(@population)
  claim @population.places.capacities
    == (old @population.places.capacities).with_item_at(place, capacity)

  @population.set_capacity(place, capacity)
  if @population.has_vacancy(place) { @vacancies.add(place) } else { @vacancies.swap_remove(place) }
  @memo.disturb([place])

  prove every change: Change {
    if change.to != place and @rules.is_permitted(@population, change) {
      @rules.is_permitted(old @population, change)
    }
  } by {
    was_permitted_if_possible(@rules, old @population, @population, change)
  }
}
