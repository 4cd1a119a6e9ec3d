// Lemmas that show that the search misses no permitted move or trade.

part of town

proof fn Town.is_a_candidate(self, change: Change) {
  require @rules.is_agreed(@population, change)
  claim any index in 0..@candidate_count() { @candidate(change.agent, index) == change }

  // Its index comes from the position of the partner, or of the vacancy, in its set.
  if change.partner is some(partner) {
    prove @discontented.has(partner)
    prove @discontented.position(partner) is some(at)
      and @candidate(change.agent, @move_count() + at) == change
  } else {
    prove @vacancies.has(change.to)
    prove @vacancies.position(change.to) is some(at) and @candidate(change.agent, at) == change
  }
}

proof fn far_change_was_permitted<Agent: Owned>(
  rules: Rules<Agent>,
  before: Population<Agent>,
  made: Change,
  after: Population<Agent>,
  other: Change,
) {
  require before.is_possible(made) and before.leads_to(made, after)
  require rules.is_permitted(after, other)
  claim before.is_in_sight(made, after.homes[other.agent])
    or before.is_in_sight(made, other.to)
    or rules.is_permitted(before, other)

  if not before.is_in_sight(made, after.homes[other.agent])
      and not before.is_in_sight(made, other.to) {
    population.far_change_looks_the_same(before, made, after, other)
    if other.partner is some(partner) {
      population.far_change_looks_the_same(before, made, after, after.reversed(other, partner))
    }
  }
}

// Capacities only decide whether there's room for a move.
proof fn was_permitted_if_possible<Agent: Owned>(
  rules: Rules<Agent>,
  before: Population<Agent>,
  after: Population<Agent>,
  change: Change,
) {
  require before.differs_only_in_capacities(after)
  require rules.is_permitted(after, change) and before.is_possible(change)
  claim rules.is_permitted(before, change)

  home = before.homes[change.agent]
  population.capacities_are_unseen(before, after, change.agent)
  population.capacities_are_unforeseen(before, after, change)
  if rules.ask_reach(before.agents[change.agent]) is some(:links(limit)) {
    survey.same_links_same_routes(after.places, before.places, home, change.to, limit)
  }

  if change.partner is some(partner) {
    population.capacities_are_unseen(before, after, partner)
    population.capacities_are_unforeseen(before, after, before.reversed(change, partner))
    if rules.ask_reach(before.agents[partner]) is some(:links(limit)) {
      survey.same_links_same_routes(after.places, before.places, change.to, home, limit)
    }
  }
}
