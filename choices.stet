// How an agent chooses among its permitted moves and trades.

part of town

pub type Choice =
  // Any of them.
  | random
  // The highest score, and among equals the nearest.
  | best
  // The nearest that would make the agent content, or if none would, the nearest of all. Among
  // equals, the highest score.
  | nearest

// Picks one of an agent's permitted changes. Those that it likes equally are equally likely.
fn Town.pick(self, agent: AgentId, edit rng: Rng) -> Change? {
  claim if result is some(change) {
    @rules.is_permitted(@population, change)
  } else {
    @is_stuck(agent)
  }

  if not @discontented.has(agent) { return none }

  var survey = Survey(@population.places, @population.homes[agent])
  tied = match @choice {
    :random => {
      if @guess(agent, edit survey, edit rng) is some(change) { return change }
      @options(agent, edit survey)
    }
    :best => {
      highest = @highest(@options(agent, edit survey))
      closest(highest, edit survey)
    }
    :nearest => @nearest(agent, edit survey)
  }

  if tied.is_empty() { none } else { tied[rng.below(tied.size)] }
}

// A few guesses usually find a permitted change, so only an agent with few options or none pays to
// list them all.
fn Town.guess(self, agent: AgentId, edit survey: Survey, edit rng: Rng) -> Change? {
  proved require is_from_home(survey, @population, agent)
  claim is_from_home(survey, @population, agent)
  claim if result is some(change) {
    change.agent == agent and @rules.is_permitted(@population, change)
  }

  // The guesses are from the whole map, so nearly all would be beyond a short reach.
  if @rules.reach_of(@population, agent) is not :unlimited { return none }

  count = @candidate_count()
  for _ in 0..count / 8 {
    guess = @candidate(agent, rng.below(count))
    if @permits(guess, edit survey) { return guess }
  }

  none
}

// Returns the options that tie as nearest. The survey mustn't have been widened yet.
fn Town.nearest(self, agent: AgentId, edit survey: Survey) -> List<Change> {
  proved require is_from_home(survey, @population, agent)
  claim every change in result { @rules.is_permitted(@population, change) }
  claim if result.is_empty() { @is_stuck(agent) }

  while @should_look_farther(agent, survey) {
    survey.widen()
    ring = survey.ring
    nearby = @satisfying(@options_in(agent, ring, edit survey))
    if not nearby.is_empty() { return @highest(nearby) }
  }

  options = @options(agent, edit survey)
  satisfying = @satisfying(options)
  @highest(closest(if satisfying.is_empty() { options } else { satisfying }, edit survey))
}

// This only decides how long the search takes. Once it has gone some way, it's quicker to go
// through the candidates than through the rest of the map.
fn Town.should_look_farther(self, agent: AgentId, survey: Survey) -> Bool {
  proved require agent < @scores.size

  if survey.ring.is_empty() { return false }
  match @rules.reach_of(@population, agent) {
    :links(limit) => survey.radius < limit
    :unlimited => survey.distances.size <= @candidate_count() / 8
  }
}

// Keeps the options that would make their agent content.
fn Town.satisfying(self, options: [Change]) -> List<Change> {
  proved require every change in options { @population.is_possible(change) }
  claim every change in result { options.has(change) }

  options.filter(change => @rules.score_after(@population, change) >= @rules.content_at)
}

// Keeps the options that would give their agent the highest score.
fn Town.highest(self, options: [Change]) -> List<Change> {
  proved require every change in options { @population.is_possible(change) }
  claim keeps_some(options, result)

  var kept = List<Change>(), top = -F64.infinity()
  for change in options {
    score = @rules.score_after(@population, change)
    if score < top { continue }
    if score > top { kept.clear() }
    top = score
    kept.push(change)
  }

  kept
}

// Keeps the options that are nearest to a survey's origin. If none has a route, that's all of them.
fn closest(options: [Change], edit survey: Survey) -> List<Change> {
  claim keeps_some(options, result)

  // With no tie to break, there's no need to search the map.
  if options.size <= 1 { return options }

  survey.widen_to_any(Set.of(options.map(change => change.to)))
  least = options.filter_map(change => survey.distances.get(change.to)).min() else return options
  options.filter(change => survey.distances.get(change.to) == least)
}

spec fn keeps_some(options: [Change], kept: [Change]) -> Bool {
  kept.is_empty() == options.is_empty() and every change in kept { options.has(change) }
}
