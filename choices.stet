// How an agent chooses among its permitted moves and trades.

part of town

pub type Choice =
  // Any of them.
  | random
  // The highest score, and among equals the nearest.
  | best
  // The nearest that would make the agent content, or if none would, the nearest of all. Among
  // equals, the highest score.
  | nearest

// A turn first tries a shortcut: guessing at random, or under `nearest` searching the places
// nearby. Each stops at an eighth of the candidates, so that when it finds nothing, it has added
// little to the cost of going through them all.
//
// Don't tune these, since they decide what a seed gives. Other values would be as fair, but would
// make other draws or list tied options in another order, and so alter every user's runs.
const candidates_per_guess = 8
const candidates_per_nearby_place = 8

// Picks a move or trade for an agent's turn, and remembers it if there's none.
internal fn Town.choose(edit self, agent: AgentId, edit rng: Rng) -> Change? {
  claim @is_same_town(old self)
  claim if result is some(change) {
    @rules.is_permitted(@population, change)
  } else {
    @is_stuck(agent)
  }

  change = @pick(agent, edit rng)
  if change is none and @discontented.has(agent) { @memo.note_stuck(agent) }
  change
}

internal spec fn Town.is_stuck(self, agent: AgentId) -> Bool {
  every change: Change {
    if change.agent == agent { not @rules.is_permitted(@population, change) }
  }
}

// Whether nobody has an option. That doesn't depend on who's waiting, or on the generator. Trying
// the turns that come next, from the last of `waiting`, keeps this about as quick as the next move,
// so a caller can ask after every one. A fixed order would go through the same stuck agents and
// useless places each time.
internal fn Town.is_settled(self, waiting: [AgentId], rng: Rng) -> Bool {
  claim result == @rules.permits_nothing(@population)

  var ahead = copy rng
  for agent in reverse waiting {
    if @pick(agent, edit ahead) is not none { return false }
  }

  for at in 0..@discontented.size {
    invariant every earlier in 0..at { @is_stuck(@discontented.key_at(earlier)) }

    if @pick(@discontented.key_at(at), edit ahead) is not none { return false }
  }

  prove every change: Change { not @rules.is_permitted(@population, change) }

  true
}

// Picks one of an agent's options. Those that it likes equally are equally likely.
fn Town.pick(self, agent: AgentId, edit rng: Rng) -> Change? {
  claim if result is some(change) {
    @rules.is_permitted(@population, change)
  } else {
    @is_stuck(agent)
  }

  if not @discontented.has(agent) { return none }

  var survey = Survey(@population.places, @population.homes[agent])
  tied = match @choice {
    :random => {
      if @guess_option(agent, edit survey, edit rng) is some(change) { return change }
      @options(agent, edit survey)
    }
    :best => {
      highest = @highest(@options(agent, edit survey))
      closest(highest, edit survey)
    }
    :nearest => @nearest(agent, edit survey)
  }

  if tied.is_empty() { none } else { tied[rng.below(tied.size)] }
}

// A few guesses usually find an option, so only an agent with few or none pays to list them all.
fn Town.guess_option(self, agent: AgentId, edit survey: Survey, edit rng: Rng) -> Change? {
  proved require is_from_home(survey, @population, agent)
  claim is_from_home(survey, @population, agent)
  claim if result is some(change) {
    change.agent == agent and @rules.is_permitted(@population, change)
  }

  // The guesses are from the whole map, so nearly all would be beyond a short reach.
  if @rules.reach_of(@population, agent) is not :unlimited { return none }

  tries = @candidate_count() / candidates_per_guess
  @guess(agent, tries, edit rng, change => @permits(change, edit survey))
}

// Returns the options that tie as nearest. The survey mustn't have been widened yet.
fn Town.nearest(self, agent: AgentId, edit survey: Survey) -> List<Change> {
  proved require is_from_home(survey, @population, agent)
  claim every change in result { @rules.is_permitted(@population, change) }
  claim if result.is_empty() { @is_stuck(agent) }

  while @should_look_farther(agent, survey) {
    survey.widen()
    ring = survey.ring
    nearby = @satisfying(@options_in(agent, ring, edit survey))
    if not nearby.is_empty() { return @highest(nearby) }
  }

  options = @options(agent, edit survey)
  satisfying = @satisfying(options)
  @highest(closest(if satisfying.is_empty() { options } else { satisfying }, edit survey))
}

// Once a search has gone some way, it's quicker to go through the candidates than through the rest
// of the map. Both find the same options, but in different orders, so this affects which of them a
// seed picks.
fn Town.should_look_farther(self, agent: AgentId, survey: Survey) -> Bool {
  proved require agent < @scores.size

  if survey.ring.is_empty() { return false }
  match @rules.reach_of(@population, agent) {
    :links(limit) => survey.radius < limit
    :unlimited => survey.distances.size <= @candidate_count() / candidates_per_nearby_place
  }
}

// Keeps the options that would make their agent content.
fn Town.satisfying(self, options: [Change]) -> List<Change> {
  proved require every change in options { @population.is_possible(change) }
  claim every change in result { options.has(change) }

  options.filter(change => @rules.score_after(@population, change) >= @rules.content_at)
}

// Keeps the options that would give their agent the highest score.
fn Town.highest(self, options: [Change]) -> List<Change> {
  proved require every change in options { @population.is_possible(change) }
  claim keeps_some(options, result)

  var kept = List<Change>(), top = -F64.infinity()
  for change in options {
    score = @rules.score_after(@population, change)
    if score < top { continue }
    if score > top { kept.clear() }
    top = score
    kept.push(change)
  }

  kept
}

// Keeps the options that are nearest to a survey's origin. If none has a route, that's all of them.
fn closest(options: [Change], edit survey: Survey) -> List<Change> {
  claim keeps_some(options, result)

  // With no tie to break, there's no need to search the map.
  if options.size <= 1 { return options }

  survey.widen_to_any(Set.of(options.map(change => change.to)))
  least = options.filter_map(change => survey.distances.get(change.to)).min() else return options
  options.filter(change => survey.distances.get(change.to) == least)
}

spec fn keeps_some(options: [Change], kept: [Change]) -> Bool {
  kept.is_empty() == options.is_empty() and every change in kept { options.has(change) }
}
