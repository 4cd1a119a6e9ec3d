// Finding the moves and trades that are permitted for an agent, which are its options.

part of town

// Gives the same answer as the rules do, without working out again what's already known. It's
// inline because a scan calls it for every candidate, and the memo rules most of them out at once.
internal inline fn Town.permits(self, change: Change, edit survey: Survey) -> Bool {
  proved require is_from_home(survey, @population, change.agent)
    and change.to < @population.places.count()
  claim is_from_home(survey, @population, change.agent)
  claim result == @rules.is_permitted(@population, change)

  home = @population.homes[change.agent]
  if @memo.rules_out(change.agent, home, change.to) { return false }
  @agrees_to(change) and @rules.reaches(@population, change, edit survey)
}

internal fn Town.agrees_to(self, change: Change) -> Bool {
  claim result == @rules.is_agreed(@population, change)

  @rules.agrees_to(@population, change, @scores)
}

// Returns every move and trade that's permitted for an agent, once each.
internal fn Town.options(self, agent: AgentId, edit survey: Survey) -> List<Change> {
  proved require is_from_home(survey, @population, agent)
  claim is_from_home(survey, @population, agent)
  claim every change in result {
    change.agent == agent and @rules.is_permitted(@population, change)
  }

  claim every change: Change {
    if change.agent == agent and @rules.is_permitted(@population, change) { result.has(change) }
  }

  if @rules.reach_of(@population, agent) is :links(limit) {
    survey.widen_to(limit)
    return @options_in(agent, survey.distances.keys(), edit survey)
  }

  @candidates(agent).filter(change => @permits(change, edit survey))
}

// Returns the options that would take an agent to one of some places.
fn Town.options_in(self, agent: AgentId, area: [PlaceId], edit survey: Survey) -> List<Change> {
  proved require is_from_home(survey, @population, agent)
  proved require every place in area { place < @population.places.count() }
  claim is_from_home(survey, @population, agent)
  claim @lists_options_in(result, agent, area)
  claim every change in result {
    change.agent == agent and @rules.is_permitted(@population, change)
  }

  var found = List<Change>()
  for done, to in area {
    move = Change { agent, to }
    if @permits(move, edit survey) { found.push(move) }
    for at, partner in @population.occupants[to] {
      invariant @lists_options_in(found, agent, area[..done])
      invariant if @rules.is_permitted(@population, move) { found.has(move) }
      invariant every earlier in @population.occupants[to][..at] {
        trade = Change { agent, to, partner: earlier }
        if @rules.is_permitted(@population, trade) { found.has(trade) }
      }

      trade = Change { agent, to, partner }
      if @scores[partner] < @rules.content_at and @permits(trade, edit survey) { found.push(trade) }
    }
  }

  found
}

spec fn Town.lists_options_in(self, found: [Change], agent: AgentId, area: [PlaceId]) -> Bool {
  every change: Change {
    if change.agent == agent and area.has(change.to) and @rules.is_permitted(@population, change) {
      found.has(change)
    }
  }
}

// An agent's candidates are a move to each vacancy, and then a trade with each discontented agent.
// They're made one at a time, since a search often stops at one of the first.
internal type Candidates<Agent: Owned> { town: read Town<Agent>, agent: AgentId, index: Size }

pub Candidates<Agent: Owned> is Iterator {
  fn next(edit self) -> Change? {
    claim if result is some(change) {
      (old self).remaining() == [change] + @remaining()
    } else {
      (old self).remaining().is_empty()
    }

    if @index >= @town.candidate_count() { return none }
    @index += 1
    @town.candidate(@agent, @index - 1)
  }
}

internal spec fn Candidates.remaining(self) -> List<Change> {
  range_list(@index, @town.candidate_count()).map(index => @town.candidate(@agent, index))
}

internal fn Town.candidates(self, agent: AgentId) -> Candidates<Agent> {
  claim every change in result.remaining() {
    change.agent == agent and change.to < @population.places.count()
  }

  claim every change: Change {
    if change.agent == agent and @rules.is_agreed(@population, change) {
      result.remaining().has(change)
    }
  } by {
    @is_a_candidate(change)
  }

  Candidates { town: self, agent, index: 0 }
}

// Tries some of an agent's candidates at random, and returns the first that suits.
internal fn Town.guess(
  self,
  agent: AgentId,
  tries: Int,
  edit rng: Rng,
  suits: fn(Change) -> Bool,
) -> Change? {
  for _ in 0..tries {
    change = @random_candidate(agent, edit rng)
    if suits(change) { return change }
  }

  none
}

fn Town.random_candidate(self, agent: AgentId, edit rng: Rng) -> Change {
  claim result.agent == agent and result.to < @population.places.count()

  @candidate(agent, rng.below(@candidate_count()))
}

internal fn Town.candidate_count(self) -> Int {
  @move_count() + if @rules.allows_trades { @discontented.size } else { 0 }
}

fn Town.move_count(self) -> Int {
  if @rules.allows_moves { @vacancies.size } else { 0 }
}

fn Town.candidate(self, agent: AgentId, index: Int) -> Change {
  proved require 0 <= index < @candidate_count()

  if index < @move_count() { return Change { agent, to: @vacancies.key_at(index) } }
  partner = @discontented.key_at(index - @move_count())
  Change { agent, to: @population.homes[partner], partner }
}
