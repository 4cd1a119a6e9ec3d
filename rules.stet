// What agents want, and which moves and trades that permits.

import ./places { PlaceId }
import ./population { AgentId, Change, Population, Sight, View }
import ./survey { Survey }

// Higher is better. NaN is ruled out since it's neither better nor worse than anything, so an agent
// would silently be stuck with it. The usual cause is a share of no neighbors.
pub type Score = F64 where not it.is_nan(), "a score can't be NaN"

// All that a score can see of the population.
pub type Surroundings<Agent: Owned> {
  pub readonly place: PlaceId,
  // The others in this place, and then those in each linked place. Places come in order of their
  // numbers, and so do the agents within a place.
  pub readonly neighbors: List<read Agent>,
  housemate_count: Size,
}

// The neighbors who are in the same place.
pub fn Surroundings.housemates(self) -> [read Agent] { @neighbors[..@housemate_count] }

// The neighbors who are in linked places.
pub fn Surroundings.next_door(self) -> [read Agent] { @neighbors[@housemate_count..] }

// Returns the fraction of the neighbors who pass a test, or none if there are no neighbors.
pub fn Surroundings.share(self, matches: fn(Agent) -> Bool) -> F64? {
  if @neighbors.is_empty() { return none }
  F64(@neighbors.count(neighbor => matches(neighbor))) / F64(@neighbors.size)
}

pub type LinkCount = Int where it >= 0, "a reach can't be negative"

// How far an agent will go in one move. Only an unlimited reach gets to a place with no route.
pub type Reach = unlimited | links(LinkCount)

fn anywhere<Agent: Owned>(_agent: Agent) -> Reach { :unlimited }

pub data Rules<Agent: Owned> {
  score: fn(Agent, Surroundings<Agent>) -> Score,
  // An agent that scores at least this much is content, and stays where it is.
  content_at: Score,
  allows_moves: Bool = true,
  allows_trades: Bool = true,
  reach: fn(Agent) -> Reach = anywhere,
}

// Returns an agent's score where it is now.
pub fn Rules.score_of(self, population: Population<Agent>, agent: AgentId) -> Score {
  require agent < population.homes.size
  claim identical(some(result), @actual_score(population, agent))

  @judge(population.agents, agent, population.view(agent))
}

// Returns the score that an agent would have after its move or trade.
internal fn Rules.score_after(self, population: Population<Agent>, change: Change) -> Score {
  proved require population.is_possible(change)
  claim identical(some(result), @expected_score(population, change))

  @judge(population.agents, change.agent, population.view_after(change))
}

fn Rules.judge(self, agents: [Agent], agent: AgentId, view: View) -> Score {
  proved require view.housemate_count <= view.neighbors.size
  claim identical(some(result), @score_for(agents, agent, view.sight()))

  neighbors: List<read Agent> = view.neighbors.map(neighbor => agents[neighbor])
  around = Surroundings { place: view.place, neighbors, housemate_count: view.housemate_count }
  @score(agents[agent], around)
}

// Whether a move or trade is permitted: there's room for it, its kind is allowed, and everyone who
// would move is discontented, would score higher and can reach that far.
pub fn Rules.permits(self, population: Population<Agent>, change: Change) -> Bool {
  claim result == @is_permitted(population, change)

  if not @agrees_to(population, change, kept_scores: none) { return false }
  var survey = Survey(population.places, population.homes[change.agent])
  @reaches(population, change, edit survey)
}

// Whether a move or trade would be permitted if everybody's reach were unlimited. A caller that
// keeps everyone's present score can pass those, to save working them out.
internal fn Rules.agrees_to(
  self,
  population: Population<Agent>,
  change: Change,
  kept_scores: [Score]?,
) -> Bool {
  proved require if kept_scores is some(scores) { @are_scores_of(population, scores) }
  claim result == @is_agreed(population, change)

  if not population.is_possible(change) { return false }
  partner = change.partner else return @allows_moves and @wants(population, change, kept_scores)
  @allows_trades
    and @wants(population, change, kept_scores)
    and @wants(population, population.reversed(change, partner), kept_scores)
}

fn Rules.wants(self, population: Population<Agent>, change: Change, kept_scores: [Score]?) -> Bool {
  proved require population.is_possible(change)
  proved require if kept_scores is some(scores) { @are_scores_of(population, scores) }
  claim result == @is_wanted(population, change)

  now = if kept_scores is some(scores) {
    scores[change.agent]
  } else {
    @score_of(population, change.agent)
  }

  now < @content_at and @score_after(population, change) > now
}

internal fn Rules.reach_of(self, population: Population<Agent>, agent: AgentId) -> Reach {
  proved require agent < population.homes.size
  claim result == @ask_reach(population.agents[agent])

  @reach(population.agents[agent])
}

// Whether a move or trade is within the reach of everyone who would move. One survey from the
// agent's home serves for all that it tries, and for their partners.
internal fn Rules.reaches(
  self,
  population: Population<Agent>,
  change: Change,
  edit survey: Survey,
) -> Bool {
  proved require population.is_possible(change) and is_from_home(survey, population, change.agent)
  claim is_from_home(survey, population, change.agent)
  claim result == @is_in_reach(population, change)

  if @reach_of(population, change.agent) is :links(limit)
      and not survey.is_within(change.to, limit) {
    return false
  }

  partner = change.partner else return true
  :links(limit) = @reach_of(population, partner) else return true
  survey.is_within(change.to, limit)
}

internal spec fn is_from_home<Agent: Owned>(
  survey: Survey,
  population: Population<Agent>,
  agent: AgentId,
) -> Bool {
  identical(survey.places, population.places.value) and population.homes.get(agent) == survey.origin
}

// The claims are written in terms of these definitions. A score or a reach is none in them only if
// the user's function would never return.

internal spec fn Rules.permits_nothing(self, population: Population<Agent>) -> Bool {
  every change: Change { not @is_permitted(population, change) }
}

internal spec fn Rules.holds_back(self, population: Population<Agent>, agent: AgentId) -> Bool {
  (every change: Change {
    if change.agent == agent { not @is_permitted(population, change) }
  }) and any change: Change { change.agent == agent and @is_agreed(population, change) }
}

internal spec fn Rules.is_permitted(self, population: Population<Agent>, change: Change) -> Bool {
  @is_agreed(population, change) and @is_in_reach(population, change)
}

internal spec fn Rules.is_in_reach(self, population: Population<Agent>, change: Change) -> Bool {
  require population.is_possible(change)

  home = population.homes[change.agent]
  @can_go(population, change.agent, home, change.to)
    and if change.partner is some(partner) { @can_go(population, partner, change.to, home) }
}

internal spec fn Rules.can_go(
  self,
  population: Population<Agent>,
  agent: AgentId,
  from: PlaceId,
  to: PlaceId,
) -> Bool {
  agent < population.agents.size
    and @ask_reach(population.agents[agent]) is some(reach)
    and if reach is :links(limit) { population.places.is_within(from, to, limit) }
}

// Whether a move or trade would be permitted if everybody's reach were unlimited.
internal spec fn Rules.is_agreed(self, population: Population<Agent>, change: Change) -> Bool {
  population.is_possible(change)
    and @is_wanted(population, change)
    and if change.partner is some(partner) {
      @allows_trades and @is_wanted(population, population.reversed(change, partner))
    } else {
      @allows_moves
    }
}

internal spec fn Rules.is_wanted(self, population: Population<Agent>, change: Change) -> Bool {
  require population.is_possible(change)

  @actual_score(population, change.agent) is some(now)
    and @expected_score(population, change) is some(then)
    and now < @content_at
    and then > now
}

internal spec fn Rules.is_content(self, population: Population<Agent>, agent: AgentId) -> Bool {
  agent < population.homes.size
    and @actual_score(population, agent) is some(now)
    and now >= @content_at
}

internal spec fn Rules.actual_score(self, population: Population<Agent>, agent: AgentId) -> Score? {
  require agent < population.homes.size

  @score_for(population.agents, agent, population.sight(agent))
}

internal spec fn Rules.are_scores_of(self, population: Population<Agent>, scores: [Score]) -> Bool {
  scores.size == population.homes.size
    and every agent, score in scores { identical(some(score), @actual_score(population, agent)) }
}

internal spec fn Rules.expected_score(
  self,
  population: Population<Agent>,
  change: Change,
) -> Score? {
  require population.is_possible(change)

  @score_for(population.agents, change.agent, population.expected_sight(change))
}

// This mustn't call `judge`, or a slip in what that hands to the user's function would change both.
spec fn Rules.score_for(self, agents: [Agent], agent: AgentId, sight: Sight) -> Score? {
  opaque
  if agent >= agents.size or not is_in_range(agents, sight) { return none }
  @ask(agents[agent], surroundings_of(agents, sight))
}

// A list in a claim may be of any length, but one that's handed to the user's score has to fit in a
// running program. This limit is Stet's, and no rule of the package.
const longest_list = 1 << 48

spec fn is_in_range<Agent: Owned>(agents: [Agent], sight: Sight) -> Bool {
  0 <= sight.housemate_count <= sight.neighbors.size <= longest_list
    and every neighbor in sight.neighbors { neighbor < agents.size }
}

spec fn surroundings_of<Agent: Owned>(agents: [Agent], sight: Sight) -> Surroundings<Agent> {
  require is_in_range(agents, sight)

  spec seen = sight.neighbors.map(neighbor => agents[neighbor])
  claim identical(result.housemates(), seen[..sight.housemate_count])
  claim identical(result.next_door(), seen[sight.housemate_count..])

  Sight { place, housemate_count, neighbors } = sight
  Surroundings { place, housemate_count, neighbors: neighbors.map(neighbor => agents[neighbor]) }
}

// Only claims call these. To them, a result is none if the user's function doesn't return.
fn Rules.ask(self, agent: Agent, around: Surroundings<Agent>) -> Score? { @score(agent, around) }
internal fn Rules.ask_reach(self, agent: Agent) -> Reach? { @reach(agent) }
