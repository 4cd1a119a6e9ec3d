// Lets the discontented take turns, and records what they do.

import ./held_back { HeldBackSearch }
import ./history { CapacityChange, Chain, Move, MoveId, Relocation }
import ./places { PlaceId, is_rising }
import ./population { AgentId, CapacityError, Change, Population }
import ./rounds { Rounds }
import ./rules { Rules, Score }
import ./town { Choice, Town }

pub type Outcome = settled | out_of_moves

pub type Simulation<Agent: Owned> {
  town: Town<Agent>,
  rounds: Rounds,
  // For each agent, the latest move that unsettled it.
  unsettled_by: List<MoveId?>,
  pub readonly moves: List<Move>,
  // For each move, those that it has prompted.
  prompted: List<List<MoveId>>,
  pub readonly capacity_changes: List<CapacityChange>,
  // The population at the start, and just after each move. It takes no room in a running program.
  states: ProofOnly<List<Population<Agent>>>,
  // The population just before each move.
  befores: ProofOnly<List<Population<Agent>>>,
}
  claim @states.size == @moves.size + 1 and @befores.size == @moves.size
  // Between moves, only capacities change.
  claim every id, before in @befores { @states[id].differs_only_in_capacities(before) }
  claim @states[@moves.size].differs_only_in_capacities(@town.population)
  // So the scores are still those that the last move left.
  claim every agent, score in @town.scores {
    identical(some(score), @town.rules.actual_score(@states[@moves.size], agent))
  }
  // The history tells what happened.
  claim every id, move in @moves {
    history.is_record_of(move, @town.rules, @befores[id], @states[id + 1])
  }
  claim @town.population.homes == history.replayed(@states[0].homes, @moves)
  // Each move went by the capacities that the record gives for it, and so will any later one.
  claim every id, before in @befores {
    before.places.capacities
      == history.capacities_for(id, @states[0].places.capacities, @capacity_changes)
  }
  claim every id: Int {
    if id >= @moves.size {
      @town.population.places.capacities
        == history.capacities_for(id, @states[0].places.capacities, @capacity_changes)
    }
  }
  // Nothing rewrites it, or changes the rules.
  claim every method {
    identical(@town.rules, old @town.rules)
      and (old @moves).is_prefix_of(@moves)
      and (old @states).is_prefix_of(@states)
      and (old @befores).is_prefix_of(@befores)
  }
  claim every method except [set_capacity] { @capacity_changes == old @capacity_changes }
  // A call that adds nothing to the record leaves the run as it was.
  claim every pub method {
    if @moves.size == old @moves.size and @capacity_changes.size == old @capacity_changes.size {
      @is_same_run(old self)
    }
  }
  claim @unsettled_by.size == @town.scores.size
  claim every agent, cause in @unsettled_by { history.names_unsettler(cause, agent, @moves) }
  claim every id, move in @moves { history.is_explained(move, @moves[..id]) }
  claim history.lists_promptings(@prompted, @moves)
  // A cause is never stale, and never left out.
  claim every agent, cause in @unsettled_by {
    @town.rules.is_content(@town.population, agent)
      or history.was_last_content(agent, cause, @town.rules, @states)
  }
  claim every id, move in @moves { history.blames_rightly(move, @town.rules, @states[..id + 1]) }

spec fn Simulation.is_same_run(self, other: Simulation<Agent>) -> Bool {
  @town.is_same_town(other.town)
    and identical(@rounds, other.rounds)
    and @unsettled_by == other.unsettled_by
    and @prompted == other.prompted
}

pub fn Simulation.new(
  take population: Population<Agent>,
  take rules: Rules<Agent>,
  seed: Int,
  choice: Choice = :random,
) -> Simulation<Agent> {
  claim identical(result.population(), old population) and identical(result.town.rules, old rules)
  claim result.moves.is_empty() and result.capacity_changes.is_empty()

  unsettled_by = List<MoveId?>.filled(population.homes.size, none)
  town = Town(population, rules, choice)
  spec start = town.population
  Simulation {
    town,
    rounds: Rounds(seed),
    unsettled_by,
    moves: [],
    prompted: [],
    capacity_changes: [],
    states: proof_only([start]),
    befores: proof_only([]),
  }
}

// Who lives where now.
pub fn Simulation.population(self) -> read Population<Agent> { @town.population }

// Each agent's score now.
pub fn Simulation.scores(self) -> [Score] {
  claim result.size == @population().homes.size
  claim every agent, score in result {
    identical(some(score), @town.rules.actual_score(@population(), agent))
  }

  @town.scores
}

// The agents who are discontented now, in rising order. A settled population may still have some.
pub fn Simulation.discontented(self) -> List<AgentId> {
  claim is_rising(result)
  claim every agent: AgentId {
    result.has(agent)
      == (agent < @population().homes.size and not @town.rules.is_content(@population(), agent))
  }

  @town.discontented.keys().sorted()
}

// The agents who have no permitted move or trade, but would have one if everybody's reach were
// unlimited. They're in rising order.
pub fn Simulation.held_back(self) -> List<AgentId> {
  claim is_rising(result)
  claim every agent: AgentId {
    result.has(agent) == @town.rules.holds_back(@population(), agent)
  }

  var search = HeldBackSearch(@town, @rounds.rng)
  @discontented().filter(agent => search.is_held_back(agent))
}

// Whether no permitted move or trade remains.
pub fn Simulation.is_settled(self) -> Bool {
  claim result == @town.rules.permits_nothing(@population())

  @town.is_settled(@rounds.waiting, @rounds.rng)
}

// Makes moves until the population is settled, or this call has made `max_moves`. There has to be a
// limit, since agents can chase each other forever. Another call carries on from where it stopped.
pub fn Simulation.run(edit self, max_moves: Size) -> Outcome {
  claim (result == :settled) == @town.rules.permits_nothing(@population())
  claim @moves.size <= old @moves.size + max_moves
  claim result == :settled or @moves.size == old @moves.size + max_moves
  claim @population().homes
    == history.replayed(old @town.population.homes, @moves[old @moves.size..])

  for _ in 0..max_moves {
    if @step() is none { return :settled }
  }

  if @is_settled() { :settled } else { :out_of_moves }
}

// Makes one move or trade and returns it, or returns none if the population is settled.
pub fn Simulation.step(edit self) -> Move? {
  spec rules = old @town.rules
  spec before = old @town.population
  claim (result is none) == rules.permits_nothing(before)
  claim if result is some(move) {
    rules.is_permitted(before, move.change())
      and before.leads_to(move.change(), @population())
      and identical(@moves, old @moves + [move])
  } else {
    identical(@population(), before) and identical(@moves, old @moves)
  }

  // Whatever the rules expected, nobody ends up somewhere else without really being better off.
  claim every agent, home in @population().homes {
    if home != before.homes[agent] {
      rules.actual_score(before, agent) is some(then)
        and rules.actual_score(@population(), agent) is some(now)
        and then < rules.content_at
        and now > then
    }
  }

  // And nobody ends up farther away than it can reach.
  claim every agent, home in @population().homes {
    if home != before.homes[agent] { rules.can_go(before, agent, before.homes[agent], home) }
  }

  change = try @rounds.next_pick(edit @town)

  // No change of capacity since the last move has unsettled anyone.
  prove every agent: AgentId {
    rules.is_content(@states[@moves.size], agent) == rules.is_content(before, agent)
  }

  prove every agent, _ in @unsettled_by {
    if rules.is_content(before, agent) {
      history.was_last_content(agent, @moves.size, rules, @states)
    }
  }

  move = make_move(edit @town, change, @unsettled_by)
  for agent in move.unsettled { @unsettled_by[agent] = @moves.size }
  prove every agent, cause in @unsettled_by {
    cause == if move.unsettled.has(agent) { @moves.size } else { (old @unsettled_by)[agent] }
  }

  prove every agent, cause in @unsettled_by {
    rules.is_content(@town.population, agent)
      or history.was_last_content(agent, cause, rules, @states)
  }

  // So each cause is still right once this move's population is added to the states.
  prove every agent, cause in @unsettled_by {
    if not rules.is_content(@town.population, agent) {
      history.was_last_content(agent, cause, rules, @states + [@town.population])
    }
  } by {
    history.stays_discontented(agent, cause, rules, @states, @town.population)
  }

  history.add_prompting(edit @prompted, @moves, move)
  @moves.push(move)
  @states = proof_only(@states + [@town.population])
  @befores = proof_only(@befores + [before])
  move
}

// Gives a place a new capacity, which counts at once. That isn't a move, so the round goes on. It's
// refused if those who live there wouldn't fit, and a refusal changes nothing.
pub fn Simulation.set_capacity(edit self, place: Int, capacity: Int) fails CapacityError {
  spec before = old @town.population
  claim succeeds == before.can_have_capacity(place, capacity)
  claim if fails or capacity == before.places.capacities[place] {
    identical(self, old self)
  } else {
    @population().places.capacities == before.places.capacities.with_item_at(place, capacity)
      and @capacity_changes
        == old @capacity_changes + [
          CapacityChange {
            place,
            old_capacity: before.places.capacities[place],
            new_capacity: capacity,
            moves_before: @moves.size,
          },
        ]
  }

  // Nobody is turned out or unsettled, and nobody gains or loses a turn.
  claim before.differs_only_in_capacities(@population()) and identical(@scores(), old @town.scores)
  claim identical(@moves, old @moves) and @unsettled_by == old @unsettled_by
  claim identical(@rounds, old @rounds)

  @town.population.check_capacity(place, capacity)
  old_capacity = @town.population.places.capacities[place]
  if capacity == old_capacity { return }

  @town.set_capacity(place, capacity)
  change = CapacityChange { place, old_capacity, new_capacity: capacity, moves_before: @moves.size }
  @capacity_changes.push(change)
}

// Returns the chain that a move began. It takes time in keeping with that chain's size.
pub fn Simulation.chain_from(self, move: MoveId) -> Chain {
  require move < @moves.size
  claim history.is_chain_from(result, @moves, move)

  history.chain_from(@moves, @prompted, move)
}

// Returns a chain for each move that no other prompted. Every move is in exactly one of them.
pub fn Simulation.chains(self) -> List<Chain> {
  claim history.are_all_chains(result, @moves)

  history.all_chains(@moves)
}

// Makes a change, and returns its record.
fn make_move<Agent: Owned>(edit town: Town<Agent>, change: Change, causes: [MoveId?]) -> Move {
  proved require town.rules.is_permitted(town.population, change)
  proved require causes.size == town.scores.size
  claim identical(town.rules, old town.rules) and result.change() == change
  claim history.is_record_of(result, town.rules, old town.population, town.population)
  claim result.mover.unsettled_by == causes[change.agent]
  claim if result.partner is some(partner) { partner.unsettled_by == causes[partner.agent] }

  mover_was = standing(town, change.agent)
  partner_was = change.partner.map(partner => standing(town, partner))
  unsettled = town.apply(change)
  Move {
    mover: relocation(town, mover_was, causes),
    partner: partner_was.map(was => relocation(town, was, causes)),
    unsettled,
  }
}

data Standing { agent: AgentId, place: PlaceId, score: Score }

fn standing<Agent: Owned>(town: Town<Agent>, agent: AgentId) -> Standing {
  Standing { agent, place: town.population.homes[agent], score: town.scores[agent] }
}

fn relocation<Agent: Owned>(town: Town<Agent>, before: Standing, causes: [MoveId?]) -> Relocation {
  after = standing(town, before.agent)
  Relocation {
    agent: before.agent,
    from: before.place,
    to: after.place,
    score_before: before.score,
    score_after: after.score,
    unsettled_by: causes[before.agent],
  }
}
