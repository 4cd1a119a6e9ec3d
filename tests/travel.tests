// How far agents go and how they choose, in cases that can be worked out by hand.

import neighbors {
  Baseline, Change, PlaceId, Places, Population, Reach, Rules, Score, Simulation, Surroundings,
}

// An agent whose score depends only on its place.
data Agent { scores: List<F64>, reach: Reach = :unlimited }

fn score(agent: Agent, around: Surroundings<Agent>) -> Score { agent.scores[around.place] }
fn reach(agent: Agent) -> Reach { agent.reach }
fn rules(content_at: Score) -> Rules<Agent> { Rules<Agent> { score, content_at, reach } }

fn row(take agents: List<Agent>, homes: [Int]) -> Population<Agent> {
  Population(Places.grid(agents[0].scores.size, 1), agents, homes)
}

fn settled(start: Population<Agent>, content_at: Score, seed: Int) -> Simulation<Agent> {
  var simulation = Simulation(start, rules(content_at), seed)
  if simulation.run(100) != :settled { panic("it didn't settle") }
  simulation
}

fn stops(simulation: Simulation<Agent>) -> List<PlaceId> {
  simulation.moves.map(move => move.mover.to)
}

fn row_of_seven(reach: Reach) -> Population<Agent> {
  row([Agent { scores: [0.0, 1.0, 5.0, 2.0, 9.0, 9.0, 3.0], reach }], [0])
}

test "a reach is counted afresh after each move, and a short one stops at a dip" (seed: Int) {
  simulation = settled(row_of_seven(:links(1)), 9.0, seed)
  expect stops(simulation) == [1, 2] and simulation.discontented() == [0]
}

test "an agent with a reach of 0 stays put" (seed: Int) {
  simulation = settled(row_of_seven(:links(0)), 9.0, seed)
  expect stops(simulation).is_empty() and simulation.discontented() == [0]
}

// The agents at the two ends would like each other's places.
fn would_be_traders(last_reach: Reach) -> Population<Agent> {
  agents: List<Agent> = [
    Agent { scores: [0.0, 0.0, 1.0] },
    Agent { scores: [1.0, 1.0, 1.0] },
    Agent { scores: [1.0, 0.0, 0.0], reach: last_reach },
  ]

  row(agents, [0, 1, 2])
}

test "a trade has to be within the reach of both, whichever is named first" {
  trade = each(Change { agent: 0, to: 2, partner: 2 }, Change { agent: 2, to: 0, partner: 0 })
  expect not rules(1.0).permits(would_be_traders(:links(1)), trade)
  expect rules(1.0).permits(would_be_traders(:links(2)), trade)
}

test "a partner's short reach stops a trade" (seed: Int) {
  expect settled(would_be_traders(:links(1)), 1.0, seed).moves.is_empty()
  expect settled(would_be_traders(:links(2)), 1.0, seed).population().homes == [2, 1, 0]
}

// There's no route to the best place.
fn with_island(reach: Reach) -> Population<Agent> {
  Population(Places([1, 1, 1], [(0, 1)]), [Agent { scores: [0.0, 5.0, 9.0], reach }], [0])
}

test "only an unlimited reach gets to a place with no route" {
  move = Change { agent: 0, to: 2 }
  expect rules(5.0).permits(with_island(:unlimited), move)
  expect not rules(5.0).permits(with_island(:links(each(1000, Int.max_value()))), move)
}

test "an agent that was stuck passes a full place to take one that opens in reach" (seed: Int) {
  agents: List<Agent> = [
    Agent { scores: [0.0, 0.0, 1.0, 0.0], reach: :links(2) },
    Agent { scores: [1.0, 1.0, 1.0, 1.0], reach: :links(0) },
    Agent { scores: [0.0, 0.0, 0.0, 1.0], reach: :links(1) },
  ]

  expect settled(row(agents, [0, 1, 2]), 1.0, seed).moves.map(move => move.change())
    == [Change { agent: 2, to: 3 }, Change { agent: 0, to: 2 }]
}

test "a baseline ignores reach, even a reach of 0" {
  simulation = settled(row_of_seven(:links(0)), 9.0, 1)
  homes = Baseline {}.compare(simulation.population(), shuffled => F64(shuffled.homes[0])).shuffled
  expect Set.of(homes.map(home => home.bits())).size == 7
}

test "at random, each move and each trade in reach is equally likely" {
  // The first agent can move to 1 or to 3, or trade with either agent in 1. Place 4 is too far.
  places = Places([1, 5, 0, 1, 1], [(0, 1), (0, 2), (1, 3), (2, 3), (3, 4)])
  chooser = Agent { scores: [0.0, 1.0, 0.0, 2.0, 3.0], reach: :links(2) }
  partner = Agent { scores: [1.0, 0.0, 0.0, 0.0, 0.0] }
  expect_equally_likely(Population(places, [chooser, partner, partner], [0, 1, 1]), [
    Change { agent: 0, to: 1 },
    Change { agent: 0, to: 1, partner: 1 },
    Change { agent: 0, to: 1, partner: 2 },
    Change { agent: 0, to: 3 },
  ])
}

// Counts what agent 0 does in the runs where it's the first to move. It's content at 1.
fn expect_equally_likely(start: Population<Agent>, changes: [Change]) {
  var counts = Map<Change, Int>(), total = 0, seed = 0
  while total < 400 * changes.size {
    var simulation = Simulation(start, rules(1.0), seed)
    change = (simulation.step() else panic("nobody moved")).change()
    seed += 1
    if change.agent != 0 { continue }
    counts.increment(change)
    total += 1
  }

  // The standard deviation of a count is under 20.
  expect Set.of(counts.keys()) == Set.of(changes)
  expect counts.all((_, count) => 330 < count < 470)
}
