// How far agents go and how they choose, in cases that can be worked out by hand.

import neighbors { Baseline, Change, Choice, PlaceId, Places, Population, Reach, Score, Simulation }
import /samples/by_place { Agent, alone, lined_up, rules, stops }

fn settled(
  start: Population<Agent>,
  content_at: Score,
  seed: Int,
  choice: Choice,
) -> Simulation<Agent> {
  var simulation = Simulation(start, rules(content_at), seed, choice)
  if simulation.run(100) != :settled { panic("it didn't settle") }
  simulation
}

fn line_of_seven(reach: Reach) -> Population<Agent> {
  lined_up([Agent { scores: [0.0, 1.0, 5.0, 2.0, 9.0, 9.0, 3.0], reach }], [0])
}

test "best takes the nearer of two top scores, and nearest the first that's enough" (seed: Int) {
  expect stops(settled(line_of_seven(:unlimited), 5.0, seed, :best)) == [4]
  expect stops(settled(line_of_seven(:unlimited), 5.0, seed, :nearest)) == [2]
}

test "if nowhere is enough, nearest takes the nearest gain" (seed: Int) {
  simulation = settled(line_of_seven(:unlimited), 10.0, seed, :nearest)
  expect stops(simulation) == [1, 2, 4] and simulation.discontented() == [0]
  expect simulation.held_back().is_empty()
}

test "best takes the best in reach" (seed: Int) {
  simulation = settled(line_of_seven(:links(2)), 9.0, seed, :best)
  expect stops(simulation) == [2, 4] and simulation.discontented().is_empty()
}

test "a reach is counted afresh after each move, and a short one stops at a dip" (
  seed: Int,
  choice: Choice,
) {
  simulation = settled(line_of_seven(:links(1)), 9.0, seed, choice)
  expect stops(simulation) == [1, 2] and simulation.discontented() == [0]
  expect simulation.held_back() == [0]
}

test "an agent with a reach of 0 stays put" (seed: Int, choice: Choice) {
  simulation = settled(line_of_seven(:links(0)), 9.0, seed, choice)
  expect stops(simulation).is_empty() and simulation.discontented() == [0]
  expect simulation.held_back() == [0]
}

fn below_infinity(reach: Reach) -> Population<Agent> {
  infinity = F64.infinity()
  lined_up([Agent { scores: [-infinity, -infinity, 0.0, infinity], reach }], [0])
}

test "minus infinity is no gain on itself, and infinity can be enough" (seed: Int) {
  choice = each(Choice.all)
  short = settled(below_infinity(:links(1)), F64.infinity(), seed, choice)
  expect short.moves.is_empty() and short.held_back() == [0]

  longer = settled(below_infinity(:links(2)), F64.infinity(), seed, choice)
  expect stops(longer) == [2, 3] and longer.discontented().is_empty()
}

// Each would score higher in the other's place.
fn envious_pair() -> Population<Agent> {
  lined_up([Agent { scores: [0.0, 5.0] }, Agent { scores: [9.0, 5.0] }], [0, 1])
}

test "an agent whose only partner is content isn't held back" (seed: Int) {
  simulation = settled(envious_pair(), 5.0, seed, each(Choice.all))
  expect simulation.moves.is_empty() and simulation.discontented() == [0]
  expect simulation.held_back().is_empty()
}

test "a trade needn't make both agents content" (seed: Int) {
  simulation = settled(envious_pair(), 6.0, seed, each(Choice.all))
  expect simulation.moves.size == 1 and simulation.moves[0].partner is not none
  expect simulation.population().homes == [1, 0] and simulation.discontented() == [0]
}

// The agents at the two ends would like each other's places.
fn would_be_traders(last_reach: Reach) -> Population<Agent> {
  agents: List<Agent> = [
    Agent { scores: [0.0, 0.0, 1.0] },
    Agent { scores: [1.0, 1.0, 1.0] },
    Agent { scores: [1.0, 0.0, 0.0], reach: last_reach },
  ]

  lined_up(agents, [0, 1, 2])
}

test "a trade has to be within the reach of both, whichever is named first" {
  trade = each(Change { agent: 0, to: 2, partner: 2 }, Change { agent: 2, to: 0, partner: 0 })
  expect not rules(1.0).permits(would_be_traders(:links(1)), trade)
  expect rules(1.0).permits(would_be_traders(:links(2)), trade)
}

test "a partner's short reach stops a trade, and holds both back" (seed: Int, choice: Choice) {
  stopped = settled(would_be_traders(:links(1)), 1.0, seed, choice)
  expect stopped.moves.is_empty() and stopped.held_back() == [0, 2]
  expect settled(would_be_traders(:links(2)), 1.0, seed, choice).population().homes == [2, 1, 0]
}

// There's no route to the best place.
fn with_island(reach: Reach) -> Population<Agent> {
  alone(Places([1, 1, 1], [(0, 1)]), [0.0, 5.0, 9.0], reach)
}

test "only an unlimited reach gets to a place with no route" {
  move = Change { agent: 0, to: 2 }
  expect rules(5.0).permits(with_island(:unlimited), move)
  expect not rules(5.0).permits(with_island(:links(each(1000, Int.max_value()))), move)
}

test "a place with no route is the farthest, but may be the best or the only one that's enough" (
  seed: Int,
) {
  expect stops(settled(with_island(:unlimited), 5.0, seed, :nearest)) == [1]
  expect stops(settled(with_island(:unlimited), 5.0, seed, :best)) == [2]
  expect stops(settled(with_island(:links(1000)), 5.0, seed, :best)) == [1]
  expect stops(settled(with_island(:unlimited), 9.0, seed, :nearest)) == [2]
}

fn between_two_peaks() -> Population<Agent> {
  lined_up([Agent { scores: [9.0, 6.0, 0.0, 7.0, 9.0] }], [2])
}

test "among equally near places, nearest takes the highest score" (seed: Int) {
  expect stops(settled(between_two_peaks(), 5.0, seed, :nearest)) == [3]
}

test "best leaves equally good and near places to chance" {
  var counts = Map<List<PlaceId>, Int>()
  for seed in 0..1000 {
    counts.increment(stops(settled(between_two_peaks(), 5.0, seed, :best)))
  }

  // The standard deviation of a count is 16.
  expect counts.keys().sorted() == [[0], [4]]
  expect counts.all((_, count) => 440 < count < 560)
}

test "an agent that was stuck passes a full place to take one that opens in reach" (
  seed: Int,
  choice: Choice,
) {
  agents: List<Agent> = [
    Agent { scores: [0.0, 0.0, 1.0, 0.0], reach: :links(2) },
    Agent { scores: [1.0, 1.0, 1.0, 1.0], reach: :links(0) },
    Agent { scores: [0.0, 0.0, 0.0, 1.0], reach: :links(1) },
  ]

  start = lined_up(agents, [0, 1, 2])
  expect Simulation(start, rules(1.0), seed, choice).held_back().is_empty()
  expect settled(start, 1.0, seed, choice).moves.map(move => move.change())
    == [Change { agent: 2, to: 3 }, Change { agent: 0, to: 2 }]
}

test "a baseline ignores reach, even a reach of 0" {
  simulation = settled(line_of_seven(:links(0)), 9.0, 1, :random)
  homes = Baseline {}.compare(simulation.population(), shuffled => F64(shuffled.homes[0])).shuffled
  expect Set.of(homes.map(home => home.bits())).size == 7
}

test "at random, each move and each trade in reach is equally likely" {
  // The first agent can move to 1 or to 3, or trade with either agent in 1. Place 4 is too far.
  places = Places([1, 5, 0, 1, 1], [(0, 1), (0, 2), (1, 3), (2, 3), (3, 4)])
  chooser = Agent { scores: [0.0, 1.0, 0.0, 2.0, 3.0], reach: :links(2) }
  partner = Agent { scores: [1.0, 0.0, 0.0, 0.0, 0.0] }
  expect_equally_likely(Population(places, [chooser, partner, partner], [0, 1, 1]), :random, [
    Change { agent: 0, to: 1 },
    Change { agent: 0, to: 1, partner: 1 },
    Change { agent: 0, to: 1, partner: 2 },
    Change { agent: 0, to: 3 },
  ])
}

test "moves and trades that tie are equally likely, near or far or with no route" {
  // The first agent's options at 1 and 2 are tied, whatever its partners would gain. Place 3 is
  // worse, and place 4 is never nearer. The rest are vacancies that make it worth searching nearby
  // first.
  spare = each(0, 40)
  links: List<(Int, Int)> = if each(false, true) { [(0, 1), (0, 2), (0, 3), (1, 4)] } else { [] }
  scores: List<F64> = [0.0, 2.0, 2.0, 1.0, if links.is_empty() { 1.0 } else { 2.0 }]
  agents: List<Agent> = [
    Agent { scores: scores + List.filled(spare, 0.0) },
    Agent { scores: [1.0].list() + List.filled(4 + spare, 0.0) },
    Agent { scores: [7.0].list() + List.filled(4 + spare, 0.0) },
  ]

  expect_equally_likely(
    Population(Places([1, 5].list() + List.filled(3 + spare, 1), links), agents, [0, 1, 1]),
    each(Choice.best, :nearest),
    [
      Change { agent: 0, to: 1 },
      Change { agent: 0, to: 1, partner: 1 },
      Change { agent: 0, to: 1, partner: 2 },
      Change { agent: 0, to: 2 },
    ],
  )
}

// Counts what agent 0 does in the runs where it's the first to move. It's content at 1.
fn expect_equally_likely(start: Population<Agent>, choice: Choice, changes: [Change]) {
  var counts = Map<Change, Int>(), total = 0, seed = 0
  while total < 400 * changes.size {
    var simulation = Simulation(start, rules(1.0), seed, choice)
    change = (simulation.step() else panic("nobody moved")).change()
    seed += 1
    if change.agent != 0 { continue }
    counts.increment(change)
    total += 1
  }

  // The standard deviation of a count is under 20.
  expect Set.of(counts.keys()) == Set.of(changes)
  expect counts.all((_, count) => 330 < count < 470)
}
