// Who gets to move when, as a user sees it in the record.

import neighbors { AgentId, Baseline, Places, Population, Rules, Score, Simulation, Surroundings }
import random

// Everyone starts at the foot of a ladder that has room for them all on each rung.
const top = 499
const enough = 1000.0

// A climber always wants a higher rung. So does anyone else, unless it has the company that it
// likes.
type Agent = climber | likes_housemates(Int)

fn height(agent: Agent, around: Surroundings<Agent>) -> Score {
  if agent == :likes_housemates(around.housemates().size) { enough } else { F64(around.place) }
}

fn ladder(take agents: List<Agent>) -> Population<Agent> {
  Population(Places(List.filled(top + 1, agents.size), []), agents, List.filled(agents.size, 0))
}

fn climb(start: Population<Agent>, seed: Int, max_moves: Size) -> Simulation<Agent> {
  var simulation = Simulation(start, Rules<Agent> { score: height, content_at: enough }, seed)
  _ = simulation.run(max_moves)
  simulation
}

fn movers(simulation: Simulation<Agent>) -> List<AgentId> {
  simulation.moves.map(move => move.mover.agent)
}

test "everyone who can move gets one turn in each round" (seed: Int) {
  moves = climb(ladder(List.filled(5, Agent.climber)), seed, 5 * top).moves
  var climbing: List<AgentId> = [0, 1, 2, 3, 4], done = 0
  while not climbing.is_empty() {
    round = moves[done..].first_items(climbing.size)
    expect round.map(move => move.mover.agent).sorted() == climbing
    done += round.size
    climbing = round.filter(move => move.mover.to < top).map(move => move.mover.agent).sorted()
  }

  expect done == moves.size
}

test "every order of turns is equally likely, whatever the last round's was" {
  start = ladder(List.filled(3, Agent.climber))
  var counts = Map<List<AgentId>, Int>()
  for seed in 0..3600 {
    simulation = climb(start, seed, 6)

    // A climber that reaches the top at once has no second move.
    if simulation.moves[..3].all(move => move.mover.to < top) {
      counts.increment(movers(simulation))
    }
  }

  // Each of two rounds has six orders. The standard deviation of a count is 10.
  expect counts.size == 36
  expect counts.all((_, count) => 60 < count < 140)
}

test "an agent that's unsettled during a round waits for the next" (seed: Int) {
  simulation = climb(ladder([:climber, :climber, :likes_housemates(2)]), seed, 2)
  expect simulation.moves[0].unsettled == [2]
  expect movers(simulation).sorted() == [0, 1]
}

test "an agent that's unsettled during a round keeps a turn that it had left" {
  // The last agent is discontented at first, content once one climber has gone, and unsettled again
  // when the other goes.
  start = ladder([:climber, :climber, :likes_housemates(1)])
  var moved_third = 0
  for seed in 0..1800 {
    if movers(climb(start, seed, 3)).find(2) == 2 { moved_third += 1 }
  }

  // It moves third if its turn is last, which is 3 times in 9. It also does if its turn is second
  // and it comes first in the next round, which is 1 time in 9. The standard deviation is 21.
  expect 720 < moved_third < 880
}

test "one seed gives independent draws to the user, the scattering, the run and the baseline" {
  start = ladder([:climber, :climber])
  pair = Places([1, 1], [])
  seated = Population<Int>(pair, [7], [0])
  var counts = Map<(Int, Int, Int, Bool), Int>()
  for seed in 0..3200 {
    // Each of these is a choice between two, and the first draw from its stream.
    var own = random.new(seed)
    home = Population<Int>.scattered(pair, [7], seed).homes[0]
    first_mover = movers(climb(start, seed, 1))[0]
    shuffle = Baseline { shuffles: 1, seed }.compare(seated, shuffled => F64(shuffled.homes[0]))
    counts.increment((own.below(2), home, first_mover, shuffle.shuffled[0] == 0.0))
  }

  // The standard deviation of a count is 14.
  expect counts.size == 16
  expect counts.all((_, count) => 150 < count < 250)
}
