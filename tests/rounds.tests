// Who gets to move when, as a user sees it in the record.

import neighbors { AgentId, Baseline, Places, Population, Rules, Score, Simulation, Surroundings }
import random

// Everyone starts at the foot of a ladder that has room for them all on each rung.
const top = 499
const enough = 1000.0

// A climber always wants a higher rung. So does anyone else, unless it has the company that it
// likes.
type Agent = climber | likes_housemates(Int)

fn height(agent: Agent, around: Surroundings<Agent>) -> Score {
  if agent == :likes_housemates(around.housemates().size) { enough } else { F64(around.place) }
}

fn ladder(take agents: List<Agent>) -> Population<Agent> {
  Population(Places(List.filled(top + 1, agents.size), []), agents, List.filled(agents.size, 0))
}

fn climb(start: Population<Agent>, seed: Int, max_moves: Size) -> Simulation<Agent> {
  var simulation = Simulation(start, Rules<Agent> { score: height, content_at: enough }, seed)
  _ = simulation.run(max_moves)
  simulation
}

fn movers(simulation: Simulation<Agent>) -> List<AgentId> {
  simulation.moves.map(move => move.mover.agent)
}

test "everyone who can move gets one turn in each round" (seed: Int) {
  moves = climb(ladder(List.filled(5, Agent.climber)), seed, 5 * top).moves
  var climbing: List<AgentId> = [0, 1, 2, 3, 4], done = 0
  while not climbing.is_empty() {
    round = moves[done..].first_items(climbing.size)
    expect round.map(move => move.mover.agent).sorted() == climbing
    done += round.size
    climbing = round.filter(move => move.mover.to < top).map(move => move.mover.agent).sorted()
  }

  expect done == moves.size
}

test "every order of turns is equally likely, whatever the last round's was" {
  start = ladder(List.filled(3, Agent.climber))
  var counts = Map<List<AgentId>, Int>()
  for seed in 0..3600 {
    simulation = climb(start, seed, 6)

    // A climber that reaches the top at once has no second move.
    if simulation.moves[..3].all(move => move.mover.to < top) {
      counts.increment(movers(simulation))
    }
  }

  // Each of two rounds has six orders. The standard deviation of a count is 10.
  expect counts.size == 36
  expect counts.all((_, count) => 60 < count < 140)
}

test "an agent that's unsettled during a round waits for the next" (seed: Int) {
  simulation = climb(ladder([:climber, :climber, :likes_housemates(2)]), seed, 2)
  expect simulation.moves[0].unsettled == [2]
  expect movers(simulation).sorted() == [0, 1]
}

test "an agent that's unsettled during a round keeps a turn that it had left" {
  // The last agent is discontented at first, content once one climber has gone, and unsettled again
  // when the other goes.
  start = ladder([:climber, :climber, :likes_housemates(1)])
  var moved_third = 0
  for seed in 0..1800 {
    if movers(climb(start, seed, 3)).find(2) == 2 { moved_third += 1 }
  }

  // It moves third if its turn is last, which is 3 times in 9. It also does if its turn is second
  // and it comes first in the next round, which is 1 time in 9. The standard deviation is 21.
  expect 720 < moved_third < 880
}

test "a round goes on across a change of capacity" (seed: Int) {
  // The top rung has room for everyone already, so more seats there add no option.
  start = ladder(List.filled(5, Agent.climber))
  var simulation = climb(start, seed, 0)
  for extra in 1..=12 {
    simulation.set_capacity(top, 5 + extra)
    _ = simulation.step()
  }

  expect simulation.moves == climb(start, seed, 12).moves
}

// The first thing that the scattering, the run and the baseline each leave to chance. Each is a
// choice between 0 and 1.
fn first_draws(seed: Int) -> [Int; 3] {
  pair = Places([1, 1], [])
  home = Population<Int>.scattered(pair, [7], seed).homes[0]
  first_mover = movers(climb(ladder([:climber, :climber]), seed, 1))[0]
  seated = Population<Int>(pair, [7], [0])
  shuffle = Baseline { shuffles: 1, seed }.compare(seated, shuffled => F64(shuffled.homes[0]))
  [home, first_mover, Int(shuffle.shuffled[0] == 1.0)]
}

test "one seed gives independent draws to the user, the scattering, the run and the baseline" {
  var counts = Map<(Int, [Int; 3]), Int>()
  for seed in 0..3200 {
    var own = random.new(seed)
    counts.increment((own.below(2), first_draws(seed)))
  }

  // The standard deviation of a count is 14.
  expect counts.size == 16
  expect counts.all((_, count) => 150 < count < 250)
}

test "none of the user's numbered streams foretells the scattering, the run or the baseline" {
  draws = List.filled_by(256, seed => first_draws(seed))
  for index in 0..1000 {
    var agreements = [0; 3]
    for seed, drawn in draws {
      var own = random.stream(seed, index)
      guess = own.below(2)
      for at, draw in drawn { agreements[at] += Int(draw == guess) }
    }

    // By chance, half of them agree, with a standard deviation of 8.
    expect agreements.all(count => 80 < count < 176)
  }
}
