// Who gets to move when, as a user sees it in the record.

import neighbors { AgentId }
import /samples/ladders { Resident, climb, ladder, movers, top }

test "everyone who can move gets one turn in each round" (seed: Int) {
  moves = climb(ladder(List.filled(5, Resident.climber)), seed, 5 * top).moves
  var climbing: List<AgentId> = [0, 1, 2, 3, 4], done = 0
  while not climbing.is_empty() {
    round = moves[done..].first_items(climbing.size)
    expect round.map(move => move.mover.agent).sorted() == climbing
    done += round.size
    climbing = round.filter(move => move.mover.to < top).map(move => move.mover.agent).sorted()
  }

  expect done == moves.size
}

test "every order of turns is equally likely, whatever the last round's was" {
  start = ladder(List.filled(3, Resident.climber))
  var counts = Map<List<AgentId>, Int>()
  for seed in 0..3600 {
    simulation = climb(start, seed, 6)

    // A climber that reaches the top at once has no second move.
    if simulation.moves[..3].all(move => move.mover.to < top) {
      counts.increment(movers(simulation))
    }
  }

  // Each of two rounds has six orders. The standard deviation of a count is 10.
  expect counts.size == 36
  expect counts.all((_, count) => 60 < count < 140)
}

test "an agent that's unsettled during a round waits for the next" (seed: Int) {
  simulation = climb(ladder([:climber, :climber, :likes_housemates(2)]), seed, 2)
  expect simulation.moves[0].unsettled == [2]
  expect movers(simulation).sorted() == [0, 1]
}

test "an agent that's unsettled during a round keeps a turn that it had left" {
  // The last agent is discontented at first, content once one climber has gone, and unsettled again
  // when the other goes.
  start = ladder([:climber, :climber, :likes_housemates(1)])
  var moved_third = 0
  for seed in 0..1800 {
    if movers(climb(start, seed, 3)).find(2) == 2 { moved_third += 1 }
  }

  // It moves third if its turn is last, which is 3 times in 9. It also does if its turn is second
  // and it comes first in the next round, which is 1 time in 9. The standard deviation is 21.
  expect 720 < moved_third < 880
}

test "a round goes on across a change of capacity" (seed: Int) {
  // The top rung has room for everyone already, so more seats there add no option.
  start = ladder(List.filled(5, Resident.climber))
  var simulation = climb(start, seed, 0)
  for extra in 1..=12 {
    simulation.set_capacity(top, 5 + extra)
    _ = simulation.step()
  }

  expect simulation.moves == climb(start, seed, 12).moves
}
