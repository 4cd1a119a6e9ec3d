// With a short reach, or a satisfying place nearby under nearest, the size of the board shouldn't
// matter to a turn.

import neighbors { Choice, Places, Population, Reach, Simulation, Sorting }
import /samples/boards { two_groups, wanting_alike }
import /samples/chases { chasing }

fn settle_large_board(choice: Choice, reach: Reach) {
  side = 300
  start = two_groups(Places.grid(side, side), 81_000, 1)

  began = Clock.monotonic()
  var simulation = Simulation(start, wanting_alike(0.5, reach), 1, choice)
  if simulation.run(810_000) != :settled { panic("{choice} didn't settle") }
  taken = Clock.monotonic() - began
  if taken > 10s { panic("{choice} took {taken}") }

  sorting = Sorting.of(simulation.population(), group => group)
  share = F64(sorting.like_pairs) / F64(sorting.neighbor_pairs)
  if (share - 0.8).abs() > 0.02 { panic("{choice} left {share} of the pairs alike") }

  :links(limit) = reach else return
  for move in simulation.moves {
    (from, to) = (move.mover.from, move.mover.to)
    length = max((from % side - to % side).abs(), (from / side - to / side).abs())
    if length > limit { panic("a move was {length} links long") }
  }
}

// Neither agent ever has to go far, and each short run also asks whether it's settled. Returns none
// if the time runs out.
fn time_chase(start: Population<Int>, choice: Choice, reach: Reach, limit: Duration) -> Duration? {
  var simulation = Simulation(start, chasing(reach), 1, choice)
  began = Clock.monotonic()
  for _ in 0..5000 {
    if simulation.run(1) == :settled { panic("the chase ended") }
    if Clock.monotonic() - began > limit { return none }
  }

  Clock.monotonic() - began
}

fn two_on_a_board(side: Size) -> Population<Int> {
  Population<Int>(Places.grid(side, side, wraps: true), [0, 1], [0, 1])
}

const nearby_ways: [(Choice, Reach)] = [
  (:random, :links(3)),
  (:best, :links(3)),
  (:nearest, :links(3)),
  (:nearest, :links(1_000_000)),
  (:nearest, :unlimited),
]

fn main() -> u8 {
  settle_large_board(:random, :links(3))
  settle_large_board(:nearest, :unlimited)

  (small, large) = (two_on_a_board(20), two_on_a_board(1000))
  var is_slow = false
  for (choice, reach) in nearby_ways {
    plain = time_chase(small, choice, reach, 1m) else panic("a small board was slow")

    // The margin allows for a busy machine.
    limit = plain * 10 + 500ms
    if time_chase(large, choice, reach, limit) is none {
      Log.line("{choice} with {reach} took over {limit} on a million places, and {plain} on 400")
      is_slow = true
    }
  }

  if is_slow { 1 } else { 0 }
}
