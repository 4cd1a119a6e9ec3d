// The size of the board shouldn't matter to a change of capacity.

import neighbors { Places, Simulation }
import /samples/boards { two_groups, wanting_alike }

// Closes each empty place of a board that's 90% full, and then opens each again, some number of
// times.
fn time_changes(side: Size, repeats: Size) -> Duration {
  start = two_groups(Places.grid(side, side), side * side * 9 / 10, 1)
  empty = List.filled_by(side * side, place => place).filter(place => start.has_vacancy(place))
  var simulation = Simulation(start, wanting_alike(0.5), 1)

  began = Clock.monotonic()
  for _ in 0..repeats {
    for place in empty { simulation.set_capacity(place, 0) }
    for place in empty { simulation.set_capacity(place, 1) }
  }

  taken = Clock.monotonic() - began

  // Using `start` here keeps its map shared with the run, so the time includes copying that.
  if simulation.population().places != start.places { panic("the map isn't as it was") }
  listed = simulation.capacity_changes.size
  if listed != repeats * side * side / 5 { panic("{listed} changes were listed") }
  taken
}

fn main() {
  taken = time_changes(300, 1)
  if taken > 1s { panic("18,000 changes took {taken}") }

  // Each sets 200,000 capacities. The margin allows for a busy machine.
  (small, large) = (time_changes(20, 2500), time_changes(1000, 1))
  if large > small * 10 + 1s { panic("a million places took {large}, and 400 took {small}") }
}
