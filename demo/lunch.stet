// The README's examples, one after another.

import neighbors { Clustering, Places, Population, Reach, Rules, Score, Simulation, Surroundings }

data Student { name: Text, year: Int }

// The share of a student's neighbors who are in the same year. Sitting alone scores 0.
fn classmates(me: Student, around: Surroundings<Student>) -> Score {
  around.share(other => other.year == me.year) else 0.0
}

// First-years only go as far as the next table.
fn how_far(me: Student) -> Reach {
  if me.year == 1 { :links(1) } else { :unlimited }
}

fn main() {
  // Six tables of four seats, pushed together in pairs.
  tables = Places(List.filled(6, 4), [(0, 1), (2, 3), (4, 5)])
  students = List.filled_by(21, n => Student { name: "Student {n}", year: 1 + n % 3 })
  start = Population.scattered(tables, students, seed: 1)

  rules = Rules<Student> { score: classmates, content_at: 1.0 / 3.0 }
  var lunch = Simulation(start, rules, seed: 1)
  outcome = lunch.run(max_moves: 1000)
  Console.print("{outcome} after {lunch.moves.size} moves, in {lunch.chains().size} chains")

  clustering = Clustering.of(lunch.population(), student => student.year)
  if clustering.like_share is some(share) {
    Console.print("{share.observed.to_fixed(2)} alike, {share.expected().to_fixed(2)} at random")
  }

  timid = Rules { ..rules, reach: how_far }
  var dinner = Simulation(start, timid, seed: 1, choice: :nearest)
  _ = dinner.run(max_moves: 1000)
  Console.print("held back: {dinner.held_back()}")

  lunch.set_capacity(0, 6)  // Two more chairs at the first table.
  lunch.set_capacity(1, 0) catch e { Console.print("refused: {e}") }
  _ = lunch.run(max_moves: 1000)
  for change in lunch.capacity_changes {
    Console.print("table {change.place} went from {change.old_capacity} to {change.new_capacity}")
    Console.print("after {change.moves_before} moves")
  }
}
