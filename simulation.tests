import ./history { Relocation }
import ./places { Places }
import ./samples/boards { two_groups, wanting_alike }
import ./samples/chases { chasing }
import ./samples/rows { row, wanting }

test "a move is recorded with its scores, and those it unsettled" {
  var simulation = Simulation(row("x.oo.xx"), wanting(0.5), 1)
  move = try simulation.step()
  expect move.mover == Relocation {
    agent: 0,
    from: 0,
    to: 4,
    score_before: 0.0,
    score_after: 0.5,
    unsettled_by: none,
  }

  expect move.partner is none and move.unsettled.is_empty()
  expect simulation.moves == [move] and simulation.scores() == [0.5, 1.0, 0.5, 1.0, 1.0]
  expect simulation.step() is none
}

test "a full street sorts itself by trading" (seed: Int) {
  var simulation = Simulation(row("xoxo"), wanting(0.5), seed)
  expect simulation.run(10) == :settled and simulation.discontented().is_empty()
  expect simulation.moves.size == 1 and simulation.moves[0].partner is not none
}

test "settled doesn't mean content" {
  var simulation = Simulation(row("xo"), wanting(0.5), 1)
  expect simulation.run(10) == :settled and simulation.moves.is_empty()
  expect simulation.discontented() == [0, 1]
}

test "a run that settles on its last allowed move says so" {
  var simulation = Simulation(row("x.oo.xx"), wanting(0.5), 1)
  expect simulation.run(0) == :out_of_moves
  expect simulation.run(1) == :settled
}

test "nobody at all is settled" {
  var simulation = Simulation(row(each("", "..")), wanting(0.5), 1)
  expect simulation.run(10) == :settled
}

fn chase_in_a_line() -> Simulation<Int> {
  Simulation(Population<Int>(Places.grid(6, 1), [0, 1], [0, 1]), chasing(), 1)
}

test "an endless chase is never called settled" {
  var simulation = chase_in_a_line()
  expect simulation.run(500) == :out_of_moves and simulation.moves.size == 500
}

test "each move in a chase is prompted by the one before" {
  var simulation = chase_in_a_line()
  _ = simulation.run(4)
  expect simulation.moves.map(move => move.prompted_by()) == [none, 0, 1, 2]
  expect simulation.chains() == [Chain { moves: [0, 1, 2, 3], depth: 3 }]
  expect simulation.chain_from(2) == Chain { moves: [2, 3], depth: 1 }
}

fn town_of(seed: Int) -> Simulation<Int> {
  Simulation(two_groups(Places.grid(8, 8), 50, 7), wanting_alike(0.5), seed)
}

test "only the seed decides a run, however it's split up or watched" (seed: Int) {
  var whole = town_of(seed), split = town_of(seed), other = town_of(seed ^ 1)
  _ = whole.run(12)
  _ = other.run(12)
  for _ in 0..4 {
    _ = split.run(3)
    _ = split.is_settled()
    _ = split.held_back()
  }

  expect split.moves == whole.moves and other.moves != whole.moves
}

test "with no score that's enough, everyone takes any gain" {
  var simulation = Simulation(row("oxx."), wanting(F64.infinity()), 1)
  expect simulation.run(10) == :settled and simulation.moves.size > 0
  expect simulation.discontented() == [0, 1, 2]
}

test "a settled population is still settled when it's rebuilt from its homes" (seed: Int) {
  var simulation = town_of(seed)
  expect simulation.run(10_000) == :settled
  end = simulation.population()
  rebuilt = Population(Places.grid(8, 8), end.agents.value, end.homes)
  expect Simulation(rebuilt, wanting_alike(0.5), 0).is_settled()
}
