import ./places { Places }
import ./samples/rows { row, wanting }

test "a move has to raise the score, and a tie isn't enough" {
  expect wanting(1.0).permits(row("xo.x"), Change { agent: 0, to: 2 })
  expect not wanting(1.0).permits(row("xo.o"), Change { agent: 0, to: 2 })
}

test "an agent isn't its own neighbor when it looks next door" {
  expect not wanting(1.0).permits(row("x."), Change { agent: 0, to: 1 })
}

test "a contented agent stays, even for a gain" {
  expect wanting(0.6).permits(row("oxx."), Change { agent: 1, to: 3 })
  expect not wanting(0.5).permits(row("oxx."), Change { agent: 1, to: 3 })
}

test "a trade has to improve both" {
  expect wanting(1.0).permits(row("xoxo"), Change { agent: 1, to: 2, partner: 2 })
  expect not wanting(1.0).permits(row("xox"), Change { agent: 0, to: 1, partner: 1 })
  expect not wanting(1.0).permits(row("xox"), Change { agent: 1, to: 0, partner: 0 })
}

test "either moves or trades can be forbidden" {
  (allows_moves, allows_trades) = (each(false, true), each(false, true))
  rules = Rules { ..wanting(1.0), allows_moves, allows_trades }
  expect rules.permits(row("xo.x"), Change { agent: 0, to: 2 }) == allows_moves
  expect rules.permits(row("xoxo"), Change { agent: 1, to: 2, partner: 2 }) == allows_trades
}

// Spells out the surroundings in the digits of the score.
fn digits(_agent: Int, around: Surroundings<Int>) -> Score {
  var number = Int(around.place)
  for other in around.housemates() { number = number * 10 + other }
  number *= 10
  for other in around.next_door() { number = number * 10 + other }
  F64(number)
}

test "a score sees the place, the housemates and those next door" {
  places = Places([2, 3, 1], [(0, 1), (1, 2)])
  population = Population<Int>(places, [1, 2, 3, 4, 5], [1, 0, 1, 0, 2])
  rules = Rules<Int> { score: digits, content_at: 0.0 }
  expect rules.score_of(population, 0) == 130245.0
  expect rules.score_after(population, Change { agent: 4, to: 1 }) == 113024.0
  expect rules.score_after(population, Change { agent: 3, to: 1, partner: 0 }) == 130125.0
}

// It's -1 if there's no share.
fn odd_share(_agent: Int, around: Surroundings<Int>) -> Score {
  around.share(other => other % 2 == 1) else -1.0
}

test "a share counts housemates and those next door alike, and is none if there are neither" {
  population = Population<Int>(Places([3, 2, 1], [(0, 1)]), [0, 1, 3, 5, 6, 7], [0, 0, 0, 1, 1, 2])
  rules = Rules<Int> { score: odd_share, content_at: 0.0 }
  expect rules.score_of(population, 0) == 0.75 and rules.score_of(population, 5) == -1.0
}

fn head_count(_agent: Int, around: Surroundings<Int>) -> Score {
  F64(around.housemates().size * 1000 + around.next_door().size)
}

test "a score sees all of a crowd" {
  crowd = Population.scattered(Places([400, 400], [(0, 1)]), List.filled(800, 0), 1)
  expect Rules<Int> { score: head_count, content_at: 0.0 }.score_of(crowd, 0) == 399_400.0
}
