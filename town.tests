import ./samples/rows { row, wanting }

test "an agent's options are its permitted moves and trades" {
  town = Town(row("xoxo.x"), wanting(1.0))
  var survey = Survey(town.population.places, 0)
  expect town.options(0, edit survey)
    == [Change { agent: 0, to: 4 }, Change { agent: 0, to: 3, partner: 3 }]
  expect not town.is_settled([], random.new(1))
}

test "a move can unsettle those it leaves" {
  var town = Town(row("xxo..x"), wanting(1.0))
  expect town.apply(Change { agent: 1, to: 4 }) == [0]
  expect town.scores == [0.0, 1.0, 0.0, 1.0]
}

test "a move can unsettle those it joins" {
  var town = Town(row("x.oo.xx"), wanting(1.0))
  expect town.apply(Change { agent: 0, to: 4 }) == [2]
  expect town.discontented.keys() == [0, 2]
}

test "each option is equally likely to be chosen" {
  // With this many vacancies, both the guesses and the full list get used.
  var town = Town(row("x..............x...x"), Rules { ..wanting(1.0), allows_trades: false })
  var rng = random.new(1), counts = Map<PlaceId, Int>()
  for _ in 0..3000 { counts.increment((try town.choose(0, edit rng)).to) }

  // The standard deviation of a count is 26.
  expect counts.keys().sorted() == [14, 16, 18]
  expect counts.all((_, count) => 900 < count < 1100)
}

test "a trade is as likely to be chosen as a move" {
  // The first x can move next to the last one, or trade with the o on that one's other side.
  var town = Town(row("xoo.ox" + ".".repeat(40)), wanting(1.0))
  var rng = random.new(1), counts = Map<PlaceId, Int>()
  for _ in 0..2000 { counts.increment((try town.choose(0, edit rng)).to) }

  // The standard deviation of a count is 22.
  expect counts.keys().sorted() == [4, 6]
  expect counts.all((_, count) => 910 < count < 1090)
}

test "an agent that was stuck takes a place that opens far away" {
  // The only vacancy is no use to the first x, until the lone o leaves for it.
  var town = Town(row("xoo.ooxxoxx"), Rules { ..wanting(1.0), allows_trades: false })
  var rng = random.new(1)
  expect town.choose(0, edit rng) is none
  _ = town.apply(Change { agent: 7, to: 3 })
  expect town.choose(0, edit rng) == Change { agent: 0, to: 8 }
}
