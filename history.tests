fn relocation(unsettled_by: MoveId?) -> Relocation {
  Relocation { agent: 0, from: 0, to: 1, score_before: 0.0, score_after: 1.0, unsettled_by }
}

fn move(cause: MoveId?) -> Move {
  Move { mover: relocation(cause), partner: none, unsettled: [] }
}

fn trade(first: MoveId?, second: MoveId?) -> Move {
  Move { mover: relocation(first), partner: relocation(second), unsettled: [] }
}

test "a trade is prompted by the later of its causes" {
  expect trade(3, 5).prompted_by() == 5 and trade(5, 3).prompted_by() == 5
  expect trade(none, 0).prompted_by() == 0 and trade(0, none).prompted_by() == 0
  expect trade(none, none).prompted_by() is none
}

test "chains branch and interleave" {
  moves = [move(none), move(none), move(0), trade(0, 1), move(2), move(0), move(none)]
  expect all_chains(moves) == [
    Chain { moves: [0, 2, 4, 5], depth: 2 },
    Chain { moves: [1, 3], depth: 1 },
    Chain { moves: [6], depth: 0 },
  ]

  var prompted = List<List<MoveId>>()
  for id, each in moves { add_prompting(edit prompted, moves[..id], each) }
  expect chain_from(moves, prompted, 0) == Chain { moves: [0, 2, 4, 5], depth: 2 }
  expect chain_from(moves, prompted, 2) == Chain { moves: [2, 4], depth: 1 }
}
