// Lemmas that show that the steps between two cells of a board are the fewest links.

part of board

internal proof fn Board.gives_distance(self, places: Places, from: PlaceId, to: PlaceId) {
  require @has_links(places.links) and from < places.links.size and to < places.links.size
  claim places.is_distance(from, to, @distance(from, to))

  prove every limit: Int {
    places.is_within(from, to, limit) == (@distance(from, to) <= limit)
  } by {
    @has_no_shortcut(places, from, to, limit)
    @has_route(places, from, to, limit)
  }
}

// A link is one step, so it gets no more than one step nearer.
proof fn Board.has_no_shortcut(self, places: Places, from: PlaceId, to: PlaceId, limit: Int) {
  require @has_links(places.links) and from < places.links.size and to < places.links.size
  decreases limit
  claim if places.is_within(from, to, limit) { @steps(@cell(from), @cell(to)) <= limit }

  if limit >= 0
      and from != to
      and places.links[to].first_where(last => places.is_within(from, last, limit - 1))
        is some(last) {
    @has_no_shortcut(places, from, last, limit - 1)
    @detour_is_no_shorter(@cell(from), @cell(last), @cell(to))
  }
}

// There's always a link that gets one step nearer.
proof fn Board.has_route(self, places: Places, from: PlaceId, to: PlaceId, limit: Int) {
  require @has_links(places.links) and from < places.links.size and to < places.links.size
  decreases limit
  claim if @steps(@cell(from), @cell(to)) <= limit { places.is_within(from, to, limit) }

  if from != to and @steps(@cell(from), @cell(to)) <= limit {
    last = @step_toward(@cell(to), @cell(from))
    @numbers_cell(last)
    @has_route(places, from, @place(last), limit - 1)
  }
}

proof fn Board.detour_is_no_shorter(self, from: Cell, via: Cell, to: Cell) {
  require @has(from) and @has(via) and @has(to)
  claim @steps(from, to) <= @steps(from, via) + @steps(to, via)
}

spec fn Board.step_toward(self, cell: Cell, goal: Cell) -> Cell {
  require @has(cell) and @has(goal) and cell != goal
  claim @has(result) and @steps(cell, result) == 1
  claim 0 <= @steps(goal, result) == @steps(goal, cell) - 1

  column = @nearer(cell.column, goal.column, @columns)
  keeps_row = column != cell.column and not @diagonals
  Cell { column, row: if keeps_row { cell.row } else { @nearer(cell.row, goal.row, @rows) } }
}

spec fn Board.nearer(self, at: Size, goal: Size, length: Length) -> Size {
  require at < length and goal < length
  claim result < length
  claim if at == goal {
    result == at
  } else {
    @gap(at, result, length) == 1 and @gap(goal, result, length) == @gap(goal, at, length) - 1
  }

  if at == goal { return at }
  is_direct = @gap(at, goal, length) == (at - goal).abs()
  around(at, length)[if (at < goal) == is_direct { 2 } else { 0 }]
}

proof fn Board.numbers_cell(self, cell: Cell) {
  require @has(cell) and @columns * @rows <= Size.largest()
  claim 0 <= @place(cell) < @columns * @rows and @cell(@place(cell)) == cell
}
