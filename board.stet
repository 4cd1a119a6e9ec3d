// Recognizes a map that's a checkerboard, where a distance can be worked out with no search.

part proofs/board

import ./places { PlaceId, Places }

type Length = Size where it > 0

// Its places are numbered row by row.
internal data Board { columns: Length, rows: Length, diagonals: Bool, wraps: Bool }

data Cell { column: Size, row: Size }

// Returns a board that has just these links, if there is one. It goes by the links alone, so maps
// that are otherwise equal have the same board, however they were made.
internal fn Board.of(links: [List<PlaceId>]) -> Board? {
  claim if result is some(board) { board.has_links(links) }

  // Place 0 is linked to the one below it, whose number is the count of columns. A single row is
  // found as a single column.
  for columns in try links.first() {
    if not 0 < columns < links.size or links.size % columns != 0 { continue }
    for diagonals in [true, false] {
      for wraps in [true, false] {
        board = Board { columns, rows: links.size / columns, diagonals, wraps }
        if board.matches(links) { return board }
      }
    }
  }

  none
}

// Whether the places that are linked are just those that are one step apart.
internal spec fn Board.has_links(self, links: [List<PlaceId>]) -> Bool {
  opaque
  links.size == @columns * @rows
    and every place, linked in links { @is_linked_to(@cell(place), linked) }
}

spec fn Board.is_linked_to(self, cell: Cell, linked: [PlaceId]) -> Bool {
  (every other in linked { @steps(cell, @cell(other)) == 1 }) and every next: Cell {
    if @has(next) and @steps(cell, next) == 1 { linked.has(@place(next)) }
  }
}

spec fn Board.has(self, cell: Cell) -> Bool { cell.column < @columns and cell.row < @rows }

fn Board.matches(self, links: [List<PlaceId>]) -> Bool {
  proved require links.size == @columns * @rows
  claim if result { @has_links(links) }

  for place, linked in links {
    if not @matches_at(@cell(place), linked) { return false }
  }

  true
}

fn Board.matches_at(self, cell: Cell, linked: [PlaceId]) -> Bool {
  proved require @has(cell)
  claim if result { @is_linked_to(cell, linked) }

  for row in around(cell.row, @rows) {
    for column in around(cell.column, @columns) {
      next = Cell { column, row }
      if @steps(cell, next) == 1 and not linked.has(@place(next)) { return false }
    }
  }

  linked.all(other => @steps(cell, @cell(other)) == 1)
}

// Returns a column or a row, and the two that would be beside it if the board wrapped.
fn around(at: Size, length: Length) -> [Size; 3] {
  [if at == 0 { length - 1 } else { at - 1 }, at, if at == length - 1 { 0 } else { at + 1 }]
}

internal fn Board.distance(self, from: PlaceId, to: PlaceId) -> Size {
  @steps(@cell(from), @cell(to))
}

fn Board.cell(self, place: PlaceId) -> Cell {
  Cell { column: place % @columns, row: place / @columns }
}

fn Board.place(self, cell: Cell) -> PlaceId { cell.row * @columns + cell.column }

fn Board.steps(self, from: Cell, to: Cell) -> Int {
  across = @gap(from.column, to.column, @columns)
  down = @gap(from.row, to.row, @rows)
  if @diagonals { max(across, down) } else { across + down }
}

fn Board.gap(self, from: Size, to: Size, length: Length) -> Int {
  direct = (from - to).abs()
  if @wraps { min(direct, length - direct) } else { direct }
}
