// The map: how many agents each place holds, and which places are next to each other.

import ./board { Board }
import ./survey { Survey }

// Places are numbered from 0, in the order that they were given.
pub type PlaceId = Size

// A map's seats are counted in a Size, so the code refuses a total over `Size.largest()`. This is
// the same limit, written out for the claims so that it doesn't come from the code that they judge.
internal const max_seats = 1 << 56

expect max_seats == Size.largest()

pub type PlacesError = negative_capacity(PlaceId) | bad_link(Int, Int) | too_large

PlacesError is Shown {
  fn text(self) -> Text {
    match self {
      :negative_capacity(place) => "place {place} has a negative capacity"
      :bad_link(a, b) => "the link from {a} to {b} names a place that doesn't exist"
      :too_large => "there are too many places or seats to count"
    }
  }
}

pub type Places {
  pub readonly capacities: List<Size>,
  // The other places that each place is linked to, in rising order.
  pub readonly links: List<List<PlaceId>>,
  // The total of the capacities. A seat is room for one agent.
  pub readonly seat_count: Size,
  // The checkerboard that the links make, if they make one.
  board: Board?,
}
  claim @links.size == @capacities.size
  claim @seat_count == @capacities.sum()
  // A link runs both ways, between two different places.
  claim every place, linked in @links {
    every other in linked {
      other < @links.size and other != place and @links[other].has(place)
    }
  }
  claim every linked in @links { is_rising(linked) }
  claim if @board is some(board) { board.has_links(@links) }

Places is Equal

internal spec fn is_rising(ids: [Size]) -> Bool {
  every j in 0..ids.size {
    every i in 0..j { ids[i] < ids[j] }
  }
}

// Makes a place for each capacity. A link runs both ways. Repeating a link, or linking a place to
// itself, changes nothing.
pub fn Places.new(capacities: [Int], links: [(Int, Int)]) -> Places fails PlacesError {
  claim succeeds
    == ((every capacity in capacities { capacity >= 0 })
      and capacities.sum() <= max_seats
      and every (a, b) in links { 0 <= a < capacities.size and 0 <= b < capacities.size })
  claim if succeeds {
    result.capacities == capacities and has_just(result.links, links)
  }

  var sizes = List<Size>(), seat_count: Size = 0
  for place, capacity in capacities {
    if capacity < 0 { fail :negative_capacity(place) }
    size = Size.of(capacity) else fail :too_large
    seat_count = Size.of(seat_count + size) else fail :too_large
    sizes.push(size)
  }

  for (a, b) in links {
    if not (0 <= a < sizes.size and 0 <= b < sizes.size) { fail :bad_link(a, b) }
  }

  by_place = links_by_place(sizes.size, links)
  board = Board.of(by_place)
  Places { capacities: sizes, links: by_place, seat_count, board }
}

// Whether the places that are linked are just the pairs that were given, in either order.
spec fn has_just(by_place: [List<PlaceId>], given: [(Int, Int)]) -> Bool {
  every place, linked in by_place {
    every other: PlaceId {
      linked.has(other)
        == (other != place and (given.has((place, other)) or given.has((other, place))))
    }
  }
}

fn links_by_place(count: Size, links: [(Int, Int)]) -> List<List<PlaceId>> {
  proved require every (a, b) in links { 0 <= a < count and 0 <= b < count }
  claim result.size == count and has_just(result, links)
  claim every linked in result { is_rising(linked) }
  claim every place, linked in result {
    every other in linked {
      other < count and other != place and result[other].has(place)
    }
  }

  var by_place = List.filled(count, List<PlaceId>())
  for at, (a, b) in links {
    invariant by_place.size == count and has_just(by_place, links[..at])

    if a == b { continue }
    by_place[a].push(b)
    by_place[b].push(a)
  }

  by_place.map(linked => in_order_once_each(linked))
}

fn in_order_once_each(places: [PlaceId]) -> List<PlaceId> {
  claim every place in places { result.has(place) }
  claim every place in result { places.has(place) }
  claim is_rising(result)

  var sorted = places.sorted()
  sorted.dedup()
  sorted
}

// Makes a checkerboard, numbered row by row. With `diagonals` a cell has up to eight links, and
// without them four. With `wraps`, opposite edges are linked, so a single row is a ring.
pub fn Places.grid(
  columns: Size,
  rows: Size,
  capacity: Size = 1,
  diagonals: Bool = true,
  wraps: Bool = false,
) -> Places fails PlacesError {
  count = Size.of(i128(columns) * rows) else fail :too_large

  // Links run both ways, so half of the directions are enough.
  directions: [(Int, Int)] = [(1, 0), (0, 1), (1, 1), (-1, 1)]
  var links = List<(Int, Int)>()
  for place in 0..count {
    for (right, down) in directions.first_items(if diagonals { 4 } else { 2 }) {
      column = place % columns + right
      row = place / columns + down
      if wraps or (0 <= column < columns and row < rows) {
        links.push((place, row.floor_mod(rows) * columns + column.floor_mod(columns)))
      }
    }
  }

  Places(List.filled(count, Int(capacity)), links)
}

pub fn Places.count(self) -> Size { @capacities.size }

internal fn Places.set_capacity(edit self, place: PlaceId, capacity: Size) {
  proved require place < @count() and @seat_count - @capacities[place] + capacity <= max_seats
  claim @links == old @links and @capacities == (old @capacities).with_item_at(place, capacity)

  @seat_count = @seat_count - @capacities[place] + capacity
  @capacities[place] = capacity
}

// Returns the fewest links that lead from one place to another, or none if there's no route. A
// route may pass through any place, whatever its capacity.
pub fn Places.distance(self, from: PlaceId, to: PlaceId) -> Size? {
  require from < @count() and to < @count()
  claim @is_distance(from, to, result)

  if @board is some(board) {
    proof board.gives_distance(self, from, to)
    return board.distance(from, to)
  }

  var survey = Survey(self, from)
  survey.distance_to(to)
}

// Whether a route of at most `limit` links leads from one place to another.
internal spec fn Places.is_within(self, from: PlaceId, to: PlaceId, limit: Int) -> Bool {
  decreases limit

  if limit < 0 or to >= @links.size { return false }
  from == to or any last in @links[to] { @is_within(from, last, limit - 1) }
}

internal spec fn Places.is_distance(self, from: PlaceId, to: PlaceId, distance: Size?) -> Bool {
  every limit: Int {
    @is_within(from, to, limit) == (distance is some(links) and links <= limit)
  }
}
