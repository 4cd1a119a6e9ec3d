// The map: how many agents each place holds, and which places are next to each other.

// Places are numbered from 0, in the order that they were given.
pub type PlaceId = Size

pub type PlacesError = negative_capacity(PlaceId) | bad_link(Int, Int) | too_large

PlacesError is Shown {
  fn text(self) -> Text {
    match self {
      :negative_capacity(place) => "place {place} has a negative capacity"
      :bad_link(a, b) => "the link from {a} to {b} names a place that doesn't exist"
      :too_large => "there are too many places or seats to count"
    }
  }
}

pub type Places {
  pub readonly capacities: List<Size>,
  // The other places that each place is linked to, in rising order.
  pub readonly links: List<List<PlaceId>>,
  // The total of the capacities. A seat is room for one agent.
  pub readonly seat_count: Size,
}
  claim @links.size == @capacities.size
  claim @seat_count == @capacities.sum()
  // A link runs both ways, between two different places.
  claim every place, linked in @links {
    every other in linked {
      other < @links.size and other != place and @links[other].has(place)
    }
  }

// Makes a place for each capacity. A link runs both ways. Repeating a link, or linking a place to
// itself, changes nothing.
pub fn Places.new(capacities: [Int], links: [(Int, Int)]) -> Places fails PlacesError {
  claim if succeeds { result.capacities == capacities }

  var sizes = List<Size>(), seat_count: Size = 0
  for place, capacity in capacities {
    if capacity < 0 { fail :negative_capacity(place) }
    size = Size.of(capacity) else fail :too_large
    seat_count = Size.of(seat_count + size) else fail :too_large
    sizes.push(size)
  }

  for (a, b) in links {
    if not (0 <= a < sizes.size and 0 <= b < sizes.size) { fail :bad_link(a, b) }
  }

  Places { capacities: sizes, links: links_by_place(sizes.size, links), seat_count }
}

fn links_by_place(count: Size, links: [(Int, Int)]) -> List<List<PlaceId>> {
  proved require every (a, b) in links { 0 <= a < count and 0 <= b < count }
  claim result.size == count
  claim every place, linked in result {
    every other in linked {
      other < count and other != place and result[other].has(place)
    }
  }

  var by_place = List.filled(count, List<PlaceId>())
  for (a, b) in links {
    if a == b { continue }
    by_place[a].push(b)
    by_place[b].push(a)
  }

  by_place.map(linked => in_order_once_each(linked))
}

fn in_order_once_each(places: [PlaceId]) -> List<PlaceId> {
  claim every place in places { result.has(place) }
  claim every place in result { places.has(place) }

  var sorted = places.sorted()
  sorted.dedup()
  sorted
}

// Makes a checkerboard, numbered row by row. With `diagonals` a cell has up to eight links, and
// without them four. With `wraps`, opposite edges are linked, so a single row is a ring.
pub fn Places.grid(
  columns: Size,
  rows: Size,
  capacity: Size = 1,
  diagonals: Bool = true,
  wraps: Bool = false,
) -> Places fails PlacesError {
  count = Size.of(i128(columns) * rows) else fail :too_large

  // Links run both ways, so half of the directions are enough.
  directions: [(Int, Int)] = [(1, 0), (0, 1), (1, 1), (-1, 1)]
  var links = List<(Int, Int)>()
  for place in 0..count {
    for (right, down) in directions.first_items(if diagonals { 4 } else { 2 }) {
      column = place % columns + right
      row = place / columns + down
      if wraps or (0 <= column < columns and row < rows) {
        links.push((place, row.floor_mod(rows) * columns + column.floor_mod(columns)))
      }
    }
  }

  Places(List.filled(count, Int(capacity)), links)
}

pub fn Places.count(self) -> Size { @capacities.size }
