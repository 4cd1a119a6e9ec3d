test "links run both ways, and repeats and loops are dropped" {
  places = Places([1, 0, 5], [(2, 0), (0, 1), (1, 0), (1, 1)])
  expect places.links == [[1, 2], [0], [0]]
  expect places.count() == 3 and places.seat_count == 6
}

test "a bad map is refused" {
  expect Places([1, -1], []) fails :negative_capacity(1)
  expect Places([1, 1], [(0, 2)]) fails :bad_link(0, 2)
  expect Places([1, 1], [(-1, 0)]) fails :bad_link(-1, 0)
  expect Places([Int.max_value()], []) fails :too_large
  expect Places([1 << 56, 1], []) fails :too_large
  expect Places.grid(1 << 40, 1 << 40) fails :too_large
}

test "the capacities may add up to the limit" {
  expect Places([(1 << 56) - 1, 1], []).seat_count == 1 << 56
}

test "a grid has single seats, diagonals and edges by default" {
  expect Places.grid(3, 3) == Places.grid(3, 3, capacity: 1, diagonals: true, wraps: false)
}

test "a single row that wraps is a ring" {
  expect Places.grid(4, 1, wraps: true).links == [[1, 3], [0, 2], [1, 3], [0, 2]]
}

fn gap(a: Int, b: Int, length: Int, wraps: Bool) -> Int {
  direct = (a - b).abs()
  if wraps { min(direct, length - direct) } else { direct }
}

test "a grid links just the cells that touch, and its distances are counted in steps" {
  columns = each(0..5)
  rows = each(0..5)
  diagonals = each(false, true)
  wraps = each(false, true)
  grid = Places.grid(columns, rows, 2, diagonals, wraps)
  expect grid.count() == columns * rows and grid.capacities.all(capacity => capacity == 2)

  for a in 0..grid.count() {
    var touching = List<PlaceId>()
    for b in 0..grid.count() {
      across = gap(a % columns, b % columns, columns, wraps)
      down = gap(a / columns, b / columns, rows, wraps)
      apart = if diagonals { max(across, down) } else { across + down }
      expect grid.distance(a, b) == apart
      if apart == 1 { touching.push(b) }
    }

    expect grid.links[a] == touching
  }
}

fn pairs_of(places: Places) -> List<(Int, Int)> {
  var pairs = List<(Int, Int)>()
  for a, linked in places.links {
    for b in linked.filter(b => b > a) { pairs.push((a, b)) }
  }

  pairs
}

test "every grid with a link is seen to be a board, and equals the same map made by hand" {
  grid = Places.grid(each(0..6), each(0..6), 1, each(false, true), each(false, true))
  expect (grid.board is not none) == (grid.count() > 1)
  expect grid == Places(List.filled(grid.count(), 1), pairs_of(grid).reversed())
}

test "a board with one link more or less has the distances that a search finds" {
  grid = Places.grid(4, 3, 1, each(false, true), each(false, true))
  b = each(1..12)
  link = (each(0..b), b)
  var pairs = pairs_of(grid)
  if pairs.has(link) { pairs.retain(pair => pair != link) } else { pairs.push(link) }

  places = Places(List.filled(12, 1), pairs)
  for from in 0..12 {
    var survey = Survey(places, from)
    for to in 0..12 { expect places.distance(from, to) == survey.distance_to(to) }
  }
}

test "a board's opposite corners are nearer with diagonals, and nearer still with wrapping" {
  expect Places.grid(5, 5).distance(0, 24) == 4
  expect Places.grid(5, 5, diagonals: false).distance(0, 24) == 8
  expect Places.grid(5, 5, wraps: true).distance(0, 24) == 1
}

test "a ring that's numbered out of order has a ring's distances" {
  ring = Places(List.filled(5, 1), [(0, 2), (2, 4), (4, 1), (1, 3), (3, 0)])
  expect List.filled_by(5, to => ring.distance(0, to)) == [0, 2, 1, 1, 2]
}

test "a route may pass through a place of capacity 0, and with no route there's no distance" {
  places = Places([1, 0, 1, 1], [(0, 1), (1, 2)])
  expect places.distance(0, 0) == 0 and places.distance(0, 2) == 2
  expect places.distance(0, 3) is none and places.distance(3, 3) == 0
}

test "an error says which place or link is at fault" {
  expect "{PlacesError.negative_capacity(3)}" == "place 3 has a negative capacity"
  expect "{PlacesError.bad_link(0, 9)}" == "the link from 0 to 9 names a place that doesn't exist"
}

test "a map with several faults is refused for its capacities first" {
  expect refusal([1 << 56, 1], []) == "there are too many places or seats to count"
  expect refusal([1, -1], [(0, 9)]) == "place 1 has a negative capacity"
}

fn refusal(capacities: [Int], links: [(Int, Int)]) -> Text? {
  _ = Places(capacities, links) catch e { return "{e}" }
  none
}
