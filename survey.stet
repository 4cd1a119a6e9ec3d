// Finds distances by searching outward from one place, a ring at a time. It goes no farther than
// it's asked to, and keeps nothing for the places beyond, so the size of the map costs nothing.

part proofs/survey

import ./places { PlaceId, Places }

internal type Survey {
  pub readonly places: read Places,
  pub readonly origin: PlaceId,
  pub readonly radius: Size,
  // The distance of each place within the radius, nearest first.
  pub readonly distances: Map<PlaceId, Size>,
  // The places that are just as far as the radius. If there are none, every route has been found.
  pub readonly ring: List<PlaceId>,
}
  claim @origin < @places.links.size
  claim every place: PlaceId {
    @distances.has(place) == @places.is_within(@origin, place, @radius)
  }
  claim every place, distance in @distances {
    distance <= @radius
      and @places.is_within(@origin, place, distance)
      and not @places.is_within(@origin, place, distance - 1)
  }
  claim every place: PlaceId { @ring.has(place) == (@distances.get(place) == @radius) }
  claim every method { identical(@places, old @places) and @origin == old @origin }

internal fn Survey.new(places: Places, origin: PlaceId) -> Survey {
  proved require origin < places.links.size
  claim identical(result.places, places) and result.origin == origin and result.radius == 0

  Survey { places, origin, radius: 0, distances: Map.of_pairs([(origin, 0)]), ring: [origin] }
}

// Goes one link farther.
internal fn Survey.widen(edit self) {
  claim @radius == old @radius + 1

  spec before = self
  radius: Size = @radius + 1
  @ring = add_linked(edit @distances, @places.links, @ring, radius)
  @radius = radius

  prove every place: PlaceId {
    @distances.has(place) == @places.is_within(@origin, place, radius)
  } by {
    before.next_ring(place)
  }
}

// Gives a distance to each place that's linked to a ring and has none yet, and returns those
// places.
fn add_linked(
  edit distances: Map<PlaceId, Size>,
  links: [List<PlaceId>],
  ring: [PlaceId],
  distance: Size,
) -> List<PlaceId> {
  proved require every place in ring { place < links.size }
  claim adds_just(old distances, result, distance, distances)
  claim every place in result {
    any inner in ring { links[inner].has(place) }
  }

  claim every inner in ring {
    every place in links[inner] { distances.has(place) }
  }

  var added = List<PlaceId>()
  for done, inner in ring {
    for at, place in links[inner] {
      invariant adds_just(old distances, added, distance, distances)
      invariant every each in added {
        any other in ring { links[other].has(each) }
      }

      invariant every other in ring[..done] {
        every each in links[other] { distances.has(each) }
      }

      invariant every each in links[inner][..at] { distances.has(each) }

      if distances.has(place) { continue }
      distances[place] = distance
      added.push(place)
    }
  }

  added
}

spec fn adds_just(
  before: Map<PlaceId, Size>,
  added: [PlaceId],
  distance: Size,
  after: Map<PlaceId, Size>,
) -> Bool {
  every place: PlaceId {
    if added.has(place) {
      not before.has(place) and after.get(place) == distance
    } else {
      after.get(place) == before.get(place)
    }
  }
}

// Finds all the places within a limit.
internal fn Survey.widen_to(edit self, limit: Int) {
  claim every place: PlaceId {
    if @places.is_within(@origin, place, limit) { @distances.has(place) }
  }

  while @radius < limit and not @ring.is_empty() { @widen() }
  prove every place: PlaceId {
    if @places.is_within(@origin, place, limit) { @distances.has(place) }
  } by {
    @knows_routes_to(place, limit)
  }
}

// Finds the nearest of some places, if there's a route to any.
internal fn Survey.widen_to_any(edit self, targets: Set<PlaceId>) {
  if targets.any(place => @distances.has(place)) { return }
  while not @ring.is_empty() and not @ring.any(place => targets.has(place)) { @widen() }
}

// Whether a place is at most `limit` links away. That's the same in either direction.
internal fn Survey.is_within(edit self, place: PlaceId, limit: Int) -> Bool {
  claim result == @places.is_within(@origin, place, limit)
  claim result == @places.is_within(place, @origin, limit)

  while @radius < limit and not @distances.has(place) and not @ring.is_empty() { @widen() }
  proof @knows_routes_to(place, limit)
  proof runs_both_ways(@places, @origin, place, limit)
  @distances.get(place) is some(distance) and distance <= limit
}

// Returns the distance to a place, or none if there's no route.
internal fn Survey.distance_to(edit self, place: PlaceId) -> Size? {
  claim @places.is_distance(@origin, place, result)

  while not @distances.has(place) and not @ring.is_empty() { @widen() }
  prove every limit: Int {
    @places.is_within(@origin, place, limit)
      == (@distances.get(place) is some(distance) and distance <= limit)
  } by {
    @knows_routes_to(place, limit)
  }

  @distances.get(place)
}
