// Lemmas about routes.

part of survey

proof fn within_more(places: Places, from: PlaceId, to: PlaceId, limit: Int, more: Int) {
  require places.is_within(from, to, limit) and limit <= more
  decreases limit
  claim places.is_within(from, to, more)

  if from != to
      and places.links[to].first_where(last => places.is_within(from, last, limit - 1))
        is some(last) {
    within_more(places, from, last, limit - 1, more - 1)
  }
}

proof fn runs_both_ways(places: Places, from: PlaceId, to: PlaceId, limit: Int) {
  decreases limit
  claim if places.is_within(from, to, limit) { places.is_within(to, from, limit) }

  if places.is_within(from, to, limit)
      and from != to
      and places.links[to].first_where(last => places.is_within(from, last, limit - 1))
        is some(last) {
    runs_both_ways(places, from, last, limit - 1)
    starts_next_door(places, to, last, from, limit - 1)
  }
}

proof fn starts_next_door(places: Places, from: PlaceId, next: PlaceId, to: PlaceId, limit: Int) {
  require from < places.links.size
    and places.links[from].has(next)
    and places.is_within(next, to, limit)
  decreases limit
  claim places.is_within(from, to, limit + 1)

  if next != to
      and places.links[to].first_where(last => places.is_within(next, last, limit - 1))
        is some(last) {
    starts_next_door(places, from, next, last, limit - 1)
  }
}

// The places that are one link beyond the radius are those linked to the ring.
proof fn Survey.next_ring(self, place: PlaceId) {
  claim @places.is_within(@origin, place, @radius + 1)
    == (@distances.has(place) or any inner in @ring { @places.links[inner].has(place) })

  if not @distances.has(place)
      and @places.is_within(@origin, place, @radius + 1)
      and @places.links[place].first_where(last => @places.is_within(@origin, last, @radius))
        is some(last) {
    if @distances[last] < @radius {
      within_more(@places, @origin, last, @distances[last], @radius - 1)
    }
  }
}

// Once a survey has found a place, or has run out of places, it knows all about the routes there.
proof fn Survey.knows_routes_to(self, place: PlaceId, limit: Int) {
  require @distances.has(place) or @ring.is_empty() or limit <= @radius
  decreases limit
  claim @places.is_within(@origin, place, limit)
    == (@distances.get(place) is some(distance) and distance <= limit)

  if @distances.get(place) is some(distance) {
    if distance <= limit {
      within_more(@places, @origin, place, distance, limit)
    } else if @places.is_within(@origin, place, limit) {
      within_more(@places, @origin, place, limit, distance - 1)
    }
  } else if @places.is_within(@origin, place, limit) {
    if limit > @radius
        and @places.links[place].first_where(last => @places.is_within(@origin, last, limit - 1))
          is some(last) {
      @knows_routes_to(last, limit - 1)
      @next_ring(place)
    }
  }
}

internal proof fn same_links_same_routes(
  a: Places,
  b: Places,
  from: PlaceId,
  to: PlaceId,
  limit: Int,
) {
  require a.links == b.links and a.is_within(from, to, limit)
  decreases limit
  claim b.is_within(from, to, limit)

  if from != to
      and a.links[to].first_where(last => a.is_within(from, last, limit - 1)) is some(last) {
    same_links_same_routes(a, b, from, last, limit - 1)
  }
}
