// Changing the capacity of a place that agents may be living in.

part of population

pub type CapacityError =
  | no_such_place(Int)
  | negative_capacity(place: PlaceId, capacity: Int)
  | too_many_occupants(place: PlaceId, capacity: Size, occupants: Size)
  | too_many_seats(place: PlaceId, capacity: Int)

CapacityError is Shown {
  fn text(self) -> Text {
    match self {
      :no_such_place(place) => "place {place} doesn't exist"
      :negative_capacity(place, capacity) =>
        "place {place} can't have a negative capacity, such as {capacity}"
      :too_many_occupants(place, capacity, occupants) =>
        "place {place} can't have a capacity of {capacity} while it holds {occupants}"
      :too_many_seats(place, capacity) =>
        "a capacity of {capacity} for place {place} would give the map over 2^56 seats"
    }
  }
}

internal spec fn Population.can_have_capacity(self, place: Int, capacity: Int) -> Bool {
  0 <= place < @occupants.size
    and capacity >= @occupants[place].size
    and @places.seat_count - @places.capacities[place] + capacity <= max_seats
}

// Fails if a place can't be given a capacity.
internal fn Population.check_capacity(self, place: Int, capacity: Int) fails CapacityError {
  claim succeeds == @can_have_capacity(place, capacity)

  if not 0 <= place < @places.count() { fail :no_such_place(place) }
  if capacity < 0 { fail :negative_capacity(place, capacity) }

  // Nobody can be turned out, since every agent needs a place, and only moves for its own gain.
  occupants = @occupants[place].size
  if capacity < occupants { fail :too_many_occupants(place, capacity, occupants) }

  seats_elsewhere = @places.seat_count - @places.capacities[place]
  if capacity > Size.largest() - seats_elsewhere { fail :too_many_seats(place, capacity) }
}

internal spec fn Population.differs_only_in_capacities(self, other: Population<Agent>) -> Bool {
  identical(other.agents, @agents)
    and other.homes == @homes
    and other.occupants == @occupants
    and other.places.links == @places.links
}

// If another population shares the map, this one first takes a copy of its own.
internal fn Population.set_capacity(edit self, place: PlaceId, capacity: Size) {
  proved require @can_have_capacity(place, capacity)
  claim (old self).differs_only_in_capacities(self)
  claim @places.capacities == (old @places.capacities).with_item_at(place, capacity)

  @places.edit_value(places => places.set_capacity(place, capacity))
}
