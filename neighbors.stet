// Relocates agents among limited places by their local preferences, and measures the sorting that
// results against a shuffled baseline.

pub module

import ./places

pub type PlaceId = places.PlaceId
pub type Places = places.Places
pub type PlacesError = places.PlacesError
