// Relocates agents among limited places by their local preferences, and measures the sorting that
// results against a shuffled baseline.

pub module

import ./places
import ./population

pub type PlaceId = places.PlaceId
pub type Places = places.Places
pub type PlacesError = places.PlacesError

pub type AgentId = population.AgentId
pub type Population<Agent: Owned> = population.Population<Agent>
pub type PlacementError = population.PlacementError
