// Relocates agents among limited places by their local preferences, and measures the sorting that
// results against a shuffled baseline.

pub module

import ./baseline
import ./clustering
import ./history
import ./places
import ./population
import ./rules
import ./simulation
import ./town

pub type PlaceId = places.PlaceId
pub type Places = places.Places
pub type PlacesError = places.PlacesError

pub type AgentId = population.AgentId
pub type Population<Agent: Owned> = population.Population<Agent>
pub type PlacementError = population.PlacementError
pub type CapacityError = population.CapacityError
pub type Change = population.Change

pub type Score = rules.Score
pub type Surroundings<Agent: Owned> = rules.Surroundings<Agent>
pub type Reach = rules.Reach
pub type LinkCount = rules.LinkCount
pub type Rules<Agent: Owned> = rules.Rules<Agent>

pub type Simulation<Agent: Owned> = simulation.Simulation<Agent>
pub type Choice = town.Choice
pub type Outcome = simulation.Outcome
pub type Move = history.Move
pub type Relocation = history.Relocation
pub type MoveId = history.MoveId
pub type Chain = history.Chain
pub type CapacityChange = history.CapacityChange

pub type Baseline = baseline.Baseline
pub type ShuffleCount = baseline.ShuffleCount
pub type Seats = population.Seats
pub type Measurement = baseline.Measurement
pub type Comparison = baseline.Comparison

pub type Sorting = clustering.Sorting
pub type Clustering = clustering.Clustering
