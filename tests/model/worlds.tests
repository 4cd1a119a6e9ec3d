// Generates worlds for the model, and gives the same ones to the package.

import neighbors { Places, Population, Rules, Score, Surroundings }
import random
import ./model { Few, Model, reach, whim }

// The world is drawn from a seed, since generated lists would mostly leave it nearly empty.
pub fn random_model(seed: Int, content_at: Few, allows_moves: Bool, allows_trades: Bool) -> Model {
  var rng = random.new(seed)
  count = rng.between(1, 6)
  capacities = List.filled_by(count, _ => rng.below(4))
  links = List.filled_by(rng.below(2 * count), _ => (rng.below(count), rng.below(count)))
  var homes = List<Int>()
  for place, capacity in capacities {
    for _ in 0..capacity {
      if rng.chance(0.7) { homes.push(place) }
    }
  }

  rng.shuffle(edit homes)
  Model { capacities, links, homes, taste: seed, content_at, allows_moves, allows_trades }
}

// This is a wider and emptier world, with long routes and usually some islands.
pub fn roomy_model(seed: Int, content_at: Few) -> Model {
  var rng = random.new(seed)
  count = rng.between(10, 60)
  capacities = List.filled_by(count, _ => rng.below(3))
  links = List.filled_by(count + rng.below(count), _ => (rng.below(count), rng.below(count)))
  var homes = List<Int>()
  for place, capacity in capacities {
    for _ in 0..capacity { homes.push(place) }
  }

  homes = rng.sample(homes, min(homes.size, 6))
  Model {
    capacities,
    links,
    homes,
    taste: seed,
    content_at,
    allows_moves: true,
    allows_trades: true,
  }
}

// About a third of the agents stay unlimited.
pub fn with_reaches(model: Model) -> Model {
  var rng = random.stream(model.taste, 1)
  limits: [Int?] = [none, none, none, 0, 1, 1, 2, 3, Int.max_value()]
  Model { ..model, reaches: model.homes.map(_ => limits[rng.below(limits.size)]) }
}

fn score(agent: Int, around: Surroundings<Int>, taste: Int) -> Score {
  whim(taste, agent, around.place, around.housemates().map(a => a), around.next_door().map(a => a))
}

pub fn rules_of(model: Model) -> Rules<Int> {
  Rules<Int> {
    score: score(_, _, model.taste),
    content_at: F64(model.content_at),
    allows_moves: model.allows_moves,
    allows_trades: model.allows_trades,
    reach: reach(_, model.reaches),
  }
}

pub fn population_of(model: Model) -> Population<Int> {
  Population(
    Places(model.capacities, model.links),
    List.filled_by(model.homes.size, agent => agent),
    model.homes,
  )
}
