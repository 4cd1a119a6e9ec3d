// Distances, measures and baselines of generated worlds have to agree with the model.

import neighbors { Baseline, Clustering, Comparison, Places, Population, Seats, Sorting }
import ./model { Few, Model }
import ./worlds { random_model }

test "every distance agrees with the model" (seed: Int) {
  model = random_model(seed, 0, true, true)
  places = Places(model.capacities, model.links)
  for from in 0..places.count() {
    for to in 0..places.count() {
      expect places.distance(from, to) == model.links_between(from, to)
    }
  }
}

test "the measures of sorting agree with the model" (seed: Int, more_groups: Few) {
  model = random_model(seed, 0, true, true)
  groups = List.filled_by(model.homes.size, agent => agent % (more_groups + 1))
  population = Population(Places(model.capacities, model.links), groups, model.homes)
  expect Sorting.of(population, group => group) == model.sorting(groups)
}

// Only the shuffles come from the package. The model measures each of them.
fn compare_in(
  model: Model,
  groups: [Int],
  baseline: Baseline,
  measure: fn(Sorting) -> F64,
) -> Comparison {
  population = Population(Places(model.capacities, model.links), groups.list(), model.homes)
  baseline.compare(population, shuffled => {
    expect shuffled.places == population.places and shuffled.agents == population.agents
    if baseline.seats == :occupied { expect shuffled.homes.sorted() == model.homes.sorted() }
    measure(Model { ..model, homes: shuffled.homes.map(home => Int(home)) }.sorting(groups))
  })
}

test "each comparison agrees with the model, on the baseline that was given" (
  seed: Int,
  more_groups: Few,
  seats: Seats,
) {
  model = random_model(seed, 0, true, true)
  groups = List.filled_by(model.homes.size, agent => agent % (more_groups + 1))
  population = Population(Places(model.capacities, model.links), groups, model.homes)
  baseline = Baseline { shuffles: 5, seed, seats }
  compared = Clustering.of(population, group => group, baseline)
  expect compared.unmixed_agents
    == compare_in(model, groups, baseline, each => F64(each.unmixed_agents))
  expect compared.cluster_count
    == compare_in(model, groups, baseline, each => F64(each.cluster_count))
  expect compared.largest_cluster
    == compare_in(model, groups, baseline, each => F64(each.largest_cluster))

  // Here -1 stands for no share.
  shares = compare_in(model, groups, baseline, each => {
    if each.neighbor_pairs == 0 { -1.0 } else { F64(each.like_pairs) / F64(each.neighbor_pairs) }
  })

  shuffled = shares.shuffled.filter(share => share >= 0.0)
  if shares.observed < 0.0 or shuffled.is_empty() {
    expect compared.like_share is none
  } else {
    expect compared.like_share == Comparison { observed: shares.observed, shuffled }
  }
}
