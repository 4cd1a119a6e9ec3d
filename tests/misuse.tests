// A caller's mistake has to stop the program, and not give an answer that looks right.

import neighbors {
  Baseline, Change, LinkCount, Places, Population, Reach, Rules, Score, Simulation, Surroundings,
}
import sim
import tasks

fn constant(_agent: Int, _around: Surroundings<Int>, value: F64) -> Score { value }

fn scoring(value: F64) -> Rules<Int> {
  Rules<Int> { score: constant(_, _, value), content_at: 1.0 }
}

// There's one agent, two places and no moves.
fn alone() -> Population<Int> { Population<Int>(Places([1, 1], []), [7], [0]) }

type Question = score_of | neighbors | has_vacancy | chain_from | distance_from | distance_to

fn ask(question: Question) {
  match question {
    :score_of => _ = scoring(0.0).score_of(alone(), 1)
    :neighbors => _ = alone().neighbors(1)
    :has_vacancy => _ = alone().has_vacancy(2)
    :chain_from => _ = Simulation(alone(), scoring(0.0), 1).chain_from(0)
    :distance_from => _ = alone().places.distance(2, 0)
    :distance_to => _ = alone().places.distance(0, 2)
  }
}

test "asking about an agent, a place or a move that doesn't exist panics" {
  sim.allow_panics(1)
  question = each(Question.all)
  expect tasks.isolated(() => ask(question)) fails tasks.StopReport { .. }
}

test "a move or trade that names an agent or a place that doesn't exist isn't permitted" {
  change = each(
    Change { agent: 1, to: 1 },
    Change { agent: 0, to: 2 },
    Change { agent: 0, to: 1, partner: 1 },
  )
  expect not scoring(0.0).permits(alone(), change)
}

test "a score may be infinite, but NaN panics" {
  sim.allow_panics(1)
  expect scoring(-F64.infinity()).score_of(alone(), 0) == -F64.infinity()
  expect tasks.isolated(() => scoring(0.0 / 0.0).score_of(alone(), 0)) fails tasks.StopReport { .. }
}

fn links_for(agent: Int) -> Reach { :links(agent) }

test "a negative reach panics as the run is set up, even if its agent is content" {
  sim.allow_panics(1)
  rules = Rules { ..scoring(1.0), reach: links_for }
  pair = Places([1, 1], [])
  expect Simulation(Population<Int>(pair, [0, Int.max_value()], [0, 1]), rules, 1).is_settled()
  refused = Population<Int>(pair, [0, each(-1, Int.min_value())], [0, 1])
  expect tasks.isolated(() => Simulation(refused, rules, 1).moves.size) fails tasks.StopReport {
    ..,
  }
}

test "a measurement that isn't finite panics" {
  sim.allow_panics(1)
  value = each(F64.infinity(), 0.0 / 0.0)
  expect tasks.isolated(() => Baseline {}.compare(alone(), _ => value)) fails tasks.StopReport {
    ..,
  }
}

test "a number can be checked before it's used as a reach" {
  expect LinkCount.of(-1) is none and LinkCount.of(0) == 0
}
