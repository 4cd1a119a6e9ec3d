// However a run is split up or watched, it shouldn't take much longer than one long run does.

import neighbors { Places, Population, Rules, Score, Simulation, Surroundings }
import /samples/ways { Way }

const side = 150
const cells = side * side

// A grumbler is never content, and has nowhere better to go. A southerner wants the lower half of
// the map.
type Agent = likes_group(Int) | grumbler | southerner

fn score(agent: Agent, around: Surroundings<Agent>) -> Score {
  match agent {
    :likes_group(_) => around.share(other => other == agent) else 0.0
    :grumbler => 0.0
    :southerner => F64(Int(around.place >= cells / 2))
  }
}

fn sorters(count: Size) -> List<Agent> {
  List.filled_by(count, index => Agent.likes_group(index % 2))
}

// In the last two, a search that always starts from the first agent or the first vacancy is slow.
type Mix = with_vacancies | full | first_agents_stuck | first_vacancies_useless

fn Mix.agents(self) -> List<Agent> {
  match self {
    :with_vacancies => sorters(cells * 9 / 10)
    :full => sorters(cells)
    :first_agents_stuck => List.filled(100, Agent.grumbler) + sorters(cells * 9 / 10)
    :first_vacancies_useless => List.filled(cells / 4, Agent.southerner)
  }
}

// Returns none if it's still going when the time is up.
fn time_to_settle(mix: Mix, way: Way, limit: Duration) -> Duration? {
  start = Population.scattered(Places.grid(side, side), mix.agents(), 1)
  var simulation = Simulation(start, Rules<Agent> { score, content_at: 0.5 }, 1)
  began = Clock.monotonic()
  while way.advance(edit simulation) {
    if Clock.monotonic() - began > limit { return none }
  }

  Clock.monotonic() - began
}

fn main() -> u8 {
  var is_slow = false
  for mix in Mix.all {
    plain = time_to_settle(mix, :at_once, 1m) else panic("a mix didn't settle")

    // Looking ahead should double the time. The rest allows for a busy machine.
    limit = plain * 10 + 500ms
    for way in [Way.by_steps, :by_short_runs, :asking_each_time] {
      if time_to_settle(mix, way, limit) is none {
        Log.line("{mix} took over {limit} {way}, and {plain} at once")
        is_slow = true
      }
    }
  }

  if is_slow { 1 } else { 0 }
}
