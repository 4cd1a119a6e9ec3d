# neighbors
A Stet package for Schelling's model of segregation, and its relatives. You bring agents of any type, linked places with capacities, and a function that scores an agent's surroundings. Discontented agents move to vacancies or trade places. You get back each move, the chains of moves that it prompted, and measures of clustering beside their values under random placement.

Add it to your program with `stet add PATH_TO_THIS_FOLDER local/neighbors`, and then:

```stet
import local/neighbors { Clustering, Places, Population, Rules, Score, Simulation, Surroundings }

data Student { name: Text, year: Int }

// The share of a student's neighbors who are in the same year. Sitting alone scores 0.
fn classmates(me: Student, around: Surroundings<Student>) -> Score {
  around.share(other => other.year == me.year) else 0.0
}

fn main() {
  // Six tables of four seats, pushed together in pairs.
  tables = Places(List.filled(6, 4), [(0, 1), (2, 3), (4, 5)])
  students = List.filled_by(21, n => Student { name: "Student {n}", year: 1 + n % 3 })
  start = Population.scattered(tables, students, seed: 1)

  rules = Rules<Student> { score: classmates, content_at: 1.0 / 3.0 }
  var lunch = Simulation(start, rules, seed: 1)
  outcome = lunch.run(max_moves: 1000)
  Console.print("{outcome} after {lunch.moves.size} moves, in {lunch.chains().size} chains")

  clustering = Clustering.of(lunch.population(), student => student.year)
  if clustering.like_share is some(share) {
    Console.print("{share.observed.to_fixed(2)} alike, {share.expected().to_fixed(2)} at random")
  }
}
```
```
settled after 6 moves, in 6 chains
1.00 alike, 0.30 at random
```

demo/main.stet is the classic checkerboard, and demo/expected.txt is what it prints.

## The model
- An agent's **neighbors** are the others in its place and in the places linked to it.
- An agent is **discontented** if its score is below `content_at`. A contented agent stays where it is.
- A discontented agent may **move** to any other place that has room, if it would score higher there. It needn't become content. Two discontented agents may **trade** if both would score higher.
- In each round, the discontented take turns in a random order, and each picks one of its permitted moves and trades at random. The seed decides both.
- The population is **settled** when no permitted move or trade remains, though some may still be discontented. Some populations never settle, so a run takes a limit.
- A move **unsettles** those who were content before it and aren't after it. It **prompts** the moves that they make until they're next content. A **chain** is a move, those that it prompted, and so on.

## The calls
Agents, places and moves are numbered from 0.

| Call | What it gives |
|-|-|
| `Places(capacities, links)` | Any map. Links run both ways. |
| `Places.grid(columns, rows, capacity: 1, diagonals: true, wraps: false)` | A checkerboard, a row or a ring. |
| `Population(places, agents, homes)` | Agents in the places that you give. Read its `agents`, `homes`, `occupants` and `neighbors(agent)`. |
| `Population.scattered(places, agents, seed)` | Agents in random seats. |
| `Rules<Agent> { score, content_at, allows_moves: true, allows_trades: true }` | What agents want and may do. Ask it `score_of(population, agent)` or `permits(population, change)`. |
| `Simulation(population, rules, seed)` | A run. Read its `moves`, `population()`, `scores()`, `discontented()` and `is_settled()`. |
| `simulation.step()` | The next `Move`, or none if it's settled. |
| `simulation.run(max_moves)` | `:settled` or `:out_of_moves`. Call it again to carry on. |
| `simulation.chains()`, `simulation.chain_from(move)` | Every whole chain, or the one that starts at any move. A `Chain` has `moves` and a `depth`. |
| `Sorting.of(population, group_of)` | The measures of clustering, with no baseline. |
| `Clustering.of(population, group_of, baseline)` | The same, each as a `Comparison`. The baseline is optional. |
| `baseline.compare(population, measure)` | A `Comparison` for a measure of your own. |

A bad map fails with a `PlacesError`, and a bad placement with a `PlacementError`.

**Scores.** A score is any float but NaN, which panics in the function that returns it. `Surroundings` has the `place`, the `neighbors`, which divide into `housemates()` and `next_door()`, and `share(test)`. The score has to be a named function, and can carry data of yours, as in `score: value_for_money(_, _, rents)`. For thresholds that differ by agent, subtract each one's from its score, and set `content_at` to 0.

**Moves.** A `Move` has a `mover`, a `partner` if it's a trade, the agents that it `unsettled`, and `prompted_by()`. The mover and the partner each have `agent`, `from`, `to`, `score_before`, `score_after` and `unsettled_by`.

**Measures.** `like_share` is the fraction of neighboring pairs that are in the same group. `unmixed_agents` counts those who have neighbors, all of their own group. `cluster_count` and `largest_cluster` describe the connected patches of one group. On a full board with diagonals, chance alone makes sprawling patches, so sorting may not enlarge the largest.

**Baselines.** `Baseline { shuffles: 199, seed: 0, seats: :all }` seats the agents at random. With `seats: :occupied` the vacancies stay where they are. Use that if a place has a huge capacity that stands for no limit, since otherwise every shuffle puts nearly everyone there. A `Comparison` has the `observed` and `shuffled` values, `expected()`, `spread()`, `z_score()`, and the one-sided p-values `chance_as_high()` and `chance_as_low()`.

Values are compared exactly. So in a measure of your own, add up whole numbers and divide once at the end. A sum of fractions can round differently for two placements that should tie, which makes a p-value too small, or gives a z-score to a measure that doesn't really vary.

## Speed
To know that an agent is stuck takes trying it at every vacancy and in every trade, in each round, so the time depends most on how many stay discontented. These are from bench/main.stet, on boards that are 90% full.

| Agents | Like neighbors wanted | To settle | Each shuffle |
|-:|-:|-:|-:|
| 9,000 | 50% | 0.01 s | 2 ms |
| 9,000 | 75% | 0.2 s | 2 ms |
| 81,000 | 75% | 13 s | 30 ms |
| 900,000 | 30% | 2 s | 0.6 s |

Two kinds of town are much slower. If thousands stay stuck while a few keep moving, each move can take a whole round, which is about 0.3 s for 5,000 agents. And each move scores everyone near it again, so 10,000 agents in ten crowded places take 10 s to settle.

To watch a run, you can call `run(1)` or `is_settled()` after every move. That takes up to about twice as long as one long run.

## What's proved
**Maps and placements**
- `Places(…)` has just the capacities and the links that you gave. It's refused only for a negative capacity, too many seats, or a link to a place that doesn't exist.
- A new population has the places, the agents and the homes that you gave, and is refused only if they don't fit. `scattered` keeps the places and the agents, and is refused only if there are too few seats.
- Every agent is in exactly one place, and no place is over its capacity.
- An agent's neighbors are just the others in its place and in the linked ones.

**Scores and moves**
- An agent's score is what your function returns for that agent, its place, its housemates and those next door. `scores()` and `discontented()` are never out of date.
- Whoever changes place was discontented, and scores higher once the move is made. In a trade that's true of both.
- `step` returns none, `is_settled` is true and `run` says `:settled` exactly when no permitted move or trade remains. Otherwise `run` makes just as many moves as it was allowed.

**The history**
- Each move is added to the record, and nothing changes the earlier ones. Replaying them from the start gives the present placement, and so does replaying one `run`'s moves from where it began.
- A move has its agents' real places and scores, before and after, and lists just those whom it unsettled.
- `unsettled_by` is the move that last turned that agent from content to discontented. It's none only if the agent had never been content.
- A chain has just the moves that its first one led to, in order, and its depth is the longest line of promptings. Every move is in exactly one of `chains()`.

**Where the proofs stop.** They're checked for agents that are Ints, and they take the claims of Stet's own libraries as given. They're about calls that return, so they don't rule out a panic, or a score function that never ends. Of the baseline, they only say that a shuffle is a valid placement of the same agents in the same places.

## What's only tested
- **Chance.** The scattering, the shuffles, the order of turns and the choice of a move are each tested to be fair, by counting outcomes in small cases. So is the independence of the draws that share a seed. Other tests check that a seed repeats its results, and that another seed changes a run or a baseline.
- **Rounds.** Each discontented agent gets one turn in a round, and one that's unsettled waits for the next unless it has a turn left.
- **Measures and baselines.** Generated populations are measured by a slow, plain model, and so are their shuffles, under both kinds of `seats`. A `Comparison`'s statistics have tests of their own.
- **Speed.** Scripts check that watching a run, and measuring a map with crowded places, take about as long as the plain cases do.
- **The rest.** That's the links that `Places.grid` chooses, `share`, the order of `chains()`, and which error a bad map or placement gets.

Generated runs are also replayed on the model, which checks the proved rules a second way.

## What's checked as it runs
A call panics if a score is NaN, if a measurement isn't finite, or if you ask about an agent, a place or a move that doesn't exist, though `permits` just returns false. Each shuffle is checked against the capacities as it's made.
