# neighbors
This is a Stet package for Schelling's model of segregation, which shows how mild preferences about neighbors can divide a whole population. You bring agents of any type, linked places with capacities, and a function that scores an agent's surroundings. Discontented agents move to vacancies or trade places. You get back each move, the chains of moves that it prompted, and measures of clustering beside their values under random placement.

## Try it
In this folder, `stet run demo/main.stet` shows the classic checkerboard before and after it sorts itself, and `stet run demo/lunch.stet` runs the three examples on this page.

To use the package, run `stet add PATH_TO_THIS_FOLDER local/neighbors` in your own project. This program seats students at lunch, and lets them move until they settle:

```stet
import local/neighbors { Clustering, Places, Population, Rules, Score, Simulation, Surroundings }

data Student { name: Text, year: Int }

// The share of a student's neighbors who are in the same year. Sitting alone scores 0.
fn classmates(me: Student, around: Surroundings<Student>) -> Score {
  around.share(other => other.year == me.year) else 0.0
}

fn main() {
  // Six tables of four seats, pushed together in pairs.
  tables = Places(List.filled(6, 4), [(0, 1), (2, 3), (4, 5)])
  students = List.filled_by(21, n => Student { name: "Student {n}", year: 1 + n % 3 })
  start = Population.scattered(tables, students, seed: 1)

  rules = Rules<Student> { score: classmates, content_at: 1.0 / 3.0 }
  var lunch = Simulation(start, rules, seed: 1)
  outcome = lunch.run(max_moves: 1000)
  Console.print("{outcome} after {lunch.moves.size} moves, in {lunch.chains().size} chains")

  clustering = Clustering.of(lunch.population(), student => student.year)
  if clustering.like_share is some(share) {
    Console.print("{share.observed.to_fixed(2)} alike, {share.expected().to_fixed(2)} at random")
  }
}
```
```
settled after 6 moves, in 6 chains
1.00 alike, 0.30 at random
```

## The model
- An agent's **neighbors** are the others in its place and in the places linked to it. A place may have a capacity of 0, and a map may have up to 2^56 seats in all.
- An agent is **discontented** if its score is below `content_at`. A contented agent stays where it is.
- A discontented agent may **move** to a place that has room, if it would score higher there. It needn't become content. Two discontented agents may **trade** if both would score higher.
- In each **round**, the discontented take one turn each, in a random order. One that becomes discontented during a round waits for the next, unless it still has a turn left.
- The population is **settled** when no permitted move or trade remains, though some may still be discontented. Some populations never settle, so a run takes a limit.
- A move **unsettles** those who were content before it and aren't after it. It **prompts** the moves that they make until they're next content. A **chain** is a move, those that it prompted, and so on.

The same inputs and seed give the same run, however you split it up or watch it.

## How far agents go, and how they choose
The **distance** between two places is the fewest links from one to the other, even through places that are full or closed. With no route there's no distance.

An agent's **reach** is how far it will go in one move, counted from where it lives now. It's `:links(n)` or, by default, `:unlimited`, and only an unlimited reach gets to a place with no route. A trade has to be within the reach of both. An agent is **held back** if it has no permitted move or trade, but would have one if everybody's reach were unlimited, so a partner's short reach can hold it back too.

To try that, import `Reach` too, add this function to the program above, and add the lines below it to the end of `main`:

```stet
// First-years only go as far as the next table.
fn how_far(me: Student) -> Reach {
  if me.year == 1 { :links(1) } else { :unlimited }
}
```
```stet
  timid = Rules { ..rules, reach: how_far }
  var dinner = Simulation(start, timid, seed: 1, choice: :nearest)
  _ = dinner.run(max_moves: 1000)
  Console.print("held back: {dinner.held_back()}")
```
```
held back: [0, 6]
```

A run's **choice** says which permitted move or trade an agent takes on its turn. It goes by that agent's own score, and a partner has no say.

| Choice | The agent takes |
|-|-|
| `:random` | Any of them. This is the default. |
| `:best` | The highest score, and among equals the nearest. |
| `:nearest` | The nearest that would make it content or, if none would, the nearest gain. Among equally near ones, the highest score. This is Schelling's rule. |

Options that are still tied are equally likely. Places with no route are all equally far, and farther than any other.

## Changing a capacity
You can add seats or close a place at any point in a run, and then carry on. Add this to the end of `main`:

```stet
  lunch.set_capacity(0, 6)  // Two more chairs at the first table.
  lunch.set_capacity(1, 0) catch e { Console.print("refused: {e}") }
  _ = lunch.run(max_moves: 1000)
  for change in lunch.capacity_changes {
    Console.print("table {change.place} went from {change.old_capacity} to {change.new_capacity}")
    Console.print("after {change.moves_before} moves")
  }
```
```
refused: place 1 can't have a capacity of 0 while it holds 4
table 0 went from 4 to 6
after 6 moves
```

The new capacity counts at once, for the run's map, for what's permitted, for who's held back and for any later baseline. Links, distances and scores stay as they are. The population that the run began with keeps its own capacities, and so does any earlier copy.

A change of capacity isn't a move, so moves are numbered as before and chains carry across it. The round goes on from the last move, even if the run has settled since, so whoever still had a turn left goes first. Setting the capacity that a place already has does nothing, and isn't listed.

Nobody is turned out, so a place has to be empty to be closed. A capacity below the number who live there fails with a `CapacityError`. So does a negative one, a place that doesn't exist, or a total of over 2^56 seats.

## The calls
Agents, places and moves are numbered from 0. A bad map fails with a `PlacesError`, and a bad placement with a `PlacementError`.

| Call | What it gives |
|-|-|
| `Places(capacities, links)` | Any map. Links run both ways. |
| `Places.grid(columns, rows, capacity: 1, diagonals: true, wraps: false)` | A checkerboard, a row or a ring. |
| `places.distance(from, to)` | The fewest links between two places, or none if there's no route. |
| `Population(places, agents, homes)` | Agents in the places that you give. Read its `agents`, `homes`, `occupants` and `neighbors(agent)`. |
| `Population.scattered(places, agents, seed)` | Agents in random seats. |
| `Rules<Agent> { score, content_at, allows_moves: true, allows_trades: true, reach }` | What agents want and may do. Ask it `score_of(population, agent)`, or whether it `permits(population, change)`, where a `Change` is a move or trade. |
| `Simulation(population, rules, seed, choice: :random)` | A run. Read its `moves`, `capacity_changes`, `population()`, `scores()`, `discontented()`, `held_back()` and `is_settled()`. |
| `simulation.step()` | The next `Move`, or none if it's settled. |
| `simulation.run(max_moves)` | `:settled` or `:out_of_moves`. Call it again to carry on. |
| `simulation.set_capacity(place, capacity)` | A new capacity, listed in order in `capacity_changes` with its place, both capacities and the number of moves before it. |
| `simulation.chains()`, `simulation.chain_from(move)` | Every whole chain, or the one that starts at any move. A `Chain` has `moves` and a `depth`. |
| `Sorting.of(population, group_of)` | The measures of clustering, with no baseline. |
| `Clustering.of(population, group_of, baseline)` | The same, each as a `Comparison`. The baseline is optional. |
| `baseline.compare(population, measure)` | A `Comparison` for a measure of your own. |

**Scores.** A score is any float but NaN. `Surroundings` has the `place`, the `neighbors`, which divide into `housemates()` and `next_door()`, and `share(test)`. A score or a reach has to be a named function, and can carry data of yours, as in `score: value_for_money(_, _, rents)`. For thresholds that differ by agent, subtract each one's from its score, and set `content_at` to 0.

**Moves.** A `Move` has a `mover`, a `partner` if it's a trade, the agents that it `unsettled`, and `prompted_by()`. The mover and the partner each have `agent`, `from`, `to`, `score_before`, `score_after` and `unsettled_by`.

**Measures.** `like_share` is the fraction of neighboring pairs that are in the same group. `unmixed_agents` counts those who have neighbors, all of their own group. `cluster_count` and `largest_cluster` describe the connected patches of one group.

**Baselines.** `Baseline { shuffles: 199, seed: 0, seats: :all }` seats the agents at random, whatever their reach. With `seats: :occupied` the vacancies stay where they are. Use that if one place has a huge capacity, or every shuffle will put nearly everyone there. A `Comparison` has the `observed` and `shuffled` values, `expected()`, `spread()`, `z_score()`, and the one-sided p-values `chance_as_high()` and `chance_as_low()`. Values are compared exactly, so in a measure of your own, add up whole numbers and divide once at the end. Otherwise rounding can split placements that should tie.

**Mistakes.** A call panics if a score is NaN, if a measurement isn't finite, or if you ask about an agent, a place or a move that doesn't exist, though `permits` just returns false. A negative reach panics as the run is set up. To check a number first, use `LinkCount.of(n)`, which is none if it's negative.

## Speed
These times are for built programs, on boards that are 90% full. To time one yourself, run `stet build bench/main.stet -o tmp/bench` and then, for a side of 300 with half of the neighbors wanted alike, `tmp/bench 300 90 50`.

**A run is quick when most agents can become content.** With half of the neighbors wanted alike, 81,000 agents settle in 0.2 s and 900,000 in 4 s. With a short reach, or a satisfying place nearby under `:nearest`, a turn costs about the same on any size of board. Watching a run with `run(1)` or `is_settled()` takes up to twice as long as one long run, and each shuffle of 81,000 agents takes 30 ms.

Most questions are quick too. `chain_from` takes time in keeping with the chain's own size, even during a run. `distance` needs no search on a board, which is any map with just the links of a `Places.grid`. `set_capacity` does the same work on any board. `held_back()` takes a second or two at most on a 300 by 300 board, if the discontented have plenty of better places or are all drawn by the same few.

These cases are slow:

| When | Measured time | What to do |
|-|-|-|
| Many agents stay stuck while a few keep moving, since the stuck try every vacancy and trade in each round. | With 75% wanted alike, 81,000 agents take 13 s. With 5,000 stuck, each move can take 0.3 s. | Give them a short reach, or a lower `content_at`. |
| Places are crowded, since each move scores everyone near it again. | 10,000 agents in ten places take 10 s, and about a minute if the places form a ring. | Use more and smaller places. |
| The choice is `:best`, with an unlimited reach. | 9,000 agents take 1.5 s, and 81,000 take over 4 minutes. | Limit the reach. With 3 links, 81,000 take 0.3 s. |
| The choice is `:nearest`, with an unlimited reach, and nowhere nearby is enough. | With 75% wanted alike, 9,000 agents take 3 s. | Limit the reach. |
| A reach is limited but long. | With 10 links, 81,000 agents take 3 s and 900,000 take 48 s. With 1,000 links, 9,000 take 4 s. | Use `:unlimited` if that's what you mean. |
| You ask for a `distance` on a map that isn't a board. | With one link taken out of a 300 by 300 board, each takes 5 ms, or 130 s for a run's 27,240 moves. | Ask only for those that you need. |
| You set a capacity while something else holds the run's map, such as the starting population. | The map is copied once, which takes 3 ms for 90,000 places and 65 ms for a million. | Let go of the other holder first. |

**`held_back()` can take far longer than the run did.** An agent that has nowhere better to go at any distance has to be tried at every vacancy and in every trade, and demanding agents often end up that way. On a wrapped 300 by 300 board, with 81,000 agents who have a reach of 2 and want all their neighbors alike, the run takes 2 s and `held_back()` takes 280 s, because 17,276 have nowhere better. With a reach of 1 and no score that's enough, it takes 3 s for 9,000 agents and 30 s for 20,250. So try it on a smaller board first, or ask for `discontented()` if that will do.

It's quickest just after one long `run` has settled. At other times it first looks through each agent's reach, which takes 0.3 s for 81,000 agents with a reach of 1, and grows with the number of places in reach.

## What's proved
- **Maps and placements.** `Places(…)` and a new population hold just what you gave them, and are refused only if that's invalid. Every agent is in exactly one place, and no place is ever over its capacity. An agent's neighbors are just the others in its place and in the linked ones. `distance` is the fewest links, and is none only if there's no route.
- **Scores.** An agent's score is what your function returns for its real surroundings, and `scores()` and `discontented()` are never out of date.
- **Moves.** Whoever moves was discontented, stays within its reach and scores higher afterward. In a trade that's true of both. `permits` is true of just the moves and trades that the model permits, and `held_back()` lists just those who are held back.
- **Settling.** However agents choose, `step`, `run` and `is_settled` call a population settled exactly when no permitted move or trade remains. Otherwise `run` makes as many moves as it was allowed. A call that makes no move and changes no capacity uses up no turns or random numbers, and leaves everyone's place and the record as they were.
- **Capacities.** `set_capacity` is refused in just the cases above, and a refusal changes nothing. Otherwise it sets and lists that one capacity, and leaves everyone's place and score, the moves and the turns alone. Each move was permitted under the capacities recorded for it, and `seat_count` is always their total.
- **The history.** Replaying the moves gives the present placement, and nothing rewrites an earlier one. Each has its agents' real places and scores, lists just those whom it unsettled, and names the move that last unsettled each of its agents. A chain has just the moves that its first one led to, with the right depth, and every move is in exactly one of `chains()`.

The proofs cover any score and reach functions, with agents that are Ints. Agents of your own type go through the same code. The proofs take Stet's own libraries as given, and are about calls that return, so they don't rule out a panic or a slow call.

## What's only tested
- **Chance.** The scattering, the shuffles, the order of turns and the breaking of ties are tested to be fair and independent, by counting outcomes. Other tests check that seeds still give the runs that were recorded for them.
- **Choices and rounds.** It's proved that a step makes some permitted move or trade if there is one. That it's the mover's best or nearest is tested against a slow, plain model. Who gets a turn in a round is tested on examples.
- **Watching.** That a run makes the very same moves however it's split up or watched is tested on generated runs.
- **Measures and baselines.** These are compared with the slow model, and a `Comparison`'s statistics have tests of their own. Of a shuffle, it's only proved that it keeps the same agents and map. That it fits the capacities is checked on every call.
- **Speed.** Scripts time most of the quick cases above, on large boards.
- **The rest.** The links that `Places.grid` chooses, `share`, the order of `chains()`, which error a refusal gives, and the examples on this page are all only tested.
