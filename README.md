# neighbors
A Stet package for Schelling's model of segregation, and its relatives. You bring agents of any type, linked places with capacities, and a function that scores an agent's surroundings. Discontented agents move to vacancies or trade places. You get back each move, the chains of moves that it prompted, and measures of clustering beside their values under random placement.

Add it to your program with `stet add PATH_TO_THIS_FOLDER local/neighbors`, and then:

```stet
import local/neighbors { Clustering, Places, Population, Rules, Score, Simulation, Surroundings }

data Student { name: Text, year: Int }

// The share of a student's neighbors who are in the same year. Sitting alone scores 0.
fn classmates(me: Student, around: Surroundings<Student>) -> Score {
  around.share(other => other.year == me.year) else 0.0
}

fn main() {
  // Six tables of four seats, pushed together in pairs.
  tables = Places(List.filled(6, 4), [(0, 1), (2, 3), (4, 5)])
  students = List.filled_by(21, n => Student { name: "Student {n}", year: 1 + n % 3 })
  start = Population.scattered(tables, students, seed: 1)

  rules = Rules<Student> { score: classmates, content_at: 1.0 / 3.0 }
  var lunch = Simulation(start, rules, seed: 1)
  outcome = lunch.run(max_moves: 1000)
  Console.print("{outcome} after {lunch.moves.size} moves, in {lunch.chains().size} chains")

  clustering = Clustering.of(lunch.population(), student => student.year)
  if clustering.like_share is some(share) {
    Console.print("{share.observed.to_fixed(2)} alike, {share.expected().to_fixed(2)} at random")
  }
}
```
```
settled after 6 moves, in 6 chains
1.00 alike, 0.30 at random
```

demo/main.stet is the classic checkerboard, and demo/expected.txt is what it prints. It ends by comparing the three ways of choosing and a short reach, from one start.

## The model
- An agent's **neighbors** are the others in its place and in the places linked to it.
- An agent is **discontented** if its score is below `content_at`. A contented agent stays where it is.
- A discontented agent may **move** to any other place that has room, if it would score higher there. It needn't become content. Two discontented agents may **trade** if both would score higher. Nobody may go beyond its **reach**, which by default is unlimited.
- In each round, the discontented take turns in a random order, and each picks one of its permitted moves and trades, by default at random. The seed decides both.
- The population is **settled** when no permitted move or trade remains, though some may still be discontented. Some populations never settle, so a run takes a limit.
- A move **unsettles** those who were content before it and aren't after it. It **prompts** the moves that they make until they're next content. A **chain** is a move, those that it prompted, and so on.

## How far agents go, and how they choose
The **distance** between two places is the fewest links from one to the other, and 0 from a place to itself. A route may pass through full places and those of capacity 0. With no route there's no distance.

A **reach** is `:links(n)` or `:unlimited`. You work it out from the agent, in a named function, so it can differ among them. To carry on the example, import `Reach` too:

```stet
// First-years only go as far as the next table.
fn how_far(me: Student) -> Reach { if me.year == 1 { :links(1) } else { :unlimited } }
```
```stet
  timid = Rules { ..rules, reach: how_far }
  var dinner = Simulation(start, timid, seed: 1, choice: :nearest)
  _ = dinner.run(max_moves: 1000)
  Console.print("held back: {dinner.held_back()}")
```

- A move has to be within the mover's reach, counted afresh from where it lives now. A trade has to be within the reach of both.
- Only an unlimited reach gets to a place with no route to it.
- An agent with a reach of 0 stays put. It can still be discontented or unsettled, and is still a neighbor.
- A negative reach is refused. It panics in the function that returns it, which a new `Simulation` calls for every agent. To check a number from outside first, `LinkCount.of(n)` is none if it's negative.
- An agent is **held back** if it has no permitted move or trade, but would have one if everybody's reach were unlimited. So a partner's short reach can hold back an agent whose own is unlimited.
- Baselines ignore reach, even a reach of 0.

A run's **choice** says which of its permitted moves and trades an agent takes on its turn. It never changes what's permitted, and a partner has no say in it.

| Choice | The agent takes |
|-|-|
| `:random` | Any of them. This is the default. |
| `:best` | The highest score after the change, and among equals the nearest. |
| `:nearest` | The nearest that would make it content or, if none would, the nearest that improves its score. Among equally near ones, the highest score. This is Schelling's rule. |

Options that are still tied are equally likely, whether they're moves or trades. A place with no route is farther than any with one, and all such places are equally far.

## Changing a capacity
To build on an empty lot, add seats or close a place, call `set_capacity(place, capacity)` on a run, and carry on. You can do that before the first move, between moves or once it has settled. To carry on the first example:

```stet
  lunch.set_capacity(0, 6)  // Two more chairs at the first table.
  lunch.set_capacity(1, 0) catch e { Console.print("refused: {e}") }
  _ = lunch.run(max_moves: 1000)
  for change in lunch.capacity_changes {
    Console.print("table {change.place} went from {change.old_capacity} to {change.new_capacity}")
    Console.print("after {change.moves_before} moves")
  }
```
```
refused: place 1 can't have a capacity of 0 while it holds 4
table 0 went from 4 to 6
after 6 moves
```

- The new capacity counts at once: for the run's `population().places` and its `seat_count`, for what's permitted and who's held back, and for a baseline that you take from that population afterward. So a settled run may no longer be settled.
- Links, distances and scores stay as they are. The population that the run began with keeps its own capacities, and so does any copy that you took earlier.
- It isn't a move. Moves are numbered as before, and chains carry across it. A move to a new seat is still prompted by the move that unsettled its agent, if one did.
- The round goes on from the last move that was made, so whoever still had a turn left then goes first. A `run` or a `step` that makes no move uses up nobody's turn. So the same inputs, seed and changes give the same run, however you split it up or watch it.
- `capacity_changes` lists the changes in order. Setting the capacity that a place already has does nothing, and isn't listed.
- **Nobody is turned out.** A place can shrink only to the number who live there, so it has to be empty to be closed.

A change that can't be made fails with a `CapacityError`, and leaves the run exactly as it was. That's `:no_such_place`, `:negative_capacity`, `:too_many_occupants`, or `:too_many_seats` if the map would have over 2^56.

## The calls
Agents, places and moves are numbered from 0.

| Call | What it gives |
|-|-|
| `Places(capacities, links)` | Any map. Links run both ways. |
| `Places.grid(columns, rows, capacity: 1, diagonals: true, wraps: false)` | A checkerboard, a row or a ring. |
| `places.distance(from, to)` | The fewest links between two places, or none if there's no route. |
| `Population(places, agents, homes)` | Agents in the places that you give. Read its `agents`, `homes`, `occupants` and `neighbors(agent)`. |
| `Population.scattered(places, agents, seed)` | Agents in random seats. |
| `Rules<Agent> { score, content_at, allows_moves: true, allows_trades: true, reach }` | What agents want and may do. The reach is optional. Ask it `score_of(population, agent)` or `permits(population, change)`, which takes reach into account. |
| `Simulation(population, rules, seed, choice: :random)` | A run. Read its `moves`, `capacity_changes`, `population()`, `scores()`, `discontented()`, `held_back()` and `is_settled()`. Asking doesn't change the run. |
| `simulation.step()` | The next `Move`, or none if it's settled. |
| `simulation.run(max_moves)` | `:settled` or `:out_of_moves`. Call it again to carry on. |
| `simulation.set_capacity(place, capacity)` | Changes one place's capacity, and lists that as a `CapacityChange`. |
| `simulation.chains()`, `simulation.chain_from(move)` | Every whole chain, or the one that starts at any move. A `Chain` has `moves` and a `depth`. |
| `Sorting.of(population, group_of)` | The measures of clustering, with no baseline. |
| `Clustering.of(population, group_of, baseline)` | The same, each as a `Comparison`. The baseline is optional. |
| `baseline.compare(population, measure)` | A `Comparison` for a measure of your own. |

A bad map fails with a `PlacesError`, and a bad placement with a `PlacementError`.

**Scores.** A score is any float but NaN, which panics in the function that returns it. `Surroundings` has the `place`, the `neighbors`, which divide into `housemates()` and `next_door()`, and `share(test)`. The score has to be a named function, and can carry data of yours, as in `score: value_for_money(_, _, rents)`. For thresholds that differ by agent, subtract each one's from its score, and set `content_at` to 0.

**Moves.** A `Move` has a `mover`, a `partner` if it's a trade, the agents that it `unsettled`, and `prompted_by()`. The mover and the partner each have `agent`, `from`, `to`, `score_before`, `score_after` and `unsettled_by`.

**Measures.** `like_share` is the fraction of neighboring pairs that are in the same group. `unmixed_agents` counts those who have neighbors, all of their own group. `cluster_count` and `largest_cluster` describe the connected patches of one group. On a full board with diagonals, chance alone makes sprawling patches, so sorting may not enlarge the largest.

**Baselines.** `Baseline { shuffles: 199, seed: 0, seats: :all }` seats the agents at random. With `seats: :occupied` the vacancies stay where they are. Use that if a place has a huge capacity that stands for no limit, since otherwise every shuffle puts nearly everyone there. A `Comparison` has the `observed` and `shuffled` values, `expected()`, `spread()`, `z_score()`, and the one-sided p-values `chance_as_high()` and `chance_as_low()`.

Values are compared exactly. So in a measure of your own, add up whole numbers and divide once at the end. A sum of fractions can round differently for two placements that should tie, which makes a p-value too small, or gives a z-score to a measure that doesn't really vary.

## Speed
To know that an agent is stuck takes trying it at every vacancy and in every trade, in each round, so the time depends most on how many stay discontented. These are from bench/main.stet, on boards that are 90% full.

| Agents | Like neighbors wanted | To settle | Each shuffle |
|-:|-:|-:|-:|
| 9,000 | 50% | 0.01 s | 2 ms |
| 9,000 | 75% | 0.2 s | 2 ms |
| 81,000 | 75% | 13 s | 30 ms |
| 900,000 | 30% | 2 s | 0.6 s |

Two kinds of town are much slower. If thousands stay stuck while a few keep moving, each move can take a whole round, which is about 0.3 s for 5,000 agents. And each move scores everyone near it again, so 10,000 agents in ten crowded places take 10 s to settle.

These are the times to settle with a reach or a choice, when 50% are wanted. Ten times as many agents make about ten times as many moves.

| Choice | Reach | 9,000 agents | 81,000 | 900,000 |
|-|-|-:|-:|-:|
| random | unlimited | 0.01 s | 0.2 s | 4 s |
| random | 1 | 0.01 s | 0.2 s | 6 s |
| random | 3 | 0.03 s | 0.5 s | 10 s |
| random | 10 | 0.15 s | 3 s | 48 s |
| nearest | unlimited | 0.02 s | 0.3 s | 4 s |
| nearest | 3 | 0.02 s | 0.3 s | 5 s |
| best | 3 | 0.02 s | 0.3 s | 7 s |
| best | unlimited | 1.5 s | over 4 min | not tried |

With a limited reach, a turn looks only at the places in reach, and under nearest it stops at the first distance that satisfies. So the size of the board adds no work to it, though a large one fits the processor's caches less well. These turns do look at the whole map, or at every vacancy and partner:
- Best, with an unlimited reach.
- Nearest with an unlimited reach, when nowhere nearby is enough. If 75% are wanted, 9,000 agents take 3 s.
- A reach that's limited but covers the map. With 1,000 links, 9,000 agents take 4 s at random, so use `:unlimited` if that's what you mean.

`chain_from` takes time in keeping with the chain's own size, during a run or after it. Asking for the chain of each of the 306,595 moves that settle 900,000 agents takes 0.07 s in all.

On a board, `distance` is worked out from rows and columns, so the 27,240 moves that settle a 300 by 300 board are measured in under 1 ms. A board is any map with just the links that `Places.grid` gives, whatever its capacities. On any other map, it looks at the places that are no farther than its answer. With one link taken out of that board, the same distances take 130 s, or 5 ms each.

`held_back()` is quick if the discontented have plenty of better places, or are all drawn by the same few. With a reach of 1 and 100% wanted, it finds 62,861 among 81,000 in 0.04 s. It's slower in two cases:
- **Thousands would have nowhere better to go, even with an unlimited reach.** Each of them has to be tried at every vacancy and in every trade. With a reach of 1 and no score that's enough, that's 2,900 of 9,000 agents, which takes 3 s, or 8,000 of 20,250, which takes 30 s.
- **The agents haven't just been found stuck,** as they have when one long `run` has settled. Then it first has to look through each one's reach, as a turn does. For those 81,000 agents that's 0.3 s with a reach of 1, and it grows with the number of places in reach.

`set_capacity` does the same work on any board, which takes about 0.1 µs on a million places, and 18,000 changes on a 300 by 300 board take 4 ms. But a run shares its map with the population that it began with, and with any copy that you take. If you're still holding one of those, the next change first copies the map, once. That's 3 ms for 90,000 places, and 65 ms for a million.

To watch a run, you can call `run(1)` or `is_settled()` after every move. That takes up to about twice as long as one long run.

## What's proved
**Maps and placements**
- `Places(…)` has just the capacities and the links that you gave. It's refused only for a negative capacity, too many seats, or a link to a place that doesn't exist.
- A new population has the places, the agents and the homes that you gave, and is refused only if they don't fit. `scattered` keeps the places and the agents, and is refused only if there are too few seats.
- Every agent is in exactly one place, and no place is over its capacity.
- An agent's neighbors are just the others in its place and in the linked ones.
- `distance` is the fewest links between two places, and is none only if there's no route. That covers a board's quick answer too.

**Scores and moves**
- An agent's score is what your function returns for that agent, its place, its housemates and those next door. `scores()` and `discontented()` are never out of date.
- Whoever changes place was discontented, and scores higher once the move is made. In a trade that's true of both.
- Nobody goes beyond its reach in one move, as mover or as partner. `permits` is true of just the changes that the model permits, reach included.
- However agents choose, `step` returns none, `is_settled` is true and `run` says `:settled` exactly when no permitted move or trade remains. Otherwise `run` makes just as many moves as it was allowed.
- A `run` or a `step` that makes no move leaves the run as it was, including the turns that are left and the random numbers to come. All that it keeps is a note of who was stuck, which is proved not to change what's permitted.
- `held_back()` lists just those who are held back, in rising order.

**Changes of capacity**
- `set_capacity` is refused just when the place doesn't exist, the capacity is negative or below the number who live there, or the seats would pass 2^56. A refusal changes nothing at all, and nor does setting the same capacity.
- Otherwise it sets that one capacity, and adds one entry to `capacity_changes`, with the place, both capacities and the number of moves so far. Nothing else changes that list.
- It leaves alone the links, everyone's place and score, the moves, what unsettled each agent, and the turns that are left in the round.
- `seat_count` is always the total of the capacities, and every other proved rule still holds after a change.
- Each move was permitted under the capacities in force when it was made, as `capacity_changes` records them.

**The history**
- Each move is added to the record, and nothing changes the earlier ones. Replaying them from the start gives the present placement, and so does replaying one `run`'s moves from where it began.
- A move has its agents' real places and scores, before and after, and lists just those whom it unsettled.
- `unsettled_by` is the move that last turned that agent from content to discontented. It's none only if the agent had never been content.
- A chain has just the moves that its first one led to, in order, and its depth is the longest line of promptings. Every move is in exactly one of `chains()`.

**Where the proofs stop.** They cover any score and reach functions, with agents that are Ints. Agents of your own type go through the same code, but the proofs aren't repeated for them. They take the claims of Stet's own libraries as given. They're about calls that return, so they don't rule out a panic, a slow call, or a score function that never ends. Of a baseline, they only say that a shuffle keeps the same agents and the same map.

## What's only tested
- **Chance.** The scattering, the shuffles, the order of turns and the choice of a move are each tested to be fair, by counting outcomes in small cases. So is the independence of the draws that share a seed. Other tests check that a seed repeats its results, and that another seed changes a run or a baseline.
- **Best and nearest.** It's proved that a step makes some permitted move or trade if there is one. That it's the mover's best or nearest is tested against a slow, plain model, on generated maps. Ties are tested to be fair.
- **Old seeds.** With no reach or choice given and no change of capacity, some runs are compared with ones that were recorded before any of those existed.
- **Watching.** Generated runs, made with any mix of long runs, steps, questions and changes of capacity, are repeated a move at a time from their listed changes, and have to give the same moves. That's what shows that the note of who was stuck doesn't change which option is taken.
- **Rounds.** Each discontented agent gets one turn in a round, and one that's unsettled waits for the next unless it has a turn left.
- **Measures and baselines.** Generated populations are measured by a slow, plain model, and so are their shuffles, under both kinds of `seats`. A baseline is tested to follow a change of capacity. A `Comparison`'s statistics have tests of their own.
- **Speed.** Scripts check that watching a run, and measuring a map with crowded places, take about as long as the plain cases do. One checks that those 18,000 changes of capacity take under a second, and that many changes take about as long on a million places as on 400. Another checks that nearby turns take about as long on a million places as on 400, and that 81,000 agents settle within ten seconds, by nearest or with a reach of 3. Two more time `held_back()`, on that board of 81,000 and on others where a few places draw everyone. `chain_from` is timed on a board of 324,000, and on chains of many lengths as a run goes on. `distance` is timed on boards of many shapes, with and without diagonals and wrapping.
- **The rest.** That's the links that `Places.grid` chooses, that they're recognized as a board's, `share`, the order of `chains()`, and which error a bad map, placement or change of capacity gets.

Generated runs, with and without changes of capacity, are also replayed on the model, which checks the proved rules a second way.

## What's checked as it runs
A call panics if a score is NaN, if a reach is negative, if a measurement isn't finite, or if you ask about an agent, a place or a move that doesn't exist, though `permits` just returns false. Each shuffle is checked against the capacities as it's made.
