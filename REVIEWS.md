# Reviews

## 2027-01-09, of 0b401f3
I found no wrong answer, and two calls that take minutes on boards of the sizes in the README.

**What I tried,** from a program that imports the package:
- 6,000 generated runs against a separate model in Python, with about 11,800 moves, 2,300 of them trades. They mixed all three choices, reaches from 0 to unlimited, shared and unlinked places, tied and infinite scores, and changes of capacity, accepted and refused. Every choice, cause and chain agreed, as did `is_settled()`, `held_back()`, `capacity_changes` and the measures.
- The README's examples, empty and tiny wrapped grids, the extreme Ints as seeds, places and capacities, and a baseline over exactly 2^56 seats.
- Times for changing every capacity of a large board, for running between changes, and for watching a run under each choice. Those were as the README says.

### Bug 1: `held_back()` takes minutes after a run with a short reach that took seconds
**Input.** Build bench/main.stet, and give it `300 90 100 random 1`. That's 81,000 agents with a reach of 1, who want all their neighbors alike.

**Right answer.** The README says that `held_back()` "takes about as long as giving each discontented agent a turn". Here that's 0.2 s, as timed by `is_settled()` on a new run from the settled population.

**What it did.** The run settled in about 2 s, and `held_back()` then took 109 s, and 139 s on a second try. It's also slow on these, which were timed with other work on the machine:

| Arguments | Agents | To settle | `held_back()` |
|-|-:|-:|-:|
| `300 90 100 nearest 3` | 81,000 | 17 s | 465 s |
| `150 90 101 random 1`, where any gain is taken | 20,250 | 0.3 s | 41 s |
| `100 90 101 random 1` | 9,000 | 0.06 s | 3.3 s |

### Bug 2: asking for each move's chain takes minutes on a large run
**Input.** Scatter 900,000 agents of two groups on `Places.grid(1000, 1000, wraps: true)`, with the benchmark's score, `content_at: 0.5` and seed 1. Run until it settles, which takes 306,595 moves and 5 s. Then call `chain_from(move)` once for each move.

**Right answer.** Seconds at most. The spec offers "each move, the chains of moves it prompted", all the answers together hold only 678,951 moves, and `chains()` takes 18 ms.

**What it did.** It took 293 s. It's 1.2 s for 27,240 moves, and 33 s for 110,007. A comment on `chain_from` mentions its cost, but the README's section on speed doesn't.

### For the owner to decide
The README or NOTES.md names each of these, so they aren't counted as bugs.
- **An occupied building can't be closed.** `set_capacity(1, 0)` in the README's example is refused. The ticket's class asks what happens if "a building is closed", and a run has no way to empty one first. This is the open question in NOTES.md.
- **One roomy place takes over the default baseline.** On a 20 by 20 board with 360 scattered agents, I set one empty place to 1,000,000 seats and moved nobody. The expected number of unmixed agents went from 2.8 to 0, with no warning. `seats: :occupied` is the README's remedy.
- **Rounding can make a constant measure seem to vary.** I summed (agent + 1) / 10 place by place, over a full row of ten, which is 5.5 for any placement. Scattered with seed 0, it got a z-score of 1.84 and a `chance_as_high()` of 0.175, where none and 1 are right.

## 2027-01-09, of 4c7ddfe
I found one bug: how a run was watched changes what happens after a change of capacity. The code is the same as in the review above, so its two bugs are still open.

**What else I tried,** from programs that added the package with `stet add`. All of these gave the right answers.
- Agents of nine types besides Int, including texts, optionals, trees, large records and a `unique type`. Each gave the same runs and cluster counts as Ints, under all three choices. So did groups of texts, tuples and optionals, for `Sorting.of`.
- 400 runs on several threads from one shared start, each changing a capacity, against the same runs made one by one.
- 4,000 `Comparison`s with many ties, at scales from 1e-300 to 1e299, against exact fractions.
- Whether p-values are honest. Of 4,000 random placements on an uneven map, 3.0% to 5.3% came out at 0.05 or below, for each measure and both kinds of `seats`. No two scatterings or shuffles from 40,000 seeds were the same.
- Every distance on every grid up to 6 by 6, with and without diagonals and wrapping, against coordinates.
- The README's examples, tested and released as a user's program.

I also timed rings, networks, a hub, unlinked rooms, full and sparse boards, mixed reaches, moves or trades alone, and a score that carries 90,000 rents. Only the crowded places that the README warns of took over 5 s: 9,999 agents in a ring of ten took about a minute.

### Bug 3: watching a run settle changes who gets a seat that's added afterward
**Input.** Take `Places([2, 1, 0], [])`, with agents 0 and 1 both in place 0. An agent's score is its place's number, `content_at` is 2, and the seed is 0. Let the run settle in one of the ways below. Each makes the same single move, of agent 0 to place 1. Then call `set_capacity(2, 1)` and `run(100)`.

**Right answer.** The same ending each way. NOTES.md's rule 7 is "The same inputs and seed give the same results". The README offers `run(1)` and `is_settled()` as ways to watch a run, and says only that they take longer. A test in simulation.tests is named "only the seed decides a run, however it's split up or watched". "The round goes on" doesn't say which ending is right, since all four runs were reported as settled, with the same `moves` and then the same `capacity_changes`.

**What it did.**

| How it was settled | Final homes | Of seeds 0 to 9,999, the first mover also gets the new seat in |
|-|-|-:|
| `run(100)` | [2, 1] | 5,069 |
| `while s.run(1) == :out_of_moves {}` | [1, 2] | 0 |
| `while not s.is_settled() { _ = s.step() }` | [1, 2] | 0 |
| `run(100)`, twice | [2, 1] | 5,019 |

So watching changes the odds, and not just one seed's luck. The last row shows that a `run` which makes no move also changes what follows: with seed 1 it ends at [1, 2], where the first row ends at [2, 1].

It's common on an ordinary board. I scattered 360 agents of two groups on `Places.grid(20, 20)`, with the benchmark's score and `content_at: 0.75`, let them settle, gave every tenth place a second seat and ran on. For 126 of the seeds 0 to 199, a run watched by `run(1)` ended with different homes from an unwatched one, though their moves had been the same up to the change. So a teacher who prepares a lesson with one long run, and then animates it for the class, usually gets a different town.

### For the owner to decide
- **The demo's "mean links" takes 95 s on a large board.** I called `distance` for each of the 27,240 moves that settle 81,000 agents on a wrapped 300 by 300 board, with `content_at: 0.5`. The run itself took 0.2 s. The README says which places `distance` looks at, so it isn't counted as a bug, but it gives no time for it.
