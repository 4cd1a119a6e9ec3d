# Reviews

## 2027-01-09, of 0b401f3
I found no wrong answer, and two calls that take minutes on boards of the sizes in the README.

**What I tried,** from a program that imports the package:
- 6,000 generated runs against a separate model in Python, with about 11,800 moves, 2,300 of them trades. They mixed all three choices, reaches from 0 to unlimited, shared and unlinked places, tied and infinite scores, and changes of capacity, accepted and refused. Every choice, cause and chain agreed, as did `is_settled()`, `held_back()`, `capacity_changes` and the measures.
- The README's examples, empty and tiny wrapped grids, the extreme Ints as seeds, places and capacities, and a baseline over exactly 2^56 seats.
- Times for changing every capacity of a large board, for running between changes, and for watching a run under each choice. Those were as the README says.

### Bug 1: `held_back()` takes minutes after a run with a short reach that took seconds
**Input.** Build bench/main.stet, and give it `300 90 100 random 1`. That's 81,000 agents with a reach of 1, who want all their neighbors alike.

**Right answer.** The README says that `held_back()` "takes about as long as giving each discontented agent a turn". Here that's 0.2 s, as timed by `is_settled()` on a new run from the settled population.

**What it did.** The run settled in about 2 s, and `held_back()` then took 109 s, and 139 s on a second try. It's also slow on these, which were timed with other work on the machine:

| Arguments | Agents | To settle | `held_back()` |
|-|-:|-:|-:|
| `300 90 100 nearest 3` | 81,000 | 17 s | 465 s |
| `150 90 101 random 1`, where any gain is taken | 20,250 | 0.3 s | 41 s |
| `100 90 101 random 1` | 9,000 | 0.06 s | 3.3 s |

### Bug 2: asking for each move's chain takes minutes on a large run
**Input.** Scatter 900,000 agents of two groups on `Places.grid(1000, 1000, wraps: true)`, with the benchmark's score, `content_at: 0.5` and seed 1. Run until it settles, which takes 306,595 moves and 5 s. Then call `chain_from(move)` once for each move.

**Right answer.** Seconds at most. The spec offers "each move, the chains of moves it prompted", all the answers together hold only 678,951 moves, and `chains()` takes 18 ms.

**What it did.** It took 293 s. It's 1.2 s for 27,240 moves, and 33 s for 110,007. A comment on `chain_from` mentions its cost, but the README's section on speed doesn't.

### For the owner to decide
The README or NOTES.md names each of these, so they aren't counted as bugs.
- **An occupied building can't be closed.** `set_capacity(1, 0)` in the README's example is refused. The ticket's class asks what happens if "a building is closed", and a run has no way to empty one first. This is the open question in NOTES.md.
- **One roomy place takes over the default baseline.** On a 20 by 20 board with 360 scattered agents, I set one empty place to 1,000,000 seats and moved nobody. The expected number of unmixed agents went from 2.8 to 0, with no warning. `seats: :occupied` is the README's remedy.
- **Rounding can make a constant measure seem to vary.** I summed (agent + 1) / 10 place by place, over a full row of ten, which is 5.5 for any placement. Scattered with seed 0, it got a z-score of 1.84 and a `chance_as_high()` of 0.175, where none and 1 are right.
