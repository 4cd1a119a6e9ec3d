# Notes

## Open questions about the spec
None.

## Rules that must always hold
1. Every agent is in exactly one place.
2. No place holds more agents than its capacity, even when that changes during a run.
3. Whoever moves was discontented, and scores higher afterward. In a trade that's true of both.
4. Nobody ever goes beyond its reach in one move, as mover or as partner.
5. However agents choose, the population is called settled exactly when no permitted move or trade remains.
6. The history tells what happened: replaying it gives the final placement, and a move is blamed only on the earlier move that unsettled its mover.
7. The same inputs, seed and changes of capacity give the same run, however it's split up or watched. A call that makes no move and changes no capacity, such as a refused one, leaves the run exactly as it was.
8. The baseline has the same agents and places as the population, and favors no arrangement.

## Other rules
These are the ones that neither SPEC.md nor README.md gives.
- Repeating a link, or linking a place to itself, changes nothing. Two maps with the same capacities and links are equal, however they were made.
- A score sees housemates first, and then each linked place by number. Within a place, agents come by number.
- When an agent chooses, a place with room is one option, however many seats are free, and each partner is another.
- A trade counts as one move, toward a run's limit and in a chain.
- Taking a vacancy isn't being prompted by the move that left it.
- A trade whose two agents were unsettled by different moves belongs to the later one's chain. Each trader's own cause is still recorded.
- If nobody has a neighbor, there's no `like_share`. Shuffles in which that happens are left out of that one comparison.
- One seed can be used for the scattering, the run and the baseline, and for the user's own `random.new` or `random.stream`, and they stay independent. The package keeps streams -1, -2 and -3 for itself.
