# Notes

## Open questions about the spec
None.

## Rules that must always hold
1. Every agent is in exactly one place.
2. No place holds more agents than its capacity, even when that changes during a run.
3. Whoever moves was discontented, and scores higher afterward. In a trade that's true of both.
4. However agents choose, the population is called settled exactly when no permitted move or trade remains.
5. The history tells what happened: replaying it gives the final placement, and a move is blamed only on the earlier move that unsettled its mover.
6. The baseline has the same agents and places as the population, and favors no arrangement.
7. The same inputs, seed and changes of capacity give the same run, however it's split up or watched. A call that makes no move and changes no capacity leaves the run as it was.
8. Nobody ever goes beyond its reach in one move, as mover or as partner.
9. With no reach or choice given, every seed gives the results that it gave before there were any.
10. A refused change of capacity leaves the run exactly as it was.
11. A run in which no capacity changes gives the moves, chains, distances and held-back agents that it always has, and settles as quickly.

## Other rules
- Both traders must be discontented. So a population can be settled while a contented agent could still gain by a trade.
- Taking a vacancy isn't being prompted by the move that left it.
- The baseline uses all the seats by default, even beside a very roomy place.
- Measurements are compared exactly, with no allowance for rounding.
- Two kinds of town may be slow: those where thousands stay stuck while a few keep moving, and those with very crowded places.
- A distance is the fewest links between two places, through any others, even full ones and those of capacity 0. With no route there's none.
- A distance is quick to tell on a board, with or without diagonals and wrapping. On any other map it may take a search.
- Two maps with the same capacities and links are equal, however they were made.
- A move has to be within the mover's reach, counted from where it lives now, and a trade within the reach of both. Only an unlimited reach gets to a place with no route. Baselines ignore reach.
- Best takes the highest score, and then the nearest. Nearest takes the nearest that would make the agent content, or else the nearest gain, and then the highest score. Places with no route are all equally far, and farther than any other.
- Only the agent whose turn it is chooses, by its own score. Options that are still tied are equally likely. A place with room is one option, however many seats are free, and each partner is another.
- An agent is held back if it has no permitted move or trade, but would have one if everybody's reach were unlimited. So a partner's short reach can hold back an agent whose own is unlimited.
- Asking who's held back takes a second or two at most on a 300 by 300 board where the discontented are all drawn by the same few places, unless it has to look through long reaches first. It may be slow when thousands would have nowhere better to go even with an unlimited reach.
- A short reach, or a satisfying place nearby under nearest, makes a turn about as cheap on a large board as on a small one.
- A trade whose two agents were unsettled by different moves belongs to the later one's chain, so each move is in exactly one whole chain. Each trader's own cause is still recorded.
- Asking for a move's chain takes time in keeping with that chain's size, however many other moves there are, and even partway through a run.
- A trade counts as one move, toward a run's limit and in a chain.
- An agent that's unsettled during a round waits for the next, unless it still has a turn left in this one.
- A place may have a capacity of 0. The capacities may add up to 2^56 at most.
- A change of capacity counts at once, for the run's map, its seats, what's permitted, who's held back and any later baseline. Links and distances stay as they are.
- A change of capacity isn't a move. The round goes on from the last move that was made, even if the run was found to be settled since. So whoever had a turn left then goes first, and the others wait for the next round. Moves are numbered as before, and chains carry across it.
- Changes of capacity are listed in order, each with its place, both capacities and the number of moves before it. Setting the capacity that a place already has does nothing, and isn't listed.
- A capacity below the number who live there is refused, and nobody is turned out. So a place has to be empty to be closed.
- A change of capacity is also refused if the place doesn't exist, the capacity is negative, or the seats would pass their limit. Each refusal is a failure that says why.
- A change of capacity belongs to its run. The population that the run began with, and any copy taken earlier, keep their capacities.
- A change of capacity is about as cheap on a large board as on a small one. But while something else holds the run's map, such as the population that it began with, the next change copies that map once. The owner accepts that copy.
- Repeating a link, or linking a place to itself, changes nothing.
- A score sees housemates first, and then each linked place by number. Within a place, agents come by number.
- If nobody has a neighbor, there's no `like_share`. Shuffles in which that happens are left out of that one comparison.
- One seed can be used for the scattering, the run and the baseline, and for the user's own `random.new` or `random.stream`, and they stay independent. The package keeps streams -1, -2 and -3 for itself.
- A negative reach stops the program, as a score that isn't a number does. It's found as the run is set up.
- Asking about an agent, a place or a move that doesn't exist panics, except that `permits` returns false.
