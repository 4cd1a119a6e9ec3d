# Notes

## Open questions about the spec
- **Must both traders be discontented?** The spec says that discontented agents trade, and that a trade improves both. Here both have to be discontented, so a contented agent never leaves, even for a gain. A population can therefore be settled while a contented agent could still gain by a trade. Setting `content_at` to infinity lets everyone take any gain.
- **What does it mean for a move to prompt another?** Here it means that the first move made the second's mover discontented, and that the mover hasn't been content since. Leaving a vacancy that someone else then takes doesn't count.
- **What is the baseline?** The spec says both "shuffled" and "random placement". By default the agents are placed at random among all the seats. An option shuffles them among the seats that are occupied now.

## Rules that must always hold
1. Every agent is in exactly one place.
2. No place holds more agents than its capacity.
3. Whoever moves was discontented, and scores higher afterward. In a trade that's true of both.
4. The population is called settled only when no permitted move or trade remains.
5. The history tells what happened: replaying it gives the final placement, and a move is blamed only on the earlier move that unsettled its mover.
6. The baseline has the same agents and places as the population, and favors no arrangement.
7. The same inputs and seed give the same results.
