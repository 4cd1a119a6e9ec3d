# Notes

## Open questions about the spec
- **Must both traders be discontented?** The spec says that discontented agents trade, and that a trade improves both. Here both have to be discontented, so a contented agent never leaves, even for a gain. A population can therefore be settled while a contented agent could still gain by a trade. That's usual on a full board: of 20 towns of 20 by 20 who wanted half their neighbors alike, 17 settled with such a trade left, between a discontented agent and a contented one. The alternative is to need just one trader to be discontented. Setting `content_at` to infinity lets everyone take any gain.
- **What does it mean for a move to prompt another?** Here it means that the first move made the second's mover discontented, and that the mover hasn't been content since. Leaving a vacancy that someone else then takes doesn't count. Counting it would join about one chain in six to an earlier one, on a board like the demo's.
- **What is the baseline?** The spec says both "shuffled" and "random placement". By default the agents are placed at random among all the seats. An option shuffles them among the seats that are occupied now. Should that be the default? A very roomy place draws nearly everyone in a shuffle among all seats. Beside an empty place for a million, 81 of 200 randomly mixed streets were called sorted at the 5% level, and 3 were with the option.
- **Should measurements that differ only by rounding count as ties?** Here they're compared exactly, which is right for the built-in measures. But a user's own sum of fractions can split a tie: one dissimilarity index got a p-value of 0.22, where exact arithmetic gives 0.44. The alternative is a tolerance, which would also merge values that really differ, and would have to grow with the length of the user's sum.

## Rules that must always hold
1. Every agent is in exactly one place.
2. No place holds more agents than its capacity.
3. Whoever moves was discontented, and scores higher afterward. In a trade that's true of both.
4. The population is called settled only when no permitted move or trade remains.
5. The history tells what happened: replaying it gives the final placement, and a move is blamed only on the earlier move that unsettled its mover.
6. The baseline has the same agents and places as the population, and favors no arrangement.
7. The same inputs and seed give the same results.

## Other rules
- A trade whose two agents were unsettled by different moves belongs to the later one's chain, so each move is in exactly one whole chain. Each trader's own cause is still recorded.
- A trade counts as one move, toward a run's limit and in a chain.
- An agent that's unsettled during a round waits for the next, unless it still has a turn left in this one.
- A place may have a capacity of 0. The capacities may add up to 2^56 at most.
- Repeating a link, or linking a place to itself, changes nothing.
- A score sees housemates first, and then each linked place by number. Within a place, agents come by number.
- If nobody has a neighbor, there's no `like_share`. Shuffles in which that happens are left out of that one comparison.
- One seed can be used for the scattering, the run and the baseline, and for the user's own `random.new` or `random.stream`, and they stay independent. The package keeps streams -1, -2 and -3 for itself.
- Asking about an agent, a place or a move that doesn't exist panics, except that `permits` returns false.
