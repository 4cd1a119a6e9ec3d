// Users pass the same seed everywhere, so each use draws from its own stream. Otherwise a
// baseline's first shuffle would be the very placement that it's compared with.
//
// The streams from 0 up are left to the user, who gets them from `random.new` and `random.stream`.
// If one chose both the agents and their seats, each kind of agent would start out on its own side
// of the map.

import random { Rng }

internal fn for_turns(seed: Int) -> Rng { random.stream(seed, -1) }
internal fn for_shuffles(seed: Int) -> Rng { random.stream(seed, -2) }
internal fn for_scattering(seed: Int) -> Rng { random.stream(seed, -3) }
