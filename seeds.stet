// Users pass the same seed everywhere, so each use draws from its own stream. Otherwise a
// baseline's first shuffle would be the very placement that it's compared with.

import random { Rng }

internal fn for_scattering(seed: Int) -> Rng { random.stream(seed, 0) }
internal fn for_turns(seed: Int) -> Rng { random.stream(seed, 1) }
internal fn for_shuffles(seed: Int) -> Rng { random.stream(seed, 2) }
