// The room that tests give a search.
import random
import /src/bounds { Room }

// No test's search fills this memory.
pub const ample = Room { states: 1_000_000, bytes: 1 << 40 }

// A small search needs from a few kilobytes to a few hundred, and an even draw would seldom stop
// one early. So this first draws a ceiling, by doubling 1,000 bytes up to `most_doublings` times.
// The states are few enough for the plain search to follow.
pub fn any_memory(edit rng: random.Rng, most_doublings: Int = 8) -> Room {
  ceiling = 1000 << rng.below(most_doublings + 1)
  Room { states: 2000, bytes: rng.below(ceiling) }
}
