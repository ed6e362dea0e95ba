// The same as test/compare.stet, on more and larger searches. It takes several minutes and about
// 7 GB, so run it by hand after a change to the search: `stet run slow/compare.stet`.
import /test/sweep

fn main() -> u8 { sweep.run(seed: 2, design_count: 300, max_states: 1_500_000) }
