// Compares the real search with the plain one, on far larger searches than a test has time for.
import ./sweep

fn main() -> u8 { sweep.run(seed: 1, design_count: 120, max_states: 200_000) }
