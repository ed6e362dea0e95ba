// How a search goes about its work. These affect its time and memory, and so whether it fits, but
// nothing that it finds if it does.

pub data Tuning {
  batch_bytes: Int = 48 << 20,   // About how much may be posted before it's all taken in.
  bundle_states: Int = 1 << 17,  // A larger bundle is split, so that a batch can end within it.
  grid_words: Int = 1 << 17,     // A grid should fit in a core's own cache.
  table_cells: Int = 1 << 22,    // A catalog that has this many works other results out each time.
  reused_bytes: Int = 16 << 20,  // A larger outbox or frontier is freed once it has been used.
}

// With little memory everything is smaller, so that most of it is left for the states.
pub fn Tuning.suited_to(bytes: Int) -> Tuning {
  usual = Tuning {}
  Tuning {
    batch_bytes: min(usual.batch_bytes, bytes / 32),
    bundle_states: min(usual.bundle_states, bytes >> 15),
    grid_words: min(usual.grid_words, bytes >> 10),
    table_cells: min(usual.table_cells, bytes >> 7),
    reused_bytes: min(usual.reused_bytes, bytes >> 10),
  }
}
