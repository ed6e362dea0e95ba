// How a search goes about its work. These affect its time and memory, and nothing that it finds.

pub data Tuning {
  // It takes every level to trace a flaw's story. A search that doesn't keep them is quicker and
  // smaller, but has to start again if it sees a flaw.
  keeps_levels: Bool = false,
  batch_bytes: Int = 48 << 20,  // About how much may be posted before it's all taken in.
  bundle_tiles: Int = 1024,     // A larger bundle is split, so that a batch can end within it.
  grid_words: Int = 1 << 17,    // A grid should fit in a core's own cache.
  table_cells: Int = 1 << 22,   // A catalog that has this many works other results out each time.
}
