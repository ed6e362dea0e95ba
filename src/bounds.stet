// Where a search has to stop: at the end of its room, or at its goal.
import ./catalog

// `steps` is the length of the longest stories to try, and `spots` is for each catalog.
pub data Room { states: Int, bytes: Int, steps: Int? = none, spots: Int = catalog.most_spots }

// What cut a search short. `reach` is how far the sender can be from the receiver.
pub type Limit = states | memory | reach

// What a search is for, and so where it stops.
pub type Goal =
  | both_flaws     // It traces each kind, and so goes on past a dead end.
  | shortest_flaw  // It traces the first flaw that it sees, and stops there.
  | verdict        // It stops there too, but keeps no levels and traces nothing.
