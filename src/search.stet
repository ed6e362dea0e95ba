// Runs a search in as few words as it can.
import ./bounds { Goal, Room }
import ./design { Design }
import ./findings { Findings, unexplored }
import ./keeping { Keeping, explore_keeping }
import ./layout { Layout, max_stem_words, max_words }
import ./tuning { Tuning }

// The explorer counts bundles, rows and tiles in 32 bits.
pub const most_states = 2_000_000_000

// The sizes of state that a search tries.
const word_counts = [1, 2, 3, 4, max_words]

pub type StateCount = Int where 1 <= it <= most_states

// Starts again with more words whenever a state is out of reach, which only a broken design causes.
pub fn search(design: Design, room: Room, goal: Goal = :both_flaws) -> Findings {
  // It ends as the last exploration did, which was of this design and had this room and goal.
  claim before explore_layout(layout, given, aim) {
    (layout.design, given, aim) == (design, room, goal)
  }

  claim last explore_layout returned latest and identical(result.ending, latest.ending)
  claim last explore_layout returned latest
    and (latest.dead_end is none or identical(result.dead_end, latest.dead_end))

  // The design is flawed just if any exploration saw a flaw. If none did, the last has all the say.
  claim (result.verdict() is :flawed(_)) == any explore_layout returned found { found.has_flaw() }
  claim last explore_layout returned latest
    and (result.verdict() is :flawed(_) or identical(result, latest))

  // Its dead end is some exploration's, and so is how far it got.
  claim any explore_layout returned found { identical(result.dead_end, found.dead_end) }
  claim any explore_layout returned found {
    (result.depth, result.state_count) == (found.depth, found.state_count)
  }

  // No exploration's answer is set aside, unless it was cut short for lack of reach.
  claim before explore_layout(_, _, _) {
    every explore_layout returned earlier { earlier.ending is :unfinished(:reach) }
  }

  // This holds because the tracer checks it.
  claim result.has_real_stories(design)

  var explored = unexplored
  for words in word_counts {
    // These say what's carried over from the tries in fewer words.
    invariant explored.ending is :unfinished(_) and explored.has_real_stories(design)
    invariant explored.has_flaw() == any explore_layout returned found { found.has_flaw() }
    invariant explored.dead_end is none
      or any explore_layout returned found { identical(explored.dead_end, found.dead_end) }
    invariant not explored.has_flaw() or any explore_layout returned found {
      (explored.depth, explored.state_count) == (found.depth, found.state_count)
    }

    layout = Layout.widest(design, words) else continue
    latest = explore_layout(layout, room, goal)
    explored = latest.after(explored)
    if latest.ending is not :unfinished(:reach) or words == max_words { return explored }
  }

  panic("every design fits in the most words")
}

// Uses the code that was compiled for stems of this layout's size.
fn explore_layout(layout: Layout, room: Room, goal: Goal = :both_flaws) -> Findings {
  proved require layout.is_sound(layout.stem_words) and layout.is_sound(max_stem_words)
  proved require layout.has_sound_wires()
  claim any explore_keeping(of, given, _, _, aim) returned found {
    of == layout and given == room and aim == goal and identical(found, result)
  }

  tuning = Tuning.suited_to(room.bytes)
  keeping = Keeping.suited_to(layout.design, goal)
  match layout.stem_words {
    1 => explore_keeping<1>(layout, room, tuning, keeping, goal)
    2 => explore_keeping<2>(layout, room, tuning, keeping, goal)
    else => explore_keeping<max_stem_words>(layout, room, tuning, keeping, goal)
  }
}
