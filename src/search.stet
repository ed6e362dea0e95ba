// Runs a search in as few words as it can, and replays what it finds on the plain link. So a fault
// in the fast code can't put a false story in front of anyone.
import ./design { Design, Step }
import ./explorer { Exploration, Limit, Room }
import ./layout { Layout, max_stem_words, max_words }
import ./story { Story }
import ./tuning { Tuning }

// The explorer counts bundles, rows and tiles in 32 bits.
pub const most_states = 2_000_000_000

// The sizes of state that a search tries.
const word_counts = [1, 2, 3, 4, max_words]

pub type StateCount = Int where 1 <= it <= most_states

pub type Ending = exhausted | wrong_delivery(Story) | unfinished(Limit)
pub type Verdict = safe | flawed | unfinished

// Every story of up to `depth` steps has been tried, and they lead to `state_count` states.
pub data Findings { ending: Ending, dead_end: Story?, depth: Int, state_count: Int, words: Int }

pub fn Findings.verdict(self) -> Verdict {
  match @ending {
    :wrong_delivery(_) => :flawed
    _ if @dead_end is not none => :flawed
    :unfinished(_) => :unfinished
    :exhausted => :safe
  }
}

// Starts again with more words whenever a state is out of reach, which only a broken design causes.
pub fn search(design: Design, room: Room) -> Findings {
  for words in word_counts {
    layout = Layout.widest(design, words) else continue
    explored = explore(layout, room)
    if explored.stop is :unfinished(:reach) and words < max_words { continue }
    return conclude(design, explored, words)
  }

  panic("every design fits in the most words")
}

fn explore(layout: Layout, room: Room) -> Exploration {
  tuning = Tuning.suited_to(layout.design, room.bytes)
  match layout.stem_words {
    1 => explorer.explore<1>(layout, room, tuning)
    2 => explorer.explore<2>(layout, room, tuning)
    else => explorer.explore<max_stem_words>(layout, room, tuning)
  }
}

fn conclude(design: Design, explored: Exploration, words: Int) -> Findings {
  // A design is called safe only if the search came to its end, and found nothing.
  claim (result.verdict() is :safe) == (explored.stop is :exhausted and explored.dead_end is none)
  claim (result.verdict() is :flawed)
    == (explored.stop is :wrong_delivery(_) or explored.dead_end is not none)

  // These hold because they're checked.
  claim if result.ending is :wrong_delivery(told) {
    told.ending.design == design and told.flaw() is :wrong_delivery(_, _)
  }

  claim if result.dead_end is some(told) {
    told.ending.design == design and told.flaw() is :dead_end
  }

  ending: Ending = match explored.stop {
    :exhausted => :exhausted
    :unfinished(limit) => :unfinished(limit)
    :wrong_delivery(steps) => {
      told = replayed(design, steps)
      if told.flaw() is not :wrong_delivery(_, _) {
        panic("a story didn't end in a wrong delivery")
      }

      :wrong_delivery(told)
    }
  }

  dead_end = explored.dead_end.map(steps => replayed(design, steps))
  if dead_end is some(told) and told.flaw() is not :dead_end {
    panic("a story didn't end in a dead end")
  }

  Findings { ending, dead_end, depth: explored.depth, state_count: explored.state_count, words }
}

fn replayed(design: Design, steps: [Step]) -> Story {
  story.replay(design, steps) catch _ {
    panic("the search took a step that the link doesn't allow")
  }
}
