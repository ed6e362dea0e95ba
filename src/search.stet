// Runs a search in as few words as it can, and replays what it finds on the plain link. So a fault
// in the fast code can't put a false story in front of anyone.
import ./design { Design, Step, may_restart }
import ./explorer { Exploration, Limit, Room }
import ./layout { Layout, max_stem_words, max_words }
import ./story { Story }
import ./tuning { Tuning }

// A bundle's id can tell this many apart.
pub const most_states = 2_000_000_000

// The sizes of state that a search tries.
const word_counts = [1, 2, 3, 4, max_words]

pub type StateCount = Int where 1 <= it <= most_states

pub type Ending = exhausted | wrong_delivery(Story) | unfinished(Limit)
pub type Verdict = safe | flawed | unfinished

// Every story of up to `depth` steps has been tried, and they lead to `state_count` states.
pub data Findings { ending: Ending, dead_end: Story?, depth: Int, state_count: Int, words: Int }

pub fn Findings.verdict(self) -> Verdict {
  match @ending {
    :wrong_delivery(_) => :flawed
    _ if @dead_end is not none => :flawed
    :unfinished(_) => :unfinished
    :exhausted => :safe
  }
}

// Starts again with more words whenever a state is out of reach, which only a broken design causes.
pub fn search(design: Design, room: Room) -> Findings {
  for words in word_counts {
    layout = Layout.widest(design, words) else continue
    explored = explore(layout, room)
    if explored.stop is :unfinished(:reach) and words < max_words { continue }
    return conclude(design, explored, words)
  }

  panic("every design fits in the most words")
}

fn explore(layout: Layout, room: Room) -> Exploration {
  // With little room the batches are smaller, so that what they post takes a small part of it.
  var tuning = Tuning { keeps_levels: is_likely_flawed(layout.design) }
  tuning.batch_bytes = min(tuning.batch_bytes, room.bytes / 16)
  match layout.stem_words {
    1 => explorer.explore<1>(layout, room, tuning)
    2 => explorer.explore<2>(layout, room, tuning)
    else => explorer.explore<max_stem_words>(layout, room, tuning)
  }
}

// A guess from the textbook rules. A wrong one only costs time or memory.
fn is_likely_flawed(design: Design) -> Bool {
  overtakes = match design.wire.reordering {
    :in_order => 0
    :up_to(limit) => limit
    :unlimited => return true
  }

  is_selective = design.acks is :selective
  behind = max(design.receive_window, if is_selective { design.send_window } else { 0 })
  if design.numbers < design.send_window + behind + overtakes { return true }
  design.restarts is not :neither and match design.recovery {
    :resume => is_selective and may_restart(design.restarts, :receiver)
    :zero => true
    :handshake => overtakes > 0
  }
}

fn conclude(design: Design, explored: Exploration, words: Int) -> Findings {
  // A design is called safe only if the search came to its end, and found nothing.
  tested claim (result.verdict() is :safe)
    == (explored.stop is :exhausted and explored.dead_end is none)
  tested claim (result.verdict() is :flawed)
    == (explored.stop is :wrong_delivery(_) or explored.dead_end is not none)

  // These hold because they're checked.
  tested claim if result.ending is :wrong_delivery(told) {
    told.ending.design == design and told.flaw() is :wrong_delivery(_, _)
  }

  tested claim if result.dead_end is some(told) {
    told.ending.design == design and told.flaw() is :dead_end
  }

  ending: Ending = match explored.stop {
    :exhausted => :exhausted
    :unfinished(limit) => :unfinished(limit)
    :wrong_delivery(steps) => {
      told = replayed(design, steps)
      if told.flaw() is not :wrong_delivery(_, _) {
        panic("a story didn't end in a wrong delivery")
      }

      :wrong_delivery(told)
    }
  }

  dead_end = explored.dead_end.map(steps => replayed(design, steps))
  if dead_end is some(told) and told.flaw() is not :dead_end {
    panic("a story didn't end in a dead end")
  }

  Findings { ending, dead_end, depth: explored.depth, state_count: explored.state_count, words }
}

fn replayed(design: Design, steps: [Step]) -> Story {
  story.replay(design, steps) catch _ {
    panic("the search took a step that the link doesn't allow")
  }
}
