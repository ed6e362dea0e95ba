// Runs a search in as few words as it can, and replays what it finds on the plain link. So a fault
// in the fast code can't put a false story in front of anyone.
import ./bounds { Goal, Limit, Room }
import ./design { Design, Step }
import ./explorer
import ./findings { Exploration, Sightings, unexplored }
import ./layout { Layout, max_stem_words, max_words }
import ./story { Story }
import ./tuning { Tuning }

// The explorer counts bundles, rows and tiles in 32 bits.
pub const most_states = 2_000_000_000

// The sizes of state that a search tries.
const word_counts = [1, 2, 3, 4, max_words]

pub type StateCount = Int where 1 <= it <= most_states

pub type Ending = exhausted | at_max_steps | at_dead_end | wrong_delivery(Story) | unfinished(Limit)

// A design has passed if no story of up to the room's steps has a flaw. A longer one may.
pub type Verdict = safe | passed | flawed | unfinished

// Every story of up to `depth` steps has been tried, and they lead to `state_count` states.
pub data Findings {
  ending: Ending,
  dead_end: Story?,
  seen: Sightings = Sightings {},
  depth: Int,
  state_count: Int,
  words: Int,
}

pub fn Findings.verdict(self) -> Verdict {
  match @ending {
    :at_dead_end | :wrong_delivery(_) => :flawed
    _ if @dead_end is not none or @seen.has_any() => :flawed
    :unfinished(_) => :unfinished
    :exhausted => :safe
    :at_max_steps => :passed
  }
}

// A design is called safe only if the search came to its end, and found nothing. It passes only if
// that stopped for its steps, and found nothing.
spec fn Findings.is_true_to(self, explored: Exploration) -> Bool {
  (@verdict() is :safe) == (explored.stop is :exhausted and not explored.has_flaw())
    and (@verdict() is :passed) == (explored.stop is :at_max_steps and not explored.has_flaw())
    and (@verdict() is :flawed) == explored.has_flaw()
    and (@seen, @depth, @state_count) == (explored.seen, explored.depth, explored.state_count)
    and @dead_end?.steps == explored.dead_end
    and @ends_as(explored)
}

spec fn Findings.ends_as(self, explored: Exploration) -> Bool {
  (explored.dead_end is none or @dead_end?.steps == explored.dead_end) and match explored.stop {
    :exhausted => @ending is :exhausted
    :at_max_steps => @ending is :at_max_steps
    :at_dead_end => @ending is :at_dead_end
    :wrong_delivery(steps) => @ending is :wrong_delivery(told) and told.steps == steps
    :unfinished(limit) => @ending is :unfinished(told) and told == limit
  }
}

spec fn Findings.has_real_stories(self, design: Design) -> Bool {
  (if @ending is :wrong_delivery(told) {
    told.ending.design == design and told.flaw() is :wrong_delivery(_, _)
  })
    and (if @dead_end is some(told) {
      told.ending.design == design and told.flaw() is :dead_end(_)
    })
}

// Starts again with more words whenever a state is out of reach, which only a broken design causes.
pub fn search(design: Design, room: Room, goal: Goal = :both_flaws) -> Findings {
  // It ends as the last exploration did, which was of this design and had this room and goal.
  claim before explore(layout, given, aim) { (layout.design, given, aim) == (design, room, goal) }
  claim last explore returned latest and result.ends_as(latest)

  // The design is flawed just if any exploration saw a flaw. If none did, the last has all the say.
  claim (result.verdict() is :flawed) == any explore(_, _, _) returned found { found.has_flaw() }
  claim last explore returned latest and (result.verdict() is :flawed or result.is_true_to(latest))

  // Its dead end is some exploration's, and so is how far it got.
  claim any explore(_, _, _) returned found { result.dead_end?.steps == found.dead_end }
  claim any explore(_, _, _) returned found {
    (result.depth, result.state_count) == (found.depth, found.state_count)
  }

  // No exploration's answer is set aside, unless it was cut short for lack of reach.
  claim before explore(_, _, _) {
    every explore(_, _, _) returned earlier { earlier.stop is :unfinished(:reach) }
  }

  // This holds because it's checked.
  claim result.has_real_stories(design)

  var explored = unexplored, furthest_words = 0
  for words in word_counts {
    // These say what's carried over from the tries in fewer words.
    invariant explored.stop is :unfinished(_)
    invariant explored.has_flaw() == any explore(_, _, _) returned found { found.has_flaw() }
    invariant explored.dead_end is none
      or any explore(_, _, _) returned found { explored.dead_end == found.dead_end }
    invariant not explored.has_flaw() or any explore(_, _, _) returned found {
      (explored.depth, explored.state_count) == (found.depth, found.state_count)
    }

    layout = Layout.widest(design, words) else continue
    latest = explore(layout, room, goal)
    explored = latest.after(explored)
    if explored.depth == latest.depth { furthest_words = words }
    if latest.stop is :unfinished(:reach) and words < max_words { continue }
    return conclude(design, explored, furthest_words)
  }

  panic("every design fits in the most words")
}

fn explore(layout: Layout, room: Room, goal: Goal = :both_flaws) -> Exploration {
  proved require layout.is_sound(layout.stem_words) and layout.is_sound(max_stem_words)
  proved require layout.has_sound_wires()
  claim any explorer.explore(of, given, _, aim) returned found {
    of == layout and given == room and aim == goal and found == result
  }

  var tuning = Tuning.suited_to(layout.design, room.bytes)
  match goal {
    :both_flaws => {}
    :shortest_flaw => tuning.keeps_levels = true
    :verdict => tuning.keeps_levels = false
  }

  match layout.stem_words {
    1 => explorer.explore<1>(layout, room, tuning, goal)
    2 => explorer.explore<2>(layout, room, tuning, goal)
    else => explorer.explore<max_stem_words>(layout, room, tuning, goal)
  }
}

fn conclude(design: Design, explored: Exploration, words: Int) -> Findings {
  claim result.is_true_to(explored) and result.has_real_stories(design)

  ending: Ending = match explored.stop {
    :exhausted => :exhausted
    :at_max_steps => :at_max_steps
    :at_dead_end => :at_dead_end
    :unfinished(limit) => :unfinished(limit)
    :wrong_delivery(steps) => {
      told = replayed(design, steps)
      if told.flaw() is not :wrong_delivery(_, _) {
        panic("a story didn't end in a wrong delivery")
      }

      :wrong_delivery(told)
    }
  }

  dead_end = explored.dead_end.map(steps => replayed(design, steps))
  if dead_end is some(told) and told.flaw() is not :dead_end(_) {
    panic("a story didn't end in a dead end")
  }

  Exploration { seen, depth, state_count, .. } = explored
  Findings { ending, dead_end, seen, depth, state_count, words }
}

fn replayed(design: Design, steps: [Step]) -> Story {
  story.replay(design, steps) catch _ {
    panic("the search took a step that the link doesn't allow")
  }
}
