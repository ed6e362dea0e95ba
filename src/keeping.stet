// Decides when a search keeps its levels. It takes every level to trace a flaw's story, but a
// search that doesn't keep them is quicker and smaller.
import ./bounds { Goal, Room }
import ./design { Design, may_restart }
import ./explorer
import ./findings { Findings }
import ./layout { Layout }
import ./tuning { Tuning }

pub type Keeping =
  | not_at_all
  | from_the_start
  | if_flawed  // It goes without them, and starts again with them if it sees a flaw.

pub fn Keeping.suited_to(design: Design, goal: Goal) -> Keeping {
  match goal {
    :verdict => :not_at_all
    :shortest_flaw => :from_the_start
    :both_flaws => if is_likely_flawed(design) { :from_the_start } else { :if_flawed }
  }
}

// A guess from the textbook rules. A wrong one only costs time or memory.
fn is_likely_flawed(design: Design) -> Bool {
  overtakes = match design.wire.reordering {
    :in_order => 0
    :up_to(limit) => limit
    :unlimited => return true
  }

  is_selective = design.acks is :selective
  behind = max(design.receive_window, if is_selective { design.send_window } else { 0 })
  if design.numbers < design.send_window + behind + overtakes { return true }
  design.restarts is not :neither and match design.recovery {
    :resume => is_selective and may_restart(design.restarts, :receiver)
    :zero => true
    :handshake => overtakes > 0
  }
}

pub fn explore_keeping<n>(
  layout: Layout,
  room: Room,
  tuning: Tuning,
  keeping: Keeping,
  goal: Goal = :both_flaws,
) -> Findings {
  proved require layout.is_sound(n) and layout.has_sound_wires()

  // Its answer is that of a run with this layout and these limits, or of a second after the first.
  claim every explorer.explore(of, given, _, _, aim) returned _ {
    of == layout and given == room and aim == goal
  }

  claim last explorer.explore returned latest and identical(result.ending, latest.ending)
  claim last explorer.explore returned latest and (identical(result, latest) or result.has_flaw())
  claim any explorer.explore returned found { identical(result.dead_end, found.dead_end) }
  claim any explorer.explore returned found {
    (result.depth, result.state_count) == (found.depth, found.state_count)
  }

  // It forgets no flaw that a run saw, and makes none up.
  claim every explorer.explore returned found { result.keeps(found) }
  claim if result.has_flaw() {
    any explorer.explore returned found { found.has_flaw() }
  }

  claim result.has_real_stories(layout.design)

  keeps_levels = keeping is :from_the_start
  first = explorer.explore<n>(layout, room, tuning, keeps_levels, goal)
  has_untraced_flaw = first.seen.has_any() and first.ending is :unfinished(:memory)
  if keeping is not :if_flawed or not has_untraced_flaw { return first }
  explorer.explore<n>(layout, room, tuning, keeps_levels: true, goal).after(first)
}
