// What a search found, and how it ended.
import ./bounds { Limit }
import ./design { Design }
import ./story { Story }

pub type Ending =
  | exhausted     // No state is left to explore.
  | at_max_steps  // It's as deep as its room allows.
  | at_dead_end   // Its goal was the shortest flaw, and that's the findings' dead end.
  | wrong_delivery(Story)
  | unfinished(Limit)

// The length of the shortest story of each flaw that was seen, whether or not it could be traced.
pub data Sightings { dead_end: Int? = none, wrong_delivery: Int? = none }

pub fn Sightings.has_any(self) -> Bool { @dead_end is not none or @wrong_delivery is not none }

// Every story of up to `depth` steps has been tried, and they lead to `state_count` states.
pub data Findings {
  ending: Ending,
  dead_end: Story?,
  seen: Sightings = Sightings {},
  depth: Int,
  state_count: Int,
  words: Int,  // How many each of those states was packed in.
}

// What a search has to say if its memory runs out before it begins.
pub const unexplored = Findings {
  ending: :unfinished(:memory),
  dead_end: none,
  depth: -1,
  state_count: 0,
  words: 0,
}

pub spec fn Findings.has_flaw(self) -> Bool {
  @ending is :at_dead_end | :wrong_delivery(_) or @dead_end is not none or @seen != Sightings {}
}

// Its stories were played with this design, and end in the flaws that they're said to.
pub spec fn Findings.has_real_stories(self, design: Design) -> Bool {
  (if @ending is :wrong_delivery(told) { told.is_wrong_delivery_of(design) })
    and (if @dead_end is some(told) { told.is_dead_end_of(design) })
}

// It has each kind of flaw that the other has, and then it got at least as far.
pub spec fn Findings.keeps(self, other: Findings) -> Bool {
  (other.dead_end is none or @dead_end is not none)
    and (other.seen.dead_end is none or @seen.dead_end is not none)
    and (other.seen.wrong_delivery is none or @seen.wrong_delivery is not none)
    and (other.seen == Sightings {} or @depth >= other.depth)
}

// A search that starts again may run out of room sooner. This adds what it had found before.
pub fn Findings.after(self, take earlier: Findings) -> Findings {
  claim identical(result.ending, @ending) and result.keeps(self) and result.keeps(old earlier)
  claim (old earlier).has_flaw() or identical(result, self)

  furthest = if earlier.seen.has_any() and earlier.depth > @depth { earlier } else { self }
  Findings { depth, state_count, words, .. } = furthest
  Findings {
    ending: @ending,
    dead_end: @dead_end else earlier.dead_end,
    seen: Sightings {
      dead_end: @seen.dead_end else earlier.seen.dead_end,
      wrong_delivery: @seen.wrong_delivery else earlier.seen.wrong_delivery,
    },
    depth,
    state_count,
    words,
  }
}

// The flaws that it saw, and has no story for.
pub fn Findings.untraced(self) -> Sightings {
  Sightings {
    dead_end: if @dead_end is none { @seen.dead_end } else { none },
    wrong_delivery: if @ending is :wrong_delivery(_) { none } else { @seen.wrong_delivery },
  }
}

// A design that passed, or whose search is unfinished, has no flaw in up to that many steps. That
// doesn't make it safe.
pub type Verdict = safe | passed(steps: Int) | flawed(Sightings) | unfinished(Limit, steps: Int)

pub fn Findings.verdict(self) -> Verdict {
  // A design is called safe only if the search came to its end, and found nothing. It passes only
  // if that stopped for its steps, and found nothing.
  claim (result is :safe) == (@ending is :exhausted and not @has_flaw())
  claim (result is :passed(_)) == (@ending is :at_max_steps and not @has_flaw())
  claim (result is :flawed(_)) == @has_flaw()

  // Its figures are the search's own.
  claim match result {
    :safe => true
    :passed(steps) => steps == @depth
    :flawed(seen) => seen == @seen
    :unfinished(limit, steps) => @ending is :unfinished(met) and (limit, steps) == (met, @depth)
  }

  match @ending {
    :at_dead_end | :wrong_delivery(_) => :flawed(@seen)
    _ if @dead_end is not none or @seen.has_any() => :flawed(@seen)
    :unfinished(limit) => :unfinished(limit, @depth)
    :exhausted => :safe
    :at_max_steps => :passed(@depth)
  }
}
