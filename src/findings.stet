// What a search found, and how it ended.
import ./bounds { Limit }
import ./design { Step }

pub type Stop =
  | exhausted
  | at_max_steps
  | at_dead_end
  | wrong_delivery(List<Step>)
  | unfinished(Limit)

// The length of the shortest story of each flaw that was seen, whether or not it could be traced.
pub data Sightings { dead_end: Int? = none, wrong_delivery: Int? = none }

pub fn Sightings.has_any(self) -> Bool { @dead_end is not none or @wrong_delivery is not none }

// Every story of up to `depth` steps has been tried, and they lead to `state_count` states.
pub data Exploration {
  stop: Stop,
  dead_end: List<Step>?,
  seen: Sightings = Sightings {},
  depth: Int,
  state_count: Int,
}

// What a search has to say if its memory runs out before it begins.
pub const unexplored = Exploration {
  stop: :unfinished(:memory),
  dead_end: none,
  depth: -1,
  state_count: 0,
}

pub spec fn Exploration.has_flaw(self) -> Bool {
  @stop is :at_dead_end | :wrong_delivery(_) or @dead_end is not none or @seen != Sightings {}
}

// It has each kind of flaw that the other has, and then it got at least as far.
pub spec fn Exploration.keeps(self, other: Exploration) -> Bool {
  (other.dead_end is none or @dead_end is not none)
    and (other.seen.dead_end is none or @seen.dead_end is not none)
    and (other.seen.wrong_delivery is none or @seen.wrong_delivery is not none)
    and (other.seen == Sightings {} or @depth >= other.depth)
}

// A search that starts again may run out of room sooner. This adds what it had found before.
pub fn Exploration.after(self, take earlier: Exploration) -> Exploration {
  claim result.stop == @stop and result.keeps(self) and result.keeps(old earlier)
  claim (old earlier).has_flaw() or result == self

  (depth, state_count) = if earlier.seen.has_any() and earlier.depth > @depth {
    (earlier.depth, earlier.state_count)
  } else {
    (@depth, @state_count)
  }

  Exploration {
    stop: @stop,
    dead_end: @dead_end else earlier.dead_end,
    seen: Sightings {
      dead_end: @seen.dead_end else earlier.seen.dead_end,
      wrong_delivery: @seen.wrong_delivery else earlier.seen.wrong_delivery,
    },
    depth,
    state_count,
  }
}
