// Which verdict it is, without its figures.
pub fn kind_of(verdict: Verdict) -> Str {
  match verdict {
    :safe => "safe"
    :passed(_) => "passed"
    :flawed(_) => "flawed"
    :unfinished(_, _) => "unfinished"
  }
}

test "starting again keeps a dead end that was traced, and the furthest depth if a flaw was seen" {
  design = Design { numbers: 3, restarts: :sender, recovery: :zero }
  dead_end = story.replay(design, story.parse("send data ack restart-sender send data ack"))
  nothing = Findings {
    ending: :unfinished(:reach),
    dead_end: none,
    depth: 9,
    state_count: 90,
    words: 1,
  }

  seen = Sightings { dead_end: 7, wrong_delivery: each(none, 10) }
  traced = Findings { ..nothing, dead_end, seen }
  sooner = Findings { ..unexplored, depth: 5, state_count: 50, words: 2 }
  expect sooner.after(traced) == Findings { ..traced, ending: :unfinished(:memory) }
  expect sooner.after(nothing) == sooner

  further = Findings {
    ..traced,
    ending: :unfinished(:states),
    depth: 12,
    state_count: 120,
    words: 2,
  }

  expect further.after(traced) == further
}

test "a sender that's out of the widest layout's reach is unfinished too" {
  found = Findings {
    ending: :unfinished(:reach),
    dead_end: none,
    depth: 9,
    state_count: 99,
    words: 7,
  }

  expect found.verdict() is :unfinished(_, _)
}
