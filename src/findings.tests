test "starting again keeps a dead end that was traced, and the furthest depth if a flaw was seen" {
  nothing = Exploration { stop: :unfinished(:reach), dead_end: none, depth: 9, state_count: 90 }
  seen = Sightings { dead_end: 1, wrong_delivery: each(none, 10) }
  traced = Exploration { ..nothing, dead_end: [Step.send], seen }
  sooner = Exploration { ..unexplored, depth: 5, state_count: 50 }
  expect sooner.after(traced) == Exploration { ..traced, stop: :unfinished(:memory) }
  expect sooner.after(nothing) == sooner

  further = Exploration { ..traced, stop: :unfinished(:states), depth: 12, state_count: 120 }
  expect further.after(traced) == further
}
