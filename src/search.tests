import random
import ./design { Step }
import ./findings { Sightings, Verdict, kind_of }
import ./link { Link }
import /test/plain
import /test/rooms { ample, any_memory }
import ./report
import ./story
import ./wire

const lossy = wire.Rules { capacity: 2, loss: true, duplication: true }

fn verdict_of(design: Design) -> Verdict { search(design, ample).verdict() }

// These bounds are from the textbooks, and owe nothing to link.stet.
test "on a wire that keeps order, the numbers have to cover both windows" {
  send_window = each(1..5)
  receive_window = each(1..5)
  acks = each(design.AckStyle.all)

  // A selective receiver also has to tell a block that's past its window from one that's behind.
  behind = if acks is :selective { max(send_window, receive_window) } else { receive_window }
  needed = send_window + behind
  enough = Design { numbers: needed, send_window, receive_window, acks, wire: lossy }
  expect verdict_of(enough) is :safe
  expect verdict_of(Design { ..enough, numbers: 256 }) is :safe
  expect needed == 2 or verdict_of(Design { ..enough, numbers: needed - 1 }) is :flawed(_)
}

test "no width is enough if a packet can linger for good" {
  numbers = each(2..10)
  design = Design { numbers, wire: wire.Rules { reordering: :unlimited } }
  :wrong_delivery(told) = search(design, ample).ending else panic("it found nothing")

  // One resend waits while each number has its three steps, of which the last ack isn't needed.
  expect told.steps.size == 3 * numbers + 1
  expect told.flaw() == :wrong_delivery(got: 0, wanted: numbers)
}

test "stop and wait needs one more number for each overtake" {
  limit = each(1..5)
  design = Design { numbers: limit + 2, wire: wire.Rules { ..lossy, reordering: :up_to(limit) } }
  expect verdict_of(design) is :safe
  expect verdict_of(Design { ..design, numbers: limit + 1 }) is :flawed(_)
}

test "each kind of restart" {
  design = Design { numbers: 8, send_window: 2, receive_window: 2, restarts: :both, wire: lossy }
  reordering = wire.Rules { ..lossy, reordering: :up_to(1) }
  expect verdict_of(design) is :safe
  expect search(Design { ..design, acks: :selective }, ample).dead_end is not none
  expect verdict_of(Design { ..design, acks: :selective, restarts: :sender }) is :safe
  expect verdict_of(Design { ..design, recovery: :zero }) is :flawed(_)
  expect verdict_of(Design { ..design, recovery: :handshake }) is :safe
  expect verdict_of(Design { ..design, recovery: :handshake, wire: reordering }) is :flawed(_)
}

test "running out of states or memory is unfinished, and never safe" {
  design = Design { numbers: 8, send_window: 4, wire: lossy }
  needed = search(design, ample).state_count
  short = search(design, Room { ..ample, states: each(1, needed / 2, needed - 1) })
  expect short.verdict() is :unfinished(_, _) and short.ending is :unfinished(:states)
  cramped = search(design, Room { ..ample, bytes: each(0, 1000) })
  expect cramped.verdict() is :unfinished(_, _) and cramped.ending is :unfinished(:memory)
}

test "in any amount of memory, all that a search says is true" (seed: u64) {
  var rng = random.new(seed)
  var design = plain.small_design(edit rng, 7, 2, 2)
  if rng.below(2) == 0 {
    // These tend to have dead ends.
    design = Design {
      ..design,
      acks: :selective,
      restarts: :receiver,
      recovery: :resume,
      wire: lossy,
    }
  }

  found = search(design, any_memory(edit rng))

  // With room for just as many states, the plain search ends at the same level.
  expected = plain.folded_search(design, found.state_count)
  expect (found.depth, found.state_count) == (expected.depth, expected.state_count)
  expect found.seen.dead_end == expected.dead_end?.steps
  expect found.seen.wrong_delivery
    == if expected.ending is :wrong_delivery(cost) { cost.steps } else { none }
  has_flaw = expected.dead_end is not none or expected.ending is :wrong_delivery(_)
  expect (found.verdict() is :flawed(_)) == has_flaw

  // Only a lack of memory leaves a dead end undrawn.
  if found.dead_end is not none or found.ending is not :unfinished(:memory) {
    expect found.dead_end.map(told => plain.cost_of(told.steps)) == expected.dead_end
  }

  match found.ending {
    :exhausted => expect expected.ending is :exhausted
    :wrong_delivery(told) => expect expected.ending == :wrong_delivery(plain.cost_of(told.steps))
    :at_max_steps => panic("it has no limit on steps")
    :at_dead_end => panic("it looks for both flaws")
    :unfinished(_) => {}
  }
}

test "little memory changes nothing, as long as the states fit" {
  design = Design { numbers: each(6, 7), send_window: 4, receive_window: 3, wire: lossy }
  roomy = search(design, ample)
  tight = search(design, Room { ..ample, bytes: 1 << 20 })
  expect (tight.verdict(), tight.depth, tight.state_count)
    == (roomy.verdict(), roomy.depth, roomy.state_count)
}

test "a search starts again in more words when the sender gets out of reach" {
  set_time_limit(120s)
  rules = wire.Rules { capacity: 3, reordering: :up_to(8) }
  design = Design { numbers: 5, send_window: 3, acks: :selective, wire: rules }
  expect search(design, Room { ..ample, states: 10 }).words == 1

  findings = search(design, ample)
  expect findings.words == 2 and findings.ending is :wrong_delivery(told) and told.steps.size == 15
}

test "a design of any size gets the plain search's answer" (design: Design) {
  findings = search(design, Room { ..ample, states: 300 })
  expected = plain.search(design, 300, none, link => plain.key_of(link, layout.can_fold(design)))
  expect (findings.depth, findings.state_count) == (expected.depth, expected.state_count)
  expect (findings.ending is :exhausted) == (expected.ending is :exhausted)
  expect (findings.ending is :wrong_delivery(_)) == (expected.ending is :wrong_delivery(_))
}

test "folding hides no story" (seed: u64) {
  var rng = random.new(seed)
  compare_with_unfolded(plain.small_design(edit rng, 5, 3, 2))
}

// Random designs seldom have a dead end that's near enough for the unfolded search.
test "folding hides no dead end" {
  design = Design {
    numbers: each(5, 8),
    send_window: each(2, 3),
    receive_window: 2,
    acks: :selective,
    restarts: each(:receiver, :both),
    wire: wire.Rules { capacity: 1, loss: true, duplication: each(false, true) },
  }

  compare_with_unfolded(design)
}

// Where a search that folds nothing finds a flaw, the real one has to find one as short.
fn compare_with_unfolded(design: Design) {
  unfolded = plain.search(design, 3000, none, link => plain.whole_key(link))
  findings = search(design, ample)
  if unfolded.ending is :wrong_delivery(cost) {
    expect findings.ending is :wrong_delivery(told) and plain.cost_of(told.steps) == cost
  } else if findings.ending is :wrong_delivery(told) {
    expect told.steps.size > unfolded.depth + 1
  }

  dead_end = findings.dead_end.map(told => plain.cost_of(told.steps))
  if unfolded.dead_end is not none or (dead_end is some(cost) and cost.steps <= unfolded.depth) {
    expect dead_end == unfolded.dead_end
  }
}

// This doesn't use the definition of a dead end, so it would notice a way to get stuck that the
// definition leaves out.
test "a safe design can always deliver another block, with no fault or restart" (seed: u64) {
  var rng = random.new(seed)
  design = plain.small_design(edit rng, 8, 3, 2)
  if verdict_of(design) is not :safe { return }
  var link = Link.new(design)
  for _ in 0..100 {
    expect can_deliver(link) and link.flaw() is none
    link = (rng.choice(plain.moves_from(link)) else panic("there's always a step")).1
  }
}

fn can_deliver(start: Link) -> Bool {
  var pending: List<Link> = [start], seen = Set<List<Int>>()
  while pending.pop() is some(link) {
    if link.receiver.delivered.size > start.receiver.delivered.size { return true }
    for (step, next) in plain.moves_from(link) {
      if plain.cost_of([step]).faults == 0 and seen.add(plain.whole_key(next)) {
        pending.push(next)
      }
    }
  }

  false
}

test "a search whose catalogs run short of ids is out of memory, and never safe" {
  design = Design { numbers: 8, send_window: 4, wire: lossy }
  expect search(design, Room { ..ample, spots: 256 }).verdict() is :safe
  short = search(design, Room { ..ample, spots: each(1, 20) })
  expect short.verdict() is :unfinished(_, _) and short.ending is :unfinished(:memory)
}

fn wrong_story(design: Design) -> Text {
  :wrong_delivery(told) = search(design, ample).ending else panic("the design is flawed")
  story.notation(told.steps)
}

test "of the stories that tie, it tells one with early arrivals, and a loss just after its send" {
  expect wrong_story(Design { numbers: 2, wire: wire.Rules { reordering: :up_to(1) } })
    == "send data resend ack send data:2 data"
  rules = wire.Rules { loss: true }
  expect wrong_story(Design { numbers: 2, send_window: 3, wire: rules })
    == "send lose-data send data send data"
}

// In one word, the level that has its first lost block also has a move that's out of reach.
test "a flaw is still told of if the room runs out as the search starts again in more words" {
  rules = wire.Rules { capacity: 1, loss: true, duplication: true }
  design = Design {
    numbers: 10,
    receive_window: 21,
    restarts: :sender,
    recovery: :zero,
    wire: rules,
  }

  narrow = Layout.widest(design, 1) else panic("it fits")
  wide = Layout.widest(design, 2) else panic("it fits")
  var forgetful_limits = 0
  for bytes in 20_000..40_000 by 200 {
    room = Room { ..ample, bytes }
    first = explore_layout(narrow, room)
    if first.ending is not :unfinished(:reach) or explore_layout(wide, room).seen.has_any() {
      continue
    }

    forgetful_limits += 1
    found = search(design, room)
    expect found.verdict() is :flawed(_) and found.ending is :unfinished(:memory)
    expect found.seen == Sightings { dead_end: 7 }
    expect (found.depth, found.state_count, found.words) == (7, first.state_count, 1)
  }

  expect forgetful_limits > 0
}

// The story that a search has to tell if it's after the shortest flaw.
fn first_story(findings: Findings) -> List<Step>? {
  findings.dead_end?.steps
    else if findings.ending is :wrong_delivery(told) { told.steps } else { none }
}

test "a search that stops at its first flaw has the whole one's verdict and shorter story" (
  seed: u64,
) {
  var rng = random.new(seed)
  design = plain.small_design(edit rng, 6, 3, 2)
  room = Room { ..ample, states: 1 + rng.below(2000) }
  whole = search(design, room)
  shortest = search(design, room, :shortest_flaw)
  sighted = search(design, room, :verdict)
  expect kind_of(shortest.verdict()) == kind_of(whole.verdict())
  expect sighted.verdict() == shortest.verdict()
  expect first_story(shortest) == first_story(whole) and first_story(sighted) is none
  expect (sighted.seen, sighted.depth) == (shortest.seen, shortest.depth)
  if whole.dead_end is some(told) {
    expect shortest.ending is :at_dead_end and shortest.depth == told.steps.size
  }
}

test "a dead end is the shortest flaw, even if its level has a wrong delivery too" {
  rules = wire.Rules { duplication: true, reordering: :up_to(1) }
  design = Design { numbers: 3, restarts: :sender, recovery: :zero, wire: rules }
  found = search(design, ample, :shortest_flaw)
  expect found.seen == Sightings { dead_end: 7, wrong_delivery: 8 }
  expect found.ending is :at_dead_end and found.dead_end?.steps.size == 7
}

test "in any memory, a search for a verdict gets the whole one's, if that has any" (seed: u64) {
  var rng = random.new(seed)
  design = plain.small_design(edit rng, 7, 2, 2)
  room = any_memory(edit rng)
  whole = search(design, room).verdict()
  verdict = search(design, room, :verdict).verdict()
  expect whole is :unfinished(_, _) or kind_of(verdict) == kind_of(whole)
  expect verdict is :unfinished(_, _) or kind_of(verdict) == kind_of(verdict_of(design))
}

test "in any memory, a limit on steps changes nothing unless the search gets that deep" (
  seed: u64,
) {
  var rng = random.new(seed)
  design = plain.small_design(edit rng, 7, 2, 2)
  room = any_memory(edit rng, most_doublings: 11)
  whole = search(design, room)
  _ = check_limited(design, room, max(whole.depth - 2 + rng.below(4), 1), whole)
}

// This design looks safe, so its search sees the dead end before it starts to keep its levels.
test "a dead end at the limit on steps is a flaw, even with no room to draw it" {
  rules = wire.Rules { loss: true, reordering: :up_to(1) }
  design = Design { numbers: 4, send_window: 2, wire: rules }
  steps = search(design, ample).seen.dead_end else panic("it has a dead end")
  var undrawn = 0
  for bytes in 20_000..200_000 by 5000 {
    room = Room { states: 2000, bytes }
    found = check_limited(design, room, steps, search(design, room))
    if found.depth == steps and found.dead_end is none { undrawn += 1 }
  }

  expect undrawn > 0
}

// `whole` is what the same search finds with no limit on steps.
fn check_limited(design: Design, room: Room, steps: Int, whole: Findings) -> Findings {
  found = search(design, Room { ..room, steps })
  if found.depth < steps {
    expect report.of_search(design, found) == report.of_search(design, whole)
    expect found.verdict() == whole.verdict()
    return found
  }

  expected = plain.folded_search(design, room.states, steps)
  expect expected.ending is :at_max_steps
  expect (found.depth, found.state_count) == (steps, expected.state_count)
  expect found.seen == Sightings { dead_end: expected.dead_end?.steps }
  expect found.verdict()
    == if expected.dead_end is none { :passed(steps) } else { :flawed(found.seen) }

  // Only a lack of memory to draw a dead end leaves it unfinished.
  if found.ending is not :at_max_steps {
    expect found.ending is :unfinished(:memory) and expected.dead_end is not none
  }

  found
}

// This plays every story, so it owes nothing to levels, keys or folding.
fn has_flaw_within(link: Link, steps: Int) -> Bool {
  link.flaw() is not none
    or (steps > 0 and plain.moves_from(link).any(((_, next)) => has_flaw_within(next, steps - 1)))
}

test "a design passes just if none of its stories of up to that many steps has a flaw" (seed: u64) {
  var rng = random.new(seed)
  design = plain.small_design(edit rng, 3, 3, 2)
  steps = 1 + rng.below(6)
  verdict = search(design, Room { ..ample, steps }, Goal.all[rng.below(3)]).verdict()
  expect verdict is not :unfinished(_, _)
  expect (verdict is :flawed(_)) == has_flaw_within(Link.new(design), steps)
}
