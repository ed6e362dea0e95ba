import random
import ./design { Design }
import ./frontier { Parent, span }
import ./keeping { Keeping, explore_keeping }
import /test/answers { answer_of }
import /test/plain { Answer }
import /test/rooms { ample }
import ./story
import ./wire

fn room_for(states: Int) -> Room { Room { ..ample, states } }

// Also checks that each story replays to its flaw.
fn fast_answer(
  design: Design,
  max_states: Int,
  tuning: Tuning = Tuning {},
  keeping: Keeping = :if_flawed,
  max_steps: Int? = none,
) -> Answer {
  layout = Layout.widest(design, 2) else panic("it doesn't fit")
  room = Room { ..ample, states: max_states, steps: max_steps }
  found = explore_keeping<2>(layout, room, tuning, keeping)
  if found.dead_end is some(told) {
    expect story.replay(design, told.steps).flaw() is :dead_end(_)
  }

  if found.ending is :wrong_delivery(told) {
    expect story.replay(design, told.steps).flaw() is :wrong_delivery(_, _)
  }

  // The layout is wide enough, and so is the memory.
  expect found.ending is not :unfinished(:reach | :memory)
  answer_of(found)
}

// Makes even a small search take several batches and slabs, split its bundles and fill its tables.
fn cramped(edit rng: random.Rng) -> Tuning {
  Tuning {
    batch_bytes: rng.below(5000),
    bundle_states: rng.below(30),
    grid_words: rng.below(40),
    table_cells: rng.below(600),
    reused_bytes: rng.below(1000),
  }
}

// Both of these trace a flaw's story.
fn either_keeping(edit rng: random.Rng) -> Keeping {
  if rng.below(2) == 0 { :from_the_start } else { :if_flawed }
}

test "it finds the same states as the plain search, and stories as short" (seed: u64) {
  var rng = random.new(seed)
  design = plain.small_design(edit rng, 6, 3, 3)
  max_states = 1 + rng.below(1500)
  expect fast_answer(design, max_states, cramped(edit rng), either_keeping(edit rng))
    == plain.folded_search(design, max_states)
}

test "the shortcut on a wire that keeps order hides no state and no story" (seed: u64) {
  var rng = random.new(seed)
  var design = plain.small_design(edit rng, 6, 3, 3)
  design.wire.reordering = :in_order
  design.wire.capacity = 2 + rng.below(2)
  design.recovery = :handshake
  expect fast_answer(design, 2000, cramped(edit rng), either_keeping(edit rng))
    == plain.folded_search(design, 2000)
}

test "the tuning doesn't even change which story is found" (seed: u64) {
  var rng = random.new(seed)
  layout = Layout.widest(plain.small_design(edit rng, 6, 3, 3), 2) else panic("it doesn't fit")
  expect explore_keeping<1>(layout, room_for(5000), cramped(edit rng), either_keeping(edit rng))
    == explore_keeping<1>(layout, room_for(5000), Tuning {}, :if_flawed)
}

test "a dead end is found on the way to a wrong delivery, or to the end" {
  design = Design {
    numbers: each(4..7),
    send_window: 2,
    receive_window: 2,
    acks: :selective,
    restarts: :receiver,
    wire: wire.Rules { capacity: 1, loss: true },
  }

  answer = fast_answer(design, 10_000)
  expect answer == plain.folded_search(design, 10_000)
  expect design.numbers < 5 or answer.dead_end is not none
}

test "with room for one state too few, the search is unfinished" {
  design = Design { numbers: 4, send_window: 3, wire: wire.Rules { loss: true, duplication: true } }
  all = fast_answer(design, 10_000)
  expect all.ending is :exhausted
  expect fast_answer(design, all.state_count, each(Tuning { batch_bytes: 1 }, Tuning {})) == all
  expect fast_answer(design, all.state_count - 1, each(Tuning { batch_bytes: 1 }, Tuning {})).ending
    is :out_of_room
}

test "a layout that's too narrow stops the search" {
  design = Design { numbers: 5, send_window: 3, acks: :selective, wire: wire.Rules { loss: true } }
  narrow = Layout.with_block_bits(design, 2)
  expect explore_keeping<1>(narrow, room_for(100_000), Tuning {}, :if_flawed).ending
    is :unfinished(:reach)
}

test "an ack that changes nothing arrives, if losing it would be one fault more" {
  rules = wire.Rules { capacity: 1, loss: true }
  design = Design { numbers: 2, receive_window: 3, acks: :selective, wire: rules }
  expect fast_answer(design, 1000).ending == :wrong_delivery(plain.Cost { steps: 8, faults: 0 })
}

fn explorer_for(design: Design) -> Explorer<1> {
  layout = Layout.widest(design, 2) else panic("it doesn't fit")
  Explorer<1>.new(layout, room_for(1_000_000), Tuning {}, keeps_levels: true)
}

// No real search is known to end with a delayed move to a new state, so this one plants such a
// move.
test "a delayed move counts as work, and is made even after an empty level" {
  var explorer = explorer_for(Design { numbers: 4 })
  expect explorer.run().ending == :exhausted
  explorer.begin_next_level()

  layout = explorer.catalogs.layout
  var unseen = State<1>.start(layout)
  unseen.set(layout.sender_number, 2)
  empty = explorer.catalogs.data.miss(:keep, empty_cargo, 0)
  explorer.workers[shard_of(unseen)].delayed.post_stray(unseen, empty_cargo, empty)
  expect explorer.has_more_levels()

  explorer.room.states = explorer.stored_count()
  expect explorer.run().ending == :unfinished(:states)
}

test "a search that sees a flaw, and has no room for the levels to trace it, still tells of it" {
  design = Design { numbers: 4, send_window: 4, wire: wire.Rules { loss: true } }
  layout = Layout.widest(design, 2) else panic("it doesn't fit")
  lean = Tuning { batch_bytes: 1000 }
  var kept = Explorer<1>.new(layout, room_for(10_000), lean, keeps_levels: true)
  found = kept.run()
  expect found.ending is :wrong_delivery(told) and found.seen.wrong_delivery == told.steps.size

  room = Room { states: 10_000, bytes: kept.stored_bytes() - kept.earlier_bytes / 4 }
  again = explore<1>(layout, room, lean, keeps_levels: true)
  expect again.depth < found.depth and not again.seen.has_any()
  expect explore_keeping<1>(layout, room, lean, :if_flawed)
    == Findings { ..found, ending: :unfinished(:memory) }
}

// The room is taken away once the flaw's level has been reached.
test "with no room to trace a flaw, a search is unfinished, and says that it saw one" {
  rules = wire.Rules { loss: true }
  selective = Design {
    numbers: 8,
    send_window: 2,
    receive_window: 2,
    acks: :selective,
    wire: rules,
  }

  design = each(Design { ..selective, numbers: 3 }, Design { ..selective, restarts: :receiver })
  answer = plain.folded_search(design, 10_000)
  var explorer = explorer_for(design)
  for _ in 0..(answer.dead_end?.steps else answer.depth) {
    explorer.inspect(looks_ahead: true)
    expect explorer.expand() is none
    explorer.begin_next_level()
  }

  // A run counts its depth from here. A dead end is in this level, and a wrong delivery a step on.
  explorer.room.bytes = explorer.stored_bytes() - explorer.batch_room()
  found = explorer.run()
  expect found.ending == :unfinished(:memory) and found.dead_end is none
  expect (found.depth, found.state_count) == (0, explorer.stored_count())
  expect found.seen
    == if design.restarts is :neither {
      Sightings { wrong_delivery: 1 }
    } else {
      Sightings { dead_end: 0 }
    }
}

fn forget_parents(edit frontier: Frontier<1>, levels_back: Int) {
  var kept = List<Parent>()
  for edit entry in frontier.entries {
    start = kept.size
    kept += entry.parents.of(frontier.parents).filter(parent => parent.levels_back != levels_back)
    entry.parents = span(start, kept.size)
  }

  frontier.parents = kept
}

// An idle ack isn't posted, so it leaves no parent. Some other move nearly always leaves the same
// one, so this takes those away.
test "a story is traced through an idle ack, with no parent to go by" {
  rules = wire.Rules { capacity: 1, loss: true }
  design = Design { numbers: 2, receive_window: 3, acks: :selective, wire: rules }
  var explorer = explorer_for(design)
  :wrong_delivery(told) = explorer.run().ending else panic("the design is flawed")
  idle = told.events.find_where(event => event is :ack_arrived(_, [])) else panic("no ack is idle")
  var all = explorer.earlier + [explorer.level]
  for back in 1..=2 {
    for edit frontier in all[idle + back] { forget_parents(edit frontier, back) }
  }

  levels = tracer.Levels { earlier: all[..all.size - 1], last: all[all.size - 1] }
  flawed = explorer.workers.flat_map(worker => copy worker.wrong_deliveries)
  expect tracer.to_wrong_delivery(explorer.catalogs, levels, flawed, 1 << 20) == told
}

// Its receiver takes a block that's past its window for a resend, and acknowledges it.
const falsely_acking = Design {
  numbers: 4,
  send_window: 3,
  acks: :selective,
  wire: wire.Rules { capacity: 3, loss: true, duplication: true },
}

test "every shard gives up the shortcut at the first false ack, and for good" {
  var explorer = explorer_for(falsely_acking)
  explorer.room.states = 5000
  _ = explorer.run()

  false_ack = story.replay(falsely_acking, story.parse("send lose-data send data ack"))
  expect false_ack.ending.sender.is_acked[1] and false_ack.ending.receiver.delivered.is_empty()
  expect explorer.earlier.size > false_ack.steps.size + 2
  for depth, level in explorer.earlier {
    expect level.all(frontier => frontier.takes_shortcut == (depth < false_ack.steps.size))
  }
}

// This is the plain search's answer. A search that kept to the shortcut would miss two states.
test "no state is missed after a false ack" {
  ending: plain.Ending = :wrong_delivery(plain.Cost { steps: 17, faults: 1 })
  dead_end = plain.Cost { steps: 5, faults: 1 }
  expect fast_answer(falsely_acking, 100_000)
    == Answer { ending, dead_end, depth: 16, state_count: 45_750 }
}

test "in any memory, a search tells of the flaws that it could see without keeping levels" (
  seed: u64,
) {
  var rng = random.new(seed)
  layout = Layout.widest(plain.small_design(edit rng, 6, 3, 2), 2) else panic("it doesn't fit")
  lean = Tuning { batch_bytes: 1000 }
  var first = Explorer<1>.new(layout, room_for(3000), lean, keeps_levels: false)
  sighted = first.run()
  room = Room { states: 3000, bytes: first.stored_bytes() * (100 + rng.below(100)) / 100 }
  if explore<1>(layout, room, lean, keeps_levels: false) != sighted { return }

  found = explore_keeping<1>(layout, room, lean, :if_flawed)
  expect found.seen.has_any() == sighted.seen.has_any() and found.depth >= sighted.depth
  expect found.seen.dead_end == sighted.seen.dead_end
}

// The limit is near the depth of the dead end or of the search's end, where it's easy to be one
// off.
test "with a limit on steps, it still gets the plain search's answer" (seed: u64) {
  var rng = random.new(seed)
  design = plain.small_design(edit rng, 6, 3, 3)
  whole = plain.folded_search(design, 600)
  near = if rng.below(2) == 0 { whole.dead_end?.steps else whole.depth } else { whole.depth }
  max_steps = max(near - 1 + rng.below(3), 1)
  expect fast_answer(design, 600, cramped(edit rng), either_keeping(edit rng), max_steps)
    == plain.folded_search(design, 600, max_steps)
}

test "a move that's out of reach doesn't matter, if it's past the limit on steps" {
  design = Design { numbers: 5, send_window: 3, acks: :selective, wire: wire.Rules { loss: true } }
  narrow = Layout.with_block_bits(design, 2)
  room = room_for(100_000)
  cut_short = explore_keeping<1>(narrow, room, Tuning {}, :if_flawed)
  expect cut_short.ending is :unfinished(:reach)

  // The level with that move wasn't inspected in full, so it didn't count.
  steps = cut_short.depth + 1
  found = explore_keeping<1>(narrow, Room { ..room, steps }, Tuning {}, :if_flawed)
  expect found.ending is :at_max_steps and found.depth == steps
  expect found.state_count == plain.folded_search(design, 100_000, steps).state_count
  expect explore_keeping<1>(narrow, Room { ..room, steps: steps + 1 }, Tuning {}, :if_flawed)
    == cut_short
}

// Some of these end with a delayed move to a state that's known, and so with an empty level.
test "a design is finished early just if its furthest state is nearer than the limit on steps" {
  design = Design {
    numbers: 8,
    send_window: each(1..4),
    receive_window: each(1, 2),
    acks: each(:cumulative, :selective),
    wire: wire.Rules { capacity: each(1, 2), loss: true },
  }

  whole = fast_answer(design, 100_000)
  expect whole.ending is :exhausted
  expect fast_answer(design, 100_000, max_steps: whole.depth + 1) == whole
  expect fast_answer(design, 100_000, max_steps: whole.depth)
    == Answer { ..whole, ending: :at_max_steps }
}
