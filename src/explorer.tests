import random
import ./design { Design }
import ./plain { Answer }
import ./story
import ./wire

// Also checks that each story replays to its flaw.
fn fast_answer(design: Design, max_states: Int, batch: Int = max_batch) -> Answer {
  layout = Layout.widest(design, 2) else panic("it doesn't fit")
  found = explore<2>(layout, max_states, batch)
  if found.dead_end is some(steps) { expect story.replay(design, steps).flaw() == :dead_end }
  ending: plain.Ending = match found.stop {
    :exhausted => :exhausted
    :out_of_room => :out_of_room
    :out_of_reach => panic("the layout is wide enough")
    :wrong_delivery(steps) => {
      expect story.replay(design, steps).flaw() is :wrong_delivery(_, _)
      :wrong_delivery(plain.cost_of(steps))
    }
  }

  dead_end = found.dead_end.map(steps => plain.cost_of(steps))
  Answer { ending, dead_end, depth: found.depth, state_count: found.state_count }
}

fn plain_answer(design: Design, max_states: Int) -> Answer {
  is_folded = design.restarts is :neither or design.recovery is :resume
  plain.search(design, max_states, link => plain.key_of(link, is_folded))
}

// Batches of 1 to 3 make even these small levels take several.
test "it finds the same states as the plain search, and stories as short" (seed: u64) {
  var rng = random.new(seed)
  design = plain.small_design(edit rng, 6, 3, 3)
  max_states = 1 + rng.below(1500)
  expect fast_answer(design, max_states, 1 + rng.below(3)) == plain_answer(design, max_states)
}

test "a dead end is found on the way to a wrong delivery, or to the end" {
  design = Design {
    numbers: each(4..7),
    send_window: 2,
    receive_window: 2,
    acks: :selective,
    restarts: :receiver,
    wire: wire.Rules { capacity: 1, loss: true },
  }

  answer = fast_answer(design, 10_000)
  expect answer == plain_answer(design, 10_000)
  expect design.numbers < 5 or answer.dead_end is not none
}

test "with room for one state too few, the search is unfinished" {
  design = Design { numbers: 4, send_window: 3, wire: wire.Rules { loss: true, duplication: true } }
  all = fast_answer(design, 10_000)
  expect all.ending is :exhausted
  expect fast_answer(design, all.state_count, each(1, max_batch)) == all
  expect fast_answer(design, all.state_count - 1, each(1, max_batch)).ending is :out_of_room
}

test "a layout that's too narrow stops the search" {
  design = Design { numbers: 5, send_window: 3, acks: :selective, wire: wire.Rules { loss: true } }
  (narrow, _) = Layout.with_block_bits(design, 2)
  expect explore<1>(narrow, 100_000, max_batch).stop is :out_of_reach
}
