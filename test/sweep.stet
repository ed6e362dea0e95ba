// Draws designs of every size, and compares the real search's answers with the plain search's.
import parallel
import random
import /src/bounds { Room }
import /src/design { Design }
import /src/search
import /src/wire
import ./answers { answer_of }
import ./plain { Answer }
import ./rooms { ample }

// Prints each design that gets two answers, and returns an exit code.
pub fn run(seed: u64, design_count: Int, max_states: Int) -> u8 {
  var rng = random.new(seed)
  designs = falsely_acking() + List.filled_by(design_count, _ => borderline_design(edit rng))
  expected = parallel.map(designs, design => plain.folded_search(design, max_states))
  var differing = 0
  for i, design in designs {
    found = real_answer(design, max_states)

    // With that depth as its limit on steps, it has to find the same, and nothing a step further.
    stopped = real_answer(design, max_states, expected[i].depth)
    if found == expected[i] and stopped == Answer { ..found, ending: :at_max_steps } { continue }
    Console.print("{design}\n  real:    {found}\n  stopped: {stopped}\n  plain:   {expected[i]}")
    differing += 1
  }

  safe = expected.count(answer => answer.ending is :exhausted and answer.dead_end is none)
  wrong = expected.count(answer => answer.ending is :wrong_delivery(_))
  stuck = expected.count(answer => answer.dead_end is not none)
  states = expected.sum(answer => answer.state_count).with_commas()
  Console.print("{differing} of {designs.size} designs differ, in {states} states.")
  Console.print("{safe} are safe, {wrong} have a wrong delivery and {stuck} a dead end.")

  // A draw that lacked some verdict would say nothing about it.
  u8(differing > 0 or safe == 0 or wrong == 0 or stuck == 0)
}

// These go on for long after a false ack has ended the shortcut, which few drawn designs do.
fn falsely_acking() -> List<Design> {
  [(4, 1, true), (5, 1, false), (5, 2, false)].map(((numbers, receive_window, duplication)) => {
    rules = wire.Rules { capacity: 3, loss: true, duplication }
    Design { numbers, send_window: 3, receive_window, acks: :selective, wire: rules }
  })
}

// It has just about enough numbers, so any flaw lies deep.
fn borderline_design(edit rng: random.Rng) -> Design {
  sizes = [(3, 8), (4, 5), (6, 3), (12, 2), (32, 1)]
  (most_window, most_capacity) = sizes[rng.below(sizes.size)]
  var design = plain.small_design(edit rng, 2, most_window, most_capacity)
  design.numbers = max(design.send_window + design.receive_window - 1 + rng.below(4), 2)

  // The search leaves out the most steps on a wire that loses packets and keeps order.
  if rng.below(2) == 0 {
    design.wire.loss = true
    design.wire.reordering = :in_order
  }

  design
}

fn real_answer(design: Design, max_states: Int, max_steps: Int? = none) -> Answer {
  answer_of(search.search(design, Room { ..ample, states: max_states, steps: max_steps }))
}
