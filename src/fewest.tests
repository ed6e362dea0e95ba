import random
import ./findings { kind_of }
import ./report
import /test/plain
import /test/rooms { ample, any_memory }

fn in_numbers(design: Design, room: Room = ample) -> Question {
  Question { design, unit: :numbers, widest: design.numbers, room }
}

fn last_tries(question: Question) -> List<Try> {
  survey(question, (_, _) => {})
}

// One wire's tries, from the narrowest width up.
pub fn tries_with(unit: Unit, verdicts: [Verdict]) -> List<Try> {
  List.filled_by(verdicts.size, i => {
    Try { width: unit.narrowest + i, capacity: 1, verdict: verdicts[i] }
  })
}

// How long the shortest flaw is, if the plain search sees one.
fn flaw_length(found: plain.Answer) -> Int? {
  found.dead_end?.steps else if found.ending is :wrong_delivery(cost) { cost.steps } else { none }
}

// A slow model, which searches every wire afresh. It also gives the wire that settled the result.
fn plain_result(design: Design, max_states: Int, max_steps: Int?) -> (Text, Int) {
  var found = plain.Answer { ending: :out_of_room, dead_end: none, depth: 0, state_count: 0 }
  for capacity in 1..=design.wire.capacity {
    var smaller = design
    smaller.wire.capacity = capacity
    found = plain.folded_search(smaller, max_states, max_steps)
    if flaw_length(found) is not none { return ("flawed", capacity) }
  }

  name = match found.ending {
    :exhausted => "safe"
    :at_max_steps => "passed"
    else => "unfinished"
  }

  (name, design.wire.capacity)
}

test "each wire's tries are those of the plain search, up to the first that's safe" (seed: u64) {
  var rng = random.new(seed)
  design = plain.small_design(edit rng, 6, 3, 3)
  compare_tries(design, 1 + rng.below(400), none)
}

test "with a limit on steps, they end at the first that passes or is unfinished, too" (seed: u64) {
  var rng = random.new(seed)
  design = plain.small_design(edit rng, 6, 3, 3)
  compare_tries(design, 1 + rng.below(400), 1 + rng.below(14))
}

fn compare_tries(design: Design, max_states: Int, max_steps: Int?) {
  var told = List<Int>()
  _ = survey(
    in_numbers(design, Room { ..ample, states: max_states, steps: max_steps }),
    (capacity, tries) => {
      told.push(capacity)
      var expected = List<(Int, (Text, Int))>()
      for numbers in 2..=design.numbers {
        rules = wire.Rules { ..design.wire, capacity }
        found = plain_result(Design { ..design, numbers, wire: rules }, max_states, max_steps)
        expected.push((numbers, found))
        if found.0 == "safe" or found.0 == "passed" { break }
        if found.0 == "unfinished" and max_steps is not none { break }
      }

      expect tries.map(made => (made.width, ("{kind_of(made.verdict)}", Int(made.capacity))))
        == expected
    },
  )

  expect told == List.filled_by(design.wire.capacity, i => i + 1)
}

test "the story has its flaw on every larger wire, and the plain search finds none shorter" (
  seed: u64,
) {
  var rng = random.new(seed)
  question = in_numbers(plain.small_design(edit rng, 6, 3, 3), Room { ..ample, states: 1000 })
  shown = evidence(question, last_tries(question)) else return
  told = shown.story else panic("there's room to trace it")
  design = question.design_with(shown.width, shown.capacity)
  expect told.flaw() is not none
  expect flaw_length(plain.folded_search(design, 1000)) == told.steps.size
  for capacity in shown.capacity..=wire.max_capacity {
    larger = question.design_with(shown.width, capacity)
    expect story.replay(larger, told.steps).flaw() == told.flaw()
  }
}

test "a width in bits doubles the numbers" {
  design = Design { numbers: 32, send_window: 4, wire: wire.Rules { loss: true } }
  tries = last_tries(Question { design, unit: :bits, widest: 5, room: ample })
  expect tries.map(made => (made.width, kind_of(made.verdict)))
    == [(1, "flawed"), (2, "flawed"), (3, "safe")]
}

test "an unfinished try is neither safe nor flawed, wherever it comes" {
  flawed: Verdict = :flawed(Sightings { dead_end: 5 })
  (verdicts, expected): (List<Verdict>, Answer) = each(
    ([:safe], :fewest(2)),
    ([flawed, flawed, :safe], :fewest(4)),
    ([flawed, flawed], :none_is_safe),
    (
      [:unfinished(:states, 7), flawed, :safe],
      :unfinished(Unsettled { width: 2, steps: 7 }, :states, safe_width: 4),
    ),
    (
      [flawed, :unfinished(:memory, 7), :unfinished(:states, 6), flawed],
      :unfinished(Unsettled { width: 3, steps: 7 }, :memory, safe_width: none),
    ),
  )
  expect answer(tries_with(:numbers, verdicts)) == expected
}

test "a flaw that there's no room to trace is still a flaw" {
  question = in_numbers(Design { numbers: 4, send_window: 4, wire: wire.Rules { loss: true } })
  tries = last_tries(question)
  expect answer(tries) is :none_is_safe
  expect evidence(Question { ..question, room: Room { ..ample, bytes: 0 } }, tries) is some(shown)
    and shown.story is none
    and (shown.width, shown.capacity, shown.seen) == (4, 1, Sightings { wrong_delivery: 14 })
}

test "a width that passed isn't the fewest, and isn't the end of a range" {
  flawed: Verdict = :flawed(Sightings { dead_end: 5 })
  (verdicts, expected): (List<Verdict>, Answer) = each(
    ([:passed(9)], :passed(Unsettled { width: 2, steps: 9 })),
    ([flawed, flawed, :passed(9)], :passed(Unsettled { width: 4, steps: 9 })),
    (
      [flawed, :unfinished(:states, 7), :passed(9)],
      :unfinished(Unsettled { width: 3, steps: 7 }, :states, safe_width: none),
    ),
  )
  expect answer(tries_with(:numbers, verdicts)) == expected
}

// By the textbook, this takes 5 numbers. The flaws of narrower ones are up to 14 steps long.
test "whatever the limit on steps, the answer never promises that too few numbers will do" {
  design = Design { numbers: 8, send_window: 4, wire: wire.Rules { loss: true } }
  steps = each(1..=40)
  question = in_numbers(design, Room { ..ample, steps })
  tries = last_tries(question)
  match answer(tries) {
    :fewest(width) => expect width == 5
    :passed(least) =>
      expect least.steps == steps and least.width <= 5 and (steps < 14 or least.width == 5)
    else => panic("there's room, and 5 numbers are enough")
  }

  shown = evidence(question, tries) else return
  expect shown.story is some(told) and told.steps.size <= steps
}

test "an unfinished answer names a length that has no flaw, and that would fit" (seed: u64) {
  var rng = random.new(seed)
  design = plain.small_design(edit rng, 6, 3, 3)
  steps = if rng.below(2) == 0 { none } else { 1 + rng.below(14) }
  room = Room { ..ample, states: 1 + rng.below(400), steps }
  question = in_numbers(design, room)
  tries = last_tries(question)
  narrowest = tries.first_where(made => kind_of(made.verdict) == "unfinished") else return

  tried = Design { ..design, numbers: narrowest.width }
  found = plain.folded_search(tried, room.states, steps)
  expect found.ending is :out_of_room and found.dead_end is none
  length = found.depth.with_noun("step", "steps")
  expect report.of_answer(question, answer(tries)).lines()[1]
    == "No story of up to {length} has a flaw with {tried.numbers} numbers, but a longer one may."
  expect verdict_of(tried, Room { ..room, steps: found.depth }) == :passed(found.depth)
}

test "in any memory, the length that an unfinished try ruled out has no flaw" (seed: u64) {
  var rng = random.new(seed)
  design = plain.small_design(edit rng, 7, 2, 2)
  room = any_memory(edit rng)
  :unfinished(_, steps) = verdict_of(design, room) else return
  found = plain.folded_search(design, room.states, steps)
  expect found.ending is :at_max_steps and found.dead_end is none
}
