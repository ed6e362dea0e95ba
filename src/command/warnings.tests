// Tests of the warnings that may follow SAFE and NO FLAW.
import random
import server/scenarios { CommandResult, run_command }
import /src/bounds { Room }
import /src/design { Design }
import /src/findings { Findings }
import /src/link { Link }
import /src/main { with_tool }
import /src/report
import /src/search { search }
import /src/wire
import /test/plain
import /test/rooms { ample }

// What the report says between its heading and its last line.
fn told_lines(design: Design, findings: Findings) -> List<Text> {
  text = report.of_search(design, findings)
  lines = text.lines()
  lines[4..lines.size - 2].map(line => "{line}")
}

test "SAFE comes with a warning, if a small wire may hide that the numbers are too few"
    with scenarios {
  with_tool(() => {
    stdout = """
      Protocol: numbers 0 to 3, send window 8, receive window 1, cumulative acks
      Wire:     holds 2 each way, with no faults
      Restarts: none

      SAFE: on this wire, no story of any length has a wrong delivery or a dead end.
      The windows add up to more than the 4 numbers, so a wire that holds more may break this design.

      Explored 93 states of 1 word, 11 steps deep, with rotations folded.

      """
    expect run_command("--bits 2 --send-window 8") == CommandResult { stdout }
    larger = run_command("--bits 2 --send-window 8 --capacity 3")
    expect larger.exit_code == 1 and not larger.stdout.contains("The windows add up")
  })
}

test "the windows need only be one too many for that warning" with scenarios {
  with_tool(() => {
    stdout = """
      Protocol: numbers 0 to 1, send window 2, receive window 1, cumulative acks
      Wire:     holds 1 each way, with no faults
      Restarts: none

      SAFE: on this wire, no story of any length has a wrong delivery or a dead end.
      The windows add up to more than the 2 numbers, so a wire that holds more may break this design.

      Explored 8 states of 1 word, 6 steps deep, with rotations folded.

      """
    expect run_command("--bits 1 --send-window 2 --capacity 1") == CommandResult { stdout }
  })
}

test "windows that add up to exactly the count of numbers get no warning" with scenarios {
  with_tool(() => {
    stdout = """
      Protocol: numbers 0 to 8, send window 8, receive window 1, cumulative acks
      Wire:     holds 4 each way, with no faults
      Restarts: none

      SAFE: on this wire, no story of any length has a wrong delivery or a dead end.

      Explored 33,595 states of 2 words, 25 steps deep, with rotations folded.

      """
    expect run_command("--numbers 16 --send-window 8 --capacity 4 --numbers 9")
      == CommandResult { stdout }
  })
}

test "a replay and --fewest don't warn of a larger wire" with scenarios {
  with_tool(() => {
    result = run_command("--bits 2 --send-window 8 {each("--fewest", "--replay send")}")
    expect result.exit_code == 0 and not result.stdout.contains("The windows add up")
  })
}

test "just a safe design with a small wire and too few numbers is warned of a larger wire" {
  design = Design {
    numbers: each(2..=6),
    send_window: each(1..=3),
    receive_window: each(1..=3),
    wire: wire.Rules { capacity: each(1..=3) },
  }

  found = search(design, each(ample, Room { ..ample, steps: 8 }, Room { ..ample, states: 10 }))
  lines = told_lines(design, found)
  warning = "The windows add up to more than the {design.numbers} numbers, so a wire that holds more may break this design."
  is_due = found.verdict() is :safe
    and design.wire.capacity < design.send_window
    and design.send_window + design.receive_window > design.numbers
  expect lines.find(warning) == if is_due { 1 } else { none }
}

// The warning can't foresee every flaw. For go-back-N on a wire that keeps order, it has to.
test "if go-back-N is called safe with no warning, a larger wire doesn't break it" {
  rules = wire.Rules { capacity: each(1..=3), loss: each(false, true) }
  design = Design { numbers: each(2..=6), send_window: each(1..=6), wire: rules }
  found = search(design, ample)
  if found.verdict() is :safe and told_lines(design, found).size == 1 {
    larger = Design { ..design, wire: wire.Rules { ..rules, capacity: 4 } }
    expect search(larger, ample).verdict() is :safe
  }
}

// This design has a wrong delivery in 49 steps.
test "NO FLAW comes with a warning, if --max-steps is too short for the numbers to wrap"
    with scenarios {
  with_tool(() => {
    stdout = """
      Protocol: numbers 0 to 15, send window 16, receive window 1, cumulative acks
      Wire:     holds 2 each way, with loss
      Restarts: none

      NO FLAW in any story of up to 31 steps. Longer ones weren't tried.
      The numbers can't wrap around in fewer than 32 steps, so their width has hardly been tested.

      Explored 101,963 states of 1 word, 31 steps deep, with rotations folded.

      """
    expect run_command("--bits 4 --send-window 16 --loss --max-steps 31")
      == CommandResult { stdout }
  })
}

test "there's no such warning once the numbers can just wrap" with scenarios {
  with_tool(() => {
    stdout = """
      Protocol: numbers 0 to 15, send window 16, receive window 1, cumulative acks
      Wire:     holds 2 each way, with loss
      Restarts: none

      NO FLAW in any story of up to 32 steps. Longer ones weren't tried.

      Explored 117,431 states of 1 word, 32 steps deep, with rotations folded.

      """
    expect run_command("--bits 4 --send-window 16 --loss --max-steps 32")
      == CommandResult { stdout }
  })
}

test "a replay and --fewest don't warn that the numbers can't wrap" with scenarios {
  with_tool(() => {
    result = run_command("--bits 4 --max-steps 1 {each("--fewest", "--replay send")}")
    expect result.exit_code == 0 and not result.stdout.contains("can't wrap")
  })
}

// How long the shortest story is that sends more blocks than there are numbers.
fn length_to_wrap(design: Design) -> Int {
  var level: List<Link> = [Link.new(design)], length = 0
  while level.all(link => link.sender.oldest + link.sender.is_acked.size <= design.numbers) {
    links = level.flat_map(link => plain.moves_from(link).map(((_, next)) => next))
    level = Map.of(links, link => (plain.whole_key(link), link)).values()
    length += 1
  }

  length
}

// With loss and a wide window, nothing but the wire's capacity holds the sender back.
test "a pass is warned of just if no story that short can wrap the numbers" {
  rules = wire.Rules { capacity: each(1..=3), loss: true }
  design = Design { numbers: each(2..=4), send_window: 5, wire: rules }
  needed = length_to_wrap(design)
  warning = "The numbers can't wrap around in fewer than {needed} steps, so their width has hardly been tested."
  for steps in 1..=needed {
    lines = told_lines(design, search(design, Room { ..ample, steps }))
    expect lines[0].starts_with("NO FLAW")
    expect lines[1..].join("\n") == if steps < needed { warning } else { "" }
  }
}

test "only a pass is warned that the numbers can't wrap" (seed: u64) {
  var rng = random.new(seed)
  design = plain.small_design(edit rng, 8, 3, 8)
  steps = 1 + rng.below(10)
  found = search(design, Room { ..ample, states: 1 + rng.below(2000), steps })
  is_due = found.verdict() is :passed(_) and steps < 2 * (design.numbers + 1) - design.wire.capacity
  expect told_lines(design, found).find_where(line => line.starts_with("The numbers can't wrap"))
    == if is_due { 1 } else { none }
}
