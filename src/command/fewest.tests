// Tests of the command with --fewest.
import server/scenarios { CommandResult, run_command }
import /src/main { with_tool }
import ./samples { forgetful, forgotten_block_story, held_duplicate_story, overtaken_resend_story }

test "the fewest numbers grow with the wire, and the widest flawed width is drawn" with scenarios {
  with_tool(() => {
    options = "--numbers 16 --send-window 8 --capacity 4"
    stdout = """
      Protocol: numbers 0 to 15, send window 8, receive window 1, cumulative acks
      Wire:     holds 4 each way, with no faults
      Restarts: none

      Wire holds 1: safe with 2 numbers
      Wire holds 2: flawed with 2 to 3 numbers, safe with 4 numbers
      Wire holds 3: flawed with 2 to 5 numbers, safe with 6 numbers
      Wire holds 4: flawed with 2 to 7 numbers, safe with 8 numbers

      Without --fewest, and with --numbers 7 --capacity 4:
      WRONG DELIVERY in 20 steps

                 sender                                     receiver
       1      sends A ├── #0 A ──┐                          │
       2              │          └────────────────── #0 A ─>│ delivers A
                      │                          ┌─ ack 1 ──┤
       3      sends B ├── #1 B ──┐               │          │
       4              │          └───────────────│── #1 B ─>│ delivers B
                      │                        ┌─│─ ack 2 ──┤
       5      sends C ├── #2 C ──┐             │ │          │
       6              │          └─────────────│─│── #2 C ─>│ delivers C
                      │                      ┌─│─│─ ack 3 ──┤
       7      sends D ├── #3 D ──┐           │ │ │          │
       8              │          └───────────│─│─│── #3 D ─>│ delivers D
                      │                    ┌─│─│─│─ ack 4 ──┤
       9      sends E ├── #4 E ──┐         │ │ │ │          │
      10      sends F ├── #5 F ──│─┐       │ │ │ │          │
      11      sends G ├── #6 G ──│─│─┐     │ │ │ │          │
      12    resends A ├── #0 A ──│─│─│─┐   │ │ │ │          │
      13  ticks off A │<─ ack 1 ─│─│─│─│───│─│─│─┘          │
      14              │          └─│─│─│───│─│─│──── #4 E ─>│ delivers E
                      │            │ │ │   │ │ │ ┌─ ack 5 ──┤
      15  ticks off B │<─ ack 2 ───│─│─│───│─│─┘ │          │
      16              │            └─│─│───│─│───│── #5 F ─>│ delivers F
                      │              │ │   │ │ ┌─│─ ack 6 ──┤
      17  ticks off C │<─ ack 3 ─────│─│───│─┘ │ │          │
      18              │              └─│───│───│─│── #6 G ─>│ delivers G
                      │                │   │ ┌─│─│─ ack 0 ──┤
      19  ticks off D │<─ ack 4 ───────│───┘ │ │ │          │
      20              │                └─────│─│─│── #0 A ─>│ delivers A IN PLACE OF H
                      │                    ┌─│─│─│─ ack 1 ──┤

      The receiver delivered block A where block H belongs.
      To play it again, add: --replay 'send data send data send data send data send send send resend ack data ack data ack data ack data'

      FEWEST: it takes 8 numbers, on a wire that holds 4.

      """
    expect run_command("--fewest {options}") == CommandResult { stdout }
  })
}

test "the fewest is found in bits, if the width was given in bits" with scenarios {
  with_tool(() => {
    options = "--bits 8 --reordering 1"
    stdout = """
      Protocol: numbers 0 to 255, send window 1, receive window 1, cumulative acks
      Wire:     holds 2 each way, with up to 1 overtake of a packet
      Restarts: none

      Wire holds 1: safe with 1 bit
      Wire holds 2: flawed with 1 bit, safe with 2 bits

      Without --fewest, and with --bits 1 --capacity 2:
      {overtaken_resend_story}

      FEWEST: it takes 2 bits, on a wire that holds 2.

      """
    expect run_command("--fewest {options}") == CommandResult { stdout }
  })
}

test "if the narrowest width is safe, there's no story" with scenarios {
  with_tool(() => {
    options = "--bits 3 --loss --duplication"
    stdout = """
      Protocol: numbers 0 to 7, send window 1, receive window 1, cumulative acks
      Wire:     holds 2 each way, with loss, duplication
      Restarts: none

      Wire holds 1: safe with 1 bit
      Wire holds 2: safe with 1 bit

      FEWEST: it takes 1 bit, on a wire that holds 2.

      """
    expect run_command("--fewest {options}") == CommandResult { stdout }
  })
}

test "if no width is safe, the widest is drawn on the smallest wire, and it exits with 1"
    with scenarios {
  with_tool(() => {
    protocol = "--numbers 256 --send-window 8 --receive-window 8 --acks selective"
    options = "{protocol} --loss --restarts receiver"
    stdout = """
      Protocol: numbers 0 to 255, send window 8, receive window 8, selective acks
      Wire:     holds 2 each way, with loss
      Restarts: of the receiver, with resume

      Wire holds 1: flawed with 2 to 256 numbers
      Wire holds 2: flawed with 2 to 256 numbers

      Without --fewest, and with --numbers 256 --capacity 1:
      {forgotten_block_story}

      NONE: nothing up to 256 numbers is safe, on a wire that holds 2.

      """
    expect run_command("--fewest {options}") == CommandResult { exit_code: 1, stdout }
  })
}

test "the shortest flaw is drawn, even if it's a lost block that a search would leave out"
    with scenarios {
  with_tool(() => {
    options = "--numbers 4 --send-window 2 --acks selective --loss"
    stdout = """
      Protocol: numbers 0 to 3, send window 2, receive window 1, selective acks
      Wire:     holds 2 each way, with loss
      Restarts: none

      Wire holds 1: flawed with 2 to 3 numbers, safe with 4 numbers
      Wire holds 2: flawed with 2 to 3 numbers, safe with 4 numbers

      Without --fewest, and with --numbers 3 --capacity 1:
      DEAD END in 5 steps

                 sender                         receiver
       1      sends A ├── #0 A ──┐              │
       2              │          ×              │ (the wire loses #0 A)
       3      sends B ├── #1 B ──┐              │
       4              │          └────── #1 B ─>│ ignores it
                      │              ┌─ ack 1 ──┤
       5  ticks off B │<─ ack 1 ─────┘          │

      The sender has ticked off block B, but the receiver lacks it and no copy is on the wire.
      To play it again, add: --replay 'send lose-data send data ack'

      FEWEST: it takes 4 numbers, on a wire that holds 2.

      """
    expect run_command("--fewest {options}") == CommandResult { stdout }
  })
}

test "the story of --fewest replays with the options that are printed above it" with scenarios {
  with_tool(() => {
    for (most, others) in [
      ("--numbers 8 --capacity 3", "--send-window 4"),
      ("--bits 4 --capacity 3", forgetful),
      ("--numbers 3", "--restarts sender --recovery zero"),
    ] {
      stdout = run_command("--fewest {most} {others}").stdout
      (_, some(rest)) = stdout.cut_text("Without --fewest, and with ") else panic("no story")
      (options, some(story)) = rest.cut_text(":\n") else panic("no options")
      (told, some(hint)) = story.cut_text("To play it again, add: ") else panic("no hint")
      replayed = run_command("{options} {others} {hint.lines()[0]}")
      expect replayed.exit_code == 1 and replayed.stdout.ends_with("\n\n{told}")
    }
  })
}

test "unfinished widths below a safe one leave a range, and exit with 3" with scenarios {
  with_tool(() => {
    protocol = "--numbers 16 --receive-window 4 --acks selective"
    options = "{protocol} --loss --duplication --reordering 3 --max-states 2000"
    stdout = """
      Protocol: numbers 0 to 15, send window 1, receive window 4, selective acks
      Wire:     holds 2 each way, with loss, duplication, up to 3 overtakes of a packet
      Restarts: none

      Wire holds 1: flawed with 2 to 4 numbers, safe with 5 numbers
      Wire holds 2: flawed with 2 to 4 numbers, unfinished with 5 to 7 numbers, safe with 8 numbers

      Without --fewest, and with --numbers 4 --capacity 1:
      {held_duplicate_story}

      UNFINISHED: there are more states than --max-states allows.
      No story of up to 11 steps has a flaw with 5 numbers, but a longer one may.
      It takes 5 to 8 numbers, on a wire that holds 2.

      """
    expect run_command("--fewest {options}") == CommandResult { exit_code: 3, stdout }
  })
}

test "unfinished widths with no safe one leave only the least that it takes" with scenarios {
  with_tool(() => {
    protocol = "--bits 4 --send-window 4 --receive-window 4 --acks selective --capacity 3"
    options = "{protocol} --loss --reordering 2 --max-states 50000"
    stdout = """
      Protocol: numbers 0 to 15, send window 4, receive window 4, selective acks
      Wire:     holds 3 each way, with loss, up to 2 overtakes of a packet
      Restarts: none

      Wire holds 1: flawed with 1 to 2 bits, safe with 3 bits
      Wire holds 2: flawed with 1 to 2 bits, unfinished with 3 to 4 bits
      Wire holds 3: flawed with 1 to 2 bits, unfinished with 3 to 4 bits

      Without --fewest, and with --bits 2 --capacity 1:
      WRONG DELIVERY in 14 steps

                 sender                         receiver
       1      sends A ├── #0 A ──┐              │
       2              │          └────── #0 A ─>│ delivers A
                      │              ┌─ ack 0 ──┤
       3    resends A ├── #0 A ──┐   │          │
       4  ticks off A │<─ ack 0 ─│───┘          │
       5              │          └────── #0 A ─>│ holds A
                      │              ┌─ ack 0 ──┤
       6   ignores it │<─ ack 0 ─────┘          │
       7      sends B ├── #1 B ──┐              │
       8              │          └────── #1 B ─>│ delivers B
                      │              ┌─ ack 1 ──┤
       9  ticks off B │<─ ack 1 ─────┘          │
      10      sends C ├── #2 C ──┐              │
      11              │          └────── #2 C ─>│ delivers C
                      │              ┌─ ack 2 ──┤
      12  ticks off C │<─ ack 2 ─────┘          │
      13      sends D ├── #3 D ──┐              │
      14              │          └────── #3 D ─>│ delivers D, A IN PLACE OF E
                      │              ┌─ ack 3 ──┤

      The receiver delivered block A where block E belongs.
      To play it again, add: --replay 'send data resend ack data ack send data ack send data ack send data'

      UNFINISHED: there are more states than --max-states allows.
      No story of up to 10 steps has a flaw with 3 bits, but a longer one may.
      It takes at least 3 bits, on a wire that holds 3.

      """
    expect run_command("--fewest {options}") == CommandResult { exit_code: 3, stdout }
  })
}

test "an unfinished --fewest says what it ruled out, even if that's 1 step or none" with scenarios {
  (states, length) = each((1, "0 steps"), (2, "1 step"))
  with_tool(() => {
    result = run_command("--fewest --bits 1 --max-states {states} {each("", "--max-steps 9")}")
    expect result.exit_code == 3
      and result.stdout.lines()[7..] == [
        "UNFINISHED: there are more states than --max-states allows.",
        "No story of up to {length} has a flaw with 1 bit, but a longer one may.",
        "It takes at least 1 bit, on a wire that holds 2.",
      ]
  })
}

test "the fewest is found as ever, if its tries end before --max-steps" with scenarios {
  with_tool(() => {
    options = "--fewest --numbers 8 --send-window 2 --loss"
    stdout = """
      Protocol: numbers 0 to 7, send window 2, receive window 1, cumulative acks
      Wire:     holds 2 each way, with loss
      Restarts: none

      Wire holds 1: flawed with 2 numbers, safe with 3 numbers
      Wire holds 2: flawed with 2 numbers, safe with 3 numbers

      Without --fewest, and with --numbers 2 --capacity 1:
      WRONG DELIVERY in 8 steps

                sender                         receiver
       1     sends A ├── #0 A ──┐              │
       2             │          └────── #0 A ─>│ delivers A
                     │              ┌─ ack 1 ──┤
       3             │              ×          │ (the wire loses ack 1)
       4     sends B ├── #1 B ──┐              │
       5             │          └────── #1 B ─>│ delivers B
                     │              ┌─ ack 0 ──┤
       6  ignores it │<─ ack 0 ─────┘          │
       7   resends A ├── #0 A ──┐              │
       8             │          └────── #0 A ─>│ delivers A IN PLACE OF C
                     │              ┌─ ack 1 ──┤

      The receiver delivered block A where block C belongs.
      To play it again, add: --replay 'send data lose-ack send data ack resend data'

      FEWEST: it takes 3 numbers, on a wire that holds 2.

      """
    expect run_command("{options} --max-steps 40") == CommandResult { stdout }
  })
}

// With 2 numbers, a wire that holds 2 has a wrong delivery in 7 steps.
test "--fewest doesn't call a width safe, or the fewest, because it passed" with scenarios {
  with_tool(() => {
    options = "--fewest --numbers 8 --reordering 1"
    stdout = """
      Protocol: numbers 0 to 7, send window 1, receive window 1, cumulative acks
      Wire:     holds 2 each way, with up to 1 overtake of a packet
      Restarts: none

      Wire holds 1: no flaw in up to 6 steps with 2 numbers
      Wire holds 2: no flaw in up to 6 steps with 2 numbers

      NO FLAW in any story of up to 6 steps with 2 numbers. Longer ones weren't tried.
      It takes at least 2 numbers, on a wire that holds 2.

      """
    expect run_command("{options} --max-steps 6") == CommandResult { stdout }

    longer = run_command("{options} --max-steps 7")
    expect longer.exit_code == 0 and longer.stdout.contains("\nWRONG DELIVERY in 7 steps\n")
    expect longer.stdout.ends_with("\nIt takes at least 3 numbers, on a wire that holds 2.\n")
  })
}

test "a flawed width below one that passed is drawn" with scenarios {
  with_tool(() => {
    options = "--fewest --numbers 256 --reordering 1 --max-steps 7"
    stdout = """
      Protocol: numbers 0 to 255, send window 1, receive window 1, cumulative acks
      Wire:     holds 2 each way, with up to 1 overtake of a packet
      Restarts: none

      Wire holds 1: safe with 2 numbers
      Wire holds 2: flawed with 2 numbers, no flaw in up to 7 steps with 3 numbers

      Without --fewest, and with --numbers 2 --capacity 2:
      {overtaken_resend_story}

      NO FLAW in any story of up to 7 steps with 3 numbers. Longer ones weren't tried.
      It takes at least 3 numbers, on a wire that holds 2.

      """
    expect run_command(options) == CommandResult { stdout }
  })
}

test "with --max-steps, a wire's tries end at the first unfinished width" with scenarios {
  with_tool(() => {
    protocol = "--numbers 16 --receive-window 4 --acks selective"
    options = "{protocol} --loss --duplication --reordering 3 --max-states 2000"
    stdout = """
      Protocol: numbers 0 to 15, send window 1, receive window 4, selective acks
      Wire:     holds 2 each way, with loss, duplication, up to 3 overtakes of a packet
      Restarts: none

      Wire holds 1: flawed with 2 to 4 numbers, safe with 5 numbers
      Wire holds 2: flawed with 2 to 4 numbers, unfinished with 5 numbers

      Without --fewest, and with --numbers 4 --capacity 1:
      {held_duplicate_story}

      UNFINISHED: there are more states than --max-states allows.
      No story of up to 11 steps has a flaw with 5 numbers, but a longer one may.
      It takes at least 5 numbers, on a wire that holds 2.

      """
    expect run_command("--fewest {options} --max-steps 100")
      == CommandResult { exit_code: 3, stdout }
  })
}
