// These tests run the real main on a simulated machine. They cover a plain search, and those in
// command/ cover the rest, by subject.
import server/scenarios { CommandResult, run_command }
import ./command/samples { forgetful, forgotten_block_story, wide }

pub fn with_tool(scene: fn()) { scenarios.run(main, autostart: false, scene) }

// The first line of the message with which the arguments are refused.
pub fn usage_error(arguments: Str) -> Text {
  result = run_command(arguments)
  expect result.exit_code == 2 and result.stdout == ""
  copy result.stderr.lines()[0]
}

test "a safe design exits with 0" with scenarios {
  with_tool(() => {
    stdout = """
      Protocol: numbers 0 to 3, send window 3, receive window 1, cumulative acks
      Wire:     holds 2 each way, with loss, duplication
      Restarts: none

      SAFE: on this wire, no story of any length has a wrong delivery or a dead end.

      Explored 805 states of 1 word, 18 steps deep, with rotations folded.

      """
    expect run_command("--bits 2 --send-window 3 --loss --duplication") == CommandResult { stdout }
  })
}

test "a wrong delivery is drawn, and exits with 1" with scenarios {
  with_tool(() => {
    result = run_command("--bits 1 --reordering 1")
    expect result.exit_code == 1 and result.stdout.contains("\nWRONG DELIVERY in 7 steps\n")
    expect result.stdout.contains("─>│ delivers A IN PLACE OF C\n")
    expect not result.stdout.contains("SAFE")
  })
}

test "with any reordering, a resend waits until its number is due again" with scenarios {
  with_tool(() => {
    options = "--numbers 3 --reordering any"
    stdout = """
      Protocol: numbers 0 to 2, send window 1, receive window 1, cumulative acks
      Wire:     holds 2 each way, with any reordering
      Restarts: none

      WRONG DELIVERY in 10 steps

                 sender                             receiver
       1      sends A ├── #0 A ──┐                  │
       2              │          └────────── #0 A ─>│ delivers A
                      │                  ┌─ ack 1 ──┤
       3    resends A ├── #0 A ──┐       │          │
       4  ticks off A │<─ ack 1 ─│───────┘          │
       5      sends B ├── #1 B ──│─┐                │
       6              │          │ └──────── #1 B ─>│ delivers B
                      │          │       ┌─ ack 2 ──┤
       7  ticks off B │<─ ack 2 ─│───────┘          │
       8      sends C ├── #2 C ──│─┐                │
       9              │          │ └──────── #2 C ─>│ delivers C
                      │          │       ┌─ ack 0 ──┤
      10              │          └───────│── #0 A ─>│ delivers A IN PLACE OF D
                      │                ┌─│─ ack 1 ──┤

      The receiver delivered block A where block D belongs.
      To play it again, add: --replay 'send data resend ack send data:2 ack send data:2 data'

      Explored 41 states of 1 word, 9 steps deep, with rotations folded.

      """
    expect run_command(options) == CommandResult { exit_code: 1, stdout }
  })
}

test "a dead end is drawn, and exits with 1 even if the search is unfinished" with scenarios {
  with_tool(() => {
    whole = run_command("--bits 3 {forgetful}")
    expect whole.exit_code == 1 and whole.stdout.contains("\nDEAD END in 6 steps\n")
    expect whole.stdout.contains("The sender has ticked off block B, but")
    expect whole.stdout.contains("no story of any length has a wrong delivery.\n")

    cut = run_command("--bits 3 {forgetful} --max-states 880")
    expect cut.exit_code == 1 and cut.stdout.contains("\nDEAD END in 6 steps\n")
    expect cut.stdout.contains("UNFINISHED") and not cut.stdout.contains("any length")
    expect not whole.stdout.contains("SAFE") and not cut.stdout.contains("SAFE")
  })
}

test "a search that runs out of room exits with 3, and doesn't say safe" with scenarios {
  with_tool(() => {
    options = "--bits 2 --send-window 3 --loss --duplication"
    expect run_command("{options} --max-states 805").exit_code == 0
    result = run_command("{options} --max-states 804")
    expect result.exit_code == 3 and not result.stdout.lower_ascii().contains("safe")
    expect result.stdout.lines()[4..6] == [
      "UNFINISHED: there are more states than --max-states allows.",
      "No story of up to 17 steps has a flaw, but a longer one may.",
    ]
  })
}

test "a lost block is drawn, and the search goes on to its end" with scenarios {
  with_tool(() => {
    stdout = """
      Protocol: numbers 0 to 7, send window 2, receive window 2, selective acks
      Wire:     holds 2 each way, with loss
      Restarts: of the receiver, with resume

      {forgotten_block_story}

      On this wire, no story of any length has a wrong delivery.

      Explored 886 states of 1 word, 23 steps deep, with rotations folded.

      """
    expect run_command("--bits 3 {forgetful}") == CommandResult { exit_code: 1, stdout }
  })
}

test "a lost block is drawn long before wide windows stand still" with scenarios {
  with_tool(() => {
    stdout = """
      Protocol: numbers 0 to 31, send window 8, receive window 8, selective acks
      Wire:     holds 2 each way, with loss
      Restarts: of the receiver, with resume

      {forgotten_block_story}

      UNFINISHED: there are more states than --max-states allows.
      No story of up to 15 steps has a wrong delivery, but a longer one may.

      Explored 71,845 states of 2 words, 15 steps deep, with rotations folded.

      """
    expect run_command("{wide} --max-states 100000") == CommandResult { exit_code: 1, stdout }
  })
}

test "a design that would lose a block on a lossy wire is safe on one that isn't" with scenarios {
  with_tool(() => {
    options = "--numbers 5 --send-window 3 --acks selective"
    stdout = """
      Protocol: numbers 0 to 4, send window 3, receive window 1, selective acks
      Wire:     holds 2 each way, with no faults
      Restarts: none

      SAFE: on this wire, no story of any length has a wrong delivery or a dead end.

      Explored 227 states of 1 word, 24 steps deep, with rotations folded.

      """
    expect run_command(options) == CommandResult { stdout }
  })
}

test "a lost block isn't drawn if the wrong delivery's story begins with it" with scenarios {
  with_tool(() => {
    options = "--numbers 3 --restarts sender --recovery zero"
    stdout = """
      Protocol: numbers 0 to 2, send window 1, receive window 1, cumulative acks
      Wire:     holds 2 each way, with no faults
      Restarts: of the sender, with zero

      WRONG DELIVERY in 9 steps

                    sender                         receiver
       1         sends A ├── #0 A ──┐              │
       2                 │          └────── #0 A ─>│ delivers A
                         │              ┌─ ack 1 ──┤
       3     ticks off A │<─ ack 1 ─────┘          │
       4  restarts at #0 *                         │
       5         sends B ├── #0 B ──┐              │
       6                 │          └────── #0 B ─>│ ignores it
                         │              ┌─ ack 1 ──┤
       7     ticks off B │<─ ack 1 ─────┘          │
       8         sends C ├── #1 C ──┐              │
       9                 │          └────── #1 C ─>│ delivers C IN PLACE OF B
                         │              ┌─ ack 2 ──┤

      The receiver delivered block C where block B belongs.
      To play it again, add: --replay 'send data ack restart-sender send data ack send data'

      Explored 101 states of 1 word, 8 steps deep, with no rotations to fold.

      """
    expect run_command(options) == CommandResult { exit_code: 1, stdout }
  })
}

test "a lost block is drawn first if the wrong delivery's story is another" with scenarios {
  with_tool(() => {
    options = "--numbers 3 --duplication --reordering 1 --restarts sender --recovery zero"
    stdout = """
      Protocol: numbers 0 to 2, send window 1, receive window 1, cumulative acks
      Wire:     holds 2 each way, with duplication, up to 1 overtake of a packet
      Restarts: of the sender, with zero

      DEAD END in 7 steps

                    sender                         receiver
       1         sends A ├── #0 A ──┐              │
       2                 │          └────── #0 A ─>│ delivers A
                         │              ┌─ ack 1 ──┤
       3     ticks off A │<─ ack 1 ─────┘          │
       4  restarts at #0 *                         │
       5         sends B ├── #0 B ──┐              │
       6                 │          └────── #0 B ─>│ ignores it
                         │              ┌─ ack 1 ──┤
       7     ticks off B │<─ ack 1 ─────┘          │

      The sender has ticked off block B, but the receiver lacks it and no copy is on the wire.
      To play it again, add: --replay 'send data ack restart-sender send data ack'

      WRONG DELIVERY in 8 steps

                    sender                           receiver
       1         sends A ├── #0 A ──┐                │
       2                 │          └──────── #0 A ─>│ delivers A
                         │                ┌─ ack 1 ──┤
       3     ticks off A │<─ ack 1 ───────┤          │ (the wire keeps a duplicate)
       4  restarts at #0 *                │          │
       5         sends B ├── #0 B ──┐     │          │
       6     ticks off B │<─ ack 1 ─│─────┘          │
       7         sends C ├── #1 C ──│─┐              │
       8                 │          │ └────── #1 C ─>│ delivers C IN PLACE OF B
                         │          │     ┌─ ack 2 ──┤

      The receiver delivered block C where block B belongs.
      To play it again, add: --replay 'send data dup-ack restart-sender send ack send data:2'

      Explored 364 states of 1 word, 7 steps deep, with no rotations to fold.

      """
    expect run_command(options) == CommandResult { exit_code: 1, stdout }
  })
}

test "handshakes are safe on a wire that keeps order" with scenarios {
  with_tool(() => {
    options = "--bits 2 --send-window 2 --loss --restarts both --recovery handshake"
    stdout = """
      Protocol: numbers 0 to 3, send window 2, receive window 1, cumulative acks
      Wire:     holds 2 each way, with loss
      Restarts: of both ends, with handshake

      SAFE: on this wire, no story of any length has a wrong delivery or a dead end.

      Explored 844 states of 1 word, 25 steps deep, with no rotations to fold.

      """
    expect run_command(options) == CommandResult { stdout }
  })
}

test "a handshake that overtakes a resend breaks even the widest numbers" with scenarios {
  with_tool(() => {
    options = "--bits 8 --reordering 1 --restarts sender --recovery handshake"
    stdout = """
      Protocol: numbers 0 to 255, send window 1, receive window 1, cumulative acks
      Wire:     holds 2 each way, with up to 1 overtake of a packet
      Restarts: of the sender, with handshake

      WRONG DELIVERY in 5 steps

                    sender                           receiver
       1         sends A ├── #0 A ──┐                │
       2                 │          └──────── #0 A ─>│ delivers A
                         │                ┌─ ack 1 ──┤
       3       resends A ├── #0 A ──┐     │          │
       4  restarts at #0 ╞══════════│═════│══════════╡ agrees to #0
       5                 │          └─────│── #0 A ─>│ delivers A IN PLACE OF B
                         │              ┌─│─ ack 1 ──┤

      The receiver delivered block A where block B belongs.
      To play it again, add: --replay 'send data resend restart-sender data'

      Explored 22 states of 1 word, 4 steps deep, with no rotations to fold.

      """
    expect run_command(options) == CommandResult { exit_code: 1, stdout }
  })
}
