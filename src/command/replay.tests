// Tests of the command with --replay.
import server/scenarios { CommandResult, run_command }
import /src/main { usage_error, with_tool }
import ./samples { forgetful, wide }

test "a replay draws its story, and says how it ends" with scenarios {
  with_tool(() => {
    story = `--replay "send send data resend data ack data"`
    broken = run_command("--bits 1 --send-window 2 {story}")
    expect broken.exit_code == 1
    expect broken.stdout.contains("WRONG DELIVERY in 7 steps\n")
    expect broken.stdout.ends_with("The receiver delivered block A where block C belongs.\n")

    mended = run_command("--numbers 3 --send-window 2 {story}")
    expect mended.exit_code == 0
    expect mended.stdout.contains("NO FLAW at the end of this story. Other stories weren't tried.")
  })
}

test "the words that are printed with a story play the same story again" with scenarios {
  with_tool(() => {
    for options in ["--bits 2 --send-window 4 --loss", "--bits 3 {forgetful}"] {
      (told, some(rest)) = run_command(options).stdout.cut_text("To play it again, add: ") else {
        panic("it found no story")
      }

      expect run_command("{options} {rest.lines()[0]}")
        == CommandResult { exit_code: 1, stdout: told }
    }
  })
}

test "a replay draws every wrong delivery, and names the first" with scenarios {
  with_tool(() => {
    steps = "send data resend restart-receiver data ack send data ack"
    options = "--bits 1 --restarts receiver --recovery zero --replay '{steps}'"
    stdout = """
      Protocol: numbers 0 to 1, send window 1, receive window 1, cumulative acks
      Wire:     holds 2 each way, with no faults
      Restarts: of the receiver, with zero

      WRONG DELIVERY in 9 steps

                 sender                           receiver
       1      sends A ├── #0 A ──┐                │
       2              │          └──────── #0 A ─>│ delivers A
                      │                ┌─ ack 1 ──┤
       3    resends A ├── #0 A ──┐     │          │
       4              │          │     │          * restarts at #0
       5              │          └─────│── #0 A ─>│ delivers A IN PLACE OF B
                      │              ┌─│─ ack 1 ──┤
       6  ticks off A │<─ ack 1 ─────│─┘          │
       7      sends B ├── #1 B ──┐   │            │
       8              │          └───│──── #1 B ─>│ delivers B IN PLACE OF C
                      │              │ ┌─ ack 0 ──┤
       9   ignores it │<─ ack 1 ─────┘ │          │

      The receiver delivered block A where block B belongs.

      """
    expect run_command(options) == CommandResult { exit_code: 1, stdout }
  })
}

test "a block isn't lost while a copy is on the wire" with scenarios {
  with_tool(() => {
    steps = "send lose-data send data resend:2 ack restart-receiver"
    stdout = """
      Protocol: numbers 0 to 7, send window 2, receive window 2, selective acks
      Wire:     holds 2 each way, with loss
      Restarts: of the receiver, with resume

      NO FLAW at the end of this story. Other stories weren't tried.

                 sender                         receiver
       1      sends A ├── #0 A ──┐              │
       2              │          ×              │ (the wire loses #0 A)
       3      sends B ├── #1 B ──┐              │
       4              │          └────── #1 B ─>│ holds B
                      │              ┌─ ack 1 ──┤
       5    resends B ├── #1 B ──┐   │          │
       6  ticks off B │<─ ack 1 ─│───┘          │
       7              │          │              * restarts

      """
    expect run_command("--bits 3 {forgetful} --replay '{steps}'") == CommandResult { stdout }
  })
}

test "a replay names the earliest lost block" with scenarios {
  with_tool(() => {
    steps = "send lose-data send data ack send data resend:3 ack restart-receiver lose-data"
    stdout = """
      Protocol: numbers 0 to 31, send window 8, receive window 8, selective acks
      Wire:     holds 2 each way, with loss
      Restarts: of the receiver, with resume

      DEAD END in 11 steps

                 sender                         receiver
       1      sends A ├── #0 A ──┐              │
       2              │          ×              │ (the wire loses #0 A)
       3      sends B ├── #1 B ──┐              │
       4              │          └────── #1 B ─>│ holds B
                      │              ┌─ ack 1 ──┤
       5  ticks off B │<─ ack 1 ─────┘          │
       6      sends C ├── #2 C ──┐              │
       7              │          └────── #2 C ─>│ holds C
                      │              ┌─ ack 2 ──┤
       8    resends C ├── #2 C ──┐   │          │
       9  ticks off C │<─ ack 2 ─│───┘          │
      10              │          │              * restarts
      11              │          ×              │ (the wire loses #2 C)

      The sender has ticked off block B, but the receiver lacks it and no copy is on the wire.

      """
    expect run_command("{wide} --replay '{steps}'") == CommandResult { exit_code: 1, stdout }
  })
}

test "a standstill keeps its words, even if a block is lost too" with scenarios {
  with_tool(() => {
    steps = "send lose-data send data ack resend restart-receiver data ack send data ack send data send data"
    stdout = """
      Protocol: numbers 0 to 7, send window 2, receive window 2, selective acks
      Wire:     holds 2 each way, with loss
      Restarts: of the receiver, with resume

      DEAD END in 16 steps

                 sender                         receiver
       1      sends A ├── #0 A ──┐              │
       2              │          ×              │ (the wire loses #0 A)
       3      sends B ├── #1 B ──┐              │
       4              │          └────── #1 B ─>│ holds B
                      │              ┌─ ack 1 ──┤
       5  ticks off B │<─ ack 1 ─────┘          │
       6    resends A ├── #0 A ──┐              │
       7              │          │              * restarts
       8              │          └────── #0 A ─>│ delivers A
                      │              ┌─ ack 0 ──┤
       9  ticks off A │<─ ack 0 ─────┘          │
      10      sends C ├── #2 C ──┐              │
      11              │          └────── #2 C ─>│ holds C
                      │              ┌─ ack 2 ──┤
      12  ticks off C │<─ ack 2 ─────┘          │
      13      sends D ├── #3 D ──┐              │
      14              │          └────── #3 D ─>│ ignores it
      15      sends E ├── #4 E ──┐              │
      16              │          └────── #4 E ─>│ ignores it

      The receiver waits for block B as #1. The sender's window is full, so it can only
      resend D, E, and that changes nothing at either end.

      """
    expect run_command("--bits 3 {forgetful} --replay '{steps}'")
      == CommandResult { exit_code: 1, stdout }
  })
}

test "a replay refuses a step that's unknown or not allowed" with scenarios {
  with_tool(() => {
    expect usage_error("--bits 1 --replay sned") == "seqcheck: --replay: sned isn't a step"
    expect usage_error(`--bits 1 --replay "send dup-data"`)
      == "seqcheck: step 2 can't happen: the wire may not duplicate packets"
  })
}

test "a packet can't arrive while there's no room for its ack" with scenarios {
  with_tool(() => {
    message = usage_error("--bits 1 --capacity 1 --replay 'send data resend data'")
    expect message.starts_with("seqcheck: step 4 can't happen")
  })
}
