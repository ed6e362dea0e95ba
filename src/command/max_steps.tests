// Tests of a search with --max-steps. Those that also have --fewest are in fewest.tests.
import server/scenarios { CommandResult, run_command }
import /src/main { with_tool }
import ./samples { forgetful, forgotten_block_story, overtaken_resend_story }

test "a design passes if its flaw is longer than --max-steps" with scenarios {
  with_tool(() => {
    options = "--bits 1 --reordering 1"
    stdout = """
      Protocol: numbers 0 to 1, send window 1, receive window 1, cumulative acks
      Wire:     holds 2 each way, with up to 1 overtake of a packet
      Restarts: none

      NO FLAW in any story of up to 4 steps. Longer ones weren't tried.

      Explored 11 states of 1 word, 4 steps deep, with rotations folded.

      """
    expect run_command("{options} --max-steps 4") == CommandResult { stdout }
  })
}

test "a large design passes, if it has no flaw within --max-steps" with scenarios {
  with_tool(() => {
    protocol = "--bits 4 --send-window 4 --receive-window 4 --acks selective"
    options = "{protocol} --capacity 3 --loss --duplication --reordering 2"
    stdout = """
      Protocol: numbers 0 to 15, send window 4, receive window 4, selective acks
      Wire:     holds 3 each way, with loss, duplication, up to 2 overtakes of a packet
      Restarts: none

      NO FLAW in any story of up to 12 steps. Longer ones weren't tried.
      The numbers can't wrap around in fewer than 31 steps, so their width has hardly been tested.

      Explored 1,241,786 states of 2 words, 12 steps deep, with rotations folded.

      """
    expect run_command("{options} --max-steps 12") == CommandResult { stdout }
  })
}

test "a wrong delivery of exactly --max-steps is drawn" with scenarios {
  with_tool(() => {
    options = "--bits 1 --reordering 1"
    stdout = """
      Protocol: numbers 0 to 1, send window 1, receive window 1, cumulative acks
      Wire:     holds 2 each way, with up to 1 overtake of a packet
      Restarts: none

      {overtaken_resend_story}

      Explored 28 states of 1 word, 6 steps deep, with rotations folded.

      """
    expect run_command("{options} --max-steps 7") == CommandResult { exit_code: 1, stdout }
  })
}

test "a dead end of exactly --max-steps is drawn, and exits with 1" with scenarios {
  with_tool(() => {
    options = "--bits 3 {forgetful}"
    stdout = """
      Protocol: numbers 0 to 7, send window 2, receive window 2, selective acks
      Wire:     holds 2 each way, with loss
      Restarts: of the receiver, with resume

      {forgotten_block_story}

      No story of up to 6 steps has a wrong delivery. Longer ones weren't tried.

      Explored 81 states of 1 word, 6 steps deep, with rotations folded.

      """
    expect run_command("{options} --max-steps 6") == CommandResult { exit_code: 1, stdout }
  })
}

test "a design that's finished before --max-steps is safe" with scenarios {
  with_tool(() => {
    options = "--bits 2 --send-window 3 --loss --duplication"
    stdout = """
      Protocol: numbers 0 to 3, send window 3, receive window 1, cumulative acks
      Wire:     holds 2 each way, with loss, duplication
      Restarts: none

      SAFE: on this wire, no story of any length has a wrong delivery or a dead end.

      Explored 805 states of 1 word, 18 steps deep, with rotations folded.

      """
    expect run_command("{options} --max-steps 19") == CommandResult { stdout }
  })
}

test "a design whose furthest state is exactly --max-steps away only passes" with scenarios {
  with_tool(() => {
    options = "--bits 2 --send-window 3 --loss --duplication --max-steps 18"
    stdout = """
      Protocol: numbers 0 to 3, send window 3, receive window 1, cumulative acks
      Wire:     holds 2 each way, with loss, duplication
      Restarts: none

      NO FLAW in any story of up to 18 steps. Longer ones weren't tried.

      Explored 805 states of 1 word, 18 steps deep, with rotations folded.

      """
    expect run_command(options) == CommandResult { stdout }
  })
}

test "a search that runs out of room before --max-steps is unfinished" with scenarios {
  with_tool(() => {
    options = "--bits 2 --send-window 3 --loss --duplication --max-states 300"
    stdout = """
      Protocol: numbers 0 to 3, send window 3, receive window 1, cumulative acks
      Wire:     holds 2 each way, with loss, duplication
      Restarts: none

      UNFINISHED: there are more states than --max-states allows.
      No story of up to 7 steps has a flaw, but a longer one may.

      Explored 266 states of 1 word, 7 steps deep, with rotations folded.

      """
    expect run_command("{options} --max-steps 15") == CommandResult { exit_code: 3, stdout }
  })
}

test "--max-steps takes 1 to 1000000, and a replay ignores it" with scenarios {
  with_tool(() => {
    expect run_command("--bits 1 --max-steps 1").stdout.lines()[4..] == [
      "NO FLAW in any story of up to 1 step. Longer ones weren't tried.",
      "The numbers can't wrap around in fewer than 4 steps, so their width has hardly been tested.",
      "",
      "Explored 2 states of 1 word, 1 step deep, with rotations folded.",
    ]

    expect run_command("--bits 1 --max-steps 1000000") == run_command("--bits 1")
    replay = "--bits 1 --reordering 1 --replay 'send data resend ack send data:2 data'"
    expect run_command("{replay} --max-steps 1") == run_command(replay)
  })
}
