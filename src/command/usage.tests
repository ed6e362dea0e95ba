// Tests of how the command reads its options, and which it refuses.
import server/scenarios { run_command }
import /src/design
import /src/main { usage_error, with_tool }

test "the options reach the design" with scenarios {
  with_tool(() => {
    protocol = "--bits 3 --send-window 4 --receive-window 2 --acks selective"
    wire = "--capacity 5 --loss --duplication --reordering 2"
    result = run_command("{protocol} {wire} --restarts receiver --recovery zero --replay send")
    expect result.stdout.lines()[..3] == [
      "Protocol: numbers 0 to 7, send window 4, receive window 2, selective acks",
      "Wire:     holds 5 each way, with loss, duplication, up to 2 overtakes of a packet",
      "Restarts: of the receiver, with zero",
    ]

    expect run_command("--bits 1 --reordering any --replay send").stdout.contains("any reordering")
    expect run_command("--bits 1 --reordering 0 --replay send").stdout.contains("with no faults")
  })
}

test "options that are missing, at odds or out of range are refused" with scenarios {
  with_tool(() => {
    expect usage_error("").contains("give either --bits or --numbers")
    expect usage_error("--bits 1 --numbers 2").contains("either --bits or --numbers")
    expect usage_error("--bits 1 --recovery zero").contains("needs --restarts")
    expect usage_error("--bits 2 --recovery zero").contains("needs --restarts")
    expect usage_error("--bits 1 --restarts neither --recovery zero").contains("needs --restarts")
    expect usage_error("--bits 1 --restarts sender --restarts neither --recovery zero")
      .contains("--restarts both")
    for option in ["--bits 0", "--bits 9", "--numbers 1", "--numbers 257"] {
      expect usage_error(option).contains(option.cut(' ').0)
    }

    for option in [
      "--send-window 0",
      "--receive-window 33",
      "--capacity 9",
      "--reordering 16",
      "--max-states 0",
      "--max-steps 0",
      "--max-steps -1",
      "--max-steps 1000001",
      "--max-steps many",
    ] {
      expect usage_error("--bits 2 {option}").contains(option.cut(' ').0)
    }
  })
}

test "--fewest can't go with a replay" with scenarios {
  with_tool(() => {
    message = usage_error("--fewest --bits 2 --replay 'send data'")
    expect message.contains("--fewest") and message.contains("--replay")
  })
}

// Both ends restarting has a dead end in 6 steps, and the sender alone is safe.
test "a second --restarts is refused, and the message suggests both" with scenarios {
  with_tool(() => {
    protocol = "--bits 3 --send-window 2 --receive-window 2 --acks selective"
    message = usage_error("{protocol} --loss --restarts receiver --restarts sender")
    expect message.starts_with("seqcheck: --restarts") and message.contains("--restarts both")
  })
}

// Whether the heading of a run says that this end may restart.
fn lets_restart(stdout: Str, end: Str) -> Bool {
  heading = stdout.lines()[2]
  heading.starts_with("Restarts: of the {end},") or heading.starts_with("Restarts: of both ends,")
}

test "every end that's named may restart, or else the options are refused" (
  named: List<design.Restarts>,
  is_joined: Bool,
) with scenarios {
  job = each("", "--fewest", "--replay send")
  restarts = named.map(ends => "--restarts{if is_joined { "=" } else { " " }}{ends.name}")
  with_tool(() => {
    result = run_command("{restarts.join(" --loss ")} --bits 1 {job}")
    if result.exit_code != 2 {
      for end in design.End.all {
        is_named = named.any(ends => ends is :both or ends.name == end.name)
        expect lets_restart(result.stdout, end.name) == is_named
      }
    }

    expect (result.exit_code == 2) == (named.size > 1)
    expect result.stderr.contains("--restarts both") == (named.size > 1)
  })
}

test "any other option that's repeated keeps its last value" with scenarios {
  (others, earlier, last) = each(
    ("", "--bits 3", "--bits 1"),
    ("", "--numbers 5", "--numbers 3"),
    ("--bits 1", "--send-window 3", "--send-window 2"),
    ("--bits 1", "--receive-window 3", "--receive-window 2"),
    ("--bits 1", "--acks cumulative", "--acks selective"),
    ("--bits 1 --restarts both", "--recovery zero", "--recovery handshake"),
    ("--bits 1", "--capacity 3", "--capacity 1"),
    ("--bits 1", "--loss --duplication --fewest", "--loss --duplication --fewest"),
    ("--bits 1", "--reordering any", "--reordering 1"),
    ("--bits 1", "--max-states 1", "--max-states 3"),
    ("--bits 1", "--max-steps 1", "--max-steps 3"),
    ("--bits 1", "--replay send", "--replay 'send data'"),
  )
  with_tool(() => {
    result = run_command("{others} {earlier} {last}")
    expect result.exit_code != 2 and result == run_command("{others} {last}")
  })
}

test "the help doesn't offer to repeat --restarts" with scenarios {
  with_tool(() => {
    help = run_command("--help").stdout
    expect help.contains("(one of neither, sender, receiver, both) (neither by default)\n")
    expect help.contains("Give --restarts only once.") and not help.contains("can be repeated")
  })
}
