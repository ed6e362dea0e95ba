// These tests run the real main on a simulated machine.
import server/scenarios { CommandResult, run_command }

fn with_tool(scene: fn()) { scenarios.run(main, autostart: false, scene) }

fn usage_error(arguments: Str) -> Text {
  result = run_command(arguments)
  expect result.exit_code == 2 and result.stdout == ""
  copy result.stderr.lines()[0]
}

test "a replay draws its story, and says how it ends" with scenarios {
  with_tool(() => {
    story = `--replay "send send data resend data ack data"`
    broken = run_command("--bits 1 --send-window 2 {story}")
    expect broken.exit_code == 1
    expect broken.stdout.contains("WRONG DELIVERY in 7 steps\n")
    expect broken.stdout.ends_with("The receiver delivered block A where block C belongs.\n")

    mended = run_command("--numbers 3 --send-window 2 {story}")
    expect mended.exit_code == 0
    expect mended.stdout.contains("NO FLAW at the end of this story. Other stories weren't tried.")
  })
}

test "a replay refuses a step that's unknown or not allowed" with scenarios {
  with_tool(() => {
    expect usage_error("--bits 1 --replay sned") == "seqcheck: --replay: sned isn't a step"
    expect usage_error(`--bits 1 --replay "send dup-data"`)
      == "seqcheck: step 2 can't happen: the wire may not duplicate packets"
  })
}

test "options that are missing, at odds or out of range are refused" with scenarios {
  with_tool(() => {
    expect usage_error("--replay send").contains("give either --bits or --numbers")
    expect usage_error("--bits 1 --numbers 2 --replay send").contains("either --bits or --numbers")
    expect usage_error("--bits 1 --recovery zero --replay send").contains("needs --restarts")
    for option in ["--bits 0", "--bits 9", "--numbers 1", "--numbers 257"] {
      expect usage_error("{option} --replay send").contains(option.cut(' ').0)
    }

    for option in ["--send-window 0", "--receive-window 33", "--capacity 9", "--reordering 16"] {
      expect usage_error("--bits 2 {option} --replay send").contains(option.cut(' ').0)
    }
  })
}

test "the options reach the design" with scenarios {
  with_tool(() => {
    protocol = "--bits 3 --send-window 4 --receive-window 2 --acks selective"
    wire = "--capacity 5 --loss --duplication --reordering 2"
    result = run_command("{protocol} {wire} --restarts receiver --recovery zero --replay send")
    expect result.stdout.lines()[..3] == [
      "Protocol: numbers 0 to 7, send window 4, receive window 2, selective acks",
      "Wire:     holds 5 each way, with loss, duplication, up to 2 overtakes of a packet",
      "Restarts: of the receiver, with zero",
    ]

    expect run_command("--bits 1 --reordering any --replay send").stdout.contains("any reordering")
    expect run_command("--bits 1 --reordering 0 --replay send").stdout.contains("with no faults")
  })
}
