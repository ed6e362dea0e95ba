import ./bounds { Room }
import ./fewest { Unsettled, tries_with }
import ./findings { Sightings }

test "each limit is named, and none of them reads as safe" {
  (limit, reason) = each(
    (Limit.states, "there are more states than --max-states allows"),
    (Limit.memory, "there are more states than fit in memory"),
    (Limit.reach, "the sender can get further from the receiver than a packed state can say"),
  )
  findings = Findings {
    ending: :unfinished(limit),
    dead_end: none,
    depth: 1,
    state_count: 1,
    words: 7,
  }

  expect of_search(Design { numbers: 2, restarts: :both, recovery: :zero }, findings) == """
    Protocol: numbers 0 to 1, send window 1, receive window 1, cumulative acks
    Wire:     holds 2 each way, with no faults
    Restarts: of both ends, with zero

    UNFINISHED: {reason}.
    No story of up to 1 step has a flaw, but a longer one may.

    Explored 1 state of 7 words, 1 step deep, with no rotations to fold.

    """
}

test "a standstill is drawn even if a block is lost too, and the wrong delivery begins with it" {
  rules = wire.Rules { loss: true }
  design = Design { numbers: 4, acks: :selective, restarts: :both, recovery: :zero, wire: rules }
  words = "send data ack restart-sender send data ack restart-receiver send lose-data"
  stuck = story.replay(design, story.parse(words))
  expect stuck.ending.first_lost_block() == 1

  wrong = story.replay(design, story.parse("{words} restart-sender send data"))
  findings = Findings {
    ending: :wrong_delivery(wrong),
    dead_end: stuck,
    depth: 12,
    state_count: 1,
    words: 1,
  }

  text = of_search(design, findings)
  expect text.contains("\nDEAD END in 10 steps\n")
    and text.contains("\nWRONG DELIVERY in 13 steps\n")
}

test "a flaw that can't be drawn takes the place of what was ruled out" {
  (seen, line) = each(
    (Sightings { dead_end: 6 }, "A dead end was seen after 6 steps"),
    (Sightings { wrong_delivery: 7 }, "A wrong delivery was seen after 7 steps"),
    (Sightings { dead_end: 6, wrong_delivery: 7 }, "A dead end was seen after 6 steps"),
  )
  ending: Ending = :unfinished(:memory)
  findings = Findings { ending, dead_end: none, seen, depth: 6, state_count: 50, words: 1 }
  expect findings.verdict() is :flawed(_)
  expect of_search(Design { numbers: 2 }, findings).lines()[4..] == [
    "UNFINISHED: there are more states than fit in memory.",
    "{line}, but there's no room to draw it.",
    "",
    "Explored 50 states of 1 word, 6 steps deep, with rotations folded.",
  ]
}

test "a dead end that was drawn is still printed, if a wrong delivery can't be" {
  design = Design { numbers: 3, restarts: :sender, recovery: :zero }
  dead_end = story.replay(design, story.parse("send data ack restart-sender send data ack"))
  ending: Ending = :unfinished(:memory)
  seen = Sightings { dead_end: 7, wrong_delivery: 9 }
  text =
    of_search(design, Findings { ending, dead_end, seen, depth: 8, state_count: 101, words: 1 })
  expect text.contains("\nDEAD END in 7 steps\n") and not text.contains("A dead end was seen")
  expect text.contains(
    "\nA wrong delivery was seen after 9 steps, but there's no room to draw it.\n"
  )
}

test "neighboring widths with the same result are joined, whatever their flaws, limits and depths" {
  verdicts: List<Verdict> = [
    :flawed(Sightings { dead_end: 5 }),
    :unfinished(:states, 7),
    :unfinished(:memory, 6),
    :flawed(Sightings { dead_end: 5 }),
    :flawed(Sightings { wrong_delivery: 9 }),
    :safe,
  ]
  expect of_wire(:bits, 2, tries_with(:bits, verdicts))
    == "Wire holds 2: flawed with 1 bit, unfinished with 2 to 3 bits, flawed with 4 to 5 bits, safe with 6 bits\n"
}

test "each answer is worded in the unit that was asked for" {
  (unit, answer, line): (Unit, Answer, Str) = each(
    (:numbers, :fewest(4), "FEWEST: it takes 4 numbers"),
    (:bits, :fewest(1), "FEWEST: it takes 1 bit"),
    (
      :bits,
      :passed(Unsettled { width: 1, steps: 1 }),
      "NO FLAW in any story of up to 1 step with 1 bit. Longer ones weren't tried.\nIt takes at least 1 bit",
    ),
    (:bits, :none_is_safe, "NONE: nothing up to 5 bits is safe"),
    (
      :bits,
      :unfinished(Unsettled { width: 1, steps: 7 }, :memory, safe_width: 2),
      "UNFINISHED: there are more states than fit in memory.\nNo story of up to 7 steps has a flaw with 1 bit, but a longer one may.\nIt takes 1 to 2 bits",
    ),
    (
      :bits,
      :unfinished(Unsettled { width: 1, steps: 1 }, :memory, safe_width: none),
      "UNFINISHED: there are more states than fit in memory.\nNo story of up to 1 step has a flaw with 1 bit, but a longer one may.\nIt takes at least 1 bit",
    ),
  )
  design = Design { numbers: 32, wire: wire.Rules { capacity: 3 } }
  question = Question { design, unit, widest: 5, room: Room { states: 1, bytes: 1 } }
  expect of_answer(question, answer) == "{line}, on a wire that holds 3.\n"
}

test "a flaw that can't be drawn takes the story's place, below the options that have it" {
  (seen, line) = each(
    (Sightings { wrong_delivery: 7 }, "A wrong delivery was seen after 7 steps"),
    (Sightings { dead_end: 6, wrong_delivery: 7 }, "A dead end was seen after 6 steps"),
  )
  expect of_evidence(:numbers, Evidence { width: 7, capacity: 4, seen, story: none }).lines() == [
    "Without --fewest, and with --numbers 7 --capacity 4:",
    "{line}, but there's no room to draw it.",
  ]
}

test "a search that stops at its limit on steps says so, and doesn't read as safe" {
  findings = Findings { ending: :at_max_steps, dead_end: none, depth: 1, state_count: 2, words: 1 }
  expect of_search(Design { numbers: 2 }, findings).lines()[4..] == [
    "NO FLAW in any story of up to 1 step. Longer ones weren't tried.",
    "The numbers can't wrap around in fewer than 4 steps, so their width has hardly been tested.",
    "",
    "Explored 2 states of 1 word, 1 step deep, with rotations folded.",
  ]

  design = Design { numbers: 3, restarts: :sender, recovery: :zero }
  dead_end = story.replay(design, story.parse("send data ack restart-sender send data ack"))
  text = of_search(design, Findings { ..findings, dead_end, depth: 8 })
  expect text.contains("\nDEAD END in 7 steps\n") and not text.contains("NO FLAW")
  expect text.contains(
    "'\n\nNo story of up to 8 steps has a wrong delivery. Longer ones weren't tried.\n\n"
  )
}

test "a width that passed isn't called safe in its wire's line" {
  tries = [
    Try { width: 2, capacity: 1, verdict: :flawed(Sightings { dead_end: 5 }) },
    Try { width: 3, capacity: 2, verdict: :passed(12) },
  ]
  expect of_wire(:numbers, 2, tries)
    == "Wire holds 2: flawed with 2 numbers, no flaw in up to 12 steps with 3 numbers\n"
}
