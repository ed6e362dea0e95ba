test "each limit is named, and none of them reads as safe" {
  (limit, reason) = each(
    (Limit.states, "there are more states than --max-states allows"),
    (Limit.memory, "there are more states than fit in memory"),
    (Limit.reach, "the sender can get further from the receiver than a packed state can say"),
  )
  findings = Findings {
    ending: :unfinished(limit),
    dead_end: none,
    depth: 1,
    state_count: 1,
    words: 7,
  }

  expect of_search(Design { numbers: 2, restarts: :both, recovery: :zero }, findings) == """
    Protocol: numbers 0 to 1, send window 1, receive window 1, cumulative acks
    Wire:     holds 2 each way, with no faults
    Restarts: of both ends, with zero

    UNFINISHED: {reason}.
    No story of up to 1 step has a flaw, but a longer one may.

    Explored 1 state of 7 words, 1 step deep, with no rotations to fold.

    """
}

test "a standstill is drawn even if a block is lost too, and the wrong delivery begins with it" {
  rules = wire.Rules { loss: true }
  design = Design { numbers: 4, acks: :selective, restarts: :both, recovery: :zero, wire: rules }
  words = "send data ack restart-sender send data ack restart-receiver send lose-data"
  stuck = story.replay(design, story.parse(words))
  expect stuck.ending.first_lost_block() == 1

  wrong = story.replay(design, story.parse("{words} restart-sender send data"))
  findings = Findings {
    ending: :wrong_delivery(wrong),
    dead_end: stuck,
    depth: 12,
    state_count: 1,
    words: 1,
  }

  text = of_search(design, findings)
  expect text.contains("\nDEAD END in 10 steps\n")
    and text.contains("\nWRONG DELIVERY in 13 steps\n")
}
