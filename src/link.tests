import ./story

const data_arrives = Step.data(0, :arrives)
const ack_arrives = Step.ack(0, :arrives)

fn played(design: Design, steps: [Step]) -> Link {
  var link = Link.new(design)
  for step in steps { link = link.after(step).0 }
  link
}

test "the alternating bit protocol delivers blocks in order, as its numbers wrap" {
  round: List<Step> = [:send, data_arrives, ack_arrives]
  link = played(Design { numbers: 2 }, round + round + round)
  expect link.receiver.delivered == [0, 1, 2] and link.sender == Sender { oldest: 3, number: 1 }
  expect link.flaw() is none
}

test "a window as large as the numbers mistakes a resend for a new block" {
  design = Design { numbers: 2, send_window: 2 }
  link = played(design, [:send, :send, data_arrives, data_arrives, ack_arrives, ack_arrives])
  expect link.flaw() is none

  early = played(design, [:send, :send, data_arrives, :resend(0), data_arrives, ack_arrives])
  expect early.after(data_arrives).0.flaw() == :wrong_delivery(got: 0, wanted: 2)
}

test "the sender keeps to its window" {
  design = Design { numbers: 2 }
  expect played(design, [:send, :send]) fails Refusal.window_full
  expect played(design, [:resend(0)]) fails Refusal.not_waiting
  expect played(design, [:send, :resend(1)]) fails Refusal.not_waiting
}

test "a full wire makes an end wait" {
  design = Design { numbers: 2, wire: wire.Rules { capacity: 1 } }
  expect played(design, [:send, :resend(0)]) fails wire.Refusal.full
  expect played(design, [:send, data_arrives, :resend(0), data_arrives]) fails wire.Refusal.full
}

test "a lost packet isn't a dead end, since it can be resent" {
  design = Design {
    numbers: 2,
    acks: each(:cumulative, :selective),
    wire: wire.Rules { loss: true },
  }

  expect played(design, [:send, :data(0, :lost)]).flaw() is none
  expect played(design, [:send, data_arrives, :ack(0, :lost)]).flaw() is none
}

test "a block that's acknowledged but never stored leads to a dead end" {
  design = Design { numbers: 5, send_window: 3, acks: :selective, wire: wire.Rules { loss: true } }
  lost: List<Step> = [:send, :data(0, :lost)]
  acked: List<Step> = [:send, data_arrives, ack_arrives]
  resent: List<Step> = [:resend(0), data_arrives, ack_arrives]

  // The receiver takes block 2, which is past its window, for a resend.
  link = played(design, lost + lost + acked + resent + resent)
  expect link.sender.oldest == 3 and link.receiver.delivered == [0, 1]
  expect link.flaw() == :dead_end(:lost_block(2))

  // It then ignores block 3 for good, and the window fills up behind that.
  expect played(design, lost + lost + acked + resent + resent + lost + acked + lost).flaw()
    == :dead_end(:lost_block(2))
  expect played(design, lost + lost + acked + resent + resent + lost + acked + acked).flaw()
    == :dead_end(:standstill)
}

test "only the ends that were chosen restart" {
  restarts = each(design.Restarts.all)
  end = each(End.all)
  chosen = Design { numbers: 2, restarts }
  if restarts is :both or restarts.name == end.name {
    expect Link.new(chosen).after(:restart(end)).1 == :restarted(end)
  } else {
    expect played(chosen, [:restart(end)]) fails Refusal.no_restart
  }
}

test "a sender that resumes sends its window again, with the same numbers" {
  design = Design { numbers: 4, send_window: 2, restarts: :sender }
  link = played(design, [:send, data_arrives, ack_arrives, :send, :restart(:sender), :send])
  expect link.data.packets == [Packet { number: 1, block: 1 }, Packet { number: 1, block: 1 }]
}

test "a receiver that forgets a block that it acknowledged reaches a dead end" {
  design = Design {
    numbers: 8,
    send_window: 2,
    receive_window: 2,
    acks: :selective,
    restarts: :receiver,
    wire: wire.Rules { loss: true },
  }

  acked: List<Step> = [:send, data_arrives, ack_arrives]
  lost: List<Step> = [:send, :data(0, :lost)]
  forgotten: List<Step> = [:restart(:receiver), :resend(0), data_arrives, ack_arrives]

  // Block 1 is never sent again, and the window fills with blocks that the receiver has no room
  // for.
  expect played(design, lost + acked + forgotten + acked + lost + lost).flaw()
    == :dead_end(:standstill)
}

test "a receiver that numbers from zero takes an old packet for a new one" {
  design = Design { numbers: 8, restarts: :receiver, recovery: :zero }
  link = played(design, [:send, data_arrives, :resend(0), :restart(:receiver), data_arrives])
  expect link.flaw() == :wrong_delivery(got: 0, wanted: 1)
}

test "a handshake passes old packets only if the wire may reorder" {
  design = Design { numbers: 8, restarts: :both, recovery: :handshake }
  start: List<Step> = [:send, data_arrives, :resend(0), :restart(each(End.all))]
  expect played(design, start) fails wire.Refusal.no_overtaking

  reordering = Design { ..design, wire: wire.Rules { reordering: :up_to(1) } }
  link = played(reordering, start)
  expect link.sender == Sender { oldest: 1, number: 0 } and link.receiver.number == 0
  expect link.after(:restart(:sender)) fails wire.Refusal.no_overtaking
  expect link.after(data_arrives).0.flaw() == :wrong_delivery(got: 0, wanted: 1)
}

fn lost_after(design: Design, words: Str) -> Block? {
  played(design, story.parse(words)).first_lost_block()
}

const forgetful = Design {
  numbers: 8,
  send_window: 3,
  receive_window: 3,
  acks: :selective,
  restarts: :both,
  wire: wire.Rules { loss: true },
}

test "a block is lost once it's ticked off, forgotten and off the wire, in any order" {
  held = "send lose-data send data"
  expect lost_after(forgetful, "{held} ack") is none
  expect lost_after(forgetful, "{held} restart-receiver") is none
  expect lost_after(forgetful, "{held} ack restart-receiver") == 1
  expect lost_after(forgetful, "{held} restart-receiver ack") == 1
  expect lost_after(forgetful, "{held} resend:2 ack restart-receiver") is none
  expect lost_after(forgetful, "{held} resend:2 ack restart-receiver lose-data") == 1
}

test "a block stays lost as the window moves past it, but not if the sender forgets its tick" {
  lost = "send lose-data send data ack restart-receiver"
  expect lost_after(forgetful, "{lost} resend data ack") == 1
  expect lost_after(forgetful, "{lost} resend data ack restart-sender") == 1
  expect lost_after(forgetful, "{lost} restart-sender") is none
}

test "the earliest lost block is named, even if an earlier one is only missing" {
  held = "send lose-data send data send data"
  expect lost_after(forgetful, "{held} ack ack restart-receiver") == 1
  expect lost_after(forgetful, "{held} resend:2 ack ack restart-receiver") == 2
}

test "a copy under another number counts, and one that's held in the wrong place doesn't" {
  design = Design { ..forgetful, recovery: :zero }

  // Block 1 goes out as #0, and is ticked off by the ack for a resend of block 0.
  renumbered = "send data resend ack data restart-sender send ack"
  expect played(design, story.parse(renumbered)).sender.oldest == 2
  expect lost_after(design, renumbered) is none
  expect lost_after(design, "{renumbered} data") == 1

  // Block 1 goes out as #1, which a receiver that numbers from 0 again takes for block 2.
  misheld = "send data ack restart-receiver send data ack"
  expect played(design, story.parse(misheld)).receiver.held == [none, 1, none]
  expect lost_after(design, misheld) == 1
}
