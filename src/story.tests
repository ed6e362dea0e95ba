test "any steps read back as they were written" (steps: List<Step>) {
  expect parse(notation(steps)) == steps
}

test "each kind of step has a word" {
  steps: List<Step> = [:send, :resend(1), :data(0, :lost), :ack(2, :duplicated), :restart(:sender)]
  expect notation(steps) == "send resend:2 lose-data dup-ack:3 restart-sender"
  expect parse(" data:1\n ack ") == [:data(0, :arrives), :ack(0, :arrives)]
}

test "a word that isn't a step is refused" {
  word =
    each("sned", "send:1", "data:0", "data:", "data:-1", "ack:99999999999999999999", "restart-")
  expect parse("send {word}") fails UnknownStep { word }
}

test "a replay ends in the flaw that its steps lead to" {
  steps = parse("send send data resend data ack data")
  expect replay(Design { numbers: 2, send_window: 2 }, steps).flaw()
    == :wrong_delivery(got: 0, wanted: 2)
  expect replay(Design { numbers: 3, send_window: 2 }, steps).flaw() is none
}

test "a replay stops at the first step that the design doesn't allow" {
  expect replay(Design { numbers: 2 }, parse("send lose-data send")) fails Refused {
    position: 2,
    reason: "the wire may not lose packets",
  }

  expect replay(Design { numbers: 2 }, parse("send send")) fails Refused {
    position: 2,
    reason: "the sender's window is full",
  }
}

test "a replay goes on past a wrong delivery, and names the first one" {
  design = Design { numbers: 2, restarts: :receiver, recovery: :zero }
  again = "resend restart-receiver data ack"
  played = replay(design, parse("send data {again} send data ack"))
  expect played.ending.receiver.delivered == [0, 0, 1] and played.events.size == 9
  expect played.flaw() == :wrong_delivery(got: 0, wanted: 1)
}

test "a replay reports a dead end only if its last step ends in one" {
  design = Design { numbers: 4, acks: :selective, restarts: :sender, recovery: :zero }
  stuck = "send data ack send data ack restart-sender send data"
  expect replay(design, parse(stuck)).flaw() == :dead_end(:standstill)
  expect replay(design, parse("{stuck} resend")).flaw() is none
}
