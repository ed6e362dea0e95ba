const cumulative = Design { numbers: 8, send_window: 3, receive_window: 2 }
const selective = Design { ..cumulative, acks: :selective }

// It has sent blocks 14, 15 and 16, as numbers 6, 7 and 0.
fn busy_sender() -> Sender {
  Sender { oldest: 14, number: 6, is_acked: [false, false, false] }
}

test "a cumulative ack covers the blocks before its number, across the wrap" {
  var sender = busy_sender()
  expect sender.packet_at(cumulative, 2) == Packet { number: 0, block: 16 }
  expect sender.accept(cumulative, 0) == [14, 15]
  expect sender == Sender { oldest: 16, number: 0, is_acked: [false] }
}

test "an ack for nothing that's outstanding is ignored" {
  var sender = busy_sender()
  expect sender.accept(cumulative, each(2, 5, 6)).is_empty()
  expect sender.accept(selective, each(1, 5)).is_empty()
  expect sender == busy_sender()
}

test "a selective ack covers one block, and the window waits for the oldest" {
  var sender = busy_sender()
  expect sender.accept(selective, 7) == [15]
  expect sender.accept(selective, 7).is_empty()
  expect not sender.has_room(selective) and not sender.is_waiting_for(1)
  expect sender.accept(selective, 6) == [14]
  expect sender == Sender { oldest: 16, number: 0, is_acked: [false] }
}

test "the receiver holds an early block, and delivers it once the gap is filled" {
  var receiver = Receiver.new(cumulative)
  expect receiver.accept(cumulative, Packet { number: 1, block: 1 }) == (:held, 0)
  expect receiver.accept(cumulative, Packet { number: 1, block: 9 }) == (:ignored, 0)
  expect receiver.accept(cumulative, Packet { number: 2, block: 2 }) == (:ignored, 0)
  expect receiver.accept(cumulative, Packet { number: 0, block: 0 }) == (:delivered(0, [0, 1]), 2)
}

test "selective acks answer the window, and as far behind it as the sender may be" {
  number = each(0..8)
  var receiver = Receiver.new(selective)
  (_, ack) = receiver.accept(selective, Packet { number, block: 0 })
  expect ack == if number is 2..=4 { none } else { some(number) }
}
