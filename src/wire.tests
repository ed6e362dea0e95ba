fn wire_of(rules: Rules, packets: [Int]) -> Wire<Int> {
  var wire = Wire<Int>.new(rules)
  for packet in packets { wire.put(packet) }
  wire
}

test "a perfect wire delivers each packet once, in order, and does nothing else" {
  var wire = wire_of(Rules {}, [7, 8])
  expect wire.put(9) fails :full
  expect wire.move(0, :lost) fails :no_loss
  expect wire.move(0, :duplicated) fails :no_duplication
  expect wire.move(1, :arrives) fails :no_overtaking
  expect wire.move(0, :arrives) == 7
  expect wire.move(0, :arrives) == 8
  expect wire.move(0, :arrives) fails :no_such_packet
}

test "any packet can be lost, and that overtakes nothing" {
  var wire = wire_of(Rules { loss: true }, [7, 8])
  expect wire.move(1, :lost) == 8
  expect wire.packets == [7] and wire.overtaken == [0]
}

test "a duplicate stays on the wire, even a full one" {
  var wire = wire_of(Rules { duplication: true }, [7, 8])
  expect wire.move(0, :duplicated) == 7
  expect wire.packets == [7, 8]
  expect wire.move(1, :duplicated) fails :no_overtaking
}

test "a packet is overtaken no more often than the limit, by duplicates too" {
  var wire = wire_of(Rules { capacity: 3, duplication: true, reordering: :up_to(2) }, [7, 8, 9])
  expect wire.move(2, :duplicated) == 9
  expect wire.move(1, :arrives) == 8
  expect wire.move(1, :arrives) fails :no_overtaking
  expect wire.move(0, :arrives) == 7
  expect wire.packets == [9]
}

test "with no limit, a packet can linger" {
  var wire = wire_of(Rules { reordering: :unlimited }, [-1])
  for packet in 0..100 {
    wire.put(packet)
    expect wire.move(1, :arrives) == packet
  }
}
