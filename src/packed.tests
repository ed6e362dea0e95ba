import ./design { Design }
import ./wire { Wire }

type Place = Int where 0 <= it < wire.max_capacity
type Action = push(number: u8, block: u8) | remove(Place) | overtake(Place)

// The lanes fill their words, so the top bits are used too.
test "a packed queue agrees with the plain wire" (actions: List<Action>, limit: wire.Overtakes) {
  rules = wire.Rules { capacity: 8, loss: true, reordering: :up_to(limit) }
  layout = Layout.widest(Design { numbers: 256, wire: rules }, 5) else panic("it doesn't fit")
  queue = layout.data
  var state = State { words: [u64(0); 3] }, plain = Wire<(Int, Int)>.new(rules)
  neighbor = Field { word: 2, shift: 36, mask: (1 << 28) - 1 }  // The bits that the queue leaves.
  state.set_bits(neighbor, neighbor.mask)
  for action in actions {
    match action {
      :push(number, block) if not plain.is_full() => {
        plain.put((Int(number), Int(block)))
        state.push(queue, number, block)
      }
      :remove(place) if place < plain.packets.size => {
        _ = plain.move(place, :lost)
        state.remove(queue, place)
      }
      :overtake(place) if place < plain.packets.size => {
        expect state.can_overtake(queue, limit) == plain.can_overtake(place + 1)
        plain.overtake(place + 1) catch _ { continue }
        state.overtake(queue, place + 1)
      }
      else => {}
    }

    expect state.get(queue.count) == plain.packets.size
    for i in 0..8 {
      expect (state.lane(queue.numbers, i), state.lane(queue.blocks, i))
        == (plain.packets.get(i) else (0, 0))
      expect state.lane(queue.overtaken, i) == (plain.overtaken.get(i) else 0)
    }
  }

  expect state.bits(neighbor) == neighbor.mask
}

test "mapping lanes leaves the unused ones at 0" {
  layout = Layout.widest(Design { numbers: 8 }, 1) else panic("it doesn't fit")
  var state = State { words: [u64(0)] }
  state.push(layout.acks, 4, 0)
  state.map_lanes(layout.acks.numbers, 1, number => number + 3)
  expect state.lane(layout.acks.numbers, 0) == 7 and state.lane(layout.acks.numbers, 1) == 0
}
