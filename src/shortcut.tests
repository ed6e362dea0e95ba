import ./design { Design }
import ./wire

const selective = Design { numbers: 8, send_window: 4, receive_window: 4, acks: :selective }

fn is_sound(
  design: Design,
  lead: Int = 0,
  acked: Int = 0,
  held: Int = 0,
  misheld: Int = 0,
) -> Bool {
  layout = Layout.with_block_bits(design, 4)
  var stem = State<1>.start(layout)
  stem.set(layout.lead, layout.lead_bias + lead)
  stem.set(layout.acked, acked)
  stem.set(layout.held, held)
  stem.set(layout.misheld, misheld)
  is_sound_at(layout, stem)
}

test "the shortcut ends when the sender ticks off a block that the receiver doesn't have" {
  expect is_sound(selective, lead: -2, acked: 0b1010, held: 0b10)
  expect not is_sound(selective, lead: -2, acked: 0b1010)
  expect not is_sound(selective, lead: -2, acked: 0b1010, held: 0b10, misheld: 0b10)
  expect not is_sound(selective, lead: 1)
}

test "there's no shortcut with reordering, or with a restart that isn't a handshake" {
  expect is_sound(Design { ..selective, restarts: :both, recovery: :handshake })
  expect not is_sound(Design { ..selective, restarts: :sender, recovery: each(:resume, :zero) })
  rules = wire.Rules { reordering: each(:up_to(1), :unlimited) }
  expect not is_sound(Design { ..selective, wire: rules })
}
