// What the two ends do, on a packed stem and written for speed. It has to agree with link.stet, so
// a change to one needs the same change to the other.
import ./catalog { Packet }
import ./design { End }
import ./layout { Layout }
import ./packed { State }

// A step took the sender further from the receiver than the layout can express.
pub data OutOfReach {}

// `ack` is the number that the receiver answers with, if it answers.
pub data Response { ack: Int, is_stored: Bool, delivered: Int, is_wrong: Bool }

// Whether the stem is at a dead end if both wires are empty.
pub fn is_dead_end<n>(layout: Layout, stem: State<n>) -> Bool {
  if stem.get(layout.sent) < layout.design.send_window { return false }
  for place in 0..layout.design.send_window {
    if has_bit(stem.get(layout.acked), place) { continue }
    packet = packet_at(layout, stem, place)

    // Each end is compared after its turn, since progress at both can fold back to the same state.
    var next = stem
    response = receive(layout, edit next, packet.number, packet.block)
    if response.is_wrong or next != stem { return false }
    if layout.design.answers(packet.number) { acknowledge(layout, edit next, response.ack) }
    if next != stem { return false }
  }

  true
}

// Whether the block that the receiver wants would bring a wrong one out after it.
pub inline fn would_deliver_misheld<n>(layout: Layout, stem: State<n>) -> Bool {
  held = stem.get(layout.held) | 1
  stem.get(layout.misheld) & held & ~(held + 1) != 0
}

// No step moves either end, or names a block, more than its window further on.
pub inline fn is_near_end_of_reach<n>(layout: Layout, stem: State<n>) -> Bool {
  lead = stem.get(layout.lead)
  lead < layout.design.receive_window or u64(lead + layout.design.send_window) > layout.lead.mask
}

// A packet's number counts from the one that's expected, so it's also its place in the window.
pub inline fn receive<n>(layout: Layout, edit stem: State<n>, number: Int, block: Int) -> Response {
  is_stored = number < layout.design.receive_window and not has_bit(stem.get(layout.held), number)
  var delivered = 0, is_wrong = false
  if is_stored {
    held = stem.get(layout.held) | (1 << number)
    misheld = stem.get(layout.misheld) | (Int(block != number + 1) << number)
    delivered = (~u64(held)).trailing_zeros()
    is_wrong = misheld & ((1 << delivered) - 1) != 0
    stem.set(layout.held, held >> delivered)
    stem.set(layout.misheld, misheld >> delivered)
    if delivered > 0 and not is_wrong { advance(layout, edit stem, delivered) }
  }

  ack = match layout.design.acks {
    :cumulative => 0
    :selective => layout.design.minus(number, delivered)
  }

  Response { ack, is_stored, delivered, is_wrong }
}

pub inline fn acknowledge<n>(layout: Layout, edit stem: State<n>, ack: Int) {
  number = stem.get(layout.sender_number)
  distance = layout.design.minus(ack, number)
  sent = stem.get(layout.sent)
  var slide = 0
  match layout.design.acks {
    :cumulative => if distance <= sent { slide = distance }
    :selective => if distance < sent {
      acked = stem.get(layout.acked) | (1 << distance)
      slide = (~u64(acked)).trailing_zeros()
      stem.set(layout.acked, acked >> slide)
    }
  }

  stem.set(layout.sent, sent - slide)
  stem.set(layout.sender_number, layout.design.plus(number, slide))
  move_lead(layout, edit stem, slide)
}

pub fn restarted<n>(layout: Layout, stem: State<n>, end: End) -> State<n> {
  var next = stem
  forget(layout, edit next, end)
  phase = stem.get(layout.phase)
  match (layout.design.recovery, end) {
    (:resume, _) => {}
    (:zero, :sender) => next.set(layout.sender_number, layout.design.minus(0, phase))
    (:zero, :receiver) => rotate(layout, edit next, layout.design.minus(0, phase))
    (:handshake, _) => {
      forget(layout, edit next, :sender)
      forget(layout, edit next, :receiver)
      rotate(layout, edit next, layout.design.minus(0, phase))
      next.set(layout.sender_number, 0)
      next.set(layout.lead, layout.lead_bias)
    }
  }

  next
}

inline fn forget<n>(layout: Layout, edit stem: State<n>, end: End) {
  stem.set(if end is :sender { layout.sent } else { layout.held }, 0)
  stem.set(if end is :sender { layout.acked } else { layout.misheld }, 0)
}

// The receiver has delivered this many blocks, so everything is counted from further on.
inline fn advance<n>(layout: Layout, edit stem: State<n>, delivered: Int) {
  rotate(layout, edit stem, delivered)
  move_lead(layout, edit stem, -delivered)
}

// Adds to the receiver's number, and leaves the true value of every other number as it is.
inline fn rotate<n>(layout: Layout, edit stem: State<n>, amount: Int) {
  stem.set(layout.sender_number, layout.design.minus(stem.get(layout.sender_number), amount))
  if layout.phase.mask != 0 {
    stem.set(layout.phase, layout.design.plus(stem.get(layout.phase), amount))
  }
}

inline fn move_lead<n>(layout: Layout, edit stem: State<n>, blocks: Int) {
  lead = stem.get(layout.lead) + blocks
  if lead < 0 or u64(lead) > layout.lead.mask { fail OutOfReach {} }
  stem.set(layout.lead, lead)
}

// A bit for each place in the sender's window whose block may be resent.
pub inline fn waiting<n>(layout: Layout, stem: State<n>) -> u64 {
  u64(((1 << stem.get(layout.sent)) - 1) & ~stem.get(layout.acked))
}

// The packet for a place in the sender's window.
pub inline fn packet_at<n>(layout: Layout, stem: State<n>, place: Int) -> Packet {
  block = max(stem.get(layout.lead) - layout.lead_bias + place + 1, 0)
  if u64(block) > layout.data.blocks.mask { fail OutOfReach {} }
  number = u32(stem.get(layout.sender_number) + place) % u32(layout.design.numbers)
  Packet { number: u8(number), block: u16(block) }
}

inline fn has_bit(bits: Int, place: Int) -> Bool { (bits >> place) & 1 == 1 }
