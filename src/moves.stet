// What the two ends do, on a packed stem and written for speed. It has to agree with link.stet, so
// a change to one needs the same change to the other.
part proofs/moves

import ./catalog { Cargo, Packet }
import ./design { Design, End, max_window, may_restart }
import ./ends { Number, Receiver }
import ./layout { Layout, can_fold }
import ./link { Link }
import ./marks { are_marks, first_unmarked, has_mark, has_mark_before, is_marked, marked, slid }
import ./meaning { Ends, Stem, Turn, counted, folded, unpacked }
import ./packed { Slot, State }

// A step took the sender further from the receiver than the layout can express.
pub data OutOfReach {}

// `ack` is the number that the receiver answers with, if it answers.
pub data Response { ack: Int, delivered: Int, is_wrong: Bool }

// It's wrong just if the plain receiver's delivery is. If not, the stem and the ack are right too.
pub spec fn Response.mirrors(self, now: Stem, design: Design, turn: Turn<ends.Packet>) -> Bool {
  (earlier, receiver) = (turn.before.receiver, turn.after.receiver)
  ack = if design.acks is :cumulative { receiver.number } else { turn.cause.number }
  @delivered == receiver.delivered.size - earlier.delivered.size
    and @delivered <= design.numbers
    and @is_wrong == meaning.has_gone_wrong(receiver, earlier)
    and @ack == folded(design, receiver, ack)
    and (@is_wrong or now.stands_for(design, turn.after))
}

// Whether the stem is at a standstill if both wires are empty.
pub fn is_at_standstill<n>(layout: Layout, stem: State<n>) -> Bool {
  spec fields = unpacked(layout, stem)
  claim if succeeds and layout.is_sound(n) {
    every plain: Ends {
      if fields.stands_for(layout.design, plain) {
        result == ends.are_stuck(layout.design, plain.sender, plain.receiver)
      }
    }
  } by {
    prove if is_plausible(layout.design, fields) { result == is_stuck(layout.design, fields) }
    standstill_is_mirrored(layout.design, fields)
  }

  if stem.get(layout.sent) < layout.design.send_window { return false }
  for place in 0..layout.design.send_window {
    if is_marked(stem.get(layout.acked), place) { continue }
    if not is_resend_futile(layout, stem, place) { return false }
  }

  true
}

inline fn is_resend_futile<n>(layout: Layout, stem: State<n>, place: Size) -> Bool {
  spec fields = unpacked(layout, stem)
  claim if succeeds and layout.is_sound(n) and is_plausible(layout.design, fields) {
    result == is_futile(layout.design, fields, place)
  }

  packet = packet_at(layout, stem, place)

  // Each end is compared after its turn, since progress at both can fold back to the same state.
  var next = stem
  response = receive(layout, edit next, packet.number, packet.block)
  if response.is_wrong or next != stem { return false }
  if layout.design.answers(packet.number) { acknowledge(layout, edit next, response.ack) }
  next == stem
}

// Whether the sender has ticked off a block that the receiver lacks. Only then can one be lost.
pub inline fn has_missing_block<n>(layout: Layout, stem: State<n>) -> Bool {
  claim every plain: Ends {
    if not result
        and layout.is_sound(n)
        and unpacked(layout, stem).stands_for(layout.design, plain) {
      every block: Int {
        block < plain.receiver.delivered.size
          or not ends.is_missing(plain.sender, plain.receiver, block)
      }
    }
  }

  behind = layout.lead_bias - stem.get(layout.lead)
  if behind < 0 { return true }
  ticked_off = slid(stem.get(layout.acked), min(behind, max_window))
  marks.without(ticked_off, rightly_held(layout, stem)) != 0
}

// Whether some block is missing, and isn't in this cargo of the data wire either.
pub fn has_lost_block<n>(layout: Layout, stem: State<n>, data: Cargo) -> Bool {
  spec fields = unpacked(layout, stem)
  claim every link: Link {
    if layout.is_sound(n) and is_packing(layout, fields, data, link) {
      result == any ahead: Int {
        ahead >= 0 and link.has_lost(link.receiver.delivered.size + ahead)
      }
    }
  } by {
    lost_block_is_mirrored(layout, fields, data, link)
  }

  claim if layout.is_sound(n) and data.is_tidy(layout.data) and fields.has_marks() {
    result == any ahead in 0..fields.lead + fields.sent {
      is_lost(fields, data.slots(layout.data), ahead)
    }
  }

  sent_ahead = stem.get(layout.lead) - layout.lead_bias + stem.get(layout.sent)
  for ahead in 0..sent_ahead {
    if is_missing(layout, stem, ahead) and not data.carries(layout.data, ahead + 1) { return true }
  }

  false
}

// The block is this far past the one that the receiver wants.
inline fn is_missing<n>(layout: Layout, stem: State<n>, ahead: Size) -> Bool {
  spec fields = unpacked(layout, stem)
  claim if layout.is_sound(n) and fields.has_marks() { result == fields.misses(ahead) }

  place = ahead - (stem.get(layout.lead) - layout.lead_bias)
  is_ticked_off = place < 0 or (place < max_window and is_marked(stem.get(layout.acked), place))
  is_ticked_off and not (ahead < max_window and is_marked(rightly_held(layout, stem), ahead))
}

inline fn rightly_held<n>(layout: Layout, stem: State<n>) -> Int {
  marks.without(stem.get(layout.held), stem.get(layout.misheld))
}

// Whether the block that the receiver wants would bring a wrong one out after it.
pub inline fn would_deliver_misheld<n>(layout: Layout, stem: State<n>) -> Bool {
  held = stem.get(layout.held) | 1
  stem.get(layout.misheld) & held & ~(held + 1) != 0
}

// No step moves either end, or names a block, more than its window further on.
pub inline fn is_near_end_of_reach<n>(layout: Layout, stem: State<n>) -> Bool {
  lead = stem.get(layout.lead)
  lead < layout.design.receive_window or u64(lead + layout.design.send_window) > layout.lead.mask
}

// A packet's number counts from the one that's expected, so it's also its place in the window.
pub inline fn receive<n>(layout: Layout, edit stem: State<n>, number: Int, block: Int) -> Response {
  spec design = layout.design
  spec was = unpacked(layout, old stem)
  claim if succeeds and layout.is_sound(n) {
    every turn: Turn<ends.Packet> {
      if was.stands_for(design, turn.before) and meaning.is_data_turn(turn, design, number, block) {
        result.mirrors(unpacked(layout, stem), design, turn)
      }
    }
  }

  claim if succeeds and layout.is_sound(n) {
    follows_data(design, was, unpacked(layout, stem), number, block, result)
  }

  claim if succeeds
      and layout.is_sound(n)
      and is_plausible(design, was)
      and 0 <= number < design.numbers {
    if stores(design, was, number) {
      result.is_wrong or stem != old stem
    } else {
      stem == old stem and result.delivered == 0 and not result.is_wrong
    }
  }

  is_stored = number < layout.design.receive_window and not is_marked(stem.get(layout.held), number)
  var delivered = 0, is_wrong = false
  if is_stored {
    held = marked(stem.get(layout.held), number, true)
    misheld = marked(stem.get(layout.misheld), number, block != number + 1)
    delivered = first_unmarked(held)
    is_wrong = has_mark_before(misheld, delivered)
    stem.set(layout.held, slid(held, delivered))
    stem.set(layout.misheld, slid(misheld, delivered))
    if delivered > 0 and not is_wrong { advance(layout, edit stem, delivered) }
  }

  ack = match layout.design.acks {
    :cumulative => 0
    :selective => layout.design.minus(number, delivered)
  }

  response = Response { ack, delivered, is_wrong }
  proof if layout.is_sound(n) {
    data_is_mirrored(design, was, unpacked(layout, stem), number, block, response)
  }

  response
}

pub inline fn acknowledge<n>(layout: Layout, edit stem: State<n>, ack: Int) {
  spec was = unpacked(layout, old stem)
  claim if succeeds and layout.is_sound(n) {
    unpacked(layout, stem).mirrors_ack(was, layout.design, ack)
  }

  claim if succeeds
      and layout.is_sound(n)
      and is_plausible(layout.design, was)
      and 0 <= ack < layout.design.numbers {
    (stem == old stem) == ignores_ack(layout.design, was, ack)
  }

  number = stem.get(layout.sender_number)
  distance = layout.design.minus(ack, number)
  sent = stem.get(layout.sent)
  var slide = 0
  match layout.design.acks {
    :cumulative => if distance <= sent { slide = distance }
    :selective => if distance < sent {
      acked = marked(stem.get(layout.acked), distance, true)
      slide = first_unmarked(acked)
      stem.set(layout.acked, slid(acked, slide))
    }
  }

  stem.set(layout.sent, sent - slide)
  stem.set(layout.sender_number, layout.design.plus(number, slide))
  move_lead(layout, edit stem, slide)
  proof if layout.is_sound(n) {
    ack_is_mirrored(layout.design, was, unpacked(layout, stem), ack)
  }
}

pub fn restarted<n>(layout: Layout, stem: State<n>, end: End) -> State<n> {
  claim if layout.is_sound(n) and may_restart(layout.design.restarts, end) {
    unpacked(layout, result).mirrors_restart(unpacked(layout, stem), layout.design, end)
  }

  var next = stem
  forget(layout, edit next, end)
  phase = stem.get(layout.phase)
  match (layout.design.recovery, end) {
    (:resume, _) => {}
    (:zero, :sender) => next.set(layout.sender_number, layout.design.minus(0, phase))
    (:zero, :receiver) => rotate(layout, edit next, layout.design.minus(0, phase))
    (:handshake, _) => {
      forget(layout, edit next, :sender)
      forget(layout, edit next, :receiver)
      rotate(layout, edit next, layout.design.minus(0, phase))
      next.set(layout.sender_number, 0)
      next.set(layout.lead, layout.lead_bias)
    }
  }

  next
}

inline fn forget<n>(layout: Layout, edit stem: State<n>, end: End) {
  spec was = unpacked(layout, old stem)
  claim if layout.is_sound(n) {
    unpacked(layout, stem) == match end {
      :sender => Stem { ..was, sent: 0, acked: 0 }
      :receiver => Stem { ..was, held: 0, misheld: 0 }
    }
  }

  stem.set(if end is :sender { layout.sent } else { layout.held }, 0)
  stem.set(if end is :sender { layout.acked } else { layout.misheld }, 0)
}

// The receiver has delivered this many blocks, so everything is counted from further on.
inline fn advance<n>(layout: Layout, edit stem: State<n>, delivered: Int) {
  rotate(layout, edit stem, delivered)
  move_lead(layout, edit stem, -delivered)
}

// Adds to the receiver's number, and leaves the true value of every other number as it is.
inline fn rotate<n>(layout: Layout, edit stem: State<n>, amount: Int) {
  spec was = unpacked(layout, old stem)
  spec numbers = layout.design.numbers
  claim if layout.is_sound(n)
      and 0 <= amount <= numbers
      and max(was.sender_number, was.phase) < numbers {
    unpacked(layout, stem) == Stem {
      ..was,
      sender_number: (was.sender_number - amount).floor_mod(numbers),
      phase: if can_fold(layout.design) { 0 } else { (was.phase + amount) % numbers },
    }
  }

  stem.set(layout.sender_number, layout.design.minus(stem.get(layout.sender_number), amount))
  if layout.phase.mask != 0 {
    stem.set(layout.phase, layout.design.plus(stem.get(layout.phase), amount))
  }
}

inline fn move_lead<n>(layout: Layout, edit stem: State<n>, blocks: Int) {
  spec was = unpacked(layout, old stem)
  claim if succeeds and layout.is_sound(n) {
    unpacked(layout, stem) == Stem { ..was, lead: was.lead + blocks }
      and (blocks != 0 or stem == old stem)
  }

  lead = stem.get(layout.lead) + blocks
  if lead < 0 or u64(lead) > layout.lead.mask { fail OutOfReach {} }
  stem.set(layout.lead, lead)
}

// A bit for each place in the sender's window whose block may be resent.
pub inline fn waiting<n>(layout: Layout, stem: State<n>) -> u64 {
  claim every plain: Ends {
    if layout.is_sound(n) and unpacked(layout, stem).stands_for(layout.design, plain) {
      result < 1 << max_window and every place in 0..max_window {
        has_mark(Int(result), place) == (plain.sender.is_acked.get(place) == false)
      }
    }
  }

  u64(marks.unmarked_before(stem.get(layout.acked), stem.get(layout.sent)))
}

// The packet for a place in the sender's window.
pub inline fn packet_at<n>(layout: Layout, stem: State<n>, place: Int) -> Packet {
  claim every plain: Ends {
    if succeeds
        and place >= 0
        and layout.is_sound(n)
        and unpacked(layout, stem).stands_for(layout.design, plain) {
      result.number == folded(
        layout.design,
        plain.receiver,
        (plain.sender.number + place) % layout.design.numbers,
      ) and result.block == counted(plain.receiver, plain.sender.oldest + place)
    }
  }

  claim if succeeds and layout.is_sound(n) {
    result.number == (unpacked(layout, stem).sender_number + place) % layout.design.numbers
  }

  block = max(stem.get(layout.lead) - layout.lead_bias + place + 1, 0)
  if u64(block) > layout.data.blocks.mask { fail OutOfReach {} }
  number = u32(stem.get(layout.sender_number) + place) % u32(layout.design.numbers)
  Packet { number: u8(number), block: u16(block) }
}
