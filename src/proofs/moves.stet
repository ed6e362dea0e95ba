// Why the moves on a stem agree with the plain ends. Each is described on the unpacked fields,
// which leaves the packing out of the argument.
part of moves

// This much is true of any stem that stands for two ends.
spec fn is_plausible(design: Design, stem: Stem) -> Bool {
  0 <= stem.sender_number < design.numbers
    and 0 <= stem.phase < design.numbers
    and 0 <= stem.sent <= design.send_window
    and are_gaps(design, stem.acked)
    and are_gaps(design, stem.held)
    and are_marks(stem.misheld)
}

spec fn are_gaps(design: Design, marks: Int) -> Bool {
  are_marks(marks) and not has_mark(marks, 0) and not has_mark(marks, design.numbers)
}

spec fn ticks_off(design: Design, was: Stem, ack: Int, place: Int) -> Bool {
  distance = (ack - was.sender_number).floor_mod(design.numbers)
  match design.acks {
    :cumulative => place < distance <= was.sent
    :selective => has_mark(was.acked, place) or (place == distance and distance < was.sent)
  }
}

spec fn follows_ack(design: Design, was: Stem, now: Stem, ack: Int) -> Bool {
  slide = was.sent - now.sent
  slide >= 0
    and (every place in 0..slide { ticks_off(design, was, ack, place) })
    and not ticks_off(design, was, ack, slide)
    and now.lead == was.lead + slide
    and now.sender_number == (was.sender_number + slide) % design.numbers
    and (now.held, now.misheld, now.phase) == (was.held, was.misheld, was.phase)
    and are_marks(now.acked)
    and match design.acks {
      :cumulative => now.acked == was.acked
      :selective => every place in 0..max_window {
        has_mark(now.acked, place) == ticks_off(design, was, ack, slide + place)
      }
    }
}

proof fn ack_is_mirrored(design: Design, was: Stem, now: Stem, ack: Int) {
  require if is_plausible(design, was) and 0 <= ack < design.numbers {
    follows_ack(design, was, now, ack)
  }

  claim now.mirrors_ack(was, design, ack)

  prove every turn: Turn<Number> {
    if was.stands_for(design, turn.before) and meaning.is_ack_turn(turn, design, ack) {
      now.stands_for(design, turn.after)
    }
  } by {
    ack_turn_is_mirrored(design, was, now, ack, turn)
  }
}

proof fn ack_turn_is_mirrored(design: Design, was: Stem, now: Stem, ack: Int, turn: Turn<Number>) {
  require if is_plausible(design, was) and 0 <= ack < design.numbers {
    follows_ack(design, was, now, ack)
  }

  require was.stands_for(design, turn.before), meaning.is_ack_turn(turn, design, ack)
  claim now.stands_for(design, turn.after)

  Ends { sender, receiver } = turn.before
  slide = was.sent - now.sent
  plain_slide = turn.after.sender.oldest - sender.oldest
  prove is_plausible(design, was)
  folding_keeps_distances(design, receiver, turn.cause, sender.number)
  prove every place in 0..2 * max_window + 1 {
    ticks_off(design, was, ack, place) == sender.ticks_off(design, turn.cause, place)
  }

  prove not sender.ticks_off(design, turn.cause, plain_slide)
  prove not ticks_off(design, was, ack, plain_slide)
  prove not sender.ticks_off(design, turn.cause, slide)
  prove slide == plain_slide
  folding_keeps_sums(design, receiver, sender.number, slide)
}

proof fn folding_keeps_distances(design: Design, receiver: Receiver, to: Number, from: Number) {
  claim (folded(design, receiver, to) - folded(design, receiver, from)).floor_mod(design.numbers)
    == (to - from).floor_mod(design.numbers)
}

proof fn folding_keeps_sums(design: Design, receiver: Receiver, number: Number, amount: Int) {
  require number >= 0, amount >= 0
  claim (folded(design, receiver, number) + amount) % design.numbers
    == folded(design, receiver, (number + amount) % design.numbers)
}
