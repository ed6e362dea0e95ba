// Why the moves on a stem agree with the plain ends. Each is described on the unpacked fields,
// which leaves the packing out of the argument.
part of moves

// This much is true of any stem that stands for two ends.
spec fn is_plausible(design: Design, stem: Stem) -> Bool {
  0 <= stem.sender_number < design.numbers
    and 0 <= stem.phase < design.numbers
    and 0 <= stem.sent <= design.send_window
    and are_gaps(design, stem.acked)
    and are_gaps(design, stem.held)
    and are_marks(stem.misheld)
}

spec fn are_gaps(design: Design, marks: Int) -> Bool {
  are_marks(marks) and not has_mark(marks, 0) and not has_mark(marks, design.numbers)
}

spec fn ticks_off(design: Design, was: Stem, ack: Int, place: Int) -> Bool {
  distance = (ack - was.sender_number).floor_mod(design.numbers)
  match design.acks {
    :cumulative => place < distance <= was.sent
    :selective => has_mark(was.acked, place) or (place == distance and distance < was.sent)
  }
}

spec fn follows_ack(design: Design, was: Stem, now: Stem, ack: Int) -> Bool {
  slide = was.sent - now.sent
  slide >= 0
    and (every place in 0..slide { ticks_off(design, was, ack, place) })
    and not ticks_off(design, was, ack, slide)
    and now.lead == was.lead + slide
    and now.sender_number == (was.sender_number + slide) % design.numbers
    and (now.held, now.misheld, now.phase) == (was.held, was.misheld, was.phase)
    and are_marks(now.acked)
    and match design.acks {
      :cumulative => now.acked == was.acked
      :selective => every place in 0..max_window {
        has_mark(now.acked, place) == ticks_off(design, was, ack, slide + place)
      }
    }
}

proof fn ack_is_mirrored(design: Design, was: Stem, now: Stem, ack: Int) {
  require if is_plausible(design, was) and 0 <= ack < design.numbers {
    follows_ack(design, was, now, ack)
  }

  claim now.mirrors_ack(was, design, ack)

  prove every turn: Turn<Number> {
    if was.stands_for(design, turn.before) and meaning.is_ack_turn(turn, design, ack) {
      now.stands_for(design, turn.after)
    }
  } by {
    ack_turn_is_mirrored(design, was, now, ack, turn)
  }
}

proof fn ack_turn_is_mirrored(design: Design, was: Stem, now: Stem, ack: Int, turn: Turn<Number>) {
  require if is_plausible(design, was) and 0 <= ack < design.numbers {
    follows_ack(design, was, now, ack)
  }

  require was.stands_for(design, turn.before), meaning.is_ack_turn(turn, design, ack)
  claim now.stands_for(design, turn.after)

  Ends { sender, receiver } = turn.before
  slide = was.sent - now.sent
  plain_slide = turn.after.sender.oldest - sender.oldest
  folding_keeps_distances(design, receiver, turn.cause, sender.number)
  prove every place in 0..2 * max_window + 1 {
    ticks_off(design, was, ack, place) == sender.ticks_off(design, turn.cause, place)
  }

  prove not sender.ticks_off(design, turn.cause, plain_slide)
  prove slide == plain_slide
  folding_keeps_sums(design, receiver, sender.number, slide)
}

proof fn folding_keeps_distances(design: Design, receiver: Receiver, to: Number, from: Number) {
  claim (folded(design, receiver, to) - folded(design, receiver, from)).floor_mod(design.numbers)
    == (to - from).floor_mod(design.numbers)
}

proof fn folding_keeps_sums(design: Design, receiver: Receiver, number: Number, amount: Int) {
  require number >= 0, amount >= 0
  claim (folded(design, receiver, number) + amount) % design.numbers
    == folded(design, receiver, (number + amount) % design.numbers)
}

spec fn stores(design: Design, was: Stem, number: Int) -> Bool {
  number < design.receive_window and not has_mark(was.held, number)
}

spec fn holds(design: Design, was: Stem, number: Int, place: Int) -> Bool {
  has_mark(was.held, place) or (place == number and stores(design, was, number))
}

spec fn misholds(design: Design, was: Stem, number: Int, block: Int, place: Int) -> Bool {
  has_mark(was.misheld, place)
    or (place == number and stores(design, was, number) and block != number + 1)
}

spec fn follows_data(
  design: Design,
  was: Stem,
  now: Stem,
  number: Int,
  block: Int,
  response: Response,
) -> Bool {
  if not is_plausible(design, was) or not 0 <= number < design.numbers { return true }
  slide = response.delivered
  0 <= slide <= design.numbers
    and (every place in 0..slide { holds(design, was, number, place) })
    and not holds(design, was, number, slide)
    and response.is_wrong == (any place in 0..slide { misholds(design, was, number, block, place) })
    and response.ack
      == (if design.acks is :cumulative { 0 } else { (number - slide).floor_mod(design.numbers) })
    and (now.sent, now.acked) == (was.sent, was.acked)
    and are_marks(now.held)
    and are_marks(now.misheld)
    and (every place in 0..max_window {
      has_mark(now.held, place) == holds(design, was, number, slide + place)
        and has_mark(now.misheld, place) == misholds(design, was, number, block, slide + place)
    })
    and if not response.is_wrong {
      now.lead == was.lead - slide
        and now.sender_number == (was.sender_number - slide).floor_mod(design.numbers)
        and now.phase
          == if can_fold(design) { was.phase } else { (was.phase + slide) % design.numbers }
    }
}

proof fn data_is_mirrored(
  design: Design,
  was: Stem,
  now: Stem,
  number: Int,
  block: Int,
  response: Response,
) {
  require follows_data(design, was, now, number, block, response)
  claim every turn: Turn<ends.Packet> {
    if was.stands_for(design, turn.before) and meaning.is_data_turn(turn, design, number, block) {
      response.mirrors(now, design, turn)
    }
  } by {
    data_turn_is_mirrored(design, was, now, number, block, response, turn)
  }
}

proof fn data_turn_is_mirrored(
  design: Design,
  was: Stem,
  now: Stem,
  number: Int,
  block: Int,
  response: Response,
  turn: Turn<ends.Packet>,
) {
  require follows_data(design, was, now, number, block, response)
  require was.stands_for(design, turn.before), meaning.is_data_turn(turn, design, number, block)
  claim response.mirrors(now, design, turn)

  (earlier, receiver) = (turn.before.receiver, turn.after.receiver)
  wanted = earlier.delivered.size
  slide = receiver.delivered.size - wanted
  prove is_plausible(design, was)
  prove every place in 0..2 * max_window + 1 {
    stored = earlier.block_at(design, turn.cause, place)
    holds(design, was, number, place) == (stored is not none)
      and misholds(design, was, number, block, place)
        == (stored is some(got) and got != wanted + place)
  }

  prove receiver.held[0] == earlier.block_at(design, turn.cause, slide)
  prove earlier.block_at(design, turn.cause, max_window) is none
    and not holds(design, was, number, max_window)
  prove slide == response.delivered
  prove every position in wanted..wanted + slide {
    misholds(design, was, number, block, position - wanted)
      == (receiver.delivered[position] != position)
  }

  meaning.delivery_turns_numbers(design, earlier, receiver, slide, turn.before.sender.number)
  meaning.delivery_turns_numbers(design, earlier, receiver, slide, turn.cause.number)
  prove meaning.marks_held(now.held, now.misheld, receiver)
}

spec fn ignores_ack(design: Design, stem: Stem, ack: Int) -> Bool {
  distance = (ack - stem.sender_number).floor_mod(design.numbers)
  match design.acks {
    :cumulative => distance == 0 or distance > stem.sent
    :selective => distance >= stem.sent or has_mark(stem.acked, distance)
  }
}

spec fn is_futile(design: Design, stem: Stem, place: Int) -> Bool {
  opaque
  number = (stem.sender_number + place) % design.numbers
  ack = if design.acks is :cumulative { 0 } else { number }
  not stores(design, stem, number)
    and (ignores_ack(design, stem, ack) or not design.answers(number))
}

spec fn is_stuck(design: Design, stem: Stem) -> Bool {
  stem.sent == design.send_window and every place in 0..stem.sent {
    has_mark(stem.acked, place) or is_futile(design, stem, place)
  }
}

proof fn standstill_is_mirrored(design: Design, stem: Stem) {
  claim every plain: Ends {
    if stem.stands_for(design, plain) {
      is_plausible(design, stem)
        and is_stuck(design, stem) == ends.are_stuck(design, plain.sender, plain.receiver)
    }
  } by {
    futility_is_mirrored(design, stem, plain)
  }
}

proof fn futility_is_mirrored(design: Design, stem: Stem, plain: Ends) {
  require stem.stands_for(design, plain)
  claim every place in 0..max_window {
    number = (plain.sender.number + place) % design.numbers
    is_futile(design, stem, place) == ends.is_futile(design, plain.sender, plain.receiver, number)
  } by {
    Ends { sender, receiver } = plain
    folding_keeps_sums(design, receiver, sender.number, place)
    folding_keeps_distances(
      design,
      receiver,
      (sender.number + place) % design.numbers,
      sender.number,
    )
    folding_keeps_distances(design, receiver, receiver.number, sender.number)
  }
}

// The stem stands for the link's ends, and the cargo for its data wire.
spec fn is_packing(layout: Layout, stem: Stem, data: Cargo, link: Link) -> Bool {
  stem.stands_for(layout.design, Ends { sender: link.sender, receiver: link.receiver })
    and data.is_tidy(layout.data)
    and data.slots(layout.data) == catalog.data_slots(link)
}

spec fn is_lost(stem: Stem, data: [Slot], ahead: Int) -> Bool {
  stem.misses(ahead) and every slot in data { slot.block != ahead + 1 }
}

proof fn lost_block_is_mirrored(layout: Layout, stem: Stem, data: Cargo, link: Link) {
  claim if is_packing(layout, stem, data, link) {
    every ahead: Int {
      if ahead >= 0 {
        link.has_lost(link.receiver.delivered.size + ahead)
          == (ahead < stem.lead + stem.sent and is_lost(stem, data.slots(layout.data), ahead))
      }
    }
  }
}
