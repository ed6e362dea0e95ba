// What it means for a packed state to stand for a plain link. Only claims use this.
import ./design { Design, End, max_window }
import ./ends { Block, Number, Packet, Receiver, Sender }
import ./layout { Layout, can_fold }
import ./marks { are_marks, has_mark }
import ./packed { State }

// A sequence number, counted from the one that the receiver expects.
pub spec fn folded(design: Design, receiver: Receiver, number: Number) -> Int {
  claim 0 <= result < design.numbers

  (number - receiver.number).floor_mod(design.numbers)
}

pub proof fn delivery_turns_numbers(
  design: Design,
  earlier: Receiver,
  receiver: Receiver,
  amount: Int,
  number: Number,
) {
  require receiver.number == (earlier.number + amount).floor_mod(design.numbers)
  claim folded(design, receiver, number)
    == (folded(design, earlier, number) - amount).floor_mod(design.numbers)
}

// A block, where 1 is the one that the receiver wants, and 0 is any earlier one.
pub spec fn counted(receiver: Receiver, block: Block) -> Int {
  max(block - receiver.delivered.size + 1, 0)
}

pub spec data Stem {
  lead: Int,
  sender_number: Int,
  sent: Int,
  acked: Int,
  held: Int,
  misheld: Int,
  phase: Int,
}

pub spec fn unpacked<n>(layout: Layout, stem: State<n>) -> Stem {
  Stem {
    lead: stem.value(layout.lead) - layout.lead_bias,
    sender_number: stem.value(layout.sender_number),
    sent: stem.value(layout.sent),
    acked: stem.value(layout.acked),
    held: stem.value(layout.held),
    misheld: stem.value(layout.misheld),
    phase: stem.value(layout.phase),
  }
}

// The two ends of a plain link, between steps.
pub data Ends { sender: Sender, receiver: Receiver }

// What a packet or an ack did to them.
pub data Turn<T> { before: Ends, cause: T, after: Ends }

pub spec fn Stem.stands_for(self, design: Design, plain: Ends) -> Bool {
  Ends { sender, receiver } = plain
  sender.is_at_rest(design)
    and receiver.is_at_rest(design)
    and @lead == sender.oldest - receiver.delivered.size
    and @sender_number == folded(design, receiver, sender.number)
    and @sent == sender.is_acked.size
    and @phase == (if can_fold(design) { 0 } else { receiver.number })
    and marks_acked(@acked, sender)
    and marks_held(@held, @misheld, receiver)
}

pub spec fn Stem.has_marks(self) -> Bool {
  are_marks(@acked) and are_marks(@held) and are_marks(@misheld)
}

// Whether the block that's this far past the wanted one is ticked off, and isn't rightly held.
pub spec fn Stem.misses(self, ahead: Int) -> Bool {
  (ahead < @lead or has_mark(@acked, ahead - @lead))
    and (has_mark(@misheld, ahead) or not has_mark(@held, ahead))
}

pub spec fn Stem.is_start(self, design: Design) -> Bool {
  @stands_for(design, Ends { sender: Sender {}, receiver: Receiver.new(design) })
}

// Whichever ends the earlier stem stood for, this one stands for what the ack makes of them.
pub spec fn Stem.mirrors_ack(self, earlier: Stem, design: Design, ack: Int) -> Bool {
  opaque
  every turn: Turn<Number> {
    if earlier.stands_for(design, turn.before) and is_ack_turn(turn, design, ack) {
      @stands_for(design, turn.after)
    }
  }
}

pub spec fn is_ack_turn(turn: Turn<Number>, design: Design, ack: Int) -> Bool {
  ack == folded(design, turn.before.receiver, turn.cause)
    and turn.after.sender.is_after_ack(turn.before.sender, design, turn.cause)
    and turn.after.receiver == turn.before.receiver
}

pub spec fn is_data_turn(turn: Turn<Packet>, design: Design, number: Int, block: Int) -> Bool {
  number == folded(design, turn.before.receiver, turn.cause.number)
    and block == counted(turn.before.receiver, turn.cause.block)
    and turn.after.receiver.is_after_packet(turn.before.receiver, design, turn.cause)
    and turn.after.sender == turn.before.sender
}

pub spec fn Stem.mirrors_restart(self, earlier: Stem, design: Design, end: End) -> Bool {
  every before: Ends {
    every after: Ends {
      if earlier.stands_for(design, before)
          and after.sender.is_after_restart(
            before.sender, design, end, before.receiver.delivered.size,
          )
          and after.receiver.is_after_restart(before.receiver, design, end) {
        @stands_for(design, after)
      }
    }
  }
}

pub spec fn marks_acked(acked: Int, sender: Sender) -> Bool {
  are_marks(acked) and every place in 0..max_window {
    has_mark(acked, place) == (sender.is_acked.get(place) == true)
  }
}

pub spec fn marks_held(held: Int, misheld: Int, receiver: Receiver) -> Bool {
  are_marks(held) and are_marks(misheld) and every place in 0..max_window {
    if receiver.held.get(place) is some(some(block)) {
      has_mark(held, place)
        and has_mark(misheld, place) == (block != receiver.delivered.size + place)
    } else {
      not has_mark(held, place) and not has_mark(misheld, place)
    }
  }
}

// Whether a block has been delivered out of its place since the earlier receiver.
pub spec fn has_gone_wrong(receiver: Receiver, earlier: Receiver) -> Bool {
  any position, block in receiver.delivered {
    position >= earlier.delivered.size and block != position
  }
}
