// The exchanges of two neighboring steps that the arguments in mover.stet and shortcut.stet are
// made of. Each leaves the link just as it would have been, with no more steps or faults. That they
// add up to those arguments isn't proved.
part of link

// A step from one link to another.
pub data Hop { from: Link, step: Step, to: Link, event: Event }

pub spec fn Hop.is_real(self) -> Bool { @to.is_after(@from, @step, @event) }

pub spec fn Hop.follows(self, earlier: Hop) -> Bool {
  earlier.is_real() and @is_real() and @from == earlier.to
}

// The step can be taken, and ends there.
pub spec fn Link.leads_by(self, step: Step, end: Link) -> Bool {
  opaque
  @allows(step) and every hop: Hop {
    if hop.is_real() and hop.from == self and hop.step == step { hop.to == end }
  }
}

pub spec fn Link.leads_by_both(self, first: Step, second: Step, end: Link) -> Bool {
  opaque
  @allows(first) and every hop: Hop {
    if hop.is_real() and hop.from == self and hop.step == first { hop.to.leads_by(second, end) }
  }
}

// Whether a loss, and then another step, are these two steps the other way around. Nothing is, if
// the step put the lost packet on the wire or duplicated it.
pub spec fn is_loss_first(
  link: Link,
  step: Step,
  loss: Step,
  early_loss: Step,
  late_step: Step,
) -> Bool {
  match (loss, early_loss) {
    (:data(lost, :lost), :data(early, :lost)) => early < link.data.packets.size
      and if step is :data(place, fate) {
        late_step is :data(late, same)
          and same == fate
          and are_exchanged(place, fate, lost, early, late)
      } else {
        late_step == step and early == lost
      }
    (:ack(lost, :lost), :ack(early, :lost)) => early < link.acks.packets.size
      and if step is :ack(place, fate) {
        late_step is :ack(late, same)
          and same == fate
          and are_exchanged(place, fate, lost, early, late)
      } else {
        late_step == step and early == lost
      }
    else => false
  }
}

// Whether the places name the same two packets, when each is counted on the wire as it then is.
spec fn are_exchanged(place: Int, fate: Fate, lost: Int, early: Int, late: Int) -> Bool {
  early == lost + Int(fate is not :duplicated and place <= lost)
    and early != place
    and late == place - Int(early < place)
}

// A loss can move back past the step before it.
pub proof fn loss_moves_back(hop: Hop, loss: Hop, early_loss: Step, late_step: Step) {
  require loss.follows(hop), is_loss_first(hop.from, hop.step, loss.step, early_loss, late_step)
  claim hop.from.leads_by_both(early_loss, late_step, loss.to)
  claim late_step.fault_count() <= hop.step.fault_count()

  prove every first: Hop {
    if first.is_real() and first.from == hop.from and first.step == early_loss {
      first.to.leads_by(late_step, loss.to)
    }
  } by {
    prove first.to.allows(late_step) by { cases hop.step, loss.step }
    prove every second: Hop {
      if second.is_real() and second.from == first.to and second.step == late_step {
        second.to == loss.to
      }
    } by {
      early_loss_ends_alike(hop, loss, first, second)
    }
  }
}

proof fn early_loss_ends_alike(hop: Hop, loss: Hop, first: Hop, second: Hop) {
  require loss.follows(hop), second.follows(first), first.from == hop.from
  require is_loss_first(hop.from, hop.step, loss.step, first.step, second.step)
  claim second.to == loss.to

  prove has_same_cause(hop.event, second.event) by { cases hop.step, loss.step }

  ends_are_determined(hop, second)
  prove second.to.data.packets == loss.to.data.packets by { cases hop.step, loss.step }
  prove second.to.data.overtaken == loss.to.data.overtaken by { cases hop.step, loss.step }
  prove second.to.acks.packets == loss.to.acks.packets by { cases hop.step, loss.step }
  prove second.to.acks.overtaken == loss.to.acks.overtaken by { cases hop.step, loss.step }
}

// A packet that's duplicated and then lost could have just arrived.
pub proof fn lost_duplicate_is_an_arrival(hop: Hop, loss: Hop, arrival: Step) {
  require loss.follows(hop),
    match arrival {
      :data(place, :arrives) =>
        hop.step == :data(place, :duplicated) and loss.step == :data(place, :lost)
      :ack(place, :arrives) =>
        hop.step == :ack(place, :duplicated) and loss.step == :ack(place, :lost)
      else => false
    }

  claim hop.from.leads_by(arrival, loss.to)

  prove every other: Hop {
    if other.is_real() and other.from == hop.from and other.step == arrival { other.to == loss.to }
  } by {
    ends_are_determined(hop, other)
  }
}

pub proof fn lost_resend_changes_nothing(hop: Hop, loss: Hop) {
  require loss.follows(hop), hop.step is :resend(_)
  require loss.step is :data(place, :lost) and place == hop.from.data.packets.size
  claim loss.to == hop.from
}

// If the sender ignores the oldest ack, its arrival is as good as its loss, and a duplicate of it
// changes nothing.
pub proof fn idle_ack_is_a_loss(hop: Hop) {
  require hop.is_real(), hop.event is :ack_arrived(_, _), hop.to.sender == hop.from.sender
  claim if hop.step == :ack(0, :duplicated) { hop.to == hop.from }
  claim if hop.step == :ack(0, :arrives) and hop.from.design.wire.loss {
    hop.from.leads_by(:ack(0, :lost), hop.to)
  }
}

// Whether a sending and then another step can go the other way around, with `late` as the sending.
// The other step has to be an ack's or an earlier packet's, and leave the sender waiting for the
// block.
pub spec fn can_send_later(sending: Hop, hop: Hop, late: Step) -> Bool {
  :sent(packet) | :resent(packet) = sending.event else return false
  place = packet.block - hop.to.sender.oldest
  hop.to.sender.is_acked.get(place) == false
    and (hop.step is :ack(_, _)
      or (hop.step is :data(moved, _) and moved < sending.from.data.packets.size))
    and if sending.step is :send {
      late is :send
    } else {
      late is :resend(again) and again == place
    }
}

// A send or a resend can move on past the step after it.
pub proof fn sending_moves_on(sending: Hop, hop: Hop, late: Step) {
  require hop.follows(sending), can_send_later(sending, hop, late)
  claim sending.from.leads_by_both(hop.step, late, hop.to)

  prove sending.from.allows(hop.step) by { cases hop.step }
  prove every first: Hop {
    if first.is_real() and first.from == sending.from and first.step == hop.step {
      first.to.leads_by(late, hop.to)
    }
  } by {
    sending_goes_unnoticed(sending, hop, late, first)
    prove first.to.allows(late)
  }
}

proof fn sending_goes_unnoticed(sending: Hop, hop: Hop, late: Step, first: Hop) {
  require hop.follows(sending), can_send_later(sending, hop, late)
  require first.is_real(), first.from == sending.from, first.step == hop.step
  claim hop.to.receiver == first.to.receiver and hop.to.acks == first.to.acks
  claim sending.event is :sent(packet) | :resent(packet)
    and hop.to.data.is_after_put(first.to.data, packet)
  claim if late is :send {
    hop.to.sender.is_after_send(first.to.sender)
  } else {
    hop.to.sender == first.to.sender
  }

  Link { design, sender, receiver, .. } = sending.from
  prove has_same_cause(hop.event, first.event) by { cases hop.step }
  if hop.event is :data_arrived(packet, _, _) {
    receiver_is_determined(design, receiver, packet, hop.to.receiver, first.to.receiver)
  }

  if hop.event is :ack_arrived(ack, _) {
    if late is :send {
      ack_ignores_later_send(design, ack, sender, sending.to.sender, first.to.sender, hop.to.sender)
    } else {
      sender_is_determined(design, sender, ack, hop.to.sender, first.to.sender)
    }
  }
}

// `longer` has sent one block more than `shorter`, and is still waiting for it after the ack.
proof fn ack_ignores_later_send(
  design: Design,
  ack: Number,
  shorter: Sender,
  longer: Sender,
  shorter_after: Sender,
  longer_after: Sender,
) {
  spec newest = shorter.is_acked.size

  require shorter.is_at_rest(design), longer.is_at_rest(design), longer.is_after_send(shorter)
  require shorter_after.is_after_ack(shorter, design, ack),
    longer_after.is_after_ack(longer, design, ack)
  require longer_after.is_acked.get(shorter.oldest + newest - longer_after.oldest) == false

  claim longer_after.is_after_send(shorter_after)
}

spec fn has_same_cause(event: Event, other: Event) -> Bool {
  match (event, other) {
    (:data_arrived(packet, _, _), :data_arrived(same, _, _)) => packet == same
    (:ack_arrived(ack, _), :ack_arrived(same, _)) => ack == same
    else => event == other
  }
}

proof fn ends_are_determined(hop: Hop, other: Hop) {
  require hop.is_real(), other.is_real(), has_same_cause(hop.event, other.event)
  require hop.from.design == other.from.design
  require hop.from.sender == other.from.sender, hop.from.receiver == other.from.receiver
  claim hop.to.sender == other.to.sender and hop.to.receiver == other.to.receiver

  Link { design, sender, receiver, .. } = hop.from
  if hop.event is :data_arrived(packet, _, _) {
    receiver_is_determined(design, receiver, packet, hop.to.receiver, other.to.receiver)
  }

  if hop.event is :ack_arrived(ack, _) {
    sender_is_determined(design, sender, ack, hop.to.sender, other.to.sender)
  }
}

proof fn receiver_is_determined(
  design: Design,
  earlier: Receiver,
  packet: Packet,
  one: Receiver,
  other: Receiver,
) {
  require earlier.is_at_rest(design)
  require one.is_after_packet(earlier, design, packet),
    other.is_after_packet(earlier, design, packet)
  claim one == other
}

proof fn sender_is_determined(
  design: Design,
  earlier: Sender,
  ack: Number,
  one: Sender,
  other: Sender,
) {
  require earlier.is_at_rest(design)
  require one.is_after_ack(earlier, design, ack), other.is_after_ack(earlier, design, ack)
  claim one == other
}
