// Why a design that's flawed on one wire is flawed on every larger one. A full wire only makes an
// end wait, so each step of a story can still be taken, and the flaw at its end is still there.
part of link

// It's the other link, but for a wire that holds at least as many packets.
pub spec fn Link.is_roomier_than(self, other: Link) -> Bool {
  rules = wire.Rules { ..other.design.wire, capacity: @design.wire.capacity }
  @design == Design { ..other.design, wire: rules }
    and rules.capacity >= other.design.wire.capacity
    and @sender == other.sender
    and @receiver == other.receiver
    and (@data.packets == other.data.packets and @data.overtaken == other.data.overtaken)
    and (@acks.packets == other.acks.packets and @acks.overtaken == other.acks.overtaken)
}

pub proof fn larger_wire_allows_the_step(hop: Hop, roomy: Link) {
  require hop.is_real(), roomy.is_roomier_than(hop.from)
  claim roomy.allows(hop.step)
}

pub proof fn step_ends_alike_on_larger_wire(hop: Hop, roomy: Hop) {
  require hop.is_real(), roomy.is_real(), roomy.step == hop.step
  require roomy.from.is_roomier_than(hop.from)
  claim roomy.to.is_roomier_than(hop.to)

  prove has_same_cause(hop.event, roomy.event) by { cases hop.step }

  Link { design, sender, receiver, .. } = hop.from
  if hop.event is :data_arrived(packet, _, _) {
    receiver_is_determined(design, receiver, packet, hop.to.receiver, roomy.to.receiver)
  }

  if hop.event is :ack_arrived(ack, _) {
    sender_is_determined(design, sender, ack, hop.to.sender, roomy.to.sender)
  }

  prove roomy.to.sender == hop.to.sender by { cases hop.step }
  prove roomy.to.receiver == hop.to.receiver by { cases hop.step }
  prove roomy.to.data.packets == hop.to.data.packets by { cases hop.step }
  prove roomy.to.data.overtaken == hop.to.data.overtaken by { cases hop.step }
  prove roomy.to.acks.packets == hop.to.acks.packets by { cases hop.step }
  prove roomy.to.acks.overtaken == hop.to.acks.overtaken by { cases hop.step }
}

pub proof fn flaw_stays_on_larger_wire(link: Link, roomy: Link) {
  require roomy.is_roomier_than(link)
  claim if link.flaw() is not none { roomy.flaw() is not none }
}
