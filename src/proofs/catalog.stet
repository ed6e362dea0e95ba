// Why a change to a cargo agrees with what a step does to a plain wire.
part of catalog

// What a cargo has to have, to stand for each of a link's wires.
pub spec fn data_slots(link: Link) -> [Slot] {
  opaque

  claim result.size == link.data.packets.size
  claim every place, slot in result { slot == data_slot(link, place) }

  range_list(0, link.data.packets.size).map(place => data_slot(link, place))
}

pub spec fn ack_slots(link: Link) -> [Slot] {
  opaque

  claim result.size == link.acks.packets.size
  claim every place, slot in result { slot == ack_slot(link, place) }

  range_list(0, link.acks.packets.size).map(place => ack_slot(link, place))
}

spec fn data_slot(link: Link, place: Int) -> Slot {
  packet = link.data.packets.get(place) else return Slot {}
  Slot {
    number: folded(link.design, link.receiver, packet.number),
    block: counted(link.receiver, packet.block),
    overtaken: if link.design.wire.reordering is :up_to(_) {
      link.data.overtaken[place]
    } else {
      0
    },
  }
}

spec fn ack_slot(link: Link, place: Int) -> Slot {
  ack = link.acks.packets.get(place) else return Slot {}
  Slot {
    number: folded(link.design, link.receiver, ack),
    overtaken: if link.design.wire.reordering is :up_to(_) {
      link.acks.overtaken[place]
    } else {
      0
    },
  }
}

// Whether this is the change that stands for a step, on the data wire and then on the ack wire.
pub spec fn Change.is_for_data(self, link: Link, step: Step, next: Link, event: Event) -> Bool {
  match (step, event) {
    (_, :sent(sent) | :resent(sent)) => self is :push(packet)
      and packet.number == folded(link.design, link.receiver, sent.number)
      and packet.block == counted(link.receiver, sent.block)
    (:data(place, :lost), _) => self is :lose_newest and place == link.data.packets.size - 1
    (:data(_, fate), _) => self is :arrive(is_duplicated, delivered)
      and is_duplicated == (fate is :duplicated)
      and delivered == next.receiver.delivered.size - link.receiver.delivered.size
    (:restart(end), _) => @is_for_restart(link, end)
    else => self is :keep
  }
}

pub spec fn Change.is_for_acks(self, link: Link, step: Step, next: Link, event: Event) -> Bool {
  match (step, event) {
    (_, :data_arrived(_, _, some(ack))) => self is :answer(number, delivered)
      and number == folded(link.design, next.receiver, ack)
      and delivered == next.receiver.delivered.size - link.receiver.delivered.size
    (:ack(place, :lost), _) => self is :lose_newest and place == link.acks.packets.size - 1
    (:ack(_, fate), _) => self == :arrive(fate is :duplicated, 0)
    (:restart(end), _) => @is_for_restart(link, end)
    else => self is :keep
  }
}

spec fn Change.is_for_restart(self, link: Link, end: End) -> Bool {
  if (link.design.recovery, end) is (:handshake, _) | (:zero, :receiver) {
    self is :restart(rotation) and rotation == folded(link.design, link.receiver, 0)
  } else {
    self is :keep
  }
}

pub spec fn place_of(step: Step) -> Int {
  if step is :data(place, _) | :ack(place, _) { place } else { 0 }
}

// A step's change can be made to the cargo for the wire before it, and gives the one for the wire
// after it.
pub proof fn data_change_is_the_steps(
  link: Link,
  step: Step,
  next: Link,
  event: Event,
  change: Change,
) {
  require next.is_after(link, step, event), change.is_for_data(link, step, next, event)
  claim change.applies(link.design, data_slots(link), place_of(step))
  claim change.applied(link.design, data_slots(link), place_of(step)) == data_slots(next)

  step_turns_numbers(link, step, next, event)
  made = change.applied(link.design, data_slots(link), place_of(step))

  // After an arrival, both have each packet from the same earlier place.
  if change is :arrive(is_duplicated, _) {
    moved = place_of(step)
    prove every place, packet in next.data.packets {
      earlier = place + Int(place >= moved and not is_duplicated)
      link.data.packets.get(earlier) == packet
        and next.data.overtaken[place] == link.data.overtaken[earlier] + Int(earlier < moved)
    }
  }

  prove made.size == data_slots(next).size by { cases change }
  prove every place in 0..made.size { made[place] == data_slot(next, place) } by {
    cases change, event
  }
}

pub proof fn ack_change_is_the_steps(
  link: Link,
  step: Step,
  next: Link,
  event: Event,
  change: Change,
) {
  require next.is_after(link, step, event), change.is_for_acks(link, step, next, event)
  claim change.applies(link.design, ack_slots(link), place_of(step))
  claim change.applied(link.design, ack_slots(link), place_of(step)) == ack_slots(next)

  step_turns_numbers(link, step, next, event)
  made = change.applied(link.design, ack_slots(link), place_of(step))
  prove made.size == ack_slots(next).size by { cases change }
  prove every place in 0..made.size { made[place] == ack_slot(next, place) } by {
    cases change, event
  }
}

proof fn step_turns_numbers(link: Link, step: Step, next: Link, event: Event) {
  spec design = link.design
  spec delivered = next.receiver.delivered.size - link.receiver.delivered.size
  spec turn = if step is :restart(_) {
    folded(design, link.receiver, next.receiver.number)
  } else {
    delivered
  }

  require next.is_after(link, step, event)

  claim 0 <= delivered <= design.numbers
  claim if event is :data_arrived(_, _, none) { delivered == 0 }
  claim every number: Number {
    folded(design, next.receiver, number)
      == (folded(design, link.receiver, number) - turn).floor_mod(design.numbers)
  }
}
