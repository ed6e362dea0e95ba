// Two ends joined by a wire in each direction. This is the definition of what can happen, and it's
// kept plain, with true block positions and sequence numbers.
part proofs/link, proofs/capacity

import ./design { Design, End, Step, may_restart }
import ./ends { Block, Number, Packet, Reaction, Receiver, Sender }
import ./wire { Fate, Wire }

pub type Link {
  pub readonly design: Design,
  pub readonly sender: Sender,
  pub readonly receiver: Receiver,
  pub readonly data: Wire<Packet>,
  pub readonly acks: Wire<Number>,
}
  claim @data.rules == @design.wire and @acks.rules == @design.wire
  claim @sender.is_at_rest(@design) and @receiver.is_at_rest(@design)

// What a step did.
pub type Event =
  | sent(Packet)
  | resent(Packet)
  | data_lost(Packet)
  | data_arrived(Packet, Reaction, ack: Number?)
  | ack_lost(Number)
  | ack_arrived(Number, acked: List<Block>)
  | restarted(End)

pub type Flaw = wrong_delivery(got: Block, wanted: Block) | dead_end(DeadEnd)

pub type DeadEnd = standstill | lost_block(Block)

pub table Refusal | message: Str {
  window_full     | "the sender's window is full"
  not_waiting     | "the sender isn't waiting for an ack of that block"
  no_restart      | "that end may not restart"
}

pub fn Link.new(design: Design) -> Link {
  Link {
    design,
    sender: Sender {},
    receiver: Receiver.new(design),
    data: Wire.new(design.wire),
    acks: Wire.new(design.wire),
  }
}

// Returns the link after the step. Fails if the design doesn't allow that step here.
pub fn Link.after(self, step: Step) -> (Link, Event) {
  claim if succeeds { result.0.design == @design and @wire_allows(step) }
  claim if succeeds and step is :restart(end) {
    @design.restarts is :both
      or (@design.restarts, end) is (:sender, :sender) | (:receiver, :receiver)
  }

  // No step is refused if the design allows it and there's room.
  claim succeeds == @allows(step)

  // The wires and the ends change in just the way that the step and its event say.
  claim if succeeds { result.0.is_after(self, step, result.1) }

  var next = self
  event = match step {
    :send => next.send()
    :resend(place) => next.resend(place)
    :data(place, fate) => next.move_data(place, fate)
    :ack(place, fate) => next.move_ack(place, fate)
    :restart(end) => next.restart(end)
  }

  (next, event)
}

fn Link.send(edit self) -> Event {
  if not @sender.has_room(@design) { fail Refusal.window_full }
  packet = @sender.packet_at(@design, @sender.is_acked.size)
  @data.put(packet)
  @sender.is_acked.push(false)
  :sent(packet)
}

// Any block may time out at any moment, which covers every policy for timers.
fn Link.resend(edit self, place: Size) -> Event {
  if not @sender.is_waiting_for(place) { fail Refusal.not_waiting }
  packet = @sender.packet_at(@design, place)
  @data.put(packet)
  :resent(packet)
}

fn Link.move_data(edit self, place: Size, fate: Fate) -> Event {
  packet = @data.move(place, fate)
  if fate is :lost { return :data_lost(packet) }
  (reaction, ack) = @receiver.accept(@design, packet)
  if ack is some(number) { @acks.put(number) }
  :data_arrived(packet, reaction, ack)
}

fn Link.move_ack(edit self, place: Size, fate: Fate) -> Event {
  ack = @acks.move(place, fate)
  if fate is :lost { :ack_lost(ack) } else { :ack_arrived(ack, @sender.accept(@design, ack)) }
}

fn Link.restart(edit self, end: End) -> Event {
  if not may_restart(@design.restarts, end) { fail Refusal.no_restart }
  match @design.recovery {
    :resume => @forget(end)
    :zero => {
      @forget(end)
      match end {
        :sender => @sender.number = 0
        :receiver => @receiver.number = 0
      }
    }
    :handshake => @shake_hands()
  }

  :restarted(end)
}

fn Link.forget(edit self, end: End) {
  match end {
    :sender => @sender.is_acked.clear()
    :receiver => @receiver.held.fill(none)
  }
}

// The handshake crosses both wires, so it overtakes whatever is still on them.
fn Link.shake_hands(edit self) {
  @data.overtake(@data.packets.size)
  @acks.overtake(@acks.packets.size)
  @forget(:receiver)
  @receiver.number = 0
  @sender = Sender { oldest: @receiver.delivered.size }
}

pub fn Link.flaw(self) -> Flaw? {
  // It names the first block that was delivered out of its place, if there is one.
  spec right_count = if result is :wrong_delivery(_, wanted) {
    wanted
  } else {
    @receiver.delivered.size
  }

  claim every position in 0..right_count { @receiver.delivered.get(position) == position }
  claim if result is :wrong_delivery(got, wanted) {
    @receiver.delivered.get(wanted) == got and got != wanted
  } else {
    (result is :dead_end(:standstill)) == @stands_still()
  }

  // Failing those, it names the earliest block that's lost.
  claim if result is :dead_end(:lost_block(first)) { @has_lost(first) }
  claim every block: Block {
    if @has_lost(block) {
      result is some(flaw) and (if flaw is :dead_end(:lost_block(first)) { first <= block })
    }
  }

  for wanted, got in @receiver.delivered {
    if got != wanted { return :wrong_delivery(got, wanted) }
  }

  if @is_at_standstill() { return :dead_end(:standstill) }
  :dead_end(:lost_block(try @first_lost_block()))
}

spec fn Link.stands_still(self) -> Bool {
  @data.packets.is_empty()
    and @acks.packets.is_empty()
    and ends.are_stuck(@design, @sender, @receiver)
}

// All that's left to do is to resend, and that changes neither end, even if nothing is lost.
fn Link.is_at_standstill(self) -> Bool {
  claim result == @stands_still()

  if @data.packets.size > 0 or @acks.packets.size > 0 or @sender.has_room(@design) { return false }
  for place, is_acked in @sender.is_acked {
    if is_acked { continue }
    var sender = copy @sender, receiver = copy @receiver
    (_, ack) = receiver.accept(@design, sender.packet_at(@design, place))
    if ack is some(number) { _ = sender.accept(@design, number) }
    if sender != @sender or receiver != @receiver { return false }
  }

  true
}

// The sender has ticked the block off, the receiver lacks it, and no packet carries it.
pub spec fn Link.has_lost(self, block: Block) -> Bool {
  ends.is_missing(@sender, @receiver, block)
    and every packet in @data.packets { packet.block != block }
}

// A lost block is past mending: only a restart could bring it to the receiver.
pub proof fn lost_block_stays_lost(hop: Hop, block: Block) {
  require hop.is_real(), hop.step is not :restart(_), hop.from.has_lost(block)
  claim hop.to.has_lost(block)
}

pub fn Link.first_lost_block(self) -> Block? {
  claim if result is some(first) { @has_lost(first) }
  claim every block: Block {
    if @has_lost(block) { result is some(first) and first <= block }
  }

  for block in 0..@sender.oldest + @sender.is_acked.size {
    if not @sender.has_ticked_off(block) or @receiver.has(block) { continue }
    if not @data.packets.any(packet => packet.block == block) { return block }
  }

  none
}

pub spec fn Link.allows(self, step: Step) -> Bool { @wire_allows(step) and @ends_allow(step) }

pub spec fn Link.is_after(self, earlier: Link, step: Step, event: Event) -> Bool {
  earlier.allows(step)
    and @design == earlier.design
    and @has_wires_after(earlier, step, event)
    and @has_ends_after(earlier, event)
}

spec fn Link.wire_allows(self, step: Step) -> Bool {
  match step {
    :data(place, fate) => @data.allows(place, fate)
    :ack(place, fate) => @acks.allows(place, fate)
    :restart(_) if @design.recovery is :handshake =>
      @data.lets_pass(@data.packets.size) and @acks.lets_pass(@acks.packets.size)
    else => true
  }
}

spec fn Link.ends_allow(self, step: Step) -> Bool {
  match step {
    :send => @sender.is_acked.size < @design.send_window and not @data.is_full()
    :resend(place) => @sender.is_acked.get(place) == false and not @data.is_full()
    :data(_, :lost) | :ack(_, _) => true
    :data(place, _) => not @acks.is_full()
      or (@data.packets.get(place) is some(packet)
        and not @receiver.answers(@design, packet.number))
    :restart(end) => may_restart(@design.restarts, end)
  }
}

// Only a send adds a data packet, and that has the sender's own block and number. Only a data
// packet's arrival adds an ack, and that's the receiver's answer.
spec fn Link.has_wires_after(self, earlier: Link, step: Step, event: Event) -> Bool {
  Link { design, sender, receiver, data, acks } = earlier
  match (step, event) {
    (:send, :sent(packet)) => sender.has_packet(design, sender.is_acked.size, packet)
      and @data.is_after_put(data, packet)
      and @acks == acks
    (:resend(place), :resent(packet)) => sender.has_packet(design, place, packet)
      and @data.is_after_put(data, packet)
      and @acks == acks
    (:data(place, :lost), :data_lost(packet)) => data.packets.get(place) == packet
      and @data.is_after_move(data, place, :lost)
      and @acks == acks
    (:data(place, fate), :data_arrived(packet, _, answer)) => fate is not :lost
      and data.packets.get(place) == packet
      and @data.is_after_move(data, place, fate)
      and if receiver.answers(design, packet.number) {
        ack = if design.acks is :cumulative { @receiver.number } else { packet.number }
        answer == ack and @acks.is_after_put(acks, ack)
      } else {
        answer is none and @acks == acks
      }
    (:ack(place, :lost), :ack_lost(ack)) =>
      acks.packets.get(place) == ack and @acks.is_after_move(acks, place, :lost) and @data == data
    (:ack(place, fate), :ack_arrived(ack, _)) => fate is not :lost
      and acks.packets.get(place) == ack
      and @acks.is_after_move(acks, place, fate)
      and @data == data
    (:restart(end), :restarted(told)) => end == told
      and if design.recovery is :handshake {
        @data.is_after_handshake(data) and @acks.is_after_handshake(acks)
      } else {
        @data == data and @acks == acks
      }
    else => false
  }
}

spec fn Link.has_ends_after(self, earlier: Link, event: Event) -> Bool {
  Link { design, sender, receiver, .. } = earlier
  match event {
    :sent(_) => @sender.is_after_send(sender) and @receiver == receiver
    :resent(_) | :data_lost(_) | :ack_lost(_) => @sender == sender and @receiver == receiver
    :data_arrived(packet, _, _) =>
      @sender == sender and @receiver.is_after_packet(receiver, design, packet)
    :ack_arrived(ack, _) => @sender.is_after_ack(sender, design, ack) and @receiver == receiver
    :restarted(end) => @sender.is_after_restart(sender, design, end, receiver.delivered.size)
      and @receiver.is_after_restart(receiver, design, end)
  }
}
