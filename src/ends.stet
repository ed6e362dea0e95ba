// The two ends of the protocol, written plainly. The sender has an endless file of blocks, and the
// receiver should deliver each of them once, in order.
import ./design { Design, End }

// A position in the sender's file, counted from 0. It stands for the data there, so the receiver
// passes it on, and never decides anything by it.
pub type Block = Int

// A sequence number.
pub type Number = Int

pub data Packet { number: Number, block: Block }

// The window starts at the oldest block that isn't acknowledged, which has the given number.
// `is_acked` has an item for each block that has been sent from there on.
pub data Sender { oldest: Block = 0, number: Number = 0, is_acked: List<Bool> = [] }

pub fn Sender.has_room(self, design: Design) -> Bool { @is_acked.size < design.send_window }

pub fn Sender.is_waiting_for(self, place: Int) -> Bool { @is_acked.get(place) == false }

// Whether it believes that the block has arrived, even if its window has moved past that.
pub fn Sender.has_ticked_off(self, block: Block) -> Bool {
  block < @oldest or @is_acked.get(block - @oldest) == true
}

pub fn Sender.packet_at(self, design: Design, place: Int) -> Packet {
  Packet { number: (@number + place) % design.numbers, block: @oldest + place }
}

pub spec fn Sender.has_packet(self, design: Design, place: Int, packet: Packet) -> Bool {
  packet.block == @oldest + place and packet.number == (@number + place) % design.numbers
}

// Between steps, the window has slid as far as it can. Only a selective ack leaves a gap in it.
pub spec fn Sender.is_at_rest(self, design: Design) -> Bool {
  0 <= @number < design.numbers
    and @is_acked.size <= design.send_window
    and every place, is_acked in @is_acked {
      if is_acked { design.acks is :selective and 0 < place < design.numbers }
    }
}

// Whether the block at this place has been acknowledged, by this ack or an earlier one.
pub spec fn Sender.ticks_off(self, design: Design, ack: Number, place: Int) -> Bool {
  distance = (ack - @number).floor_mod(design.numbers)
  @is_acked.get(place) is some(is_acked)
    and (is_acked or match design.acks {
      :cumulative => place < distance <= @is_acked.size
      :selective => place == distance
    })
}

// The window has slid past some blocks, all of which are acknowledged.
pub spec fn Sender.has_slid(self, earlier: Sender, design: Design, ack: Number) -> Bool {
  slide = @oldest - earlier.oldest
  slide >= 0
    and (every place in 0..slide { earlier.ticks_off(design, ack, place) })
    and @is_acked.size == earlier.is_acked.size - slide
    and (every place, is_acked in @is_acked {
      is_acked == earlier.ticks_off(design, ack, slide + place)
    })
    and @number == (earlier.number + slide) % design.numbers
}

pub spec fn Sender.is_after_ack(self, earlier: Sender, design: Design, ack: Number) -> Bool {
  if earlier.is_at_rest(design) { @has_slid(earlier, design, ack) and @is_at_rest(design) }
}

// Returns the blocks that the sender now believes have arrived, and didn't before.
pub fn Sender.accept(edit self, design: Design, ack: Number) -> List<Block> {
  claim @is_after_ack(old self, design, ack)
  claim if (old self).is_at_rest(design) { (self == old self) == (old self).ignores(design, ack) }

  distance = (ack - @number).floor_mod(design.numbers)
  (first, end) = match design.acks {
    :cumulative => (0, distance)
    :selective => (distance, distance + 1)
  }

  var acked = List<Block>()
  if end > @is_acked.size { return acked }
  for place in first..end {
    if not @is_acked[place] { acked.push(@oldest + place) }
    @is_acked[place] = true
  }

  while @is_acked.first() == true {
    _ = @is_acked.remove(0)
    @oldest += 1
    @number = (@number + 1) % design.numbers
  }

  acked
}

// The window starts at the given number. `held` has the blocks that came early, by their place.
pub data Receiver { number: Number = 0, held: List<Block?>, delivered: List<Block> = [] }

// A delivery starts at position `first` of the receiver's file.
pub type Reaction = ignored | held | delivered(first: Int, blocks: List<Block>)

pub fn Receiver.new(design: Design) -> Receiver {
  Receiver { held: List<Block?>.filled(design.receive_window, none) }
}

// Whether it has delivered or holds the block, in its proper place.
pub fn Receiver.has(self, block: Block) -> Bool {
  @delivered.get(block) == block or (@held.get(block - @delivered.size) else none) == block
}

// A selective ack is only for a packet in the window, or at most a send window behind it.
pub spec fn Receiver.answers(self, design: Design, number: Number) -> Bool {
  ahead = (number - @number).floor_mod(design.numbers)
  design.acks is :cumulative
    or ahead < design.receive_window
    or design.numbers - ahead <= design.send_window
}

// A receiver never holds the block that it wants, since it delivers that at once.
pub spec fn Receiver.is_at_rest(self, design: Design) -> Bool {
  0 <= @number < design.numbers
    and @held.size == design.receive_window
    and every place, held in @held { held is none or 0 < place < design.numbers }
}

// The block that's at this place once the packet is stored. One that's already held is kept.
pub spec fn Receiver.block_at(self, design: Design, packet: Packet, place: Int) -> Block? {
  if not 0 <= place < @held.size { return none }
  is_packets = place == (packet.number - @number).floor_mod(design.numbers)
  if @held[place] is none and is_packets { packet.block } else { @held[place] }
}

// The blocks up to some place have been delivered, and the window has slid past them.
pub spec fn Receiver.has_slid(self, earlier: Receiver, design: Design, packet: Packet) -> Bool {
  slide = @delivered.size - earlier.delivered.size
  earlier.delivered.is_prefix_of(@delivered)
    and (every place in 0..slide {
      earlier.block_at(design, packet, place) == @delivered[earlier.delivered.size + place]
    })
    and @held.size == earlier.held.size
    and (every place, held in @held { held == earlier.block_at(design, packet, slide + place) })
    and @number == (earlier.number + slide) % design.numbers
}

pub spec fn Receiver.is_after_packet(
  self,
  earlier: Receiver,
  design: Design,
  packet: Packet,
) -> Bool {
  if earlier.is_at_rest(design) { @has_slid(earlier, design, packet) and @is_at_rest(design) }
}

// Returns what the receiver did with the packet, and its ack if it sends one.
pub fn Receiver.accept(edit self, design: Design, packet: Packet) -> (Reaction, Number?) {
  claim @is_after_packet(old self, design, packet)
  claim if (old self).is_at_rest(design) {
    (self == old self) == (old self).ignores(design, packet.number)
  }

  place = (packet.number - @number).floor_mod(design.numbers)
  is_in_window = place < design.receive_window
  reaction = if is_in_window { @store(design, place, packet) } else { Reaction.ignored }

  // A packet from just behind the window may be a resend whose first ack was lost.
  may_be_resend = design.numbers - place <= design.send_window
  ack: Number? = match design.acks {
    :cumulative => @number
    :selective => if is_in_window or may_be_resend { packet.number } else { none }
  }

  (reaction, ack)
}

fn Receiver.store(edit self, design: Design, place: Int, packet: Packet) -> Reaction {
  proved require place == (packet.number - @number).floor_mod(design.numbers)
  claim @is_after_packet(old self, design, packet)

  if @held[place] is not none { return :ignored }
  @held[place] = packet.block
  if place > 0 { return :held }

  first = @delivered.size
  while @held[0] is some(next) {
    @delivered.push(next)
    _ = @held.remove(0)
    @held.push(none)
    @number = (@number + 1) % design.numbers
  }

  :delivered(first, copy @delivered[first..])
}

pub spec fn Sender.is_after_send(self, earlier: Sender) -> Bool {
  (@oldest, @number) == (earlier.oldest, earlier.number) and @is_acked == earlier.is_acked + [false]
}

// `wanted` is the first block that isn't delivered.
pub spec fn Sender.is_after_restart(
  self,
  earlier: Sender,
  design: Design,
  end: End,
  wanted: Int,
) -> Bool {
  match (design.recovery, end) {
    (:handshake, _) => (@oldest, @number) == (wanted, 0) and @is_acked.is_empty()
    (:zero, :sender) => self == Sender { oldest: earlier.oldest }
    (:resume, :sender) => self == Sender { oldest: earlier.oldest, number: earlier.number }
    (_, :receiver) => self == earlier
  }
}

pub spec fn Receiver.is_after_restart(self, earlier: Receiver, design: Design, end: End) -> Bool {
  if end is :sender and design.recovery is not :handshake { return self == earlier }
  @number == (if design.recovery is :resume { earlier.number } else { 0 })
    and @delivered == earlier.delivered
    and @held.size == earlier.held.size
    and every held in @held { held is none }
}

// The sender has ticked the block off, but the receiver has neither delivered it nor holds it in
// its proper place.
pub spec fn is_missing(sender: Sender, receiver: Receiver, block: Block) -> Bool {
  is_ticked_off = block < sender.oldest or sender.is_acked.get(block - sender.oldest) == true
  is_held = receiver.held.get(block - receiver.delivered.size) is some(some(held)) and held == block
  block >= 0 and is_ticked_off and receiver.delivered.get(block) != block and not is_held
}

// The sender's window is full, and no resend, nor the ack that it draws, changes either end.
pub spec fn are_stuck(design: Design, sender: Sender, receiver: Receiver) -> Bool {
  sender.is_acked.size == design.send_window and every place, is_acked in sender.is_acked {
    is_acked or is_futile(design, sender, receiver, (sender.number + place) % design.numbers)
  }
}

// Whether a packet with this number would be ignored, and so would its ack.
pub spec fn is_futile(design: Design, sender: Sender, receiver: Receiver, number: Number) -> Bool {
  opaque
  ack = if design.acks is :cumulative { receiver.number } else { number }
  receiver.ignores(design, number)
    and (sender.ignores(design, ack) or not receiver.answers(design, number))
}

pub spec fn Receiver.ignores(self, design: Design, number: Number) -> Bool {
  @held.get((number - @number).floor_mod(design.numbers)) is not some(none)
}

pub spec fn Sender.ignores(self, design: Design, ack: Number) -> Bool {
  distance = (ack - @number).floor_mod(design.numbers)
  match design.acks {
    :cumulative => distance == 0 or distance > @is_acked.size
    :selective => @is_acked.get(distance) != false
  }
}
