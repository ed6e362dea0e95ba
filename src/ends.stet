// The two ends of the protocol, written plainly. The sender has an endless file of blocks, and the
// receiver should deliver each of them once, in order.
import ./design { Design }

// A position in the sender's file, counted from 0. It stands for the data there, so the receiver
// passes it on, and never decides anything by it.
pub type Block = Int

// A sequence number.
pub type Number = Int

pub data Packet { number: Number, block: Block }

// The window starts at the oldest block that isn't acknowledged, which has the given number.
// `is_acked` has an item for each block that has been sent from there on.
pub data Sender { oldest: Block = 0, number: Number = 0, is_acked: List<Bool> = [] }

pub fn Sender.has_room(self, design: Design) -> Bool { @is_acked.size < design.send_window }

pub fn Sender.is_waiting_for(self, place: Int) -> Bool { @is_acked.get(place) == false }

pub fn Sender.packet_at(self, design: Design, place: Int) -> Packet {
  Packet { number: (@number + place) % design.numbers, block: @oldest + place }
}

pub spec fn Sender.has_packet(self, design: Design, place: Int, packet: Packet) -> Bool {
  packet.block == @oldest + place and packet.number == (@number + place) % design.numbers
}

// Returns the blocks that the sender now believes have arrived, and didn't before.
pub fn Sender.accept(edit self, design: Design, ack: Number) -> List<Block> {
  distance = (ack - @number).floor_mod(design.numbers)
  (first, end) = match design.acks {
    :cumulative => (0, distance)
    :selective => (distance, distance + 1)
  }

  var acked = List<Block>()
  if end > @is_acked.size { return acked }
  for place in first..end {
    if not @is_acked[place] { acked.push(@oldest + place) }
    @is_acked[place] = true
  }

  while @is_acked.first() == true {
    _ = @is_acked.remove(0)
    @oldest += 1
    @number = (@number + 1) % design.numbers
  }

  acked
}

// The window starts at the given number. `held` has the blocks that came early, by their place.
pub data Receiver { number: Number = 0, held: List<Block?>, delivered: List<Block> = [] }

// A delivery starts at position `first` of the receiver's file.
pub type Reaction = ignored | held | delivered(first: Int, blocks: List<Block>)

pub fn Receiver.new(design: Design) -> Receiver {
  Receiver { held: List<Block?>.filled(design.receive_window, none) }
}

// A selective ack is only for a packet in the window, or at most a send window behind it.
pub spec fn Receiver.answers(self, design: Design, packet: Packet) -> Bool {
  ahead = (packet.number - @number).floor_mod(design.numbers)
  design.acks is :cumulative
    or ahead < design.receive_window
    or design.numbers - ahead <= design.send_window
}

// Returns what the receiver did with the packet, and its ack if it sends one.
pub fn Receiver.accept(edit self, design: Design, packet: Packet) -> (Reaction, Number?) {
  place = (packet.number - @number).floor_mod(design.numbers)
  is_in_window = place < design.receive_window
  reaction = if is_in_window { @store(design, place, packet.block) } else { Reaction.ignored }

  // A packet from just behind the window may be a resend whose first ack was lost.
  may_be_resend = design.numbers - place <= design.send_window
  ack: Number? = match design.acks {
    :cumulative => @number
    :selective => if is_in_window or may_be_resend { packet.number } else { none }
  }

  (reaction, ack)
}

fn Receiver.store(edit self, design: Design, place: Int, block: Block) -> Reaction {
  if @held[place] is not none { return :ignored }
  @held[place] = block
  if place > 0 { return :held }

  first = @delivered.size
  while @held[0] is some(next) {
    @delivered.push(next)
    _ = @held.remove(0)
    @held.push(none)
    @number = (@number + 1) % design.numbers
  }

  :delivered(first, copy @delivered[first..])
}
