// What a maintainer chooses, and the steps that a story is made of.
import ./wire { Fate }

pub const max_numbers = 256
pub const max_window = 32

pub type NumberCount = Int where 2 <= it <= max_numbers
pub type Window = Int where 1 <= it <= max_window

// A cumulative ack has the number that the receiver expects next. A selective ack has the number of
// the one packet that it answers.
pub type AckStyle = cumulative | selective

pub type End = sender | receiver
pub type Restarts = neither | sender | receiver | both

// An end that restarts keeps its position in the file, and forgets what was in its window.
pub type Recovery =
  | resume     // It keeps its numbering too.
  | zero       // It numbers from 0 again, and the other end doesn't know.
  | handshake  // Both ends start over from number 0, at the first block that isn't delivered.

pub data Design {
  numbers: NumberCount,  // Sequence numbers run from 0 to one less than this, and then wrap.
  send_window: Window = 1,
  receive_window: Window = 1,
  acks: AckStyle = :cumulative,
  restarts: Restarts = :neither,
  recovery: Recovery = :resume,
  wire: wire.Rules = wire.Rules {},  // Each direction has a wire with these rules.
}

// These two wrap around without dividing, so the amount can't be more than the count of numbers.
pub inline fn Design.plus(self, number: Int, amount: Int) -> Int {
  sum = number + amount
  if sum >= @numbers { sum - @numbers } else { sum }
}

pub inline fn Design.minus(self, number: Int, amount: Int) -> Int {
  difference = number - amount
  if difference < 0 { difference + @numbers } else { difference }
}

// Whether a packet draws an ack, if its number is this far past the one that's expected.
pub inline fn Design.answers(self, distance: Int) -> Bool {
  @acks is :cumulative or distance < @receive_window or @numbers - distance <= @send_window
}

// The numbers are too few for the windows, but the wire may be too small to show it.
pub fn Design.wire_may_hide_a_flaw(self) -> Bool {
  @wire.capacity < @send_window and @send_window + @receive_window > @numbers
}

// It takes one send more than there are numbers, and a step for each of those packets to leave the
// wire, but for as many as it holds.
pub fn Design.min_steps_to_wrap(self) -> Int { 2 * (@numbers + 1) - @wire.capacity }

// A place counts from 0, which is the oldest block in the sender's window or packet on a wire.
pub type Step =
  | send
  | resend(place: Size)
  | data(place: Size, fate: Fate)
  | ack(place: Size, fate: Fate)
  | restart(End)

pub table may_restart(restarts: Restarts, end: End) -> Bool {
  :both     | _         => true
  :sender   | :sender   => true
  :receiver | :receiver => true
  _         | _         => false
}

// Each loss, duplicate, overtaking arrival and restart counts as one.
pub inline fn Step.fault_count(self) -> u32 {
  match self {
    :send | :resend(_) => 0
    :data(_, :lost) | :ack(_, :lost) | :restart(_) => 1
    :data(place, fate) | :ack(place, fate) => u32(place > 0) + u32(fate is :duplicated)
  }
}
