// What a maintainer chooses, and the steps that a story is made of.
import ./wire { Fate }

pub const max_numbers = 256
pub const max_window = 32

pub type NumberCount = Int where 2 <= it <= max_numbers
pub type Window = Int where 1 <= it <= max_window

// A cumulative ack has the number that the receiver expects next. A selective ack has the number of
// the one packet that it answers.
pub type AckStyle = cumulative | selective

pub data Design {
  numbers: NumberCount,  // Sequence numbers run from 0 to one less than this, and then wrap.
  send_window: Window = 1,
  receive_window: Window = 1,
  acks: AckStyle = :cumulative,
  wire: wire.Rules = wire.Rules {},  // Each direction has a wire with these rules.
}

// A place counts from 0, which is the oldest block in the sender's window or packet on a wire.
pub type Step =
  | send
  | resend(place: Size)
  | data(place: Size, fate: Fate)
  | ack(place: Size, fate: Fate)
