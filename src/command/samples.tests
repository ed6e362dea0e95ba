// Designs and stories that several tests of the command share.

// Its receiver acknowledges a block that came early, and forgets that block when it restarts.
pub const forgetful =
  "--send-window 2 --receive-window 2 --acks selective --restarts receiver --loss"

// The same, with windows that take a long time to fill.
pub const wide =
  "--bits 5 --send-window 8 --receive-window 8 --acks selective --loss --restarts receiver"
