// Designs and stories that several tests of the command share.

// Its receiver acknowledges a block that came early, and forgets that block when it restarts.
pub const forgetful =
  "--send-window 2 --receive-window 2 --acks selective --restarts receiver --loss"

// The same, with windows that take a long time to fill.
pub const wide =
  "--bits 5 --send-window 8 --receive-window 8 --acks selective --loss --restarts receiver"

// The shortest flaw of those two designs.
pub const forgotten_block_story = """
  DEAD END in 6 steps

             sender                         receiver
   1      sends A ├── #0 A ──┐              │
   2              │          ×              │ (the wire loses #0 A)
   3      sends B ├── #1 B ──┐              │
   4              │          └────── #1 B ─>│ holds B
                  │              ┌─ ack 1 ──┤
   5  ticks off B │<─ ack 1 ─────┘          │
   6              │                         * restarts

  The sender has ticked off block B, but the receiver lacks it and no copy is on the wire.
  To play it again, add: --replay 'send lose-data send data ack restart-receiver'
  """

// With 2 numbers, a resend that was overtaken arrives when its number is due again.
pub const overtaken_resend_story = """
  WRONG DELIVERY in 7 steps

             sender                             receiver
   1      sends A ├── #0 A ──┐                  │
   2              │          └────────── #0 A ─>│ delivers A
                  │                  ┌─ ack 1 ──┤
   3    resends A ├── #0 A ──┐       │          │
   4  ticks off A │<─ ack 1 ─│───────┘          │
   5      sends B ├── #1 B ──│─┐                │
   6              │          │ └──────── #1 B ─>│ delivers B
                  │          │       ┌─ ack 0 ──┤
   7              │          └───────│── #0 A ─>│ delivers A IN PLACE OF C
                  │                ┌─│─ ack 1 ──┤

  The receiver delivered block A where block C belongs.
  To play it again, add: --replay 'send data resend ack send data:2 data'
  """

// With 4 numbers and a receive window of 4, a duplicate is held as if it were a later block.
pub const held_duplicate_story = """
  WRONG DELIVERY in 13 steps

             sender                         receiver
   1      sends A ├── #0 A ──┐              │
   2              │          ├────── #0 A ─>│ delivers A (the wire keeps a duplicate)
                  │          │   ┌─ ack 0 ──┤
   3  ticks off A │<─ ack 0 ─│───┘          │
   4              │          └────── #0 A ─>│ holds A
                  │              ┌─ ack 0 ──┤
   5   ignores it │<─ ack 0 ─────┘          │
   6      sends B ├── #1 B ──┐              │
   7              │          └────── #1 B ─>│ delivers B
                  │              ┌─ ack 1 ──┤
   8  ticks off B │<─ ack 1 ─────┘          │
   9      sends C ├── #2 C ──┐              │
  10              │          └────── #2 C ─>│ delivers C
                  │              ┌─ ack 2 ──┤
  11  ticks off C │<─ ack 2 ─────┘          │
  12      sends D ├── #3 D ──┐              │
  13              │          └────── #3 D ─>│ delivers D, A IN PLACE OF E
                  │              ┌─ ack 3 ──┤

  The receiver delivered block A where block E belongs.
  To play it again, add: --replay 'send dup-data ack data ack send data ack send data ack send data'
  """
