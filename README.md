# seqcheck

Are your sequence numbers wide enough? seqcheck explores every state that a small sliding-window protocol can reach on a faulty wire, for a transfer of any length. It draws the shortest packet story that delivers the wrong data or gets stuck.

Build it with `stet build -o tmp/seqcheck`, and put that on your PATH.

```
$ seqcheck --bits 1 --reordering 1
Protocol: numbers 0 to 1, send window 1, receive window 1, cumulative acks
Wire:     holds 2 each way, with up to 1 overtake of a packet
Restarts: none

WRONG DELIVERY in 7 steps

           sender                             receiver
 1      sends A ├── #0 A ──┐                  │
 2              │          └────────── #0 A ─>│ delivers A
                │                  ┌─ ack 1 ──┤
 3    resends A ├── #0 A ──┐       │          │
 4  ticks off A │<─ ack 1 ─│───────┘          │
 5      sends B ├── #1 B ──│─┐                │
 6              │          │ └──────── #1 B ─>│ delivers B
                │          │       ┌─ ack 0 ──┤
 7              │          └───────│── #0 A ─>│ delivers A IN PLACE OF C
                │                ┌─│─ ack 1 ──┤

The receiver delivered block A where block C belongs.
To play it again, add: --replay 'send data resend ack send data:2 data'

Explored 28 states of 1 word, 6 steps deep, with rotations folded.
```

Time runs down the page. Letters are the file's blocks, and `#0` is a sequence number. Of the shortest stories, it draws one with the fewest faults and restarts. Some more to try:

```
seqcheck --bits 2 --send-window 3 --loss --duplication    # go-back-N is safe
seqcheck --bits 2 --send-window 4 --loss                  # until the window is one too large
seqcheck --bits 3 --send-window 2 --receive-window 2 --acks selective --loss --restarts receiver
seqcheck --bits 2 --reordering 1 --replay 'send data resend ack send data:2 data'
```

The third finds a dead end. The last plays the story above on wider numbers, where it does no harm.

## Options

| Option | Default | Meaning |
|-|-|-|
| `--bits 1..8` or `--numbers 2..256` | | How wide a sequence number is, or how many there are |
| `--send-window 1..32` | 1 | How many blocks may be unacknowledged. Any of them may be resent at any moment |
| `--receive-window 1..32` | 1 | How many blocks the receiver has room for |
| `--acks cumulative` | yes | Every data packet is answered with the number that the receiver expects next |
| `--acks selective` | | A packet is answered with its own number, if that's in the receiver's window or at most a send window behind it |
| `--capacity 1..8` | 2 | How many packets the wire holds each way |
| `--loss`, `--duplication` | off | The wire may lose any packet, or deliver one again |
| `--reordering 0..15` or `any` | 0 | How many later packets may overtake a packet |
| `--restarts sender`, `receiver` or `both` | neither | Who may restart, any number of times. An end keeps its position in the file, and forgets what was in its window |
| `--recovery resume` | yes | It keeps its numbering too |
| `--recovery zero` | | It numbers from 0 again, and the other end doesn't know |
| `--recovery handshake` | | Both ends start over from number 0, at the first undelivered block. The handshake overtakes whatever is on the wire, so it waits for that to clear unless the wire may reorder |
| `--max-states N` | 50,000,000 | How many states may be stored. A search also stops before it fills memory |
| `--replay STEPS` | | Play and draw these steps, and don't search |

The steps are `send`, `resend`, `data` and `ack` (a packet arrives), `dup-data` and `dup-ack` (it arrives, and a copy stays), `lose-data`, `lose-ack`, `restart-sender` and `restart-receiver`. Each takes the oldest packet on its wire or block in the window, unless it has a suffix such as `:2`.

| Exit code | Meaning |
|-|-|
| 0 | SAFE, or a replay ends in no flaw |
| 1 | A WRONG DELIVERY, or a DEAD END: the wire is empty, the sender's window is full, and resending changes nothing |
| 2 | A bad option, or a replayed step that can't happen |
| 3 | UNFINISHED: the search ran out of room with no flaw found. It says how long a story it ruled out |
| 4 | The output couldn't be written |

**SAFE is about the wire that you described.** One that holds more packets, or reorders further, may break the same design.

## Size and speed

A state packs into 1 to 7 words, and is kept as the receiver sees it, which folds rotated numberings into one. A restart that goes back to 0 singles out a number, so those designs have no rotations to fold.

Those words have three parts: the two ends, the data wire and the ack wire. Millions of states share a few thousand values of each part, so each value is stored once, and a state is one bit that joins three of them. A step is made for all the states with the same ends at once. The search still counts every state at its true depth, but leaves out a step if another story that's as good must lead to the same state. src/mover.stet and src/shortcut.stet say when that is.

These times are on four cores, with `--loss --duplication`.

| Acks | Bits | Windows | Wire holds | Verdict | States | Time | Memory |
|-|-|-|-|-|-|-|-|
| selective | 3 | 4 and 4 | 4 | safe | 14 million | 0.03 s | 40 MB |
| selective | 4 | 8 and 8 | 2 | safe | 20 million | 0.14 s | 100 MB |
| cumulative | 4 | 9 and 8 | 3 | wrong delivery | 39 million | 0.10 s | 150 MB |
| selective | 4 | 4 and 4 | 3, with 2 overtakes | unfinished | 49 million | 0.22 s | 150 MB |
| cumulative, with handshakes | 4 | 4 and 4 | 4 | safe | 4 million | 0.02 s | 11 MB |

Capacity and reordering make a search grow fastest. States share far less if wide windows meet a wire that holds only 1, or as many as 8. Then the default limit can take 7 seconds and 2 GB to reach.

## How sure it is

The protocol is written twice: plainly in src/link.stet, with its ends and wires, and for speed in src/mover.stet, with src/moves.stet and src/catalog.stet.

**Proved**
- On the plain link, a packet leaves the wire only by arriving or by a loss that you allowed. It stays after arriving only if you allowed duplication, and is never altered or overtaken more often than you allowed. A wire never holds more than its capacity, and only the ends that you chose restart.
- The verdict is safe exactly when the explorer reports that it reached its end and met no dead end. That the explorer reports truly, and how the verdict is printed, are only tested.

**Checked on every run**
- Each story is played on the plain link before it's drawn, and has to end in the flaw that it's said to.

**Only tested**
- That stories are the shortest, and that packing, folding and leaving out steps hide none. The fast moves are compared with the plain ones on random walks, and the search with a plain one, both folded and unfolded.
- That a search which runs out of room is unfinished, even if it's one state short.
- That the ends follow the protocol, including the textbook bounds on window sizes, and that a safe design can always deliver another block.
- The drawing, the options and the exit codes.
