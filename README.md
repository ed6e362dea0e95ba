# seqcheck

Are your sequence numbers wide enough? seqcheck explores every state that a small sliding-window protocol can reach on a faulty wire, for a transfer of any length. It draws the shortest packet story that delivers the wrong data, loses an acknowledged block or gets stuck.

Build it with `stet build -o tmp/seqcheck`, and put that on your PATH.

```
$ seqcheck --bits 1 --reordering 1
Protocol: numbers 0 to 1, send window 1, receive window 1, cumulative acks
Wire:     holds 2 each way, with up to 1 overtake of a packet
Restarts: none

WRONG DELIVERY in 7 steps

           sender                             receiver
 1      sends A ├── #0 A ──┐                  │
 2              │          └────────── #0 A ─>│ delivers A
                │                  ┌─ ack 1 ──┤
 3    resends A ├── #0 A ──┐       │          │
 4  ticks off A │<─ ack 1 ─│───────┘          │
 5      sends B ├── #1 B ──│─┐                │
 6              │          │ └──────── #1 B ─>│ delivers B
                │          │       ┌─ ack 0 ──┤
 7              │          └───────│── #0 A ─>│ delivers A IN PLACE OF C
                │                ┌─│─ ack 1 ──┤

The receiver delivered block A where block C belongs.
To play it again, add: --replay 'send data resend ack send data:2 data'

Explored 28 states of 1 word, 6 steps deep, with rotations folded.
```

Time runs down the page. Letters are the file's blocks, and `#0` is a sequence number. Of the shortest stories, it draws one with the fewest faults and restarts. Some more to try:

```
seqcheck --bits 2 --send-window 3 --loss --duplication    # go-back-N is safe
seqcheck --bits 2 --send-window 4 --loss                  # until the window is one too large
seqcheck --bits 3 --send-window 2 --receive-window 2 --acks selective --loss --restarts receiver
seqcheck --bits 2 --reordering 1 --replay 'send data resend ack send data:2 data'
```

The third finds a dead end, where a block is lost. The last plays the story above on wider numbers, where it does no harm.

## Options

| Option | Default | Meaning |
|-|-|-|
| `--bits 1..8` or `--numbers 2..256` | | How wide a sequence number is, or how many there are |
| `--send-window 1..32` | 1 | How many blocks may be unacknowledged. Any of them may be resent at any moment |
| `--receive-window 1..32` | 1 | How many blocks the receiver has room for |
| `--acks cumulative` | yes | Every data packet is answered with the number that the receiver expects next |
| `--acks selective` | | A packet is answered with its own number, if that's in the receiver's window or at most a send window behind it |
| `--capacity 1..8` | 2 | How many packets the wire holds each way |
| `--loss`, `--duplication` | off | The wire may lose any packet, or deliver one again |
| `--reordering 0..15` or `any` | 0 | How many later packets may overtake a packet |
| `--restarts sender`, `receiver` or `both` | neither | Who may restart, any number of times. An end keeps its position in the file, and forgets what was in its window |
| `--recovery resume` | yes | It keeps its numbering too |
| `--recovery zero` | | It numbers from 0 again, and the other end doesn't know |
| `--recovery handshake` | | Both ends start over from number 0, at the first undelivered block. The handshake overtakes whatever is on the wire, so it waits for that to clear unless the wire may reorder |
| `--max-states N` | 50,000,000 | How many states may be stored. A search also stops before it fills memory |
| `--max-steps 1..1000000` | no limit | Look only at stories of up to this many steps. A replay ignores it, as it does `--max-states` |
| `--fewest` | off | Find the narrowest safe width. The given width and capacity are the most to try. It can't go with `--replay` |
| `--replay STEPS` | | Play and draw these steps, and don't search |

Giving `--restarts` more than once is a bad option, so for both ends write `--restarts both`. Any other option that's repeated keeps its last value.

The steps are `send`, `resend`, `data` and `ack` (a packet arrives), `dup-data` and `dup-ack` (it arrives, and a copy stays), `lose-data`, `lose-ack`, `restart-sender` and `restart-receiver`. Each takes the oldest packet on its wire or block in the window, unless it has a suffix such as `:2`.

| Exit code | Meaning |
|-|-|
| 0 | SAFE, or NO FLAW within `--max-steps`, or a replay ends in no flaw |
| 1 | A WRONG DELIVERY or a DEAD END, even if there's no room to draw it |
| 2 | A bad option, or a replayed step that can't happen |
| 3 | UNFINISHED: the search ran out of room before it saw a flaw. It says how long a story it ruled out |
| 4 | The output couldn't be written |

A dead end is one of two things, whether or not a further restart might mend it.
- **A lost block:** the sender has ticked it off, the receiver has neither delivered it nor holds it in its proper place, and no packet on the wire carries it.
- **A standstill:** the wire is empty, the sender's window is full, and resending changes nothing.

The search goes on past a dead end, and draws it first if it's shorter than the wrong delivery. It leaves out a lost block's story if the wrong delivery's begins with it.

Drawing a story takes more memory than seeing its flaw. If there isn't enough, the search is UNFINISHED and says, for example, `A dead end was seen after 44 steps, but there's no room to draw it.` Raise STET_MEMORY, or give it a larger machine, to see the story.

**SAFE is about the wire that you described.** One that holds more packets, or reorders further, may break the same design. If the capacity is less than the send window, and the two windows add up to more than the count of numbers, a warning follows the SAFE line:

```
$ seqcheck --bits 2 --send-window 8
…
SAFE: on this wire, no story of any length has a wrong delivery or a dead end.
The windows add up to more than the 4 numbers, so a wire that holds more may break this design.
```

That design has a wrong delivery with `--capacity 3`. The warning doesn't change the exit code, and isn't given in a replay or with `--fewest`. It's a simple rule, so **a larger wire may also break a design that gets no warning,** as `--capacity 2` breaks `--bits 1 --reordering 1 --capacity 1`.

## A limit on steps

A large design never finishes. With `--max-steps`, it passes if no story of up to that many steps has a flaw, and exits with 0:

```
$ seqcheck --bits 4 --send-window 4 --receive-window 4 --acks selective --capacity 3 \
    --loss --duplication --reordering 2 --max-steps 12
…
NO FLAW in any story of up to 12 steps. Longer ones weren't tried.
The numbers can't wrap around in fewer than 31 steps, so their width has hardly been tested.

Explored 1,241,786 states of 2 words, 12 steps deep, with rotations folded.
```

**A design that passes isn't known to be safe,** since a longer story may break it.

Wrapping the numbers takes at least 2 × (count of numbers + 1) − capacity steps. If `--max-steps` is less than that, the warning above follows the NO FLAW line. It doesn't change the exit code, and isn't given in a replay or with `--fewest`. It's a simple rule, so **a longer story may also break a design that gets no warning.** `--bits 4 --send-window 16 --loss` passes 32 steps without one, and has a wrong delivery in 49.

If the search gets that deep and has found a dead end, it draws that, adds `No story of up to 12 steps has a wrong delivery. Longer ones weren't tried.` and exits with 1. A search that ends less deep prints and exits as it would with no limit: it found a wrong delivery, finished a small design, or ran out of room. So choose a length that fits. An UNFINISHED search says how long a story it had room for.

## The fewest numbers

Adding up windows can mislead, and the answer often depends on how much the wire holds. `--fewest` does the guessing for you:

```
$ seqcheck --fewest --numbers 16 --send-window 8 --capacity 4
Protocol: numbers 0 to 15, send window 8, receive window 1, cumulative acks
Wire:     holds 4 each way, with no faults
Restarts: none

Wire holds 1: safe with 2 numbers
Wire holds 2: flawed with 2 to 3 numbers, safe with 4 numbers
Wire holds 3: flawed with 2 to 5 numbers, safe with 6 numbers
Wire holds 4: flawed with 2 to 7 numbers, safe with 8 numbers

Without --fewest, and with --numbers 7 --capacity 4:
WRONG DELIVERY in 20 steps
…

FEWEST: it takes 8 numbers, on a wire that holds 4.
```

For each capacity from 1 up, it tries the widths from the narrowest until one is safe, and prints that wire's line at once. `--numbers 16` tries 2, 3 and so on, and `--bits 4` tries 1 to 4 bits. Each try is a search with your other options, all of `--max-states` and all of the memory. It stops at its first flaw of either kind. Without `--max-steps`, an unfinished try doesn't stop the others. A width that was flawed on a smaller wire isn't searched again.

The story is for the widest flawed width in the last line, on the smallest wire where that was flawed. It's the shortest flaw, even if that's a lost block which a search would leave out, and a wrong delivery wins a tie. If there's no room to draw it, a line says after how many steps it was seen, and the answer stands.

The answer comes from the last wire's line, so flaws in narrower widths don't make the exit code 1.

| Exit code | Answer |
|-|-|
| 0 | `FEWEST: it takes 8 numbers, on a wire that holds 4.` |
| 0 | With `--max-steps`, the narrowest width that isn't flawed has passed, so `It takes at least 7 numbers` |
| 1 | `NONE: nothing up to 5 bits is safe, on a wire that holds 3.` |
| 3 | Some width is UNFINISHED. One line says why for the narrowest, the next how long a story its try ruled out, and the last what's known, as in `It takes 5 to 8 numbers` or `It takes at least 8 numbers` |

Codes 2 and 4 mean what they always do. An unfinished answer tells you what `--max-steps` would fit its narrowest unfinished width, on the last wire:

```
UNFINISHED: there are more states than --max-states allows.
No story of up to 11 steps has a flaw with 5 numbers, but a longer one may.
It takes 5 to 8 numbers, on a wire that holds 2.
```

With `--max-steps`, each try has that limit, and a wire's tries also end at the first width that passes. That width isn't called safe or the fewest:

```
$ seqcheck --fewest --numbers 256 --reordering 1 --max-steps 7
…
Wire holds 2: flawed with 2 numbers, no flaw in up to 7 steps with 3 numbers
…
NO FLAW in any story of up to 7 steps with 3 numbers. Longer ones weren't tried.
It takes at least 3 numbers, on a wire that holds 2.
```

A try that runs out of room before it's that deep is unfinished, and ends its wire's tries too. So that wire's line names only one width as unfinished, and an unfinished answer has no upper end. The next wire is still tried, and tries that width again.

## Size and speed

A state packs into 1 to 7 words, and is kept as the receiver sees it, which folds rotated numberings into one. A restart that goes back to 0 singles out a number, so those designs have no rotations to fold.

Those words have three parts: the two ends, the data wire and the ack wire. Millions of states share a few thousand values of each part, so each value is stored once, and a state is one bit that joins three of them. A step is made for all the states with the same ends at once. The search still counts every state at its true depth, but leaves out a step if another story that's as good must lead to the same state. src/mover.stet and src/shortcut.stet say when that is.

These times are on four cores, with `--loss --duplication`.

| Acks | Bits | Windows | Wire holds | Verdict | States | Time | Memory |
|-|-|-|-|-|-|-|-|
| selective | 3 | 4 and 4 | 4 | safe | 14 million | 0.03 s | 40 MB |
| selective | 4 | 8 and 8 | 2 | safe | 20 million | 0.14 s | 100 MB |
| cumulative | 4 | 9 and 8 | 3 | wrong delivery | 39 million | 0.10 s | 150 MB |
| selective | 4 | 4 and 4 | 3, with 2 overtakes | unfinished | 49 million | 0.22 s | 150 MB |
| cumulative, with handshakes | 4 | 4 and 4 | 4 | safe | 4 million | 0.02 s | 11 MB |

Capacity and reordering make a search grow fastest. States share far less if wide windows meet a wire that holds only 1, or as many as 8. Then the default limit can take 7 seconds and 2 GB to reach.

## How sure it is

The protocol is written twice: plainly in src/link.stet, with its ends and wires, and for speed in src/mover.stet, with src/moves.stet and src/catalog.stet.

The parts of the fast search are proved one by one. **That they add up to a search which misses no state is only tested, and so are SAFE, NO FLAW and "shortest".** Each proof is about calls that return, so none rules out a crash. `stet prove --list-claims` lists them.

Below, "your design" is what the program makes of your options, and a verdict or an answer is what it has before that's put into words. Reading the options and wording the output are only tested. It's proved that your design has the `--restarts` that was read, and that a replay gets that design too.

The search goes a level at a time. A *level* is the states whose shortest stories have the same length. It's first *inspected* for flaws, and then *expanded* into the next. States with the same two ends make a *bundle*, and a *shard* is the share of the bundles that one thread works on.

**Proved of the plain link**
- A step is refused exactly when the design forbids it or there's no room for it. So the wire loses, duplicates and reorders only as you allowed, never holds more than its capacity, and only the ends that you chose restart.
- Each step changes the wires, their counts of overtakes and the two ends in just the way that's described for it. Only a send or a resend adds a data packet, which is the sender's own, and only an arrival adds an ack, which is the receiver's answer.
- A story's events and ending are what its steps make of a new link. Its flaw is the first wrong delivery, or else a standstill exactly if it ends in one, or else the earliest block that's lost, if any is.
- A lost block stays lost through any step but a restart, so it can't be delivered in its place without one.
- A story that ends in a flaw also plays on any wire that holds more, and ends in a flaw there.
- A story that has more `send` steps than there are numbers is at least as long as the figure in the warning about wrapping.

**Proved of the verdict,** without `--fewest` or `--replay`
- The search is of your design, with your `--max-states` and `--max-steps`. The exit code is its verdict's, unless the output was lost.
- The verdict is SAFE exactly when the search came to its end and saw no flaw. It comes to its end only when the next level is empty and no step is left to make.
- The verdict is NO FLAW exactly when the search stopped for `--max-steps` and saw no flaw. It stops so only if you gave that option, and only once it's at least that many levels deep.
- Before either verdict, it inspected every level, and never ran out of room.
- Until it sees a dead end, each inspection that finishes tests every bundle for one. A run that sees one traces its story, or else is unfinished.
- Once an inspection has seen a flaw, the exit code isn't 0 or 3. That holds in any memory, and even if the inspection is cut short or the search starts again.

It isn't proved that an inspection finds a level's wrong deliveries, only that it's asked to at each level that's expanded. Expanding checks that it did, on every run.

**Proved of `--fewest`**

A try's result is its search's verdict, so the gap above applies here too. A width counts as flawed if its try was flawed on your wire or a smaller one. An unfinished try counts as neither safe nor flawed, and nor does one that passed.
- If it names the fewest, that width was safe on your wire, and each narrower one is flawed. If it says that none is safe, every width up to yours is flawed.
- If its answer is a width that passed, that width passed on your wire, and each narrower one is flawed.
- The answer is unfinished exactly when a try on your wire is. Its range begins at the narrowest of those, with only flawed widths below, and any upper end is a safe width. Its length is the depth that the search of that narrowest width reached, on your wire.
- A wire's tries end at the first width that's safe or passes. With `--max-steps`, they also end at the first that's unfinished, so each wire has at most one unfinished try, and the answer has no upper end.
- Each try has all of `--max-states` and `--max-steps`, and the same memory as the others. The exit code is the answer's, unless the output was lost.
- The story is for the widest flawed try. It was played with that try's width and capacity, and ends in a flaw.

**Proved of the fast search's parts**

This table is for someone who changes the search, and uses the names in src/.

| Part | What's proved | Where that stops |
|-|-|-|
| Packing | In every layout, fields don't overlap, and what's written to one reads back. A packed wire behaves as a list of packets | That two states which mean the same have the same bits |
| The ends | The start, a packet's arrival, an ack's, a restart, the packets that may be sent and the test for a standstill all agree with the plain ends, with rotations folded. src/meaning.stet says what agreeing is | That a move gives up as out of reach only when it has to, and that the mover counts a send in the sender's window |
| Lost blocks | Of the blocks from the wanted one on, a packed state has lost one exactly if the plain link has. The quick test on the ends alone lets none through | That a bundle asks this of each of its states, with the right cargo |
| The wires | The change that stands for a step does to a packed wire what the step does to the plain one. The only loss that has one is the newest packet's | That the mover picks that change, for the right states. That a catalog is set up for its wire, and that its tables and sets are right |
| The interner | It finds exactly the values that were added, and each keeps one number | |
| Sets of states | A bitmap, a tile or a grid's row gets just the members that it should. Each member of a drained row was seen before or is passed on as new, and other rows and sets are left alone | That the intake keeps its numbers within their rows, and its sets apart, as those proofs suppose. That nothing is new twice. Listing and counting members |
| Steps that are left out | A loss can move back past a step that neither sent nor duplicated its packet. A lost duplicate is an arrival, and a lost resend is nothing. A sending can move on past a step of an ack or an earlier packet, if the sender still waits for its block. None of those changes the ending, or adds a step or a fault. On a wire that loses packets, an oldest ack that's ignored could be lost instead, with the same ending but one fault more | That these single exchanges add up to the arguments in src/mover.stet and src/shortcut.stet, and that the mover leaves out nothing else |
| The shortcut's end | A shard gives it up once one of its senders has ticked off a block that the receiver lacks, and no shard takes it unless all allow it | That each shard is shown its own share of a level |

**Checked on every run**
- Each story is played on the plain link before it's drawn, and has to end in the flaw that it's said to.
- Expanding a level meets no wrong delivery, and no move out of reach, that its inspection missed.

**Only tested**
- All that's in the table's last column. The fast moves are compared with the plain ones on random walks. Whole searches are compared with a plain search that leaves out no step, by verdict, count of states, depth, and each story's length and faults. test/compare.stet does that for 123 designs of up to 200,000 states, most of them drawn with windows up to 32 and wires that hold up to 8. Smaller ones are also compared with a search that folds nothing.
- That a bundle's test for a standstill finds its state with empty wires. In every design that has been tried, a lost block or a wrong delivery comes before any standstill, so no test has a whole search draw one.
- How long a story an unfinished search or try rules out, and how far its last line says it got. The length of a flaw that can't be drawn is tested too, and isn't replayed. test/undrawn.sh tries that in ten limits.
- That `--fewest` makes the right design of each width and capacity, that it draws the shortest flaw, on the smallest wire where it was seen, that it searches no flawed width again, and that each `Wire holds` line is right, including the last. Its tries and stories are compared with the plain search's. test/fewest.sh runs it on the largest inputs.
- That a search goes no further than `--max-steps`, and that one which ends sooner is as it would be with no limit. Searches with a limit are compared with the plain search, and for up to 6 steps with playing every story.
- That a search which fits in its limits does finish.
- That the protocol as it's described is the usual one, by the textbook bounds on window sizes, and that a safe design can always deliver another block.
- The options, including that a second `--restarts` is refused, the drawing, and the words of the report, including when each warning is given.

After a change to the search, also run `stet run slow/compare.stet`, which goes up to 1.5 million states and takes several minutes. The search's count of its memory is an estimate, which the gate doesn't check. So run `PROGRAM=tmp/seqcheck slow/memory.sh` too, which measures the peaks of some 580 searches and runs of `--fewest` in limits of 32 to 128 MB.
