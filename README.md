# seqcheck

Are your sequence numbers wide enough? seqcheck is for people who design a sliding-window protocol, such as a file system's replication link. You describe the protocol and how its wire may misbehave. seqcheck explores every state that they can reach, and draws the shortest packet story that delivers the wrong data, loses an acknowledged block or gets stuck. If there's no such story, it says SAFE.

## A first run

Build it with `stet build -o tmp/seqcheck`, and run `PATH="$PWD/tmp:$PATH"`. Then ask whether one bit is enough, if a later packet may overtake an earlier one:

```
$ seqcheck --bits 1 --reordering 1
Protocol: numbers 0 to 1, send window 1, receive window 1, cumulative acks
Wire:     holds 2 each way, with up to 1 overtake of a packet
Restarts: none

WRONG DELIVERY in 7 steps

           sender                             receiver
 1      sends A ├── #0 A ──┐                  │
 2              │          └────────── #0 A ─>│ delivers A
                │                  ┌─ ack 1 ──┤
 3    resends A ├── #0 A ──┐       │          │
 4  ticks off A │<─ ack 1 ─│───────┘          │
 5      sends B ├── #1 B ──│─┐                │
 6              │          │ └──────── #1 B ─>│ delivers B
                │          │       ┌─ ack 0 ──┤
 7              │          └───────│── #0 A ─>│ delivers A IN PLACE OF C
                │                ┌─│─ ack 1 ──┤

The receiver delivered block A where block C belongs.
To play it again, add: --replay 'send data resend ack send data:2 data'

Explored 28 states of 1 word, 6 steps deep, with rotations folded.
```

It isn't. Time runs down the page, letters are the file's blocks, and `#0` is a sequence number. Of the shortest stories, seqcheck draws one with the fewest faults and restarts. Here are some more designs to try:

```
seqcheck --bits 2 --send-window 3 --loss --duplication    # go-back-N is safe
seqcheck --bits 2 --send-window 4 --loss                  # until the window is one too large
seqcheck --bits 3 --send-window 2 --receive-window 2 --acks selective --loss --restarts receiver
seqcheck --bits 2 --reordering 1 --replay 'send data resend ack send data:2 data'
```

The third finds a dead end, where a block is lost. The last plays the story above on wider numbers, where it does no harm.

A *flaw* is a wrong delivery or a dead end. A dead end is one of two things, whether or not a further restart might mend it.
- **A lost block:** the sender has ticked it off, the receiver has neither delivered it nor holds it in its proper place, and no packet on the wire carries it.
- **A standstill:** the wire is empty, the sender's window is full, and resending changes nothing.

The search goes on past a dead end, and draws it first if it's shorter than the wrong delivery. It leaves out a lost block's story if the wrong delivery's begins with it.

## How far to trust it

**A story that it draws really happens.** On every run, each story is played again on a second, plain version of the protocol, and has to end in the flaw that's named.

**SAFE, NO FLAW and "shortest" are well tested, but they aren't proved.** They depend on a fast search missing no state. Many parts of that search are proved, but the whole is only tested, by comparing it with a slow and obvious search.

**SAFE is about the wire that you described.** One that holds more packets, or reorders further, may break the same design. For example, `--bits 2 --send-window 8` is SAFE, but has a wrong delivery with `--capacity 3`. So a warning follows SAFE if the capacity is less than the send window, and the two windows add up to more than the count of numbers. That's a simple rule, and a larger wire may also break a design that gets no warning, as `--capacity 2` breaks `--bits 1 --reordering 1 --capacity 1`.

**NO FLAW doesn't mean safe,** since a story that's longer than your `--max-steps` may break the design. A warning follows it if that limit is too short for the numbers to wrap, which takes at least 2 × (count of numbers + 1) − capacity steps. A longer story may also break a design that gets no warning. `--bits 4 --send-window 16 --loss` passes 32 steps without one, and has a wrong delivery in 49.

Neither warning changes the exit code, and neither is given in a replay or with `--fewest`.

### What is proved

These proofs start once your options have been read, and end before the answer is put into words. None of them rules out a crash.
- In a story, the wire loses, duplicates and reorders only as you allowed, and never holds more than its capacity. Only the ends that you chose restart. No other step is refused if there's room for it, and each step does just what the protocol says.
- A lost block stays lost unless an end restarts. A story that ends in a flaw also does so on any wire that holds more.
- An ordinary search is of your design, with your `--restarts`, `--max-states` and `--max-steps`. Its exit code goes with its answer, and so does that of `--fewest`, unless the output was lost.
- The answer is SAFE exactly when the search came to its end and saw no flaw. It's NO FLAW exactly when the search stopped for `--max-steps`, at least that deep, and saw none. A search that ran out of room gives neither answer.
- A search that has seen a flaw counts the design as flawed, however little memory it has.
- If `--fewest` names the fewest numbers, a search found that width safe on your wire, and found each narrower one flawed there or on a smaller wire. Its other answers follow from its searches too, and one that was unfinished or only passed counts as neither safe nor flawed.
- No story wraps the numbers in fewer steps than the warning says.

### What is only tested
- The search misses no state and no flaw, and its stories are the shortest. Whole searches are compared with the slow one on many small designs, and on 123 of up to 200,000 states. The tries and stories of `--fewest` are compared with it too.
- The lengths that it reports without a story are right, both for what an unfinished search ruled out and for a flaw that it had no room to draw.
- A search goes no further than `--max-steps`, and finishes if it fits in its limits.
- The protocol is the usual one, going by the textbook bounds on window sizes, and a safe design can always deliver another block.
- The options are read rightly, and the drawings, the words and the choice of when to warn are right.
- The search recognizes a standstill. In every design that has been tried, another flaw comes first, so no test has a whole search draw one.

## Options

| Option | Default | Meaning |
|-|-|-|
| `--bits 1..8` or `--numbers 2..256` | | How wide a sequence number is, or how many there are |
| `--send-window 1..32` | 1 | How many blocks may be unacknowledged. Any of them may be resent at any moment |
| `--receive-window 1..32` | 1 | How many blocks the receiver has room for |
| `--acks cumulative` | yes | Every data packet is answered with the number that the receiver expects next |
| `--acks selective` | | A packet is answered with its own number, if that's in the receiver's window or at most a send window behind it |
| `--capacity 1..8` | 2 | How many packets the wire holds each way |
| `--loss`, `--duplication` | off | The wire may lose any packet, or deliver one again |
| `--reordering 0..15` or `any` | 0 | How many later packets may overtake a packet |
| `--restarts sender`, `receiver` or `both` | neither | Who may restart, any number of times. An end keeps its position in the file, and forgets what was in its window |
| `--recovery resume` | yes | It keeps its numbering too |
| `--recovery zero` | | It numbers from 0 again, and the other end doesn't know |
| `--recovery handshake` | | Both ends start over from number 0, at the first undelivered block. The handshake overtakes whatever is on the wire, so it waits for that to clear unless the wire may reorder |
| `--max-states N` | 50,000,000 | How many states may be stored. A search also stops before it fills memory |
| `--max-steps 1..1000000` | no limit | Look only at stories of up to this many steps. A replay ignores it, as it does `--max-states` |
| `--fewest` | off | Find the narrowest safe width. The given width and capacity are the most to try. It can't go with `--replay` |
| `--replay STEPS` | | Play and draw these steps, and don't search |

Giving `--restarts` more than once is a bad option, so for both ends write `--restarts both`. Any other option that's repeated keeps its last value.

The steps are `send`, `resend`, `data` and `ack` (a packet arrives), `dup-data` and `dup-ack` (it arrives, and a copy stays), `lose-data`, `lose-ack`, `restart-sender` and `restart-receiver`. Each takes the oldest packet on its wire or block in the window, unless it has a suffix such as `:2`.

| Exit code | Meaning |
|-|-|
| 0 | SAFE, or NO FLAW within `--max-steps`, or a replay ends in no flaw |
| 1 | A WRONG DELIVERY or a DEAD END, even if there's no room to draw it |
| 2 | A bad option, or a replayed step that can't happen |
| 3 | UNFINISHED: the search ran out of room before it saw a flaw. It says how long a story it ruled out |
| 4 | The output couldn't be written |

Drawing a story takes more memory than seeing its flaw. If there isn't enough, the search is UNFINISHED and says, for example, `A dead end was seen after 44 steps, but there's no room to draw it.` Raise STET_MEMORY, or give it a larger machine, to see the story.

## A limit on steps

A large design never finishes. With `--max-steps`, it passes if no story of up to that many steps has a flaw:

```
$ seqcheck --bits 4 --send-window 4 --receive-window 4 --acks selective --capacity 3 \
    --loss --duplication --reordering 2 --max-steps 12
…
NO FLAW in any story of up to 12 steps. Longer ones weren't tried.
The numbers can't wrap around in fewer than 31 steps, so their width has hardly been tested.

Explored 1,241,786 states of 2 words, 12 steps deep, with rotations folded.
```

If the search gets that deep and has found a dead end, it draws that, says that no story so short has a wrong delivery, and exits with 1. A search that ends sooner answers as it would with no limit. If it's UNFINISHED, it says how long a story it had room for, so you can choose a limit that fits.

## The fewest numbers

Adding up windows can mislead, and the answer often depends on how much the wire holds. `--fewest` does the guessing for you:

```
$ seqcheck --fewest --numbers 16 --send-window 8 --capacity 4
Protocol: numbers 0 to 15, send window 8, receive window 1, cumulative acks
Wire:     holds 4 each way, with no faults
Restarts: none

Wire holds 1: safe with 2 numbers
Wire holds 2: flawed with 2 to 3 numbers, safe with 4 numbers
Wire holds 3: flawed with 2 to 5 numbers, safe with 6 numbers
Wire holds 4: flawed with 2 to 7 numbers, safe with 8 numbers

Without --fewest, and with --numbers 7 --capacity 4:
WRONG DELIVERY in 20 steps
…

FEWEST: it takes 8 numbers, on a wire that holds 4.
```

For each capacity from 1 up, it tries the widths from the narrowest until one is safe. `--numbers 16` tries 2, 3 and so on, and `--bits 4` tries 1 to 4 bits. Each try is a search with your other options. With `--max-steps`, a wire's tries also end at the first width that passes or is unfinished.

The answer comes from the last wire's line. The story is the shortest flaw of the widest flawed width in that line, on the smallest wire where that was flawed.

| Exit code | Answer |
|-|-|
| 0 | `FEWEST: it takes 8 numbers, on a wire that holds 4.` |
| 0 | With `--max-steps`, the narrowest width that isn't flawed has passed, so `It takes at least 7 numbers` |
| 1 | `NONE: nothing up to 5 bits is safe, on a wire that holds 3.` |
| 3 | Some width is UNFINISHED. One line says why for the narrowest, the next how long a story its try ruled out, and the last what's known, as in `It takes 5 to 8 numbers` or `It takes at least 8 numbers` |

## Size and speed

These times are on four cores, with `--loss --duplication`.

| Acks | Bits | Windows | Wire holds | Verdict | States | Time | Memory |
|-|-|-|-|-|-|-|-|
| selective | 3 | 4 and 4 | 4 | safe | 14 million | 0.03 s | 40 MB |
| selective | 4 | 8 and 8 | 2 | safe | 20 million | 0.14 s | 100 MB |
| cumulative | 4 | 9 and 8 | 3 | wrong delivery | 39 million | 0.10 s | 150 MB |
| selective | 4 | 4 and 4 | 3, with 2 overtakes | unfinished | 49 million | 0.22 s | 150 MB |
| cumulative, with handshakes | 4 | 4 and 4 | 4 | safe | 4 million | 0.02 s | 11 MB |

Capacity and reordering make a search grow fastest. Each state costs far more if wide windows meet a wire that holds only 1, or as many as 8. This run took 7 seconds and 4 GB:

```
seqcheck --numbers 128 --send-window 7 --receive-window 32 --acks selective --capacity 1 \
  --restarts both --loss --duplication
```

## For programmers

You don't need the rest of this page to use seqcheck.

The protocol is written twice: plainly in src/link.stet, and for speed in src/mover.stet, src/moves.stet and src/catalog.stet. So is the search, whose plain version is test/plain.stet. Keep the plain versions and the spec functions apart from the code that they check.

A state is kept as the receiver sees it, which folds rotated numberings into one, unless a restart goes back to 0 and so singles out a number. It packs into 1 to 7 words, for the two ends and the two wires. Each value of those parts is stored once, so a state is one bit. A *level* is the states whose shortest stories have the same length. Those with the same two ends make a *bundle*, and a *shard* is one thread's share of the bundles.

src/explorer.stet has its workers inspect each level for flaws, and then expand it into the next. src/tracer.stet finds a flaw's story. src/keeping.stet starts again if the levels weren't kept for that, and src/search.stet does if a state needs more words. The result is in src/findings.stet, and src/report.stet words it. The command's tests are in src/main.tests and src/command/.

### The proofs, part by part

Whatever is in the last column is only tested. `stet prove --list-claims` lists every claim.

| Part | What's proved | Where that stops |
|-|-|-|
| Stories | A story's events and ending are what its steps make of a new link. Its flaw is the first wrong delivery, or else a standstill exactly if it ends in one, or else the earliest lost block | |
| The explorer | It comes to its end only when the next level is empty and no step is left to make. Before SAFE or NO FLAW it inspected every level. Until it sees a dead end, each inspection that finishes tests every bundle for one. It traces one that it sees, or else is unfinished. Starting again forgets no flaw | That an inspection finds a level's wrong deliveries and moves out of reach, though expanding checks that on every run |
| `--fewest` | Each try has the same limits, and a wire's tries end just where this page says. The answer is unfinished exactly when a try on the last wire is, and its length is the narrowest such try's depth. The story is for the widest flawed try, and was played with its width and capacity | That it makes the right design of each width and capacity, searches no flawed width again, and draws on the smallest wire. That each `Wire holds` line is right |
| Packing | In every layout, fields don't overlap, and what's written to one reads back. A packed wire behaves as a list of packets | That two states which mean the same have the same bits |
| The ends | The start, a packet's arrival, an ack's, a restart, the packets that may be sent and the test for a standstill all agree with the plain ends, with rotations folded. src/meaning.stet says what agreeing is | That a move gives up as out of reach only when it has to, and that the mover counts a send in the sender's window |
| Lost blocks | Of the blocks from the wanted one on, a packed state has lost one exactly if the plain link has. The quick test on the ends alone lets none through | That a bundle asks this of each of its states, with the right cargo |
| The wires | The change that stands for a step does to a packed wire what the step does to the plain one. The only loss that has one is the newest packet's | That the mover picks that change, for the right states. That a catalog is set up for its wire, and that its tables and sets are right |
| The interner | It finds exactly the values that were added, and each keeps one number | |
| Sets of states | A bitmap, a tile or a grid's row gets just the members that it should. Each member of a drained row was seen before or is passed on as new, and other rows and sets are left alone | That the intake keeps its numbers within their rows, and its sets apart, as those proofs suppose. That nothing is new twice. Listing and counting members |
| Steps that are left out | A loss can move back past a step that neither sent nor duplicated its packet. A lost duplicate is an arrival, and a lost resend is nothing. A sending can move on past a step of an ack or an earlier packet, if the sender still waits for its block. None of those changes the ending, or adds a step or a fault. On a wire that loses packets, an oldest ack that's ignored could be lost instead, with the same ending but one fault more | That these single exchanges add up to the arguments in src/mover.stet and src/shortcut.stet, and that the mover leaves out nothing else |
| The shortcut's end | A shard gives it up once one of its senders has ticked off a block that the receiver lacks, and no shard takes it unless all allow it | That each shard is shown its own share of a level |

### Checking a change

Run `stet prove --thorough`, and then `stet test --thorough --scripts`.

After a change to the search, also run `stet run slow/compare.stet`, which goes up to 1.5 million states and takes several minutes. The search's count of its memory is an estimate, which the gate doesn't check. So run `PROGRAM=tmp/seqcheck slow/memory.sh` too, which measures the peaks of some 580 searches and runs of `--fewest` in limits of 32 to 128 MB.
