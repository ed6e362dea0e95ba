# Notes

## Open questions
SPEC.md is a brief, so these were decided here. The owner may want them otherwise.

- **What is a dead end?** A sender can always resend, so a link never runs out of steps. Here a dead end is a standstill: the wire is empty, the sender's window is full, and no resend, nor the ack that it draws, changes either end. A link may be doomed some steps before it stands still, and "shortest" counts up to the standstill. That a further restart might free it doesn't count.
  - With wide windows that's costly. `--bits 5 --send-window 8 --receive-window 8 --acks selective --loss --restarts receiver` loses a block for good in 6 steps (`send lose-data send data ack restart-receiver`). Its replay says NO FLAW, and its search is unfinished after 30 steps, with no standstill yet. The alternative is a third kind of flaw: the sender has ticked off a block that the receiver lacks.
- **Should a flaw be mentioned if there's no room to draw it?** Here it isn't, since only a story that has been replayed is reported. The search is unfinished, exits with 3, and says that a longer story may have a flaw. That happens to `--numbers 10 --send-window 4 --receive-window 4 --acks selective --reordering 2 --loss` in 24 MB. The alternative is to say that one was seen, and exit with 1.
- **Which is printed if a design has both flaws?** The search goes on past a dead end, and stops at the first wrong delivery. So a dead end is printed too if its story is the shorter one, and otherwise isn't looked for.
- **Which acknowledgment styles and restarts?** Cumulative and selective acks, and the three restarts that README.md describes. The real link may do something else.

## Rules that must always hold
1. Every story that I'm shown really happens: played a step at a time from the start, it ends in the wrong delivery or dead end that it's said to.
2. No story within my bounds reaches that kind of flaw in fewer steps.
3. The wire never loses, duplicates or reorders a packet unless I allowed that, and no end restarts unless I allowed that.
4. A search that runs out of room says that it's unfinished, and never that my design is safe.
5. If I'm told that my design is safe, it has no wrong delivery and no dead end, however long the transfer. Packing and folding states, and leaving out steps, hides nothing.

## Other rules
- A full wire makes an end wait, and never drops a packet. So a data packet that would draw an ack can't arrive while the ack wire is full.
- If a packet's number is that of a block which the receiver already holds, it keeps the one that it holds.
- If a window is larger than the count of numbers, a number means the earliest place in the window that has it.
- A duplicate keeps the original's place on the wire, and its count of overtakes. Each arrival of a later packet is one overtake, even if it's a duplicate. Losing a later packet isn't.
- Of the stories that tie in length and faults, the one that's drawn favors arrivals over sends, and loses a data packet in the step after it's sent. The limits don't change which it is.
- A replay plays all of its steps, even past a wrong delivery, and names the first one. It reports a dead end only if the last step ends in one.
- A dead end exits with 1 even if the search for a wrong delivery then runs out of room. The output says both.
- The states may take up to three quarters of the memory limit, which is STET_MEMORY, or else the container's or the machine's. Drawing a story needs every level of the search, and a mark for each state that's on some shortest story. Those count too, and the search is unfinished if they don't fit. One that didn't keep its levels starts again when it sees a flaw.
- A wire can have about 470 million different contents in one search, or more if it holds fewer than 5 packets or keeps order. Those take over 60 GB, and a search that needs more is out of memory.
- A search is also unfinished if a broken design takes the sender further from the receiver than a packed state can say, which is at least 254 blocks.
- The same options and memory limit give the same output, on any number of cores.
