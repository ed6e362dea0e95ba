# Notes

## Rules that must always hold
1. Every story that I'm shown really happens: played a step at a time from the start, it ends in the wrong delivery, standstill or lost block that it's said to. For `--fewest`, that's with the options printed above it.
2. No story within the same bounds reaches that kind of flaw in fewer steps, or for `--fewest`, either kind. Standstills and lost blocks are one kind, the dead end.
3. The wire never loses, duplicates or reorders a packet unless I allowed that. No end restarts unless I allowed that, and no end that I named in `--restarts` is silently left out of a search or a replay.
4. A search that runs out of room says that it's unfinished, and never that my design is safe.
5. If I'm told that my design is safe, it has no wrong delivery and no dead end, however long the transfer. Packing and folding states, and leaving out steps, hides nothing.
6. If I'm told that no story of up to N steps has a flaw, or a wrong delivery, then none has. If I'm told that of some width, then none has with that width, on that wire.
7. A search that has seen a flaw tells me so, and never exits with 0 or 3, however little memory it has. With `--fewest`, a try that has seen one is never called safe or unfinished, and the exit code is the answer's.
8. If I'm told the fewest, that width is safe on my wire, and every narrower one has a flaw there. An unfinished try never counts as safe or as flawed.
9. With `--max-steps`, `--fewest` has at most one unfinished try for each wire.

## Other rules

### The link
- A full wire makes an end wait, and never drops a packet. So a data packet that would draw an ack can't arrive while the ack wire is full.
- If a packet's number is that of a block which the receiver already holds, it keeps the one that it holds.
- If a window is larger than the count of numbers, a number means the earliest place in the window that has it.
- A duplicate keeps the original's place on the wire, and its count of overtakes. Each arrival of a later packet is one overtake, even if it's a duplicate. Losing a later packet isn't.

### Flaws and their stories
- A standstill is told as one even if a block is lost too, and is then drawn even if the wrong delivery's story begins with it. At a standstill, neither a resend nor the ack that it draws changes either end.
- If several blocks are lost, the earliest is named. A copy on the wire counts under any number. A sender that restarts forgets the ticks in its window, so those blocks are no longer lost.
- The search stops at the first wrong delivery, so a dead end that's as long or longer isn't looked for.
- Of the stories that tie in length and faults, the one that's drawn favors arrivals over sends, and loses a data packet in the step after it's sent. The limits don't change which it is.
- A replay plays all of its steps, even past a wrong delivery, and names the first one. It reports a dead end only if the last step ends in one.
- A search stops at a flaw that it has no room to draw, and the "was seen after" line gives the length of the shortest story of that kind. If it saw both kinds and drew neither, that line names the dead end, which is the shorter. No line then says what was ruled out, even for a dead end of exactly `--max-steps` steps. With `--fewest`, the "Without --fewest" line still stands above it.

### Limits
- The states may take up to three quarters of the memory limit, which is STET_MEMORY, or else the container's or the machine's. To draw a story, every level of the search has to fit in that too, and so does a record of each state that's on some shortest story.
- A search starts again if it needs more words for a state, or if it sees a flaw and hasn't kept its levels. It keeps the flaws that it had seen and any dead end that it had drawn. If it had seen one, its last line gives the furthest that any start got, and otherwise how far the last one did.
- A wire can have about 470 million different contents in one search, or more if it holds fewer than 5 packets or keeps order. Those take over 60 GB, and a search that needs more is out of memory.
- A search is also unfinished if a broken design takes the sender further from the receiver than a packed state can say, which is at least 254 blocks.
- A search takes no step past `--max-steps`. So a wrong delivery one step further isn't told of, and a state that's further away can't use up the room or call for more words. A design whose furthest state is exactly that far away passes, and isn't called safe.

### `--fewest`
- A try has all of `--max-states` and all of the memory, and stops at its first flaw of either kind. It keeps no levels, so in the same memory it may finish, or rule out a longer story, where that search alone wouldn't. Only the width whose story is told is then searched with its levels, in all of the memory.
- Every wire is tried. A width that was flawed on a smaller one isn't searched again, but one that passed or was unfinished is.
- A wire's line is printed as soon as it's known. Neighboring unfinished widths are joined, even if they met different limits.
- The story may be a lost block that a search would leave out, and a wrong delivery wins a tie.
- An unfinished answer has an upper end only if a wider width is safe, so it has none with `--max-steps`.
- It stops trying as soon as its output is lost.

### The command
- If one of several `--restarts` has an unknown value, the message is about that value, and lists the four choices.
- The same options and memory limit give the same output, on any number of cores.
