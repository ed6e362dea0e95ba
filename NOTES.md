# Notes

## Open questions
None.

## Rules that must always hold
1. Every story that I'm shown really happens: played a step at a time from the start, it ends in the wrong delivery, standstill or lost block that it's said to.
2. No story within my bounds reaches that kind of flaw in fewer steps. Standstills and lost blocks are one kind, the dead end, so no shorter story ends in either.
3. The wire never loses, duplicates or reorders a packet unless I allowed that, and no end restarts unless I allowed that.
4. A search that runs out of room says that it's unfinished, and never that my design is safe.
5. If I'm told that my design is safe, it has no wrong delivery and no dead end, however long the transfer. Packing and folding states, and leaving out steps, hides nothing.
6. A search that has seen a flaw tells me so, and never exits with 0 or 3, however little memory it has. With `--fewest`, a try that has seen one is never called safe or unfinished, and the exit code is the answer's.
7. If I'm told the fewest, that width is safe on my wire, and every narrower one has a flaw there. An unfinished try never counts as safe or as flawed.
8. The story that `--fewest` draws replays with the options printed above it, and no shorter one has a flaw of either kind with those.
9. If I'm told that no story of up to N steps has a flaw, or a wrong delivery, then none has. If I'm told that of some width, then none has with that width, on that wire.
10. Without `--max-steps`, every answer is as it was before that option, and as fast, except that a second `--restarts` is refused, SAFE may warn of a larger wire, and an unfinished `--fewest` says what length it ruled out.
11. No end that I named in `--restarts` is silently left out of a search or a replay.
12. With `--max-steps`, `--fewest` has at most one unfinished try for each wire.

## Other rules
- A standstill is told as one even if a block is lost too, and is then drawn even if the wrong delivery's story begins with it. At a standstill, neither a resend nor the ack that it draws changes either end.
- If several blocks are lost, the earliest is named. A copy on the wire counts under any number. A sender that restarts forgets the ticks in its window, so those blocks are no longer lost.
- The search stops at the first wrong delivery, so a dead end that's as long or longer isn't looked for.
- A full wire makes an end wait, and never drops a packet. So a data packet that would draw an ack can't arrive while the ack wire is full.
- If a packet's number is that of a block which the receiver already holds, it keeps the one that it holds.
- If a window is larger than the count of numbers, a number means the earliest place in the window that has it.
- A duplicate keeps the original's place on the wire, and its count of overtakes. Each arrival of a later packet is one overtake, even if it's a duplicate. Losing a later packet isn't.
- Of the stories that tie in length and faults, the one that's drawn favors arrivals over sends, and loses a data packet in the step after it's sent. The limits don't change which it is.
- A replay plays all of its steps, even past a wrong delivery, and names the first one. It reports a dead end only if the last step ends in one.
- A dead end exits with 1 even if the search for a wrong delivery then runs out of room. The output says both.
- A search stops at a flaw that it has no room to draw. It's unfinished, exits with 1, and says how long the shortest story of that kind is. If it saw both kinds and drew neither, it names the dead end, which is the shorter.
- A search that starts again, to keep its levels or in more words, keeps the flaws that it had seen and any dead end that it had drawn. If it had seen one, its last line gives the furthest that any try got, and otherwise how far the last try did.
- The states may take up to three quarters of the memory limit, which is STET_MEMORY, or else the container's or the machine's. Drawing a story needs every level of the search, and a mark for each state that's on some shortest story. Those count too, and the search is unfinished if they don't fit. One that didn't keep its levels starts again when it sees a flaw.
- A wire can have about 470 million different contents in one search, or more if it holds fewer than 5 packets or keeps order. Those take over 60 GB, and a search that needs more is out of memory.
- A search is also unfinished if a broken design takes the sender further from the receiver than a packed state can say, which is at least 254 blocks.
- A try of `--fewest` keeps no levels, so in the same memory it may finish, or rule out a longer story, where that search alone wouldn't. Only the width whose story is told is then searched with its levels, in all of the memory.
- Neighboring unfinished widths are joined, even if they met different limits. A width that was unfinished is tried again on the next wire.
- If `--fewest` has no room to draw its story, the "Without --fewest" line still stands above the "was seen after" line.
- `--fewest` stops trying as soon as its output is lost.
- A search takes no step past `--max-steps`. So a wrong delivery one step further isn't told of, and a state that's further away can't use up the room or call for more words.
- A design whose furthest state is exactly `--max-steps` away passes, and isn't called safe.
- A dead end of exactly `--max-steps` steps that there's no room to draw is told of like any other such flaw, with no line about wrong deliveries.
- A width that passed is tried again on the next wire.
- If one of several `--restarts` has an unknown value, the message is about that value, and lists the four choices.
- The same options and memory limit give the same output, on any number of cores.
