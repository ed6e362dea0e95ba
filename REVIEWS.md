# Reviews

## 2027-01-08, after `--max-steps` (25bcfd4)

**No bug was found.**

### What was tried
- 13,160 drawn designs of up to 4 million states, against a plain search written apart from the project, in C++. They had up to 256 numbers, windows up to 32, wires that hold up to 8, and every fault and restart. Verdicts, exit codes, counts of states, depths, and each story's length and faults all agreed, and every story replayed. Every state of every safe design could deliver another block with no further fault.
- The same designs with `--max-steps` at the search's last level, and at a random one. Some 5,800 of them also had it one past that level, at the dead end and one before it, and were run in 16 to 32 MB.
- 9,840 runs of `--fewest` against that search, with and without `--max-steps`, and many with unfinished tries. Each wire's line, the story and the answer agreed. A separate scan of small designs, with 2 to 14 numbers, found none where a width wider than a safe one is flawed.
- About 31,900 searches in 16 to 512 MB, and 1,600 with no limit set. None crashed or went over its limit.
- 2,619 searches in 16 to 64 MB, again with `--max-steps` one past their depth, and a fifth of them on one core. The output was the same.
- Odd and extreme option values, malformed replays, a replay of 27,000 steps, `--max-states 2000000000`, a full or closed output, and all 24 given cases.

No search drew a standstill or outran what a packed state can say, so those two endings weren't seen.

### For the owner to decide
README.md or NOTES.md names each of these, so they aren't counted as bugs.

1. **`--fewest --max-steps` exits with 0 even if no width is safe.** `--fewest --numbers 8 --send-window 8 --capacity 4 --loss --max-steps 12` says "It takes at least 6 numbers" and exits with 0. Without the limit it says NONE and exits with 1, since that design takes 9. The words are true, but a script can't tell this from FEWEST by the exit code. It's the open question in NOTES.md.
2. **`--fewest` still fills its room once for each width, if `--max-steps` is a step too long to fit.** `--fewest --numbers 256 --send-window 4 --capacity 8 --duplication --reordering 4` takes 4 s with `--max-steps 11`. With 12 it was stopped after 5 minutes, still on the seventh wire. Each width that was sampled there takes about 3 s to run out of states at the same depth, so the run would take about half an hour. With `--numbers 8` it takes 17 s to say UNFINISHED and "at least 7 numbers". This is the wait that the ticket complains of. Should a wire's tries end at the first unfinished width when there's a limit on steps?
3. **The default capacity of 2 can hide that the numbers are too narrow for the window.** `--bits 2 --send-window 8` is SAFE, and with `--capacity 3` it has a wrong delivery in 12 steps. The output does say "on this wire". Should it also warn when the wire holds less than the send window?
4. **The default limit can cost twice the "7 seconds and 2 GB" that README.md gives.** `--numbers 128 --send-window 7 --receive-window 32 --acks selective --capacity 1 --restarts both --loss --duplication` took 12 to 17 s and 4 GB, on four cores. It keeps within STET_MEMORY if that's set.

## 2027-01-08, a second look (e7fe24b)

**No bug was found.** This looked where the review above didn't.

### What was tried
- **The drawings.** 30,000 random replays, some of thousands of steps, against a model written apart from the project. A checker followed each packet's line down the ladder, and compared every label, note and ending. They included 282 standstills and 472 lost blocks. All agreed, and about 23,900 impossible steps were each refused at the right position.
- **Where the limits meet.** 55,000 searches of 4,000 designs against a plain search in C++, with `--max-states` at exactly a level's count and one below, and `--max-steps` absent, at that level and one past it. Verdicts, counts, depths and ladders agreed, and no limit changed which story was drawn.
- **Large searches.** 92 designs of 4 to 50 million states, in 1 to 7 words, agreed with that search, with and without `--max-steps`. None of 4,999 drawn designs crashed at the default limits, and the slowest took 5 s.
- **"As before, and as fast."** 1,841 runs against the build from before the ticket (5078dc8), with some using `--fewest` or 24 MB. The output was the same to the byte, and they took 165 s against 166 s.
- **Following the program's advice.** 728 searches that ran out of memory or states each fitted when given the length that they had ruled out as `--max-steps`. 741 stories from `--fewest` replayed to the same ladder with the printed options added. Another 37 runs of `--fewest` were stopped at 8 s, and so weren't checked. Two of those were then left to finish, and took 53 and 86 s.
- Most of README.md's examples, repeated options, and odd values of STET_MEMORY.

Again no search drew a standstill or outran what a packed state can say. Standstills were seen only in replays.

### For the owner to decide
These break no stated rule, so they aren't counted as bugs. The four above are still open.

1. **A limit on steps can be too short for the numbers to wrap, and then a broken design passes.** README.md's example uses `--bits 4 --max-steps 12`, but it takes 17 sends to use a number for a second block. With `--reordering any` in place of 2, that example still says NO FLAW and exits with 0, though it has a wrong delivery in 49 steps. So does `--bits 4 --send-window 16 --loss --max-steps 12`. The words are true, and README.md warns that a pass isn't safe. But such a nightly check says nothing about whether the numbers are wide enough. Should the output say when the limit is too short for them to wrap?
2. **A repeated `--restarts` keeps only the last, with no warning.** `--bits 3 --send-window 2 --receive-window 2 --acks selective --loss --restarts receiver --restarts sender` is SAFE and exits with 0. With `--restarts both`, which is likely what was meant, it has a dead end in 6 steps. The heading does say "of the sender". Should that repeat be refused? Repeating `--numbers` or `--capacity` is useful, since it lets the options that `--fewest` prints be added to a command.
3. **An unfinished `--fewest` doesn't say what length would fit.** This adds to item 2 above. `--fewest --numbers 158 --acks selective --capacity 4 --reordering 13 --duplication --restarts receiver --max-steps 24` takes 86 s to say UNFINISHED, and gives no depth. With 20 steps it passes in 0.3 s. To learn how deep a try got, you have to search that width by itself.
