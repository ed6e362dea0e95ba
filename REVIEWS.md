# Reviews

## 2027-01-08, after `--max-steps` (25bcfd4)

**No bug was found.**

### What was tried
- 13,160 drawn designs of up to 4 million states, against a plain search written apart from the project, in C++. They had up to 256 numbers, windows up to 32, wires that hold up to 8, and every fault and restart. Verdicts, exit codes, counts of states, depths, and each story's length and faults all agreed, and every story replayed. Every state of every safe design could deliver another block with no further fault.
- The same designs with `--max-steps` at the search's last level, and at a random one. Some 5,800 of them also had it one past that level, at the dead end and one before it, and were run in 16 to 32 MB.
- 9,840 runs of `--fewest` against that search, with and without `--max-steps`, and many with unfinished tries. Each wire's line, the story and the answer agreed. A separate scan of small designs, with 2 to 14 numbers, found none where a width wider than a safe one is flawed.
- About 31,900 searches in 16 to 512 MB, and 1,600 with no limit set. None crashed or went over its limit.
- 2,619 searches in 16 to 64 MB, again with `--max-steps` one past their depth, and a fifth of them on one core. The output was the same.
- Odd and extreme option values, malformed replays, a replay of 27,000 steps, `--max-states 2000000000`, a full or closed output, and all 24 given cases.

No search drew a standstill or outran what a packed state can say, so those two endings weren't seen.

### For the owner to decide
README.md or NOTES.md names each of these, so they aren't counted as bugs.

1. **`--fewest --max-steps` exits with 0 even if no width is safe.** `--fewest --numbers 8 --send-window 8 --capacity 4 --loss --max-steps 12` says "It takes at least 6 numbers" and exits with 0. Without the limit it says NONE and exits with 1, since that design takes 9. The words are true, but a script can't tell this from FEWEST by the exit code. It's the open question in NOTES.md.
2. **`--fewest` still fills its room once for each width, if `--max-steps` is a step too long to fit.** `--fewest --numbers 256 --send-window 4 --capacity 8 --duplication --reordering 4` takes 4 s with `--max-steps 11`. With 12 it was stopped after 5 minutes, still on the seventh wire. Each width that was sampled there takes about 3 s to run out of states at the same depth, so the run would take about half an hour. With `--numbers 8` it takes 17 s to say UNFINISHED and "at least 7 numbers". This is the wait that the ticket complains of. Should a wire's tries end at the first unfinished width when there's a limit on steps?
3. **The default capacity of 2 can hide that the numbers are too narrow for the window.** `--bits 2 --send-window 8` is SAFE, and with `--capacity 3` it has a wrong delivery in 12 steps. The output does say "on this wire". Should it also warn when the wire holds less than the send window?
4. **The default limit can cost twice the "7 seconds and 2 GB" that README.md gives.** `--numbers 128 --send-window 7 --receive-window 32 --acks selective --capacity 1 --restarts both --loss --duplication` took 12 to 17 s and 4 GB, on four cores. It keeps within STET_MEMORY if that's set.
