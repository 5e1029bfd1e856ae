# Notes

## Open questions about the spec
- **What is "progress"?** Here it's a new checkpoint that is at least one instruction past the last one, even if nothing was written. So a program that loops without output never causes a safe stop, and agreeing to wait for input doesn't count.
- **What does reset keep?** Here, only the program and the settings. Memory is zeroed, unread inputs are dropped, and the program starts over, so it may send again what it sent before the reset. Resuming from the checkpoint instead would make a safe stop just one more retry.
- **Does "everything they write" include registers?** Here registers are compared along with each write, and at a fixed interval when there is none, but not on every cycle. A flip that the program overwrites before then is never noticed.
- **What if both cores go wrong in the same way?** They agree, so the write is released. That meets the spec, and the package doesn't use its knowledge of the flips to do better than the hardware could.

## Rules that must always hold
1. Nothing reaches memory or a device until both cores have produced it identically.
2. A retry never repeats an output, and never loses one.
3. Each input is consumed once, in order, however many retries there are.
4. Flips in just one core never change what the program does. At worst they stop it safely.
5. Too many disagreements without progress cause a safe stop. Nothing is released after it, and only reset clears it.
6. The cores never disagree unless a bit was flipped, and a flip that matters is found within a known number of cycles.
7. A checkpoint or a retry never copies memory.

## Other rules
- A delay counts from the earliest flip that no comparison had covered, even if that one was overwritten and a later one was the cause.
- A retry also undoes any flip that hadn't been compared yet, and that flip isn't reported.
- A flip in the lead after it has queued its halt or trap is never found, since the pair stops first.
- The clock stands still while the pair waits, so a wait adds nothing to a delay. Once fed, the trailing core still repeats the cycles that the lead spent waiting.
- A halt, a trap and a wait take effect only once both cores agree on them. One core straying there is a disagreement.
- After a safe stop, memory is as it was at the checkpoint, and each core keeps its registers, so that they can be examined.
- A program with an unknown opcode, a register above 7 or a shift above 15 is refused when it's loaded, even if that instruction would never run.
- The program counter wraps, so a program of the full 65,536 instructions goes on at 0 and can't trap.
