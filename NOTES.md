# Notes

## Open questions about the spec
- **Does "everything they write" include registers?** Here registers are compared along with each write, and at a fixed interval when there is none, but not on every cycle. A flip that the program overwrites before then is never noticed. This also weakens the lag's defense against a flip that hits both cores in one cycle. On the demo's pump, with the default settings, 376 of the 4,736 such flips change what it sends with no disagreement, and some deliver 110 against a limit of 100. With `check_interval: 1` only 16 do, all from before the first cycle. Should 1 be the default?
- **What if both cores go wrong in the same way?** They agree, so the write is released. That meets the spec, and the package doesn't use its knowledge of the flips to do better than the hardware could.
- **What is "progress"?** Here it's a new checkpoint that is at least one instruction past the last one, even if nothing was written. So a program that loops without output keeps earning its retries back, and can retry without end if its flips are far enough apart. Agreeing to wait for input doesn't count. Counting only released writes would stop such a loop, but also a healthy program that's quiet for long.
- **What does reset keep?** Here, only the program and the settings. Memory is zeroed, unread inputs are dropped, and the program starts over, so it may send again what it sent before the reset. Resuming from the checkpoint instead would make a safe stop just one more retry.
- **Which flip should a delay count from?** Here, the earliest that no comparison had covered, even if that one was overwritten and a later one was the cause. So a delay is never too short, but a flip that's found in 1 cycle can be reported as taking up to `lag + check_interval`. Naming the true cause would mean following each flip through the program.
- **Should a flip that's never found be reported?** Here it isn't, so a caller can't tell one that the program overwrote from one that another flip's retry undid, or one in a lead that had already queued its halt or trap. A flip in a waiting pair isn't found until the pair is fed. A campaign that counts every unreported flip as harmless will count these too. The report could list each flip with what became of it.

## Rules that must always hold
1. Nothing reaches memory or a device until both cores have produced it identically.
2. A retry never repeats an output, and never loses one.
3. Each input is consumed once, in order, however many retries there are.
4. Flips in just one core never change what the program does. At worst they stop it safely.
5. Too many disagreements without progress cause a safe stop. Nothing is released after it, and only reset clears it.
6. The cores never disagree unless a bit was flipped, and a flip that matters is found within a known number of cycles.
7. A checkpoint or a retry never copies memory.

## Other rules
- A retry also undoes any flip that hadn't been compared yet.
- A flip in the lead after it has queued its halt or trap is never found or undone. So read a program's final registers from the trailing core.
- The clock stands still while the pair waits, so a wait adds nothing to a delay. Once fed, the trailing core still repeats the cycles that the lead spent waiting.
- A halt, a trap and a wait take effect only once both cores agree on them. One core straying there is a disagreement.
- After a safe stop, memory is as it was at the checkpoint, and each core keeps its registers, so that they can be examined.
- A program with an unknown opcode, a register above 7 or a shift above 15 is refused when it's loaded, even if that instruction would never run. Apart from that, the fields that an instruction doesn't use are ignored.
- An instruction that reads `:pc` gets the position of the next one.
- The program counter wraps, so a program of the full 65,536 instructions goes on at 0 and can't trap.
