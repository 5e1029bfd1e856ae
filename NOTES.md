# Notes

## Rules that must always hold
1. Nothing reaches memory or a device until both cores have produced it identically.
2. However many retries there are, no output is repeated or lost, and each input that isn't taken back is consumed once, in order.
3. Faults in just one core, stuck bits included, never change what the program does. At worst they stop it safely, so such a trial is never wrong.
4. Too many disagreements without progress cause a safe stop. Nothing is released after it, and only reset clears it.
5. The cores never disagree unless a bit was flipped, by a caller or by being stuck, and a flip that matters is found within a known number of cycles.
6. At a check interval of 1, a single flip that hits both cores in one cycle never releases a wrong write, except before the first cycle or just after a retry.
7. A checkpoint or a retry never copies memory.
8. What's taken back is the newest of what was fed and isn't consumed, in order. No input comes back twice, and none that came back has any part in what the program does.
9. With no faults, taking back never moves a write that comes before the inputs taken back.
10. A trial's result is what making its faults by hand on a new pair gives, whatever other trials the campaign has.
11. Every trial, and every reference run, ends by its deadline, whatever the program, the settings and the faults.

## Other rules
These are the ones that neither SPEC.md nor README.md gives.

### Programs
- A program with an unknown opcode, a shift above 15, or a register above 7 even in an unused field, is refused when it's loaded, whether or not that instruction would run. Otherwise the fields that an instruction doesn't use are ignored.
- An instruction that reads `:pc` gets the position of the next one. The counter wraps, so a program of the full 65,536 instructions goes on at 0 and can't trap.

### Faults and retries
- The pair doesn't use its knowledge of the faults to do better than the hardware could, so it doesn't report a flip that it never finds.
- A flip in the lead after it has queued its halt or trap is never found or undone. So read a program's final registers from the trailing core.
- A stuck bit acts only before a cycle that runs. Sticking, waiting and resetting flip nothing, and between cycles the bit can show the other value.
- A delay counts from the earliest flip that no comparison had covered, even if that one was overwritten and a later one was the cause.
- The clock stands still while the pair waits, so a wait adds nothing to a delay. Once fed, the trailing core still repeats the cycles that the lead spent waiting.
- Progress is a new checkpoint that is at least one instruction past the last one, even if nothing was written. So a quiet loop keeps earning its retries back. Neither agreeing to wait nor taking back is progress.
- After a safe stop, each core keeps its registers, so that they can be examined.

### Taking inputs back
- A stopped pair refuses the call even with a count of 0. A pair that a feed woke up stays running until it finds that it has no input.
- When just the lead goes back, only the flips that it has had since that point are undone. The trailing core goes on to that point, and then sits out the cycles that the lead lost.
- When both cores go back, every flip that hadn't been compared is undone, and no stuck bit affects the step that puts the lead ahead.

### Campaigns
- The core with no checking has the pair's inputs and deadline, and is judged as a pair is, memory included. It counts its own cycles, and takes one to halt, trap or wait. It never retries, so a fault can meet it at another instruction than it meets the lead, or be made in only one of them.
- Each result has its faults as they were given, even those that were never made.
