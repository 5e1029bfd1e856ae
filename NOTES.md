# Notes

## Rules that must always hold
1. Nothing reaches memory or a device until both cores have produced it identically.
2. A retry never repeats an output, and never loses one.
3. Each input that isn't taken back is consumed once, in order, however many retries there are.
4. Faults in just one core, stuck bits included, never change what the program does. At worst they stop it safely, so such a trial is never wrong.
5. Too many disagreements without progress cause a safe stop. Nothing is released after it, and only reset clears it.
6. The cores never disagree unless a bit was flipped, by a caller or by being stuck, and a flip that matters is found within a known number of cycles.
7. A checkpoint or a retry never copies memory.
8. A trial's result is what making its faults by hand on a new pair gives, whatever other trials the campaign has.
9. What's taken back is the newest of what was fed and isn't consumed, in order. No input comes back twice, and none that came back has any part in what the program does.
10. At a check interval of 1, a single flip that hits both cores in one cycle never releases a wrong write, except before the first cycle or just after a retry.
11. With no faults, taking back never moves a write that comes before the inputs taken back.

## Other rules
- Registers are compared along with each write, and every `check_interval` cycles when there is none. That's 16 by default. A flip that the program overwrites before then is never noticed.
- A fault that leaves both cores alike gets through. The package doesn't use its knowledge of the faults to do better than the hardware could.
- Progress is a new checkpoint that is at least one instruction past the last one, even if nothing was written. So a quiet loop keeps earning its retries back. Agreeing to wait for input isn't progress.
- A delay counts from the earliest flip that no comparison had covered, even if that one was overwritten and a later one was the cause.
- Reset keeps only the program, the settings and the stuck bits. The program starts over, so it may send again what it sent before.
- A pair doesn't report a flip that it never finds. A campaign says what became of it.
- A retry also undoes any flip that hadn't been compared yet.
- A flip in the lead after it has queued its halt or trap is never found or undone. So read a program's final registers from the trailing core.
- The clock stands still while the pair waits, so a wait adds nothing to a delay. Once fed, the trailing core still repeats the cycles that the lead spent waiting.
- A halt, a trap and a wait take effect only once both cores agree on them. One core straying there is a disagreement.
- After a safe stop, memory is as it was at the checkpoint, and each core keeps its registers, so that they can be examined.
- A program with an unknown opcode, a register above 7 or a shift above 15 is refused when it's loaded, even if that instruction would never run. Apart from that, the fields that an instruction doesn't use are ignored.
- An instruction that reads `:pc` gets the position of the next one.
- The program counter wraps, so a program of the full 65,536 instructions goes on at 0 and can't trap.

### Taking inputs back
- A count above what's left takes all of it, whichever feeds it came in. If nothing comes back, nothing changes. A stopped pair refuses the call, even with a count of 0.
- Taking back runs no cycle, and neither uses nor earns a retry. It leaves memory, the stuck bits, the count of consumed inputs and the status. So a pair that a feed woke up stays running until it finds that it has no input.
- If the lead has read an input that comes back, it goes back to the last point that it queued before the read, and the flips that it has had since then are undone. The trailing core goes on to that point, and then sits out the cycles that the lead lost.
- If no such point is still queued, or the trailing core has read that input, both start again from the checkpoint, and every flip that hadn't been compared is undone. The lead takes its first step at once, which no stuck bit affects.
- Neither is a disagreement, and a flip that's undone isn't reported. If no core has read an input that comes back, they go on undisturbed.

### Stuck bits
- Before each cycle that runs, a stuck bit with the other value is flipped, exactly as if the caller had flipped it then. So sticking, waiting and resetting flip nothing, and between cycles the bit can show the other value.
- A bit stays stuck through retries and resets. Sticking it again replaces the value.
- Freeing leaves the register as it is, and is harmless if the bit wasn't stuck.
- A stopped pair refuses to stick or free a bit.

### Campaigns
- A fault is made once, when its count of cycles has run, and only if another cycle follows. Ties go in list order.
- Each trial, and a reference with no faults, runs on a new pair until it halts, traps, waits, stops safely or reaches the deadline. If the reference is still running then, the campaign is refused.
- A trial's outcome is the first that fits of wrong, stopped, late, latent, recovered, masked and dormant. So a trial with faults in one core can be late, and one that retried can be latent.
- A trial is dangerous if it's wrong, or if one core alone would be wrong or late, with the same inputs and deadline and just the faults that target the lead or both.
- That core is judged as a pair is, memory included. It counts its own cycles, and takes one to halt, trap or wait. It never retries, so a fault can meet it at another instruction than it meets the lead, or be made in only one of them.
- Coverage is two counts: the dangerous trials that were neither wrong nor late, and all dangerous trials.
- Results come in the trials' order, and each has its faults as they were given, even those that were never made.
- A sweep tries each single fault from cycle 0 to the reference's last minus one, ordered by cycle, then register, then bit.
