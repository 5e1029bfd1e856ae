# Reviews

## 2027-01-07, after `take_back` was added
One bug was found: a wrong write gets through in a case that README.md says is safe. It takes a flip in both cores. The pump below is the demo's, and settings are the defaults unless they're given.

### What was tried
- A built caller against a separate model in Python, on 10,000 random programs: 800,000 calls of every kind, and 69,000 campaign trials. Every output, disagreement, register, count and outcome matched.
- Taking back at each cycle of the pump, with a flip in both cores straight after. Taking back again and again, and with a flip or a stuck bit still to be compared.
- The empty program, the largest settings and counts, lags of up to 100,000, a million unread inputs, long sweeps and long deadlines. Nothing panicked, and the times are about what README.md says.
- README.md's two examples, from a new project that adds the package. Both print what it shows.

### Bugs
**1. With `check_interval: 1`, a flip that hits both cores just after `take_back` releases a wrong write.**
- Input: on a pump with `Settings { check_interval: 1 }`, call `feed([60, 35])`, `run(11)`, `take_back(1)`, `feed([70])`, `flip(:lead, :r3, 7)`, `flip(:trail, :r3, 7)` and `run(100)`.
- The right answer: a disagreement and a retry, and then the alarm gets 60 and the pump halts. README.md says that at this interval a flip that hits both cores in one cycle can't release a wrong write, "except before the first cycle or just after a retry". This is cycle 11, and there has been no retry. A pump that's fed 60 and 70 from the start does find the same flips at cycle 11.
- What it did: the motor gets 70 in cycle 22, for a total of 130 against a limit of 100. No disagreement is reported, and the pump waits for more.

### For the owner to decide
README.md or NOTES.md names each of these, so they aren't counted as bugs. The first two bear on the open question in NOTES.md.
- **Correcting a later dose can hold back an earlier one without end.** On a pump with `lag: 4`, feed 20 and 35, and run 12 cycles. Then repeat `take_back(1)`, `feed([30])` and `run(4)` 1,000 times. At cycle 4,012 the 20 is consumed and is in the pump's total, but the motor has had nothing, and no report says why. A single `take_back(1)` at cycle 11 moves that dose from cycle 13 to cycle 24.
- **Taking back can hide a fault.** Stick bit 0 of the pump's lead r5 at 1, and repeat `feed([30])`, `run(8)` and `take_back(1)` 1,000 times. It runs 8,000 cycles with no disagreement, though it releases nothing either. A single flip vanishes in the same way, so a caller's own count of flips that were found comes out low.
- **A dose can be past canceling well before it's delivered.** The pump's motor gets its first dose in cycle 11. `take_back` stops returning that dose at cycle 10, or at cycle 4 with `check_interval: 1`. So the safer interval leaves less time to cancel.
- **A long deadline costs memory as well as time.** A campaign on `[:output(:r1, 1), :jump(0)]` with a deadline of 200 million uses 1.1 GB before it's refused. README.md warns only of faults that make a program loop.

The gaps that the owner has already settled are as described: 376 of the pump's 4,736 flips in both cores are wrong at the default interval, and a pump that's reset and fed again repeats its doses.

## 2027-01-07, a second look at the same code
No new bug was found. Bug 1 above is still open, and its input still delivers 130. The pump is the demo's, the doubler is README.md's, and settings are the defaults unless they're given.

### What was tried
All of it was from a separate project that adds the package, apart from the benchmark.
- A known answer: a program that sorts its inputs, with many ties, a subroutine and addresses that wrap. It ran 20,000 times with random settings, feeds, take-backs and flips in one core at a time. Each run sent the sorted list, or a beginning of it before a safe stop.
- Two ways to do the same thing, 30,000 times: a new pair or a reset one, one feed or several, one run or a cycle at a time, and with or without feeding and at once taking back. Reports, registers and counts were the same, and running a copy never touched the original.
- Flips in both cores at `check_interval: 1`, with lags of 1 to 4, on the pump and the doubler. No single one after cycle 0 was wrong. For the 382,000 trials that flip the same bit twice, see below.
- Sweeps of every target and kind, with deadlines of up to a million, and one on the longest program. None took 3 seconds. Thirty-six tasks that shared a campaign each got the results that it gives alone.
- Every opcode with every byte of registers, and programs that are cut off or just too long. Each was loaded or refused as NOTES.md says.
- Changing the status, the retries, the settings or memory from outside the package. None of it compiles. The caller passes `stet release`, and the package's claims prove there too.
- The benchmark before and after `take_back` was added. The times are the same, as the ticket asks.

### For the owner to decide
Each of these follows from a rule in README.md or NOTES.md, so they aren't counted as bugs.
- **A wrong write to memory doesn't make a trial wrong or dangerous, though it can cause an overdose later.** Feed the pump 60 and 35, and flip bit 4 of r2 in both cores at cycle 16. It stores a total of 79 in place of 95, and a campaign calls that `:latent` and not dangerous. Made by hand, the same fault lets a further dose of 20 through, for 115 against a limit of 100. Of the 796 latent trials in that sweep, 114 would deliver that dose, and the coverage counts none of them.
- **At `check_interval: 1`, two flips in a row get through, because the retry for the first lines the cores up for the second.** Feed the pump 60 and 70, and flip bit 7 of r3 in both cores at cycle 11 and again at cycle 12. It reports one retry, and then delivers 130. Of the 85,248 ways to flip one bit twice in both cores of the demo's run, after cycle 0, 2,047 are wrong. A sweep can't show this, since it makes one fault at a time.
- **Two such flips can get through with no retry as well.** At that interval, feed the doubler 21 and 50, and flip bit 0 of r1 in both cores at cycles 2 and 4. It sends 43 with no disagreement. That's the same flip at the same instruction of each core, which README.md warns of, but its next sentences read as if this interval stopped it.
- **After a safe stop, a consumed dose may never have been delivered.** Feed the pump 20 and 35, run 10 cycles, stick bit 0 of the trailing core's r5 at 1, and run. It stops with 1 input consumed and a total of 20, and the motor has had nothing. A caller who resets and feeds what comes after `inputs_consumed()` skips that dose.
- **A long `check_interval` lets a stuck bit fill memory.** On the doubler with an interval of a billion and a deadline of 100 million, one trial with bit 0 of `:pc` stuck at 1 in both cores uses 1.8 GB. At the default interval it uses 2 MB. README.md says that each flip is kept until it's compared, but warns only of the time at long lags.
