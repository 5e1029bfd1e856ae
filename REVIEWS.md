# Reviews

## 2027-01-07, after `take_back` was added
One bug was found: a wrong write gets through in a case that README.md says is safe. It takes a flip in both cores. The pump below is the demo's, and settings are the defaults unless they're given.

### What was tried
- A built caller against a separate model in Python, on 10,000 random programs: 800,000 calls of every kind, and 69,000 campaign trials. Every output, disagreement, register, count and outcome matched.
- Taking back at each cycle of the pump, with a flip in both cores straight after. Taking back again and again, and with a flip or a stuck bit still to be compared.
- The empty program, the largest settings and counts, lags of up to 100,000, a million unread inputs, long sweeps and long deadlines. Nothing panicked, and the times are about what README.md says.
- README.md's two examples, from a new project that adds the package. Both print what it shows.

### Bugs
**1. With `check_interval: 1`, a flip that hits both cores just after `take_back` releases a wrong write.**
- Input: on a pump with `Settings { check_interval: 1 }`, call `feed([60, 35])`, `run(11)`, `take_back(1)`, `feed([70])`, `flip(:lead, :r3, 7)`, `flip(:trail, :r3, 7)` and `run(100)`.
- The right answer: a disagreement and a retry, and then the alarm gets 60 and the pump halts. README.md says that at this interval a flip that hits both cores in one cycle can't release a wrong write, "except before the first cycle or just after a retry". This is cycle 11, and there has been no retry. A pump that's fed 60 and 70 from the start does find the same flips at cycle 11.
- What it did: the motor gets 70 in cycle 22, for a total of 130 against a limit of 100. No disagreement is reported, and the pump waits for more.

### For the owner to decide
README.md or NOTES.md names each of these, so they aren't counted as bugs. The first two bear on the open question in NOTES.md.
- **Correcting a later dose can hold back an earlier one without end.** On a pump with `lag: 4`, feed 20 and 35, and run 12 cycles. Then repeat `take_back(1)`, `feed([30])` and `run(4)` 1,000 times. At cycle 4,012 the 20 is consumed and is in the pump's total, but the motor has had nothing, and no report says why. A single `take_back(1)` at cycle 11 moves that dose from cycle 13 to cycle 24.
- **Taking back can hide a fault.** Stick bit 0 of the pump's lead r5 at 1, and repeat `feed([30])`, `run(8)` and `take_back(1)` 1,000 times. It runs 8,000 cycles with no disagreement, though it releases nothing either. A single flip vanishes in the same way, so a caller's own count of flips that were found comes out low.
- **A dose can be past canceling well before it's delivered.** The pump's motor gets its first dose in cycle 11. `take_back` stops returning that dose at cycle 10, or at cycle 4 with `check_interval: 1`. So the safer interval leaves less time to cancel.
- **A long deadline costs memory as well as time.** A campaign on `[:output(:r1, 1), :jump(0)]` with a deadline of 200 million uses 1.1 GB before it's refused. README.md warns only of faults that make a program loop.

The gaps that the owner has already settled are as described: 376 of the pump's 4,736 flips in both cores are wrong at the default interval, and a pump that's reset and fed again repeats its doses.
