# lockstep
This package simulates a processor that checks itself. It's for engineers, such as those who build medical devices, who want to practice fault testing without the hardware.

It runs one program on two invented cores, with the trailing core a few cycles behind the lead. Each write waits in a queue until both cores have produced it. If they disagree, they retry from their last checkpoint, and if they keep disagreeing, they make a safe stop. You flip or stick bits in either core's registers, and get back the outputs that were released, the retries, and how long each fault took to find.

It's proved that faults in just one core never change what the program does. Faults in both cores can, so read the [two warnings](#two-warnings). The full lists of [what's proved](#whats-proved) and [what's only tested](#whats-only-tested) are further down.

## A first run
Add the package to a Stet program with `stet add PATH local/lockstep`, where PATH is this folder. The example below loads a small program, the doubler, and flips a bit in the lead. The cores disagree and retry, and only the right values come out.

```stet
import local/lockstep { Pair, Settings }

fn main() {
  // Reads a number, doubles it, and sends it to device 1.
  program = lockstep.encode([:input(:r1), :add(:r1, :r1), :output(:r1, 1), :jump(0)])
  var pair = Pair(program, Settings { lag: 2 })
  pair.feed([21, 50])

  _ = pair.run(1)
  pair.flip(:lead, :r1, 3) // The lead's 21 becomes 29.

  report = pair.run(1000)
  for found in report.disagreements {
    Console.print("{found.lead} against {found.trail}, found after {found.delay} cycles")
  }

  for output in report.outputs { Console.print("cycle {output.cycle}: {output.value}") }
  Console.print("retries: {report.retries()}, status: {pair.status}")
}
```
```text
output(1, 58) against output(1, 42), found after 4 cycles
cycle 10: 42
cycle 14: 100
retries: 1, status: waiting
```

For a larger example, run `stet run demo/main.stet`. It runs campaigns of faults on an infusion pump's controller, and then forces a safe stop with a stuck bit.

## Two warnings
**Flips in both cores can release a wrong write, with no disagreement.** That happens whenever they leave the cores alike by the next comparison, as the same flip at the same instruction of each does. A flip that hits both in the same cycle can do it too, even in a register that's in use.

With `check_interval: 1`, one such flip can't, except before the first cycle or just after a retry, when both cores are at the same instruction. Taking inputs back is no exception. That promise is for one flip, and two can get through: the second can come just after the first one's retry, or meet the trailing core at the instruction where the first met the lead. A bit that's stuck alike in both cores can get through at any interval.

**A consumed input may not have led to its output.** An input is consumed once both cores agree that they have read it, and a safe stop can come between that and the output. For example, feed the demo's pump doses of 20 and 35, run 10 cycles, stick bit 0 of the trailing core's `:r5` at 1, and run on. The pump stops with one input consumed and a total of 20 in memory, but its motor has had nothing.

If you then reset and feed only what comes after `inputs_consumed()`, you skip that dose. If you feed everything again, the program starts over, and repeats any output that it had already sent. So go by the outputs that `run` reported when you decide what to feed.

## Writing a program
A program is a list of instructions, which `encode` turns into bytes. Each core has eight 16-bit registers, `:r0` to `:r6` and the program counter `:pc`, which counts instructions. The cores share 65,536 words of memory, and a separate read-only program of up to 65,536 instructions. Everything starts at 0, each instruction takes one cycle, and arithmetic is unsigned and wraps.

An instruction is four bytes: the opcode, `a * 16 + b` for its registers (`:pc` is 7), and the number `n`, low byte first.

| Opcode | Instruction | What it does |
|-|-|-|
| 0 | `:halt` | Stops. |
| 1, 2 | `:set(a, n)`, `:move(a, b)` | Puts n or b in a. |
| 3, 4 | `:add(a, b)`, `:add_number(a, n)` | Adds b or n to a. |
| 5, 6 | `:subtract(a, b)`, `:multiply(a, b)` | Puts a − b or a × b in a. |
| 7, 8, 9 | `:bit_and(a, b)`, `:bit_or(a, b)`, `:bit_xor(a, b)` | Combines b into a. |
| 10, 11 | `:shift_left(a, n)`, `:shift_right(a, n)` | Shifts a by 0 to 15 bits. |
| 12, 13 | `:load(a, b, n)`, `:store(a, b, n)` | Reads or writes a at address b + n. |
| 14 | `:input(a)` | Reads the next input into a, and waits if there's none. |
| 15 | `:output(a, n)` | Sends a to device n. |
| 16 | `:jump(n)` | Goes to instruction n. |
| 17 | `:call(a, n)` | Goes to n, with the return position in a. `:move(:pc, a)` returns. |
| 18, 19, 20 | `:jump_if_equal(a, b, n)`, `:jump_if_not_equal(a, b, n)`, `:jump_if_less(a, b, n)` | Goes to n if a = b, a ≠ b or a < b. |

## Calls
| Call | What it does |
|-|-|
| `Pair(bytes, settings)` | Loads a byte program, or fails with `InvalidProgram`. `encode` makes one from instructions. |
| `feed(values)` | Adds inputs for the program to read. |
| `take_back(count)` | Removes the newest `count` inputs that aren't consumed yet, or all of them if there are fewer, and returns them in the order they were fed. It runs no cycle, uses no retry and leaves the status as it is. |
| `flip(side, register, bit)` | Flips a bit in the `:lead` or the `:trail` core, before the next cycle. |
| `stick(side, register, bit, value)` | Sticks a bit at 0 or 1. Before each cycle that runs, it's flipped if it has the other value. It stays stuck through retries and resets, and sticking it again replaces the value. |
| `free(side, register, bit)` | Frees a bit, if it's stuck, and leaves the register as it is. |
| `run(cycles)` | Runs that many cycles, or until the status isn't `:running`. Its report has that call's `outputs`, `disagreements` and `retries()`. |
| `reset()` | Starts the program over, with memory zeroed and no inputs. Stuck bits stay stuck. |
| `status` | `:running`, `:waiting` for an input, `:halted`, `:trapped` outside the program, or `:safe_stop`. After the last three, `feed`, `take_back`, `flip`, `stick` and `free` fail with `Stopped` until a reset. |
| `read(address)`, `register(side, register)` | Look at memory, or at one core. |
| `cycle`, `instructions_done()`, `inputs_consumed()`, `retries_without_progress` | Counts. Instructions and inputs count once both cores agree on them. |

| Setting | Default | What it sets |
|-|-|-|
| `lag` | 2 | The cycles between the cores, and so the most writes that the queue holds. |
| `check_interval` | 16 | The most cycles between comparisons, when nothing is written. |
| `max_retries` | 3 | The retries allowed in a row with no progress. The next disagreement is a safe stop. |

## Campaigns
A campaign runs many trials of one program, each with its own faults, and says what became of each. This one tries a flip and a stuck bit on the doubler, and then every single flip in the lead.

```stet
import local/lockstep { Settings }
import local/lockstep/campaign { Campaign, Fault }

fn main() {
  program = lockstep.encode([:input(:r1), :add(:r1, :r1), :output(:r1, 1), :jump(0)])
  doubler = Campaign(program, Settings {}, [21, 50], 100)

  flip = Fault { cycle: 1, target: :lead, register: :r1, bit: 3, kind: :flip }
  stuck = Fault { cycle: 0, target: :both, register: :r1, bit: 0, kind: :stuck_at_1 }
  for trial in doubler.run([[flip], [stuck]]).trials {
    Console.print("{trial.outcome} at cycle {trial.last_cycle}, dangerous: {trial.is_dangerous}")
  }

  coverage = doubler.sweep(:lead, :flip).summary().coverage
  Console.print("covers {coverage.covered} of {coverage.dangerous}")
}
```
```text
recovered at cycle 16, dangerous: true
wrong at cycle 11, dangerous: true
covers 206 of 206
```

| Call | What it does |
|-|-|
| `Campaign(bytes, settings, inputs, deadline)` | Makes a reference run with no faults. It fails with `ReferenceStillRunning` if that hasn't halted, trapped or waited after `deadline` cycles, or with `InvalidProgram`. The memory that a refusal takes doesn't grow with the deadline. |
| `run(trials)` | Runs each trial, which is a list of faults in any order, on a new pair. It goes on until the pair isn't `:running`, or reaches the deadline. |
| `sweep(target, kind)` | Tries each single fault, from cycle 0 to the reference's last minus one, ordered by cycle, then register, then bit. |
| `results.trials` | For each trial in order: its `faults`, `outcome`, `is_dangerous`, `last_cycle`, `retries` and any `first_disagreement`. |
| `results.summary()` | A count of each outcome, and the `coverage`: how many trials were `dangerous`, and how many of those were `covered`, by being neither wrong nor late. |

A fault's target is `:lead`, `:trail` or `:both`, and its kind is `:flip`, `:stuck_at_0` or `:stuck_at_1`. It's made once, when `cycle` cycles have run, and only if another follows. Ties go in list order.

| Outcome, the first that fits | What happened in the trial |
|-|-|
| `:wrong` | Its outputs aren't the reference's or a beginning of them. Or it halted, trapped or waited, and its outputs, status, count of consumed inputs or memory differ from the reference's. |
| `:stopped` | It made a safe stop. |
| `:late` | It's still running at the deadline. |
| `:latent` | A register of either core ends unlike the reference's. |
| `:recovered` | The cores disagreed. |
| `:masked` | A fault changed a bit. |
| `:dormant` | No fault changed a bit. |

Memory is judged only as it ends, so a wrong store that's later put right doesn't count. It isn't judged after a safe stop or at the deadline.

A trial is dangerous if it's wrong, or if one core with no checking would be wrong or late, given just the faults that target the lead or both.

## How it checks itself
The lead queues each store, output, wait, halt and trap, along with its registers. If it has had none of those for `check_interval` cycles, it queues just its registers. When the trailing core gets there, both the effect and the registers have to match, and anything else is a disagreement. On a match the write is released, and those registers become the checkpoint: 32 bytes, with two counts.

Memory and the devices are always at the checkpoint, so a retry just empties the queue and reloads both cores. Inputs stay recorded until the checkpoint passes them, and a retry reads them from that record.

A flip in one core is found within `lag + check_interval` cycles, unless it no longer matters by then, as when the program has overwritten it.

### Taking back an input that a core has read
Taking back inputs that neither core has read doesn't disturb the cores. But a core can have read an input that isn't consumed yet. If `take_back` removes such an input, the lead goes back to the last entry that it queued before the read, so each write up to there comes out in the cycle when it was due. If there's no such entry, or the trailing core has read the input too, both start again from the checkpoint, with the lead one step ahead.

No retry is counted. What follows the read can come later than it would have, and a flip can be undone with no report.

## Speed
These timings are rough, and vary with the machine and its load. bench/main.stet has measured about 9 to 17 ns for a cycle of both cores, and about 100 ns for a flip with its retry. Each load of the lead searches the queue, so a lag in the thousands can make a cycle take microseconds.

A sweep has 128 trials for each cycle of the reference, so its time grows with the square of the run's length. It takes a second or two for 400 cycles, and about a minute for 4,000. Keep the deadline modest, since a fault that makes the program loop forever is followed all the way to it.

## What's proved
These hold for every program, setting and order of calls.
- **Faults in just one core, stuck bits included, never change what the program does.** Take one undisturbed core, give it the inputs that weren't taken back, and run it for `instructions_done()` instructions. Since its last reset, the pair has sent the same outputs, consumed the same inputs and left the same memory. So no output is skipped or repeated, and no input is consumed twice. The pair only waits, halts or traps where that core would. This also holds if the cores take turns to have faults, as long as each `run` starts with one core that has no stuck bit and no flip that's still to be compared.
- **A trial whose faults all target the lead, or all the trailing core, is never `:wrong`,** in a list or in a sweep. A campaign's `run` gives one result for each trial, in order, with that trial's faults.
- **Every trial, and every reference run, ends by its deadline,** whatever the program, the settings and the faults. `Campaign(…)` and a campaign's `run` and `sweep` never loop forever. Neither the pair nor the core with no checking runs a cycle past the deadline, and a trial is only `:late` if it got that far.
- **Only what both cores produce is released,** whatever is flipped. A write is released exactly when the trailing core's effect and registers match the lead's from `lag` cycles before. Memory holds just those stores, and `run` reports just those outputs, once each and in order.
- **Each disagreement is reported,** with its cycle, both effects and whether it was a safe stop. It releases nothing and consumes no input, and a retry puts both cores at the checkpoint.
- **The cores never disagree unless a bit was flipped,** by a caller or by being stuck.
- **Each flip is compared or undone within `lag + check_interval` cycles,** unless the pair stops first. Each reported delay is from 1 to that many cycles. With no stuck bit, it's the time since a flip that was still to be compared.
- **A safe stop comes exactly when there have been more than `max_retries` disagreements with no progress.**
- **`take_back` returns the newest inputs that aren't consumed, in order, and the pair no longer has them,** so none comes back twice. It returns `count` of them, or all if there are fewer, and changes nothing if that's none. The cores are disturbed only if one has read an input that comes back, and then neither goes on with it. The cycle, the status, the retries, memory, the stuck bits and the count of consumed inputs stay as they are.
- **With no faults, `take_back` moves no write that comes before the inputs taken back.** Each one that's queued stays queued, for the cycle when it was due.
- **With `check_interval: 1`, one flip that hits both cores in the same cycle never changes what the program does,** except before the first cycle or just after a retry. That's for a pair with no stuck bit and no other flip that's still to be compared, whatever is fed, taken back or run before and after it.
- After a safe stop, a halt or a trap, `run`, `feed`, `take_back`, `flip`, `stick` and `free` change nothing and release nothing. Until then, each is accepted. A waiting pair stands still, and is `:running` again once it's fed an input.
- `reset` clears any stop, zeroes memory, the registers and the counts, drops the inputs, and keeps the program, the settings and the stuck bits.
- Before each cycle, every stuck bit is set to the value that it's stuck at, and no other bit changes. `stick` and `free` affect only the bit that they name, and leave the registers as they are. Nothing else sticks or frees a bit.
- Each instruction that a core runs does what the table above says. The lead sees its own queued stores at any lag, the trailing core sees only memory, and both get the inputs in the order they were fed. Between cycles, the queue holds at most `lag` entries.
- `flip` changes the one bit that it names, and a program that `encode` wrote loads as the same instructions, if there are at most 65,536.

The compiler also checks that making a checkpoint or a retry allocates nothing, apart from adding to the report, and nor does a flip, by a caller or by a stuck bit.

### Where the proofs stop
- They compare the cores with machine/meaning.stet, which is the table above written out by hand. A mistake in both it and the core would only show in the tests.
- They're about calls that return, apart from the proof that a campaign's calls end, which counts a panic as an end. The counts of cycles, instructions, inputs and a trial's retries are checked for overflow at run time, and would panic past 2^56.
- They don't say that the pair gets anything done, even with no faults. That the lead reads an input when there is one, and doesn't go on waiting, is only tested. Enough flips can always force a safe stop or make a trial late.
- Going back undoes flips that hadn't been compared. That only a retry or `take_back` sends a core back is only tested, and so is how far `take_back` sends it when there are faults.

## What's only tested
Random programs, inputs, take-backs, flips and stuck bits, with lags of up to 300, are compared with a slow pair that copies whole machines, and with a single undisturbed core. Random campaigns are compared with making each trial's faults by hand, a cycle at a time. That, and examples, cover the rest:
- That a checkpoint or a retry doesn't copy memory into space that's already there. test/no_copy.stet times each kind against a real copy.
- The exact timing: how many instructions a number of cycles gets through, when the cores are compared if nothing is written, and that a delay counts from the earliest flip, if there were several.
- That a stuck bit's flips are timed just as a caller's would be, and so which cycle a delay counts from when a bit is stuck.
- Which other faults in both cores get through.
- That a refusal's memory doesn't grow with the deadline, or a stuck trial's with its cycles. test/steady_memory.stet measures both.
- That a trial's result is what making its faults by hand gives, whatever the other trials are. That includes when each fault is made, which outcome it gets (even that a wrong trial is called wrong), and whether it's dangerous.
- When a campaign is refused, which trials a sweep has, and the summary's counts.
- That the opcodes and the bytes' layout are those above, and which error a bad program gets.
- The count that `retries()` gives, and the registers that the cores keep after a safe stop.

## Finding your way in the code
| Where | What's there |
|-|-|
| lockstep.stet | The pair's types and public calls, with their claims. |
| pair/ | The work behind those calls. To follow one cycle, read `tick` in cycle.stet. |
| campaign.stet, lone_core.stet | Campaigns, and the core with no checking that tells whether a trial is dangerous. |
| machine/ | One core, its instructions and its stuck bits. |
| proved.stet | The rule on faults in one core, and the one on a flip in both, stated of the public calls alone. To read the proofs, start here. |
| specs/ | The terms that the claims use. Most claims start from `is_valid`, which `Pair(…)` is proved to make true and every call to keep true. |
| proofs/ | Lemmas, and the proofs that `stet prove --thorough` has saved. |
| tests/ | The tests that `stet test` runs, which see the package as a user does. A .tests file beside a module, such as lockstep.tests, tests it from inside. |
| test/ | Scripts, which are whole programs that check the largest inputs, time and memory, and that adding the package warns of no loop that may not terminate. They only run with `stet test --scripts`, which looks for them in a folder of this name. |
| demo/, bench/ | The pump, and the benchmark. |

NOTES.md has the rules that must always hold, and the finer rules that this page leaves out.
