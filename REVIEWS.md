# Reviews

## 2027-01-08, at 9f7529d (after swaps)
**No bug found.**

### What was tried
- About 28,000 random workloads, with and without swaps, against a separate model written in Python. They had loops, all three line ends, small heaps and queues, and every kind of verdict. Every word of the report and the trace agreed, and so did the exit code.
- Malformed swaps, `allow swap` twice, in a comment and in a repeat, registers named `swap` and `allow`, odd bytes and spaces, UTF-16, and counts and limits at their largest.
- A link, a folder, a missing file, closed input, full and closed output, a workload given twice, and the program piped into itself.
- Large inputs: 3 million live cells, a million-cell list reversed 20 times by swaps, a million registers, a million nested repeats, a 60 MB line and 50 million allocations in one rate window. Each took under 5 seconds.
- README.md's example commands, which do what it says.

### For the owner to decide
These look deliberate, but could hurt a user. The first five are gaps that README.md or NOTES.md names.

1. **`allow swap` changes more than the ticket says.** Adding it to examples/motion.load, which never swaps, takes the safe barrier queue from 6 links to 1,005, and the memory from 59,274 bits to 70,263. The old size can overflow with swaps, so this is the safe choice. It's still the open question in NOTES.md.
2. **With no register count, the "safe" sizes cover only the registers that the workload names,** and the report doesn't warn of it. With `live 1` and `rate 1/4`, `a = new` gets a heap of 5 and a mark queue of 2. A workload with the same limits that copies `a` to 15 more registers overflows that queue, and gets 17 and 17.
3. **The sizes assume that the queues and the free list use neither port,** and that a snapshot queues every register in one tick. The report doesn't say so, and no option models slower hardware.
4. **An early stall isn't printed until the whole workload has been checked against its limits.** With `live 2`, `rate 1/2` and `--heap 1`, a `repeat 500000000` of `a = new` and `wait 1` stalls at tick 3, and takes 22 seconds to say so.
5. **An offense isn't printed until every tick before it has been simulated.** One that follows `wait 1000000000` takes 8 seconds, so a wait that's a thousand times longer would take about two hours.
6. **README.md says that any name is a register,** but `nil`, `new`, `wait`, `repeat`, `end`, `live` and `rate` aren't, and nothing lists them for a user. `rate = new` is refused with its line number.
7. **A Unicode line separator (U+2028 or U+0085) doesn't end a comment.** NOTES.md lists only LF and CR, but an editor may show a new line there. With `rate 1/2`, `a = new # x`, U+2028, `b = new` gets "OK", since the second allocation is part of the comment.

## 2027-01-08, at 9836020 (the same code, looking where the last review didn't)
**No bug found.** The seven points above still stand.

### What was tried
- 600 random workloads of 5,000 to 15,000 lines, with swaps and up to 30 registers. Each passed at exactly its own live count, rate and queue depths, and failed with one less. Offenses came at the tick and line that a separate count gave. All 3,000 runs that ended early had the figures of the same workload cut at that tick. Renaming the registers, or giving the limits as options, changed nothing.
- The options: odd ways to write a number, each end of the ranges for `--heap`, `--rate` and `--trace`, an option given twice (the last wins), and file names that are empty, begin with a dash or aren't UTF-8.
- 135 trace ranges against one long trace, including those that end where the output is flushed.
- Input from a terminal, a socket and a slow non-blocking pipe, output to a slow non-blocking pipe, an output file that fills partway (exit 4), and signals during a run.
- Each example cut short at every byte. Each was refused or given a verdict.
- A whole sweep of the largest heap, an offense at tick 9,223,372,036,854,775,807, and one at line 4,400,000,003.
- Inputs chosen to be slow: half a million names that are nearly alike, as many registers filled in six orders, registers filled and emptied over and over, a million cells built and dropped 30 times, and a trace of 5 million ticks. Each took under 3 seconds.

### For the owner to decide
These follow from the rules as they're written, but could hurt a user.

8. **An "OK" below the safe sizes doesn't carry over to a larger heap, or to a start that's one tick later.** examples/motion.load passes with `--heap 1167`, but stalls with 1168 and 1169, and with 1167 if `wait 1` is put first. It passes with `--heap 1269 --mark-queue 22`, but overflows with `--heap 1270 --mark-queue 22`. The verdict is the same as at the safe sizes, so a designer who finds the smallest size that passes and adds a little could build a unit that stalls. This also bears on the open question in NOTES.md, which offers `--barrier-queue` as the way to try a smaller queue.
9. **A queue of any size can pass if the run ends before the second snapshot,** since the first is of an empty heap. examples/motion.load needs 24 links at its safe heap, but gets "OK" with `--heap 2000000 --mark-queue 1`. The figures show one collection begun and no marking, but the verdict doesn't warn that nothing was ever marked.
10. **A workload that's cut short outside a repeat can get "OK".** The first 16 lines of examples/motion.load pass, with 25,050 of its 1,025,250 ticks. So can the output of a generator that dies partway, since nothing marks a workload's end.
11. **A mistyped second register in a swap isn't caught,** because the ticket says that a swap sets it. `swap a.left chidl` exchanges the link with a new register that holds nil, and can get "OK". `a.left = chidl` is refused.
12. **A large register count can use much of the host's memory,** as README.md says, and there's no warning. With `live 1`, `rate 1/2` and `registers 500000000`, 200 million allocations took 1.7 GB.
13. **Two likely mistakes get a message that doesn't help.** `a.left = new` is told what a register's name may be, and `b = new a` is told to put spaces around `=`. Both are rightly refused, with the line number.
