# Reviews

## 2027-01-08, at 9f7529d (after swaps)
**No bug found.**

### What was tried
- About 28,000 random workloads, with and without swaps, against a separate model written in Python. They had loops, all three line ends, small heaps and queues, and every kind of verdict. Every word of the report and the trace agreed, and so did the exit code.
- Malformed swaps, `allow swap` twice, in a comment and in a repeat, registers named `swap` and `allow`, odd bytes and spaces, UTF-16, and counts and limits at their largest.
- A link, a folder, a missing file, closed input, full and closed output, a workload given twice, and the program piped into itself.
- Large inputs: 3 million live cells, a million-cell list reversed 20 times by swaps, a million registers, a million nested repeats, a 60 MB line and 50 million allocations in one rate window. Each took under 5 seconds.
- README.md's example commands, which do what it says.

### For the owner to decide
These look deliberate, but could hurt a user. The first five are gaps that README.md or NOTES.md names.

1. **`allow swap` changes more than the ticket says.** Adding it to examples/motion.load, which never swaps, takes the safe barrier queue from 6 links to 1,005, and the memory from 59,274 bits to 70,263. The old size can overflow with swaps, so this is the safe choice. It's still the open question in NOTES.md.
2. **With no register count, the "safe" sizes cover only the registers that the workload names,** and the report doesn't warn of it. With `live 1` and `rate 1/4`, `a = new` gets a heap of 5 and a mark queue of 2. A workload with the same limits that copies `a` to 15 more registers overflows that queue, and gets 17 and 17.
3. **The sizes assume that the queues and the free list use neither port,** and that a snapshot queues every register in one tick. The report doesn't say so, and no option models slower hardware.
4. **An early stall isn't printed until the whole workload has been checked against its limits.** With `live 2`, `rate 1/2` and `--heap 1`, a `repeat 500000000` of `a = new` and `wait 1` stalls at tick 3, and takes 22 seconds to say so.
5. **An offense isn't printed until every tick before it has been simulated.** One that follows `wait 1000000000` takes 8 seconds, so a wait that's a thousand times longer would take about two hours.
6. **README.md says that any name is a register,** but `nil`, `new`, `wait`, `repeat`, `end`, `live` and `rate` aren't, and nothing lists them for a user. `rate = new` is refused with its line number.
7. **A Unicode line separator (U+2028 or U+0085) doesn't end a comment.** NOTES.md lists only LF and CR, but an editor may show a new line there. With `rate 1/2`, `a = new # x`, U+2028, `b = new` gets "OK", since the second allocation is part of the comment.
