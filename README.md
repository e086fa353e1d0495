# nostall

nostall is for the designer of a real-time controller, such as a flight simulator's motion controller, that needs linked records and can never pause. It simulates an invented memory with two ports, one for the controller and one for an engine that collects garbage.

You give it a workload, with limits on how much data is live and how fast it's allocated. It calculates a heap size at which allocation never waits, and queue sizes that never overflow. Then it runs the workload with those sizes, one tick at a time, and reports what happened. A workload that exceeds its limits is reported at the first tick in which it does.

## A first run
This workload is in examples/first.load. It promises to keep at most three records live, and to allocate at most once in any four ticks. Each record takes one *cell* of the heap.

```
# Each frame builds a list of three records, edits it, and drops it.
live 3
rate 1/4

repeat 100
  repeat 3
    head = new head nil
    wait 3
  end
  next = head.left
  next.right = head
  head = nil
  next = nil
  wait 5
end
```

Build the program, and run the workload:

```
stet build
tmp/main examples/first.load
```

The second command prints this report:

```
Design
  live limit             3 cells
  rate limit             1 allocation in any 4 ticks
  registers              2, as named (more would need larger sizes)
  safe heap              13 cells
  safe mark queue        6 links
  safe barrier queue     3 links

Run with 13 cells
  ticks                  2,100
  allocated              300 cells
  freed                  298 cells
  most live              3 cells
  collections begun      134
  longest marking        5 ticks, of 8 allowed for
  deepest mark queue     3 links, of 6
  deepest barrier queue  1 link, of 3
  port conflicts         38
    store while marking  8
    load while marking   8
    while sweeping       22
  smallest free reserve  7 cells, at tick 30

OK: the workload kept to its limits, and never stalled.
```

## Reading the report
**Design** repeats the limits, and gives the safe sizes. Those are enough for any workload that keeps to the same limits, has no more registers, and swaps only if this one allows that. Here the workload gave no register count, so the sizes cover only the two registers that it names, `head` and `next`. The two queues hold the links that the engine has yet to follow, and [The unit](#the-unit) describes them.

**Run** says what happened at the sizes in use, which are the safe ones unless you give others.
- **Longest marking** is the most ticks that one collection spent following links. The number that's "allowed for" is the worst case that the safe heap was sized for, which is one tick for each register and two for each cell of the live limit.
- **The deepest queues** are the most links that each queue held, out of the room that it has.
- **A port conflict** is a tick in which both ports access the same cell. It delays neither port, and there are three kinds. In a *store while marking*, the controller stores or swaps into the cell that the engine has followed a link to, and the old links are still followed. In a *load while marking*, the controller only reads that cell. In a conflict *while sweeping*, the controller uses the cell that the sweep has reached.
- **The smallest free reserve** is the fewest cells that were free at the end of any tick, with the first tick that left so few.

**The verdict** comes last, and sets the exit code. A run ends just before the first tick that exceeds a limit, goes through nil, stalls or overflows a queue.

| Verdict | Meaning | Exit code |
|-|-|-|
| OK | The workload kept to its limits, and ran to its end | 0 |
| LIVE LIMIT EXCEEDED, RATE LIMIT EXCEEDED | The workload broke one of its limits | 1 |
| NIL LINK | The workload used a link of a register that held nil | 1 |
| STALL | An allocation found no free cell | 3 |
| OVERFLOW | A queue needed more links than it has room for | 5 |

The limits are judged as if nothing stalled or overflowed. So a run that does either also reports any later broken limit or NIL LINK, on its last line, and then exits with 1.

The program exits with 2 if the run couldn't begin, and with 4 if its output was lost. A workload that lasts for no ticks gets its safe sizes but no verdict, and exits with 2.

## Trying other sizes and limits
The program reads standard input if you name no workload, and `--help` lists its options.

| Option | What it does |
|-|-|
| `--live 5000`, `--rate 8/200`, `--registers 16` | Takes the place of the workload's own line |
| `--heap 2900`, `--mark-queue 23`, `--barrier-queue 2` | Runs with that size in place of the safe one |
| `--memory` | Counts the bits that the unit takes |
| `--trace 8-10` | Shows what both ports do in those ticks |

There are more workloads in examples/. motion.load is a motion controller that keeps to its limits, and it overflows with `--mark-queue 23`. dense.load stalls with `--heap 2900`, and leak.load exceeds its live limit at tick 4,952.

An "OK" below the safe sizes holds for that run only: motion.load passes with `--heap 1167`, yet stalls with 1168. So "OK" is followed by a WARNING for each size in use that's below its safe size: the heap, then the mark queue, then the barrier queue. The exit code is still 0, and no other verdict gets a warning.

## Workloads
A workload is the controller's program, in a file or on standard input. Each record is a cell with two links. Any name other than nil, new, wait, repeat, end, live and rate is a register, which starts as nil. Put spaces between words, and `#` before a comment. A comment that holds U+2028, U+2029, U+0085, a vertical tab or a form feed is refused, since an editor may show a line break there. It may hold anything else, even bytes that aren't UTF-8.

| Line | Meaning | Ticks |
|-|-|-|
| `live 1000` | At the end of every tick, the registers reach at most 1,000 cells. Those are the *live* cells | |
| `rate 8/200` | There are at most 8 allocations in any 200 consecutive ticks, so they may come in a burst | |
| `registers 16` | The controller has 16 registers, and the workload names no more. This line is optional | |
| `allow swap` | The controller can swap. A workload that swaps is refused without this line | |
| `a = new b c` | Allocates a cell whose links are b and c. Either may be `nil`, and `a = new` makes both nil | 1 |
| `a = b.left` | Loads a link, `.left` or `.right` | 1 |
| `a.left = b` | Stores a link, which may be `nil` | 1 |
| `swap a.left b` | Exchanges a link with register b. Either may hold nil. After `swap a.left a`, the cell links to itself and a has the old link | 1 |
| `a = b` | Copies a register, or `nil` | 1 |
| `wait 50` | Leaves the memory alone | 50 |
| `repeat 10` … `end` | Repeats the lines between, and may be nested | |

A workload needs a live limit and a rate, from its own lines or from the options. There's no limit on how often it overwrites links.

A line that reads a register which no line sets is refused, as a likely typo. A swap counts as setting its second register only if another line names that register too, even one in a `repeat 0`. So `swap a.left chidl` is refused, but a typo made twice isn't caught.

## The unit
In a tick, each port reads one cell, as it stood when the tick began, and may write to it. The engine's port collects without a break:

1. **Snapshot,** in one tick. Every cell in use turns white, and the registers join the *mark queue*.
2. **Mark,** one queued link in each tick. A white cell turns black, and its links are queued.
3. **Sweep,** one cell in each tick. A cell that's still white is freed.

New cells are black, and a swap counts as a store. If the controller stores into a white cell, it turns that cell black, and both of the old links join the *barrier queue*. If the engine was about to mark the same cell, it gives way, and then follows those links. `tmp/main examples/conflict.load --trace 8-10` shows that:

    tick  line  controller                 cell  engine           marks barrier   free
       8     9  child = parent.left           2  snapshot             1       0      4
       9    10  parent.left = nil             2  give way 2           0       1      4  conflict
      10    11  wait                          -  mark 1               0       0      4

The last three columns are the depths of the two queues and the number of free cells, at the end of the tick.

Each cell's links are queued once in a collection, so no number of stores can prolong marking. With L live cells, R registers and a rate of A/W, the safe heap is N:

    M = 1 + R + 2L                              the most ticks before a sweep begins
    P = L + A * ceil((L + M + 1) / (W - A))     a sweep this far along has made room
    N = L + A * ceil((L + 2M + P) / (W - A))

That's about 1.7 L at one allocation in ten ticks, and 10 L at one in two. R comes from `--registers` or the `registers` line, and the size holds for any workload that names no more than that. With neither, R is the number of names in the workload, so the size doesn't hold for a controller with more, and Design's row says "as named (more would need larger sizes)". The top of src/sizing.stet gives the argument, and src/proofs/simulation.stet joins it to the unit.

### The queues
The queues' safe sizes, in links, don't depend on the rate or the heap:

    mark queue       R + L + floor(L / 3)
    barrier queue    min(R, L) + 1, or L + 1 with `allow swap` and at least one register

Both queues are empty when a snapshot is taken. Only the cells that were live then can be marked, by either port, and each just once. So at most L cells have their links queued in a collection.

**The mark queue** gets at most R links from the snapshot. Marking a cell from this queue takes one link out and puts two in, which gains one link for one cell. The barrier can do better: a store marks one cell, its two links lead to two more, and those put four links in the mark queue and take none out. That gains four links for three cells, and nothing gains more, so L cells add at most L + floor(L / 3).

**The barrier queue** grows only by a store into a white cell, which puts two links in. The engine takes one out in every tick that begins with any there. So from empty, the first such store leaves two links, and each further one gains one. Each uses up a white cell that a register holds, and there are at most min(R, L) of those. The controller can load another, but that takes a tick, in which a link leaves.

**Swaps** take that tick away. `swap a.left a` stores into a white cell and picks up the next one at once, so a single register can gain a link for each of the L cells. With `allow swap`, the barrier queue is therefore much larger if there are few registers. The heap and the mark queue are as they were. src/unit_queues.stet states these arguments as a rule that each tick keeps.

`--mark-queue LINKS` and `--barrier-queue LINKS` run with another size. The run then ends just before the first tick that would leave more links in a queue than its size, and the verdict says how many that tick needs.

### The memory that it takes
`--memory` counts the unit's bits, at the sizes in use. A link has the fewest bits that tell nil and all of the heap's cells apart, so 255 cells take 8 bits and 256 take 9. A cell is two links and two bits of color. The free list has a link for each cell, each queue has its size in links, and each of the R registers has one. A record's own data isn't counted.

## What's proved and what's tested
A workload is judged on an ideal memory that has no collector and never reuses a cell. An *offense* is a tick that exceeds the live limit or the rate there, or goes through nil. src/timeline.stet defines those, and src/graph.stet says which cells are live.

### Proved
These hold for any workload that has been read, with or without swaps.

**The safe sizes are enough.**
- A workload that keeps to its limits never stalls in the safe heap, or in a larger one. Marking ends within R + 2L ticks, and a cell survives a sweep only if it was live at that collection's snapshot or has been allocated since.
- Such a workload never overflows the safe queues, or larger ones, in any heap.
- The same sizes hold for every other workload that keeps to the same limits and names at most R registers. If it swaps, the queues must have been sized with `allow swap`.

**The collector never harms your records.**
- No cell that the controller can reach is ever free. Each operation does what it would with no collector, and the collector changes no link of a cell that stays in use.
- When a store or a swap overwrites a link of an unmarked cell, both old links are queued, even if both ports touch that cell in that tick. A link stays queued while its cell is unmarked, and the sweep waits for both queues to empty.
- A swap takes one tick, exchanges the link and the register, and changes no other register or link of a live cell. Every live cell stays live if its two registers differ. After `swap a.left a`, the old link's cell stays live, but the cell that `a` held may not.

**Two ports are enough.**
- In a tick, each port reads once and writes once at most, and only at the cell that's reported for it. Both reads come before any write, and the ports never write to the same cell.
- The unit never panics or hangs in a tick that a run gives it, and its reserve at the end of a tick is the number of free cells.

**The verdict is true.**
- An offense that's found is real, is the first, and has the right tick, line and kind. If none is found, there is none. The live cells that are counted are as many as the unit's registers reach.
- No tick that's run leaves a queue over its size, and no link is dropped to make it fit. An overflow that's found is the first, and has the right tick, line and depths. That tick neither stalls nor offends.
- Unless it stalls or overflows, a run goes on to the workload's end, or to just before its first offense.
- A workload gets "OK" only if at least one tick was run. It's refused as "nothing to run" only if it has no ticks, and such a workload never gets a trace or a verdict.
- An "OK" has a warning for each size in use that's below its safe size, and for no other. No other verdict has one.

**Some mistakes can't pass unnoticed.**
- A workload isn't run if it names more than R registers, and a swap is run only if a line was read as `allow swap`.
- In a workload that's accepted, each swap's second register was also read as a register on another line, and no comment holds U+2028, U+2029, U+0085, a vertical tab or a form feed.
- If writing the report, the trace or the help fails, the exit code is 4.

### Only tested
- **Reading.** It's only tested that the steps and limits which are run are the ones that you wrote. That includes the options, decoding UTF-8, skipping comments, line numbers and repeats, and refusing a swap in a `repeat 0`. The claims define a loop much as the code does, so loops are also tested against unrolling them.
- **Printing.** The proofs cover the sizes and the verdict as they're worked out. It's only tested that they're printed correctly, including the warnings' order and the sizes that they quote, and that the exit code matches the verdict. The same goes for the trace, the bits that `--memory` counts, and when the register count is shown "as named".
- **The report's figures.** On drawn workloads, each tick is compared with a second, plain unit, and the depths, conflicts and smallest reserve are recounted from those ticks. The printed report is also compared with the printed trace, and the tick of an overflow is in neither. The proofs take a queue's depth from the unit's own code, so only these tests show that it's the depth of the unit described above.
- **Refusals.** It's only tested that good workloads, limits and register counts are accepted, and which line a refusal names. Tests also show that a workload with no ticks still gets its Design and Memory sections, and that other refusals come first.
- **Waste.** It's only tested that the safe sizes are those of the formulas above, and that they aren't lavish. For one tiny set of limits, some workload stalls with one cell fewer, and at a million live cells, one stalls with a tenth fewer. With three live cells and three registers, each safe queue is filled by some workload. With swaps, one register fills the safe barrier queue, at 1 to 12 live cells and at a million.
- **Unused registers.** Registers that hold nil don't slow a run, with half a million that are named, or four billion that are only declared. Those that aren't named also leave a given heap's trace and figures as they are.

Tests also check the proved rules without the claims' definitions: on every possible workload for several tiny sets of limits, with and without swaps, on greedy random workloads, and against a model that traces the heap at every tick.

Nothing is proved about the simulator's own time or memory. Outside the unit's tick, a panic or a hang isn't ruled out, and indexes and sums are checked at run time.

## Limits
- **The sizes are for this hardware.** They assume that the registers, the two queues and the list of free cells use neither port, and that a snapshot queues every register in one tick. Hardware that needs more ticks for any of that would need a larger heap. The report doesn't say so, and no option models it.
- **A workload that's cut short can get "OK",** unless the cut leaves a bad line or an open repeat, since nothing marks a workload's end. If a program generates yours, check that it finished, or that the report has as many ticks as you expect.
- **An early stall or overflow can take long to appear.** The whole workload is checked against its limits before the first tick is run.
- **So can a late offense.** Every tick before it is simulated, even in a `wait`, and the verdict comes last. An offense after `wait 1000000000000` isn't printed for an hour or so.
- **A large register count can use much of the host's memory,** with no warning. The registers take none themselves, but their safe heap is large and seldom collected, so a long run uses more of its cells. With `live 1`, `rate 1/2` and `registers 500000000`, 200 million allocations took 1.7 GB.
- **A heap has at most 4,294,967,295 cells,** since links have 32 bits.

The program simulates some tens of millions of ticks a second, and those of a `wait` several times as fast. It takes about 50 MB for a million live cells in a heap of 3.3 million. A cell, or a place in a queue, takes the host's memory only once it has been used.

## Working on it
`stet test --scripts` runs the tests, and `stet prove` checks the proofs. Start reading at src/main.stet, which reads a workload, chooses a design and prints the report. src/outcome.stet joins the check of the limits to the run. The tests of the whole command are in src/command/, with a file for each subject. NOTES.md has the rules that must always hold, and the finer points of behavior.
