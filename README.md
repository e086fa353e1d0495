# nostall

A cycle-by-cycle simulator of an invented memory that collects its own garbage through a second port. Give it a workload, with limits on live data and allocation rate. It calculates a heap size at which allocation never waits, runs the workload in that heap, and reports queue depths, port conflicts and the smallest free reserve. A workload that exceeds its limits is reported at the first tick in which it does.

    stet build                                      # writes tmp/main
    tmp/main examples/motion.load                   # a motion controller, within its limits
    tmp/main examples/leak.load                     # exceeds its live limit at tick 4,952
    tmp/main examples/dense.load --heap 2900        # stalls, in less than its safe heap
    tmp/main examples/conflict.load --trace 8-11    # both ports touch one cell
    tmp/main --live 5000 --rate 8/200 examples/motion.load    # tries other limits

It exits with 0 after a clean run, 1 if the workload exceeded a limit or went through nil, 2 if the run couldn't begin, 3 after a stall and 4 if output was lost.

## Workloads
A workload is the controller's program, in a file or on standard input. Each record is a cell with two links. Any name is a register, which starts as nil. Put spaces between words, and `#` before a comment.

| Line | Meaning | Ticks |
|-|-|-|
| `live 1000` | The registers never reach more than 1,000 cells | |
| `rate 8/200` | There are at most 8 allocations in any 200 consecutive ticks | |
| `a = new b c` | Allocates a cell whose links are b and c. Either may be `nil`, and `a = new` makes both nil | 1 |
| `a = b.left` | Loads a link, `.left` or `.right` | 1 |
| `a.left = b` | Stores a link, which may be `nil` | 1 |
| `a = b` | Copies a register, or `nil` | 1 |
| `wait 50` | Leaves the memory alone | 50 |
| `repeat 10` … `end` | Repeats the lines between, and may be nested | |

## The unit
In a tick, each port reads one cell and may write to it. The engine's port collects without a break:

1. **Snapshot,** in one tick. Every cell in use turns white, and the registers join the *mark queue*.
2. **Mark,** one queued link in each tick. A white cell turns black, and its links are queued.
3. **Sweep,** one cell in each tick. A cell that's still white is freed.

New cells are black. If the controller stores into a white cell, it turns that cell black, and both of the old links join the *barrier queue*. If the engine was about to mark the same cell, it gives way, and then follows those links:

    tick  line  controller                 cell  engine           marks barrier   free
       8     9  child = parent.left           2  snapshot             1       0      4
       9    10  parent.left = nil             2  give way 2           0       1      4  conflict
      10    11  wait                          -  mark 1               0       0      4

Each cell's links are queued once in a collection, so no number of stores can prolong marking. With L live cells, R registers and a rate of A/W, the safe heap is N:

    M = 1 + R + 2L                              the most ticks before a sweep begins
    P = L + A * ceil((L + M + 1) / (W - A))     a sweep this far along has made room
    N = L + A * ceil((L + 2M + P) / (W - A))

That's about 1.7 L at one allocation in ten ticks, and 10 L at one in two. The top of src/sizing.stet gives the argument.

## What's proved and what's tested
**Proved,** for any heap, and any tick that the unit completes:
- No cell that the controller can reach is ever free. Each operation does what it would with no collector, and the collector changes no link of a cell that stays in use.
- When a store overwrites a link of an unmarked cell, both old links are queued, even if both ports touch that cell in that tick. A link stays queued while its cell is unmarked, and the sweep waits for both queues to empty.
- Each port changes at most one cell in a tick.

**Only partly proved:** that a workload within its limits never stalls. It's proved that the recommended size meets the sizing argument's inequalities at every point of a sweep. That the unit keeps to that argument's timings and counts is tested: on every possible workload for one tiny set of limits, on random greedy workloads, and on a million live cells.

**Only tested:** finding the first offending tick (against a model that traces the heap at every tick), reading a workload, the report's figures and the trace. That each port reads only one cell is how the code is written, and has no check.

## Size and speed
It simulates about 35 million ticks a second, and takes about 50 MB for a million live cells in a heap of 3.3 million. Links have 32 bits, so a heap has at most 4,294,967,295 cells.
