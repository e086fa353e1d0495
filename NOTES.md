# Notes

## Open questions
None.

## Rules that must always hold
1. A record that my controller can still reach is never freed or changed by the collector.
2. A link that I overwrite during marking is still followed, even if both ports touch that cell in that tick.
3. A heap that's recommended for my limits and my register count never stalls on any workload that keeps to those limits and names no more registers, and nor does a larger heap.
4. If my workload exceeds its limits, I'm told the first tick at which it did, and if it doesn't, I'm never told that it did.
5. Each port makes at most one access in a tick.
6. The queue depths, conflicts and reserve that I'm shown are those of the run.
7. I'm never told "OK" unless at least one tick was run.

## Other rules
- A rate is at most A allocations in any W consecutive ticks. That lets a designer declare a burst at the start of each frame, which an average would hide.
- Live data is the cells that the controller's registers reach at the end of a tick. It's judged at every tick, and not only when the collector looks.
- Overwriting has no limit, so the heap size holds even if a link is overwritten in every tick.
- In one access, a port reads one whole cell as it stood when the tick began, and may write to that cell in the same tick.
- The queues and the list of free cells are beside the memory, and use neither port, and a snapshot queues all of the registers in one tick. Hardware that needs more ticks for any of that would need a larger heap than is recommended.
- Every tick is simulated, even in a long `wait`, and the verdict comes last. So an offense after `wait 1000000000000` isn't printed for about an hour.
- Ticks are numbered from 1, and the first is a snapshot of an empty heap.
- A rate of one allocation in every tick is refused, since no heap could sustain it. So are limits and a register count whose safe heap is too large to address, even with `--heap`.
- `--live` and `--rate` take the place of the workload's own limits. Each limit has to come from one or the other.
- The register count is from 1 to 4294967295, and `--registers` takes the place of the `registers` line. Like a limit, that line can't be given twice or inside a repeat, and a bad one is refused with its line number, even if the option is given.
- A workload that names more registers than the count is refused with both numbers. Every name counts, even one in a `repeat 0`, and `registers` is a good name.
- Registers that the workload doesn't name stay nil and cost no time or memory. In a given `--heap`, they change only the safe heap and the marking ticks allowed for.
- A workload that lasts for no ticks gets its Design section, and no trace, Run section or verdict. It's then refused with "nothing to run". Every other refusal comes first, and prints no Design. A workload that offends in its first tick is reported like any other.
- A run ends just before its first offending tick or its first stall, and its figures cover only the ticks that ran.
- The limits are judged as if nothing stalled. So a run that stalls in a small `--heap` also reports any later offense, and then exits with 1.
- If one tick exceeds both limits, it's the rate that's reported.
- A cell that's freed in one tick can be allocated in the next. Queue depths and the reserve are measured at the end of each tick.
- The cell that was freed last is allocated first.
- A port conflict is a tick in which both ports access the same cell. It delays neither.
- The engine serves the barrier queue before the mark queue. Neither has a fixed size.
- Reading a register that no line sets is refused as a likely typing mistake.
- A line, and so a comment, ends with LF, CR LF or CR, in any mix.
