# Notes

## Open questions
SPEC.md is a brief, so these were decided here.
- **What is an allocation rate?** At most A allocations in any W consecutive ticks. That lets a designer declare a burst at the start of each frame, which an average would hide.
- **What is live data?** The cells that the controller's registers reach at the end of a tick. It's judged at every tick, and not only when the collector looks.
- **Is overwriting limited too?** No. The spec names two limits, so the heap size has to hold even if a link is overwritten in every tick.
- **What is one access?** A port reads one whole cell as it stood when the tick began, and may write to that cell in the same tick. The queues and the list of free cells are beside the memory, and use neither port, and a snapshot queues all of the registers in one tick. Hardware that needs more ticks for any of that would need a larger heap than is recommended.
- **How many registers has the controller?** As many as the workload names. A size that's worked out from a shorter workload can be too small: at `--live 10 --rate 1/4`, an empty one gives 35 cells, in which one with 16 registers can stall. The alternative is a third limit, on registers.
- **Is an empty workload a mistake?** No, it just sizes the heap, and the verdict is OK. So a generator that fails before it prints anything gets OK too, if both limits are options. The alternative is to refuse it, or to give no verdict.
- **Must every tick be simulated?** Yes, even in a long `wait`, and the verdict comes last. So an offense after `wait 1000000000000` is known at once, but isn't printed for about an hour. The alternative is to skip idle collections, or to print the offense first.

## Rules that must always hold
1. A record that my controller can still reach is never freed or changed by the collector.
2. A link that I overwrite during marking is still followed, even if both ports touch that cell in that tick.
3. If my workload keeps to its limits, it never stalls at the recommended heap size, or at a larger one.
4. If it exceeds them, I'm told the first tick at which it did, and if it doesn't, I'm never told that it did.
5. Each port makes at most one access in a tick.
6. The queue depths, conflicts and reserve that I'm shown are those of the run.

## Other rules
- Ticks are numbered from 1, and the first is a snapshot of an empty heap.
- A rate of one allocation in every tick is refused, since no heap could sustain it. So are limits whose safe heap is too large to address, even with `--heap`.
- `--live` and `--rate` take the place of the workload's own limits. Each limit has to come from one or the other.
- A run ends just before its first offending tick or its first stall, and its figures cover only the ticks that ran.
- The limits are judged as if nothing stalled. So a run that stalls in a small `--heap` also reports any later offense, and then exits with 1.
- If one tick exceeds both limits, it's the rate that's reported.
- A cell that's freed in one tick can be allocated in the next. Queue depths and the reserve are measured at the end of each tick.
- A port conflict is a tick in which both ports access the same cell. It delays neither.
- The engine serves the barrier queue before the mark queue. Neither has a fixed size.
- Reading a register that no line sets is refused as a likely typing mistake.
- A line, and so a comment, ends with LF, CR LF or CR, in any mix.
