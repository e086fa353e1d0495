# Notes

## Open questions
None.

## Rules that must always hold
1. A record that my controller can still reach is never freed or changed by the collector.
2. A link that I overwrite during marking is still followed, even if both ports touch that cell in that tick.
3. A heap that's recommended for my limits and my register count never stalls on any workload that keeps to those limits and names no more registers, and nor does a larger heap.
4. If my workload exceeds its limits, I'm told the first tick at which it did, and if it doesn't, I'm never told that it did.
5. Each port makes at most one access in a tick.
6. The queue depths, conflicts and reserve that I'm shown are those of the run.
7. I'm never told "OK" unless at least one tick was run.
8. Queues that are recommended for my limits and my register count never overflow on any workload that keeps to those limits and names no more registers, in any heap, and nor do larger queues.
9. No tick that's run leaves a queue holding more than its size, and no link is dropped to make it fit. I'm told the first tick that would overflow, and never of one that wouldn't.
10. A swap takes one tick and one access, exchanges just those two values, and loses no record that my controller can still reach.
11. A workload that swaps is run only if it says `allow swap`.
12. An "OK" warns me of each size in use that's below its safe size, and of no other.
13. A workload is never run if a swap's second register is named on no other line.
14. U+2028, U+2029, U+0085, a vertical tab or a form feed is never silently taken as part of a comment.

## Other rules
- A rate is at most A allocations in any W consecutive ticks. That lets a designer declare a burst at the start of each frame, which an average would hide.
- Live data is the cells that the controller's registers reach at the end of a tick. It's judged at every tick, and not only when the collector looks.
- Overwriting has no limit, so the heap size holds even if a link is overwritten in every tick.
- In one access, a port reads one whole cell as it stood when the tick began, and may write to that cell in the same tick.
- The queues and the list of free cells are beside the memory, and use neither port, and a snapshot queues all of the registers in one tick. Hardware that needs more ticks for any of that would need a larger heap than is recommended.
- Every tick is simulated, even in a long `wait`, and the verdict comes last. So an offense after `wait 1000000000000` isn't printed for about an hour.
- Ticks are numbered from 1, and the first is a snapshot of an empty heap.
- A rate of one allocation in every tick is refused, since no heap could sustain it. So are limits and a register count whose safe heap is too large to address, even with `--heap`.
- `--live` and `--rate` take the place of the workload's own limits. Each limit has to come from one or the other.
- The register count is from 1 to 4294967295, and `--registers` takes the place of the `registers` line. Like a limit, that line can't be given twice or inside a repeat, and a bad one is refused with its line number, even if the option is given.
- A workload that names more registers than the count is refused with both numbers. Every name counts, even one in a `repeat 0`, and `registers` is a good name.
- Registers that the workload doesn't name stay nil and cost no time or memory. In a given `--heap`, they change only the safe sizes and any warnings about those, the marking ticks allowed for and the bits that `--memory` counts.
- `allow swap` is a limit, so it can't be given twice or inside a repeat, and it may come after the swaps. With it, Design has a `swap` row and the sizes allow for swaps, even if the workload has none.
- With `allow swap` and at least one register, the safe barrier queue is L + 1 for L live cells, however much memory that takes. One register that swaps its way down a list can fill it.
- A workload that swaps without `allow swap` is refused with its first swap's line number, even if that's in a `repeat 0`. A line that can't be read, or a repeat with no end, is reported ahead of that, and a register that no line sets after it.
- A swap is a store in the count of port conflicts, and is a NIL LINK if it goes through a register that holds nil. Neither register can be the word `nil`, and `swap` and `allow` are good names.
- A workload that lasts for no ticks gets its Design section, and its Memory section if that's asked for, but no trace, Run section or verdict. It's then refused with "nothing to run". Every other refusal comes first, and prints neither section. A workload that offends in its first tick is reported like any other.
- A run ends just before its first tick that offends, stalls or overflows. Its trace and its figures, `most live` included, cover only the ticks that ran.
- A queue overflows in a tick that would end with more links in it than its size, even a snapshot. A full queue is fine, and a link that leaves in a tick makes room in that tick. A tick that stalls or offends isn't run, so it can't overflow.
- An overflow is reported with the controller's line in that tick and the depth that the tick would have ended with. If both queues overflow, each gets a line, the mark queue first. There's then no "OK" and no stall.
- `--mark-queue` and `--barrier-queue` each take 1 to 1000000000000 links. Room that isn't used costs no time or memory, and with no overflow the sizes change nothing about the run.
- `--memory` counts the sizes in use, whether given or safe, and all of the controller's registers, whether named or not. Its section comes straight after Design, before any trace.
- The limits are judged as if nothing stalled or overflowed. So a run that does either also reports any later offense, on the last line, and then exits with 1.
- If one tick exceeds both limits, it's the rate that's reported.
- A cell that's freed in one tick can be allocated in the next. Queue depths and the reserve are measured at the end of each tick.
- The cell that was freed last is allocated first.
- A port conflict is a tick in which both ports access the same cell. It delays neither.
- The engine serves the barrier queue before the mark queue.
- Of several lines that read a register which no line sets, the first is reported. `swap a.left a` names `a` on only one line, however often it's repeated, and a comment names no register.
- A line, and so a comment, ends with LF, CR LF or CR, in any mix.
- A line break in a comment is reported ahead of anything else that's wrong with that line. The breaks are read as UTF-8, so a lone byte 0x85 isn't one. Outside a comment, a form feed counts as a space.
