# Notes

## Open questions
None.

## Rules that must always hold
1. A record that my controller can still reach is never freed or changed by the collector.
2. A link that I overwrite during marking is still followed, even if both ports touch that cell in that tick.
3. The sizes that are recommended for my limits and my register count hold for any workload that keeps to those limits and names no more registers. That heap, or a larger one, never stalls. Those queues, or larger ones, never overflow, in any heap.
4. If my workload exceeds its limits, I'm told the first tick at which it did, and if it doesn't, I'm never told that it did.
5. Each port makes at most one access in a tick.
6. The queue depths, conflicts and reserve that I'm shown are those of the run.
7. I'm never told "OK" unless at least one tick was run.
8. No tick that's run leaves a queue holding more than its size, and no link is dropped to make it fit. I'm told the first tick that would overflow, and never of one that wouldn't.
9. A swap takes one tick and one access, exchanges just those two values, and loses no record that my controller can still reach.
10. A workload that swaps is run only if it says `allow swap`.
11. An "OK" warns me of each size in use that's below its safe size, and of no other.
12. A workload is never run if a swap's second register is named on no other line.
13. U+2028, U+2029, U+0085, a vertical tab or a form feed is never silently taken as part of a comment.

## Other rules
### Reading a workload
- A line, and so a comment, ends with LF, CR LF or CR, in any mix. The other line breaks are read as UTF-8, so a lone byte 0x85 isn't one. Outside a comment, a form feed counts as a space.
- `live`, `rate`, `registers` and `allow swap` can each be given once, anywhere outside a repeat. A bad one is refused with its line number, even if an option takes its place.
- A rate of one allocation in every tick is refused, since no heap could sustain it. So are limits and a register count whose safe heap is too large to address, even with `--heap`.
- The register count is from 1 to 4294967295, and a workload that names more is refused with both numbers. Every name counts, even one in a `repeat 0`, but not one in a comment. In a given `--heap`, registers that aren't named change only the safe sizes and any warnings about those, the marking ticks allowed for and the bits that `--memory` counts.
- With `allow swap`, Design has a `swap` row and the sizes allow for swaps, even if the workload has none. Without it, a swap is refused even in a `repeat 0`.
- Neither of a swap's registers can be the word `nil`. `swap a.left a` names `a` on only one line, however often it's repeated.
- Of several mistakes, the first line that can't be read is reported, and a line break in its comment comes ahead of anything else that's wrong with it. Next comes a repeat with no end, then the first swap that isn't allowed, and then the first line that reads a register which no line sets.

### Running it
- Ticks are numbered from 1, and the first is a snapshot of an empty heap.
- The engine serves the barrier queue before the mark queue.
- A cell that's freed in one tick can be allocated in the next, and the cell that was freed last is allocated first.
- `--mark-queue` and `--barrier-queue` each take 1 to 1000000000000 links. Room that isn't used costs no time, and with no overflow the sizes change nothing about the run.
- A queue's depth is measured at the end of a tick, even a snapshot, so a link that leaves in a tick makes room in that tick. A tick that stalls or offends isn't run, so it can't overflow.

### The report
- The Memory section comes straight after Design, before any trace.
- The trace and the figures, `most live` included, cover only the ticks that ran. A workload that offends in its first tick is reported like any other.
- An overflow is reported with the controller's line in that tick. If both queues overflow, each gets a line, the mark queue first.
- If one tick exceeds both limits, it's the rate that's reported.
- A workload that lasts for no ticks is refused with "nothing to run", after its Design section and any Memory section. Every other refusal comes first, and prints neither.
