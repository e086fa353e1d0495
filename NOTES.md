# Notes

## Open questions
SPEC.md is a brief, so these were decided here.
- **What is an allocation rate?** At most A allocations in any W consecutive ticks. That lets a designer declare a burst at the start of each frame, which an average would hide.
- **What is live data?** The cells that the controller's registers reach at the end of a tick. It's judged at every tick, and not only when the collector looks.
- **Is overwriting limited too?** No. The spec names two limits, so the heap size has to hold even if a link is overwritten in every tick.
- **What is one access?** A port reads one whole cell as it stood when the tick began, and may write to that cell in the same tick. The queues are beside the memory, and use neither port.

## Rules that must always hold
1. A record that my controller can still reach is never freed or changed by the collector.
2. A link that I overwrite during marking is still followed, even if both ports touch that cell in that tick.
3. If my workload keeps to its limits, it never stalls at the recommended heap size.
4. If it exceeds them, I'm told the first tick at which it did, and if it doesn't, I'm never told that it did.
5. Each port makes at most one access in a tick.
6. The queue depths, conflicts and reserve that I'm shown are those of the run.
