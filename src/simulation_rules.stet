// What it means for a tick to overflow. It's judged on a unit whose queues have no limit, so that
// no link is ever dropped, and the terms know nothing of how a run finds an overflow.
part of simulation

// The ticks that were run leave no queue with more than its size. An overflow is in the next tick,
// and has that tick's line and depths, which don't fit. A stall is in the next tick too.
pub spec fn Run.keeps_to_queues(self, workload: Workload, sizes: Sizes) -> Bool {
  queues = sizes.queues
  if not fits_until(workload, sizes, @ticks) { return false }
  if @deepest_mark_queue > queues.mark or @deepest_barrier_queue > queues.barrier { return false }
  halt = @halt else return true
  halt.tick == @ticks + 1 and workload.step_at(halt.tick)?.line == halt.line and match halt.cause {
    :stall => unit_at(workload, sizes.heap, @ticks) is some(memory)
      and memory.would_stall(op_at(workload, halt.tick))
    :overflow(needed) => depths_at(workload, sizes.heap, halt.tick) == needed
      and (needed.mark > queues.mark or needed.barrier > queues.barrier)
  }
}

spec fn fits_until(workload: Workload, sizes: Sizes, last_tick: Int) -> Bool {
  every tick in 1..=last_tick {
    depths_at(workload, sizes.heap, tick) is some(depths)
      and depths.mark <= sizes.queues.mark
      and depths.barrier <= sizes.queues.barrier
  }
}

spec fn depths_at(workload: Workload, heap: CellCount, tick: Int) -> QueueSizes? {
  memory = try unit_at(workload, heap, tick)
  QueueSizes { mark: memory.mark_queue.size, barrier: memory.barrier_queue.size }
}

spec fn is_unit_at(memory: Unit, workload: Workload, tick: Int) -> Bool {
  unit_at(workload, memory.heap_size, tick) is some(unlimited) and identical(unlimited, memory)
}

// The unit at the end of a tick. It's none once a tick has stalled or gone through nil.
spec fn unit_at(workload: Workload, heap: CellCount, tick: Int) -> Unit? {
  if tick <= 0 { return first_unit(workload, heap) }
  before = try unit_at(workload, heap, tick - 1)
  op = op_at(workload, tick)
  if can_tick(before, op) { next_unit(before, op) } else { none }
}

spec fn can_tick(memory: Unit, op: Op) -> Bool {
  memory.is_sound() and memory.keeps_pace() and memory.has_short_queues() and memory.can_serve(op)
}

// A spec function calls the real unit through these two, since it can't call a method that edits,
// or code that might not return unless its result is optional. They never run.
fn first_unit(workload: Workload, heap: CellCount) -> Unit? {
  Unit(heap, workload.register_names.size)
}

fn next_unit(memory: Unit, op: Op) -> Unit? {
  proved require can_tick(memory, op)

  if memory.would_stall(op) { return none }
  var next = copy memory
  _ = next.tick(op)
  next
}
