// How deep the unit's queues can get, which the queue sizes in sizing.stet depend on. README.md has
// the argument in words.
part of unit

// Holds between ticks.
pub spec fn Unit.has_short_queues(self) -> Bool {
  opaque

  name_count = @registers.links.size - 1
  marked = @history.current.marked.size

  // A link in the barrier queue counts as two thirds of one in the mark queue. Then marking a cell
  // adds at most four thirds, whichever port does it and whichever queue it came from.
  3 * @mark_queue.size + 2 * @barrier_queue.size <= 3 * name_count + 4 * marked
    and @barrier_queue.size <= marked + 1
    and if @history.current.has_swapped {
      // A swap can run the barrier and pick up another white cell, so one register is enough.
      name_count > 0
    } else {
      @barrier_queue.size + @white_root_count() <= name_count + 1
    }
}

// The registers that hold a white cell. Only a store through one of them can run the barrier.
spec fn Unit.white_root_count(self) -> Int { @registers.links.count(root => @is_white(root)) }

// The engine takes a link if there's one, from the barrier queue first. A queue gets two links at
// most from a cell that's marked, and the mark queue gets the registers at a snapshot.
spec fn moves_few_links(before: Unit, after: Unit, op: Op, activity: Activity) -> Bool {
  from_barrier = Int(before.barrier_queue.size > 0)
  from_marks = Int(before.barrier_queue.size == 0 and before.mark_queue.size > 0)
  roots = if activity.action == :snapshot { before.registers.links.size - 1 } else { 0 }
  to_barrier = 2 * Int(runs_barrier(before, op, activity))
  to_marks = roots + 2 * Int(activity.action == :mark)
  after.barrier_queue.size <= before.barrier_queue.size - from_barrier + to_barrier
    and after.mark_queue.size <= before.mark_queue.size - from_marks + to_marks
}
