// Runs a workload on the unit, and keeps the figures that the report shows.
part simulation_rules, proofs/simulation

import ./controller { Op, nil }
import ./graph { Graph }
import ./sizing { Limits, Sizes }
import ./timeline { allocations_by, keeps_to, live_at, memory_at, op_at }
import ./unit { Activity, CellCount, Collection, History, QueueSizes, Unit }
import ./workload { Cursor, Step, Workload }

// The ticks in which both ports accessed the same cell.
pub data Conflicts {
  stores_while_marking: Int = 0,
  loads_while_marking: Int = 0,
  while_sweeping: Int = 0,
}

pub fn Conflicts.total(self) -> Int {
  @stores_while_marking + @loads_while_marking + @while_sweeping
}

pub type Cause =
  | stall                         // An allocation found no free cell.
  | overflow(needed: QueueSizes)  // The tick would have ended with these depths.

// The first tick that couldn't be run, and the controller's line in it.
pub data Halt { tick: Int, line: Int, cause: Cause }

pub spec fn is_stall(halt: Halt?) -> Bool { halt is some(found) and found.cause is :stall }

pub spec fn is_overflow(halt: Halt?) -> Bool { halt is some(found) and found.cause is :overflow(_) }

// Depths and reserves are measured at the end of each tick.
pub data Run {
  ticks: Int = 0,
  allocations: Int = 0,
  freed: Int = 0,
  collections: Int = 0,
  longest_marking: Int = 0,
  deepest_mark_queue: Int = 0,
  deepest_barrier_queue: Int = 0,
  conflicts: Conflicts = Conflicts {},
  smallest_reserve: Int,
  // The first tick that left so small a reserve, or 0 if nothing was allocated.
  smallest_reserve_tick: Int = 0,
  halt: Halt? = none,
}

// A workload that keeps to its limits never stalls in a heap that's safe for them, or overflows
// queues that are. Nothing else ends a run early.
pub spec fn Run.is_run_of(self, workload: Workload, sizes: Sizes, last_tick: Int) -> Bool {
  halt = @halt else return @ticks == max(last_tick, 0) or workload.ends_by(@ticks)
  match halt.cause {
    :stall => every limits: Limits {
      not sizing.is_safe(limits, workload.register_names.size, sizes.heap)
        or not keeps_to(workload, limits, last_tick)
    }
    :overflow(_) => every limits: Limits {
      not sizing.are_safe_queues(
        limits.live, workload.register_names.size, workload.allows_swap, sizes.queues,
      ) or not keeps_to(workload, limits, last_tick)
    }
  }
}

// A heap that's recommended for some limits and a register count, or a larger one, never stalls on
// any workload that keeps to those limits and names no more registers.
pub proof fn recommended_heap_never_stalls(
  limits: Limits,
  register_count: Size,
  sizes: Sizes,
  workload: Workload,
  last_tick: Int,
  outcome: Run,
) {
  require keeps_to(workload, limits, last_tick), workload.register_names.size <= register_count
  require outcome.is_run_of(workload, sizes, last_tick)
  claim if sizing.safe_heap(limits, register_count) is some(recommended)
      and sizes.heap >= recommended {
    not is_stall(outcome.halt)
  }
}

// Nor do queues that are recommended for them ever overflow, or larger ones, in any heap. Those
// that allow for swaps also hold for a workload that doesn't.
pub proof fn recommended_queues_never_overflow(
  limits: Limits,
  register_count: Size,
  allows_swap: Bool,
  sizes: Sizes,
  workload: Workload,
  last_tick: Int,
  outcome: Run,
) {
  require keeps_to(workload, limits, last_tick), workload.register_names.size <= register_count
  require outcome.is_run_of(workload, sizes, last_tick)
  require allows_swap or not workload.allows_swap
  claim if sizing.safe_queues(limits.live, register_count, allows_swap).fit_in(sizes.queues) {
    not is_overflow(outcome.halt)
  }
}

pub spec fn can_run(workload: Workload, last_tick: Int) -> Bool {
  workload.is_valid()
    and every tick in 1..=last_tick { not timeline.goes_through_nil(workload, tick) }
}

// Runs until the workload ends, stalls or overflows a queue, or `last_tick` has passed. `observe`
// is called at the end of each tick that's run.
pub inline fn run<E>(
  workload: Workload,
  sizes: Sizes,
  last_tick: Int,
  observe: fn(Int, Step, Activity, Unit) fails E,
) -> Run fails E {
  proved require can_run(workload, last_tick)
  claim if succeeds { result.is_run_of(workload, sizes, last_tick) }
  claim if succeeds { result.keeps_to_queues(workload, sizes) }
  claim if succeeds and result.halt is some(halt) { halt.tick <= last_tick }

  // The unit is never given a swap unless the workload allows them.
  claim before Unit.tick(_, op) { workload.allows_swap or not op.swaps() }

  var memory = Unit(sizes.heap, workload.register_names.size)
  var totals = Run { smallest_reserve: sizes.heap }, snapshot_tick = 0
  var cursor = Cursor()
  proof has_run_nothing(memory, workload)
  while cursor.next(workload) is some(step) {
    invariant cursor.is_in(workload) and totals.ticks == cursor.elapsed(workload)
    invariant is_unit_at(memory, workload, totals.ticks) and memory.heap_size == sizes.heap
    invariant 0 <= totals.ticks <= max(last_tick, 0) and totals.halt is none

    for done in 0..step.ticks {
      invariant totals.ticks + step.ticks - done == cursor.elapsed(workload)

      // The unit mirrors the ideal memory, and its history is that of the workload.
      invariant has_run(memory, workload, totals.ticks)

      // It's just the unit that it would be if its queues had no limit, so no link was dropped.
      invariant is_unit_at(memory, workload, totals.ticks) and memory.heap_size == sizes.heap

      // Every tick so far has fitted, so an overflow here is the first.
      invariant totals.keeps_to_queues(workload, sizes)

      if totals.ticks >= last_tick { return totals }
      prove op_at(workload, totals.ticks + 1) == step.op
      if memory.would_stall(step.op) {
        proof only_an_offense_stalls(memory, workload, totals.ticks, last_tick)
        totals.halt = Halt { tick: totals.ticks + 1, line: step.line, cause: :stall }
        return totals
      }

      spec before = memory
      proof agrees_with_audit(memory, workload, totals.ticks)
      activity = memory.tick(step.op)
      prove is_unit_at(memory, workload, totals.ticks + 1)
      proof has_run_one_more(before, memory, activity, workload, totals.ticks)

      // A tick's depths are found by trying it. If they don't fit, nothing of it is kept or shown.
      // Most ticks are those of a sweep, which leaves both queues empty.
      if activity.action is not :sweep | :free {
        depths = memory.depths()
        if not depths.fit_in(sizes.queues) {
          proof only_an_offense_overflows(
            memory,
            workload,
            sizes.queues,
            totals.ticks + 1,
            last_tick,
          )
          totals.halt = Halt { tick: totals.ticks + 1, line: step.line, cause: :overflow(depths) }
          return totals
        }

        totals.deepest_mark_queue = max(totals.deepest_mark_queue, depths.mark)
        totals.deepest_barrier_queue = max(totals.deepest_barrier_queue, depths.barrier)
      }

      totals.ticks += 1
      totals.record_engine(activity, edit snapshot_tick)
      totals.record_controller(step.op, activity, memory)
      observe(totals.ticks, step, activity, memory)
    }
  }

  totals
}

inline fn Run.record_engine(edit self, activity: Activity, edit snapshot_tick: Int) {
  match activity.action {
    :snapshot => {
      @collections += 1
      snapshot_tick = @ticks
    }
    :mark | :skip | :give_way => @longest_marking = max(@longest_marking, @ticks - snapshot_tick)
    :sweep => {}
    :free => @freed += 1
  }
}

inline fn Run.record_controller(edit self, op: Op, activity: Activity, memory: Unit) {
  if op is :allocate(_, _, _) {
    @allocations += 1
    if memory.reserve() < @smallest_reserve {
      @smallest_reserve = memory.reserve()
      @smallest_reserve_tick = @ticks
    }
  }

  if not is_conflict(activity) { return }
  if activity.action is :sweep | :free {
    @conflicts.while_sweeping += 1
  } else if op is :store(_, _, _) | :swap(_, _, _) {
    @conflicts.stores_while_marking += 1
  } else {
    @conflicts.loads_while_marking += 1
  }
}

pub fn is_conflict(activity: Activity) -> Bool {
  activity.controller_cell != nil and activity.controller_cell == activity.engine_cell
}
