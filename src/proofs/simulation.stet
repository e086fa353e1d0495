// Joins the unit's timings and counts to the workload's limits, and so to the heap's size.
part of simulation

// The unit has done the workload's first `ticks` ticks.
spec fn has_run(memory: Unit, workload: Workload, ticks: Int) -> Bool {
  opaque

  snapshot_at = ticks - memory.history.current.ticks
  memory.is_sound()
    and memory.keeps_pace()
    and memory.has_short_queues()
    and memory.graph().registers.size == workload.register_names.size + 1
    and memory.graph().mirrors(memory_at(workload, ticks))
    and is_recorded(memory.history.current, workload, ticks)
    and is_recorded(memory.history.previous, workload, snapshot_at)
}

// The collection's figures are those of the workload, up to the end of `last_tick`.
spec fn is_recorded(collection: Collection, workload: Workload, last_tick: Int) -> Bool {
  start = last_tick - collection.ticks
  0 <= start <= last_tick
    and (workload.allows_swap or not collection.has_swapped)
    and collection.snapshot.live_count() == live_at(workload, start)
    and collection.allocated.size
      == allocations_by(workload, last_tick) - allocations_by(workload, start)
}

proof fn has_run_nothing(memory: Unit, workload: Workload) {
  require memory.is_sound(), memory.keeps_pace(), memory.has_short_queues()
  require memory.graph() == Graph.empty(workload.register_names.size)
  require memory.history == History.empty(workload.register_names.size)
  claim has_run(memory, workload, 0)

  graph.mirrors_itself(memory.graph())
}

proof fn has_run_one_more(
  before: Unit,
  after: Unit,
  activity: Activity,
  workload: Workload,
  ticks: Int,
) {
  require has_run(before, workload, ticks),
    after.is_sound(),
    after.keeps_pace(),
    after.has_short_queues()
  require before.graph()
    .leads_to(op_at(workload, ticks + 1), activity.controller_cell, after.graph())
  require after.history == unit.history_after(before, op_at(workload, ticks + 1), activity)
  require workload.allows_swap or not op_at(workload, ticks + 1).swaps()
  claim has_run(after, workload, ticks + 1)

  op = op_at(workload, ticks + 1)
  ideal = memory_at(workload, ticks)
  graph.keeps_mirroring(before.graph(), op, activity.controller_cell, after.graph(), ideal)
  graph.mirror_agrees(before.graph(), ideal, op)
}

// The unit agrees with the audit on how many cells are live, and on going through nil.
proof fn agrees_with_audit(memory: Unit, workload: Workload, ticks: Int) {
  require has_run(memory, workload, ticks)
  claim memory.graph().live_count() == live_at(workload, ticks)
  claim memory.graph().goes_through_nil(op_at(workload, ticks + 1))
    == timeline.goes_through_nil(workload, ticks + 1)

  graph.mirror_agrees(memory.graph(), memory_at(workload, ticks), op_at(workload, ticks + 1))
}

proof fn only_an_offense_stalls(memory: Unit, workload: Workload, ticks: Int, last_tick: Int) {
  require has_run(memory, workload, ticks), ticks < last_tick
  require op_at(workload, ticks + 1).allocates(), memory.free_count() == 0
  claim every limits: Limits {
    not sizing.is_safe(limits, workload.register_names.size, memory.heap_size)
      or not keeps_to(workload, limits, last_tick)
  }

  prove every limits: Limits {
    if sizing.is_safe(limits, workload.register_names.size, memory.heap_size)
        and keeps_to(workload, limits, last_tick) {
      memory.free_count() != 0
    }
  } by {
    finds_a_free_cell(memory, workload, limits, ticks)
  }
}

// If the heap were full, each of the sizing argument's two reasons would be contradicted.
proof fn finds_a_free_cell(memory: Unit, workload: Workload, limits: Limits, ticks: Int) {
  require has_run(memory, workload, ticks), op_at(workload, ticks + 1).allocates()
  require keeps_to(workload, limits, ticks + 1)
  require sizing.is_safe(limits, workload.register_names.size, memory.heap_size)
  claim memory.free_count() != 0

  if memory.free_count() == 0 {
    snapshot_at = ticks - memory.history.current.ticks
    previous_at = snapshot_at - memory.history.previous.ticks
    timeline.nothing_is_live_at_first(workload)
    prove snapshot_at == 0 or not timeline.offends(workload, limits, snapshot_at)
    prove previous_at == 0 or not timeline.offends(workload, limits, previous_at)

    unit.collections_end_in_time(memory)
    before_sweep = 1 + workload.register_names.size + 2 * limits.live
    since_snapshot = before_sweep + memory.swept + 1
    since_previous = before_sweep + memory.heap_size + since_snapshot
    timeline.rate_limits_any_stretch(workload, limits, snapshot_at, ticks + 1)
    timeline.rate_limits_any_stretch(workload, limits, previous_at, ticks + 1)
    sizing.longer_allows_more(limits.rate, ticks + 1 - snapshot_at, since_snapshot)
    sizing.longer_allows_more(limits.rate, ticks + 1 - previous_at, since_previous)

    unit.a_full_heap_is_accounted_for(memory)

    // Yet in a safe heap, one of the two reasons holds at this point of the sweep.
    prove sizing.has_free_cell(limits, workload.register_names.size, memory.heap_size, memory.swept)
  }
}

proof fn only_an_offense_overflows(
  memory: Unit,
  workload: Workload,
  queues: QueueSizes,
  ticks: Int,
  last_tick: Int,
) {
  require has_run(memory, workload, ticks), ticks <= last_tick, not memory.depths().fit_in(queues)
  claim every limits: Limits {
    not sizing.are_safe_queues(
      limits.live, workload.register_names.size, workload.allows_swap, queues,
    ) or not keeps_to(workload, limits, last_tick)
  }

  snapshot_at = ticks - memory.history.current.ticks
  timeline.nothing_is_live_at_first(workload)
  unit.depths_are_bounded(memory)
  prove every limits: Limits {
    if keeps_to(workload, limits, last_tick) { live_at(workload, snapshot_at) <= limits.live }
  }
}
