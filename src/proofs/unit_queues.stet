// Shows that a tick keeps the unit's queues short, and what that gives. The terms are in
// unit_queues.stet.
part of unit

// These are the bounds in README.md, with the cells that were live at the snapshot for L.
pub proof fn depths_are_bounded(unit: Unit) {
  require unit.keeps_pace(), unit.has_short_queues()

  spec name_count = unit.graph().registers.size - 1
  spec live = unit.history.current.snapshot.live_count()
  claim unit.mark_queue.size <= name_count + live + live / 3
  claim unit.barrier_queue.size <= live + 1
  claim unit.barrier_queue.size <= name_count + 1
    or (unit.history.current.has_swapped and name_count > 0)

  current = unit.history.current
  pigeonhole(current.marked, cell => cell, current.snapshot.live_cells())
}

proof fn tick_keeps_queues_short(before: Unit, after: Unit, op: Op, activity: Activity) {
  require is_paced_tick(before, after, op, activity), moves_few_links(before, after, op, activity)
  require before.has_short_queues()
  claim after.has_short_queues()

  if not op.swaps() {
    some_roots_are_not_white(before, after, op, activity)
    if activity.action != :snapshot { white_roots_come_one_at_a_time(before, after, op, activity) }
  }
}

// Neither the nil register nor one that was just stored through holds a white cell.
proof fn some_roots_are_not_white(before: Unit, after: Unit, op: Op, activity: Activity) {
  require before.is_sound(), is_tick(before, after, op, activity), not op.swaps()
  claim after.white_root_count()
    <= after.registers.links.size - 1 - Int(runs_barrier(before, op, activity))
}

// Between snapshots no cell turns white. An operation sets one register at most, and a store sets
// none.
proof fn white_roots_come_one_at_a_time(before: Unit, after: Unit, op: Op, activity: Activity) {
  require before.is_sound(), is_tick(before, after, op, activity), activity.action != :snapshot
  require not op.swaps()
  claim after.white_root_count()
    <= before.white_root_count() + if runs_barrier(before, op, activity) { -1 } else { 1 }

  // No cell turns white, so only the register that's written can gain a white one.
  prove every link: Link { not after.is_white(link) or before.is_white(link) }
}
