// Shows that a tick keeps the unit's pace, and what that gives. The terms are in unit_pace.stet.
part of unit

// Marking ends within R + 2L ticks, with R registers and L cells live at the snapshot. The left
// side is the ticks that it has taken so far, and one for each link that it has yet to follow.
pub proof fn marking_ends_in_time(unit: Unit) {
  require unit.keeps_pace()
  claim unit.history.current.ticks - 1 - unit.swept + unit.queued_count()
    <= unit.registers.links.size - 1 + 2 * unit.history.current.snapshot.live_count()

  current = unit.history.current
  pigeonhole(current.marked, cell => cell, current.snapshot.live_cells())
}

// A collection is a snapshot, its marking and a tick for each cell.
pub proof fn collections_end_in_time(unit: Unit) {
  require unit.keeps_pace()
  claim unit.history.current.ticks
    <= unit.graph().registers.size + 2 * unit.history.current.snapshot.live_count() + unit.swept
  claim unit.history.previous.ticks
    <= unit.graph().registers.size
      + 2 * unit.history.previous.snapshot.live_count()
      + unit.heap_size

  marking_ends_in_time(unit)
}

// These are the two reasons at the top of sizing.stet, the other way round.
pub proof fn a_full_heap_is_accounted_for(unit: Unit) {
  require unit.is_sound(), unit.keeps_pace(), unit.free_count() == 0
  claim unit.heap_size
    <= unit.history.previous.snapshot.live_count()
      + unit.history.previous.allocated.size
      + unit.history.current.allocated.size
  claim unit.swept
    <= unit.history.current.snapshot.live_count() + unit.history.current.allocated.size

  current = unit.history.current
  previous = unit.history.previous
  prove every link in 1..=unit.heap_size {
    range_list(0, unit.heap_size + 1)[link] == link and not unit.is_free(Link(link))
  }

  in_heap = previous.snapshot.live_cells() + previous.allocated + current.allocated
  prove every link in 1..=unit.heap_size { in_heap.has(Link(link)) }
  pigeonhole(range_list(1, unit.heap_size + 1), link => link, in_heap)

  in_swept_part = current.snapshot.live_cells() + current.allocated
  prove every link in 1..=unit.swept { in_swept_part.has(Link(link)) }
  pigeonhole(range_list(1, unit.swept + 1), link => link, in_swept_part)
}

spec fn is_paced_tick(before: Unit, after: Unit, op: Op, activity: Activity) -> Bool {
  before.is_sound()
    and is_tick(before, after, op, activity)
    and does_no_extra_work(before, after, op, activity)
    and after.history == history_after(before, op, activity)
}

proof fn tick_keeps_pace(before: Unit, after: Unit, op: Op, activity: Activity) {
  require is_paced_tick(before, after, op, activity), before.keeps_pace()
  claim after.keeps_pace()

  old_links_avoid_garbage(before, after, op, activity)
  tick_avoids_garbage(before, after, op, activity)
  tick_keeps_only_what_it_must(before, after, op, activity)
  marking_ends_in_time(before)
}

// Nothing that either port could read in the tick leads to garbage.
spec fn avoids_garbage(before: Unit, after: Unit) -> Bool {
  (every root in before.registers.links { not will_be_garbage(before, after, root) })
    and (every link: Link {
      not before.is_queued(link) or not will_be_garbage(before, after, link)
    })
    and every link: Link {
      before.is_free(link)
        or will_be_garbage(before, after, link)
        or not (will_be_garbage(before, after, before.left(link))
          or will_be_garbage(before, after, before.right(link)))
    }
}

// The cell is garbage once any snapshot in this tick has taken effect.
spec fn will_be_garbage(before: Unit, after: Unit, link: Link) -> Bool {
  before.cell(link).color == after.white and not after.history.current.snapshot.is_live(link)
}

proof fn old_links_avoid_garbage(before: Unit, after: Unit, op: Op, activity: Activity) {
  require is_paced_tick(before, after, op, activity), before.cannot_reach_garbage()
  claim avoids_garbage(before, after)

  if activity.action == :snapshot { graph.live_cells_are_closed(before.graph()) }
}

proof fn tick_avoids_garbage(before: Unit, after: Unit, op: Op, activity: Activity) {
  require is_paced_tick(before, after, op, activity), avoids_garbage(before, after)
  claim after.cannot_reach_garbage()

  prove every link: Link {
    not after.is_garbage(link) or will_be_garbage(before, after, link)
  }

  tick_copies_no_garbage(before, after, op, activity)
}

// The controller only copies links from its registers and from the cells that they hold.
proof fn tick_copies_no_garbage(before: Unit, after: Unit, op: Op, activity: Activity) {
  require is_paced_tick(before, after, op, activity), avoids_garbage(before, after)
  claim every root in after.registers.links { not will_be_garbage(before, after, root) }
  claim activity.controller_cell == nil
    or not (will_be_garbage(before, after, after.left(activity.controller_cell))
      or will_be_garbage(before, after, after.right(activity.controller_cell)))

  touched = activity.controller_cell
  prove every register: Register { not will_be_garbage(before, after, before.held(register)) }
  prove changes_safely(before, after, op, activity, touched)
  if op is :load(_, _, _) or op.stores() {
    prove not before.is_free(touched) and not will_be_garbage(before, after, touched)
    prove not will_be_garbage(before, after, before.left(touched))
    prove not will_be_garbage(before, after, before.right(touched))
  }
}

proof fn tick_keeps_only_what_it_must(before: Unit, after: Unit, op: Op, activity: Activity) {
  require is_paced_tick(before, after, op, activity), avoids_garbage(before, after)
  require before.keeps_only_what_it_must()
  claim after.keeps_only_what_it_must()
}
