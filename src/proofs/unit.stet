// Shows that a tick keeps the unit sound. The terms are defined in unit_rules.stet.
part of unit

proof fn tick_keeps_sound(before: Unit, after: Unit, op: Op, activity: Activity) {
  require before.is_sound(), is_tick(before, after, op, activity)
  claim after.is_sound()

  tick_keeps_links(before, after, op, activity)
  tick_keeps_links_in_range(before, after, op, activity)
  prove every group: List<Bool> {
    if after.is_lost_to_marking(group) { after.is_out_of_reach(group) }
  } by {
    lost_group_is_out_of_reach(before, after, op, activity, group)
  }

  if after.has_empty_queues() { marking_is_complete(after) }
}

proof fn tick_keeps_well_formed(before: Unit, after: Unit, op: Op, activity: Activity) {
  require before.is_well_formed(), recycles(before, after, op, activity)
  require after.heap_size == before.heap_size, after.swept <= after.heap_size
  require keeps_to_phases(before, after, activity)
  require every link: Link { changes_safely(before, after, op, activity, link) }
  claim after.is_well_formed()

  // The free cells change just as the list of them does.
  prove every link: Link {
    is_taken = op.allocates() and link == activity.controller_cell
    is_freed = activity.action == :free and link == activity.engine_cell
    after.is_free(link) == (is_freed or (before.is_free(link) and not is_taken))
      and not (is_freed and before.is_free(link))
  }
}

proof fn tick_keeps_links(before: Unit, after: Unit, op: Op, activity: Activity) {
  require before.is_sound(), is_tick(before, after, op, activity)
  claim after.links_only_to_kept_cells()

  prove every link: Link {
    not before.is_kept(link) or after.is_kept(link) or before.is_white(link)
  }

  // The controller only copies links from its registers and from the cells that they hold.
  touched = activity.controller_cell
  prove every register: Register { before.is_kept(before.held(register)) }
  if op is :load(_, _, _) or op.stores() {
    prove after.is_kept(before.left(touched)) and after.is_kept(before.right(touched))
  }

  writes_only_kept_links(before, after, op, touched)
}

proof fn writes_only_kept_links(before: Unit, after: Unit, op: Op, touched: Link) {
  require does_as_asked(before, after, op, touched), after.is_kept(touched)
  require every root in before.registers.links { after.is_kept(root) }
  require if op is :load(_, _, _) or op.stores() {
    after.is_kept(before.left(touched)) and after.is_kept(before.right(touched))
  }

  claim every root in after.registers.links { after.is_kept(root) }
  claim if op.allocates() or op.stores() {
    after.is_kept(after.left(touched)) and after.is_kept(after.right(touched))
  }
}

proof fn tick_keeps_links_in_range(before: Unit, after: Unit, op: Op, activity: Activity) {
  require before.is_sound(), is_tick(before, after, op, activity)
  claim every link: Link { max(after.left(link), after.right(link)) < after.cells.end() }
}

// A group that's lost to marking after a tick was lost before it, and so was out of reach.
proof fn lost_group_is_out_of_reach(
  before: Unit,
  after: Unit,
  op: Op,
  activity: Activity,
  group: List<Bool>,
) {
  require before.is_sound(), is_tick(before, after, op, activity)
  require group.size <= 1 << 48, after.is_lost_to_marking(group)
  claim after.is_out_of_reach(group)

  if activity.action is :mark | :skip | :give_way { out_of_reach(before, group) }

  // The controller only copies links from its registers and from the cells that they hold.
  prove every root in before.registers.links { not is_in(group, root) }
  prove every register: Register { not is_in(group, before.held(register)) }
  prove every register: Register {
    not before.links_into(group, before.held(register)) or before.held(register) == nil
  }

  // So nothing that it writes leads into the group.
  prove changes_safely(before, after, op, activity, activity.controller_cell)
  prove activity.controller_cell == nil or not after.links_into(group, activity.controller_cell)
  prove every root in after.registers.links { not is_in(group, root) }
}

proof fn out_of_reach(unit: Unit, group: List<Bool>) {
  require group.size <= 1 << 48, unit.marking_misses_nothing(), unit.is_lost_to_marking(group)
  claim unit.is_out_of_reach(group)
}

// With nothing queued, the white cells as a whole are lost to marking.
proof fn marking_is_complete(unit: Unit) {
  require unit.is_well_formed(), unit.has_empty_queues()
  require unit.marking_misses_nothing()
  claim unit.cannot_reach_white()

  whites = range_list(0, unit.cells.end()).map(link => unit.cell(link).color == unit.white)
  prove every link: Link { is_in(whites, link) == unit.is_white(link) }
  prove unit.is_lost_to_marking(whites)
  prove unit.is_out_of_reach(whites)
}

// However far the controller follows links from a register, it never comes to a free cell.
pub proof fn no_path_leads_to_a_free_cell(unit: Unit, register: Register, path: [Side]) {
  require unit.is_sound()
  claim unit.is_kept(unit.follow(register, path))
  claim unit.follow(register, path) == nil or unit.cell(unit.follow(register, path)).color != :free

  if path.size > 0 {
    no_path_leads_to_a_free_cell(unit, register, path[..path.size - 1])
  }
}

// The free cells are those that were freed, and those that have never been used.
proof fn counts_free_cells(unit: Unit) {
  require unit.is_well_formed()
  claim unit.free_count() == unit.freed.size + unit.heap_size + 1 - unit.cells.end()

  freed = unit.freed.map(link => Int(link))
  counting.count_by_listing(unit.cells.end(), link => link != nil and unit.is_free(link), freed)
}

proof fn live_cells_are_kept(unit: Unit) {
  require unit.is_sound()
  claim unit.graph().has_no_dangling_link()
  claim every link in 1..unit.cells.end() {
    if unit.graph().is_live(link) {
      unit.is_kept(link) and (unit.is_black(link) or not unit.has_empty_queues())
    }
  }

  graph.by_following_links(unit.graph(), link => {
    unit.is_kept(link) and (unit.is_black(link) or not unit.has_empty_queues())
  })
}

proof fn tick_hides_collector(before: Unit, after: Unit, op: Op, activity: Activity) {
  require before.is_sound(), is_tick(before, after, op, activity)
  claim before.graph().leads_to(op, activity.controller_cell, after.graph())

  live_cells_are_kept(before)
  prove every register: Register { before.graph().held(register) == before.held(register) }
  prove changes_safely(before, after, op, activity, activity.controller_cell)
  prove every link in 1..after.cells.end() {
    if before.graph().is_live(link) or (op.allocates() and link == activity.controller_cell) {
      after.graph().cells[link] == before.graph().node_after(op, activity.controller_cell, link)
    }
  }
}
