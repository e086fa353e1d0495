// The timings and counts that the unit keeps to, and that the heap sizes in sizing.stet depend on.
part of unit

// What claims remember of a collection. None of it is stored or worked out in a run.
pub spec data Collection {
  snapshot: Graph,
  // This counts the snapshot's own tick.
  ticks: Int,
  allocated: List<Int>,
  marked: List<Int>,
  has_swapped: Bool,
}

pub spec data History { current: Collection, previous: Collection }

pub spec fn Collection.begun_at(snapshot: Graph) -> Collection {
  Collection { snapshot, ticks: 0, allocated: [], marked: [], has_swapped: false }
}

pub spec fn History.empty(name_count: Int) -> History {
  nothing = Collection.begun_at(Graph.empty(name_count))
  History { current: nothing, previous: nothing }
}

pub spec fn history_after(before: Unit, op: Op, activity: Activity) -> History {
  is_new = activity.action == :snapshot
  so_far = if is_new { Collection.begun_at(before.graph()) } else { before.history.current }
  stored: List<Int> = if runs_barrier(before, op, activity) {
    [activity.controller_cell]
  } else {
    []
  }

  marked: List<Int> = if activity.action == :mark { [activity.engine_cell] } else { [] }
  fresh: List<Int> = if op.allocates() { [activity.controller_cell] } else { [] }
  History {
    current: Collection {
      snapshot: so_far.snapshot,
      ticks: so_far.ticks + 1,
      allocated: so_far.allocated + fresh,
      marked: so_far.marked + stored + marked,
      has_swapped: so_far.has_swapped or op.swaps(),
    },
    previous: if is_new { before.history.current } else { before.history.previous },
  }
}

// The controller stores into a white cell. A snapshot takes effect at the start of its tick.
spec fn runs_barrier(before: Unit, op: Op, activity: Activity) -> Bool {
  op.stores() and (activity.action == :snapshot or before.is_white(activity.controller_cell))
}

// Holds between ticks.
pub spec fn Unit.keeps_pace(self) -> Bool {
  opaque

  @keeps_only_what_it_must()
    and @cannot_reach_garbage()
    and @marks_each_cell_once()
    and @is_on_time()
}

// A cell that survives a sweep was live at that collection's snapshot, or was allocated since.
spec fn Unit.keeps_only_what_it_must(self) -> Bool {
  current = @history.current
  every link: Link {
    (not @is_black(link) or current.accounts_for(link))
      and (@is_free(link) or @history.previous.accounts_for(link) or current.allocated.has(link))
  }
}

spec fn Collection.accounts_for(self, cell: Int) -> Bool {
  @snapshot.is_live(cell) or @allocated.has(cell)
}

spec fn Unit.is_garbage(self, link: Link) -> Bool {
  @is_white(link) and not @history.current.snapshot.is_live(link)
}

// So neither port ever marks a cell that was dead at the snapshot.
spec fn Unit.cannot_reach_garbage(self) -> Bool {
  (every root in @registers.links { not @is_garbage(root) })
    and (every link: Link { not @is_queued(link) or not @is_garbage(link) })
    and every link: Link {
      @is_free(link)
        or @is_garbage(link)
        or not (@is_garbage(@left(link)) or @is_garbage(@right(link)))
    }
}

spec fn Unit.marks_each_cell_once(self) -> Bool {
  current = @history.current
  current.marked.all_distinct(cell => cell)
    and every cell in current.marked { current.snapshot.is_live(cell) and not @is_white(cell) }
}

// Each tick of marking follows a link from a register or from a marked cell.
// `@registers.links.size` is one more than the number of registers, which allows for the snapshot.
spec fn Unit.is_on_time(self) -> Bool {
  current = @history.current
  previous = @history.previous
  current.ticks + @queued_count() <= @registers.links.size + 2 * current.marked.size + @swept
    and previous.ticks <= @registers.links.size + 2 * previous.snapshot.live_count() + @heap_size
}

spec fn Unit.queued_count(self) -> Int { @mark_queue.size + @barrier_queue.size }

// A tick only marks a cell that was queued or stored into, and only queues the links of the cells
// that it marks, and at a snapshot the registers.
spec fn does_no_extra_work(before: Unit, after: Unit, op: Op, activity: Activity) -> Bool {
  is_snapshot = activity.action == :snapshot
  is_barrier = runs_barrier(before, op, activity)
  is_mark = activity.action == :mark
  stored = activity.controller_cell
  marked = activity.engine_cell
  carried = match activity.action {
    :snapshot => before.registers.links.size - 1
    :mark | :skip | :give_way => before.queued_count() - 1
    :sweep | :free => 0
  }

  after.queued_count() <= carried + 2 * Int(is_barrier) + 2 * Int(is_mark)
    and (not is_mark
      or (before.is_queued(marked)
        and before.is_white(marked)
        and after.is_black(marked)
        and not (is_barrier and stored == marked)))
    and (every link: Link {
      after.cell(link) == before.cell(link)
        or (link == stored and (op.allocates() or op.stores()))
        or (link == marked and activity.action is :mark | :free)
    })
    and every link: Link {
      not after.is_queued(link)
        or before.is_queued(link)
        or (is_snapshot and before.registers.links.has(link))
        or (is_barrier and (link == before.left(stored) or link == before.right(stored)))
        or (is_mark and (link == before.left(marked) or link == before.right(marked)))
    }
}
