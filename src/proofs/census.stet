// Shows that the census's counts are exact. The terms are defined in census_rules.stet.
part of census

// What `apply` does to the fields.
spec fn is_applied(before: Census, op: Op, fresh: Link, lost: Link, after: Census) -> Bool {
  was = before.graph()
  is_reused = op.allocates() and before.unused.size > 0
  changes(was, op, fresh, lost, after.graph())
    and is_unvisited(after.cells)
    and after.log == before.log + [Entry { lost, did_allocate: op.allocates() }]
    and after.batch == before.batch.then(fresh, after.graph())
    and before.unused == (if is_reused { after.unused + [fresh] } else { after.unused })
    and (is_reused or fresh == if op.allocates() { before.cells.size } else { 0 })
}

// The operation changes nothing but its own register or link, which held `lost`.
spec fn changes(before: Graph, op: Op, fresh: Int, lost: Int, after: Graph) -> Bool {
  overwritten = match op {
    :idle => 0
    :move(to, _) | :allocate(to, _, _) | :load(to, _, _) => before.held(to)
    :store(holder, side, _) => before.link(before.held(holder), side)
  }

  lost == overwritten
    and not before.goes_through_nil(op)
    and (if op is :allocate(to, _, _) {
      fresh != nil and to < before.registers.size
    } else {
      fresh == nil
    })
    and 0 <= fresh <= before.cells.size
    and after.registers.size == before.registers.size
    and after.cells.size == max(before.cells.size, fresh + 1)
    and (every register, root in after.registers { root == before.held_after(op, fresh, register) })
    and every cell, node in after.cells { node == before.node_after(op, fresh, cell) }
}

proof fn step_is_logged(before: Census, op: Op, fresh: Link, lost: Link, after: Census) {
  require before.is_exact(), is_applied(before, op, fresh, lost, after)
  claim after.is_exact(), before.graph().leads_to(op, fresh, after.graph())

  entry = Entry { lost, did_allocate: op.allocates() }
  prove before.batch.is_dead_in(before.batch.graphs.size, fresh)
  prove not before.graph().is_live(fresh)
  change_is_a_step(before.graph(), op, fresh, lost, after.graph())
  entry_describes_change(before.graph(), op, fresh, entry, after.graph())
  prove every cell in after.unused {
    cell != fresh and not before.graph().is_live(cell) and not after.graph().is_live(cell)
  }
}

proof fn change_is_a_step(before: Graph, op: Op, fresh: Int, lost: Int, after: Graph) {
  require before.has_no_dangling_link(), not before.is_live(fresh)
  require changes(before, op, fresh, lost, after)
  claim before.leads_to(op, fresh, after)
}

proof fn entry_describes_change(before: Graph, op: Op, fresh: Int, entry: Entry, after: Graph) {
  require before.leads_to(op, fresh, after), changes(before, op, fresh, entry.lost, after)
  require entry.did_allocate == op.allocates()
  claim describes(entry, before, fresh, after)

  graph.live_cells_are_closed(before)
  graph.live_cells_are_closed(after)
  graph.the_dead_stay_dead(before, op, fresh, after)
  if op is :allocate(to, _, _) { prove after.registers[to] == fresh }
  if op is :store(holder, _, _) { prove after.registers[holder] == before.held(holder) }
  prove every register, root in before.registers {
    root == entry.lost or after.registers[register] == root
  }
}

proof fn trace_is_complete(roots: [Link], unvisited: [Cell], cells: [Cell], reached: [Link]) {
  require is_unvisited(unvisited), graph_of(roots, unvisited).has_no_dangling_link()
  require is_partly_traced(unvisited, cells, 0, reached, reached.size, graph_of(roots, unvisited))
  require every root in roots { is_visited(cells, root) }
  claim reached.size == graph_of(roots, unvisited).live_count()
  claim every cell in 0..cells.size {
    cells[cell].is_visited == graph_of(roots, unvisited).reaches(cell)
  }

  now = graph_of(roots, unvisited)
  graph.by_following_links(now, cell => is_visited(cells, cell))
  listed = reached.map(cell => Int(cell))
  prove every at in 0..reached.size { listed[at] == reached[at] }
  prove every cell in 1..cells.size { not cells[cell].is_visited or listed.has(cell) }
  counting.count_by_listing(cells.size, cell => now.is_live(cell), listed)
}

proof fn rewinding_begins(start: Census, cells: [Cell]) {
  require start.is_exact(), has_same_links(start.cells, cells)
  require every cell in 0..cells.size { cells[cell].is_visited == start.graph().reaches(cell) }
  claim is_rewound(start, start.log.size, cells, start.unused)
  claim start.batch.graphs[start.log.size] == start.graph()
}

proof fn can_rewind(start: Census, index: Int, cells: [Cell], unused: [Link]) {
  require start.is_exact(), 0 <= index < start.log.size, is_rewound(start, index + 1, cells, unused)
  claim stays_within(cells, start.log[index].lost, start.batch.graphs[index])

  graphs = start.batch.graphs
  prove describes(start.log[index], graphs[index], start.batch.fresh[index], graphs[index + 1])
  graph.live_cells_are_closed(graphs[index])
}

proof fn rewinds_one_step(
  start: Census,
  index: Int,
  before: [Cell],
  unused_before: [Link],
  cells: [Cell],
  unused: [Link],
) {
  require start.is_exact(), 0 <= index < start.log.size
  require is_rewound(start, index + 1, before, unused_before), unused_before.is_prefix_of(unused)
  require is_partly_traced(
    before,
    cells,
    unused_before.size,
    unused,
    unused.size,
    start.batch.graphs[index],
  )
  require is_visited(cells, start.log[index].lost)
  claim is_rewound(start, index, cells, unused)
  claim start.batch.graphs[index].live_count() + Int(start.log[index].did_allocate)
    == start.batch.graphs[index + 1].live_count() + unused.size - unused_before.size

  then = start.batch.graphs[index]
  next = start.batch.graphs[index + 1]
  fresh = start.batch.fresh[index]
  prove describes(start.log[index], then, fresh, next) and start.batch.is_dead_in(index + 1, fresh)
  prove max(then.cells.size, next.cells.size) <= cells.size
  died = range_list(unused_before.size, unused.size).map(at => Int(unused[at]))
  prove every at in unused_before.size..unused.size { died[at - unused_before.size] == unused[at] }
  prove every cell in 1..cells.size {
    cells[cell].is_visited == (before[cell].is_visited or died.has(cell))
  }

  prove every cell in 1..cells.size { not next.is_live(cell) or before[cell].is_visited }
  prove every cell in 1..cells.size {
    not (then.is_live(cell) and before[cell].is_visited) or next.is_live(cell)
  }

  prove every cell in died { then.is_live(cell) and not next.is_live(cell) }
  prove every cell in died {
    is_visited(cells, then.link(cell, :left)) and is_visited(cells, then.link(cell, :right))
  }

  all_that_was_live_is_visited(start.log[index], then, fresh, next, cells, died)
  counts_the_dead(start.log[index], then, fresh, next, died)
  prove every cell in 1..cells.size {
    not cells[cell].is_visited or then.is_live(cell) or start.batch.is_dead_in(index, cell)
  }

  prove unused.all_distinct(cell => cell)
}

proof fn all_that_was_live_is_visited(
  entry: Entry,
  then: Graph,
  fresh: Int,
  next: Graph,
  cells: [Cell],
  died: [Int],
) {
  require describes(entry, then, fresh, next), is_visited(cells, entry.lost)
  require every cell in 1..next.cells.size { not next.is_live(cell) or is_visited(cells, cell) }
  require every cell in 1..then.cells.size {
    not (then.is_live(cell) and is_visited(cells, cell)) or next.is_live(cell) or died.has(cell)
  }

  require every cell in died {
    is_visited(cells, then.link(cell, :left)) and is_visited(cells, then.link(cell, :right))
  }

  claim every cell in 1..then.cells.size { not then.is_live(cell) or is_visited(cells, cell) }

  graph.by_following_links(then, cell => is_visited(cells, cell))
}

// What was live, with the fresh cell, is what's live next, with the cells that died.
proof fn counts_the_dead(entry: Entry, then: Graph, fresh: Int, next: Graph, died: [Int]) {
  require describes(entry, then, fresh, next), died.all_distinct(cell => cell)
  require every cell in died { then.is_live(cell) and not next.is_live(cell) }
  require every cell in 1..then.cells.size {
    not then.is_live(cell) or next.is_live(cell) or died.has(cell)
  }

  claim then.live_count() + Int(entry.did_allocate) == next.live_count() + died.size

  born: List<Int> = if entry.did_allocate { [fresh] } else { [] }
  earlier = then.live_cells() + born
  later = next.live_cells() + died
  pigeonhole(earlier, cell => cell, later)
  pigeonhole(later, cell => cell, earlier)
}

proof fn next_batch_begins(start: Census, rewound: [Cell], after: Census) {
  require start.is_exact(), is_rewound(start, 0, rewound, after.unused)
  require has_same_links(rewound, after.cells), after.registers == start.registers
  require after.cells.get(0) == rewound.get(0)
  require every cell in 1..after.cells.size { not after.cells[cell].is_visited }
  require after.log.size == 0, after.batch == Batch.begun_at(start.graph())
  claim after.is_exact(), after.graph() == start.graph()

  prove after.graph().registers == start.graph().registers
  prove after.graph().cells == start.graph().cells
}
