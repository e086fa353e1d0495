// Shows that the census's counts are exact. The terms are defined in census_rules.stet.
part of census

// What `apply` does to the fields.
spec fn is_applied(before: Census, op: Op, fresh: Link, lost: Link, after: Census) -> Bool {
  was = before.graph()
  is_reused = op.allocates() and before.unused.size > 0
  changes(was, op, fresh, lost, after.graph())
    and is_unvisited(after.cells)
    and after.log == before.log + [Entry { lost, did_allocate: op.allocates() }]
    and after.batch == before.batch.then(fresh, after.graph())
    and before.unused == (if is_reused { after.unused + [fresh] } else { after.unused })
    and (is_reused or fresh == if op.allocates() { before.cells.size } else { 0 })
}

// The operation changes nothing but its own register or link, which held `lost`.
spec fn changes(before: Graph, op: Op, fresh: Int, lost: Int, after: Graph) -> Bool {
  overwritten = match op {
    :idle => 0
    :move(to, _) | :allocate(to, _, _) | :load(to, _, _) | :swap(_, _, to) => before.held(to)
    :store(holder, side, _) => before.link(before.held(holder), side)
  }

  lost == overwritten
    and not before.goes_through_nil(op)
    and (if op is :allocate(to, _, _) {
      fresh != nil and to < before.registers.size
    } else {
      fresh == nil
    })
    and (if op is :swap(_, _, other) { other < before.registers.size })
    and 0 <= fresh <= before.cells.size
    and after.registers.size == before.registers.size
    and after.cells.size == max(before.cells.size, fresh + 1)
    and (every register, root in after.registers { root == before.held_after(op, fresh, register) })
    and every cell, node in after.cells { node == before.node_after(op, fresh, cell) }
}

proof fn step_is_logged(before: Census, op: Op, fresh: Link, lost: Link, after: Census) {
  require before.is_exact(), is_applied(before, op, fresh, lost, after)
  claim after.is_exact(), before.graph().leads_to(op, fresh, after.graph())

  entry = Entry { lost, did_allocate: op.allocates() }
  entry_describes_change(before.graph(), op, fresh, entry, after.graph())
}

proof fn entry_describes_change(before: Graph, op: Op, fresh: Int, entry: Entry, after: Graph) {
  require before.leads_to(op, fresh, after), changes(before, op, fresh, entry.lost, after)
  require entry.did_allocate == op.allocates()
  claim describes(entry, before, fresh, after)

  graph.the_dead_stay_dead(before, op, fresh, after)
}

proof fn trace_is_complete(roots: [Link], unvisited: [Cell], cells: [Cell], reached: [Link]) {
  require is_unvisited(unvisited), graph_of(roots, unvisited).has_no_dangling_link()
  require is_partly_traced(unvisited, cells, 0, reached, reached.size, graph_of(roots, unvisited))
  require every root in roots { is_visited(cells, root) }
  claim reached.size == graph_of(roots, unvisited).live_count()
  claim every cell in 0..cells.size {
    cells[cell].is_visited == graph_of(roots, unvisited).reaches(cell)
  }

  now = graph_of(roots, unvisited)
  graph.by_following_links(now, cell => is_visited(cells, cell))
  listed = reached.map(cell => Int(cell))
  counting.count_by_listing(cells.size, cell => now.is_live(cell), listed)
}

proof fn can_rewind(start: Census, index: Int, cells: [Cell], unused: [Link]) {
  require start.is_exact(), 0 <= index < start.log.size, is_rewound(start, index + 1, cells, unused)
  claim stays_within(cells, start.log[index].lost, start.batch.graphs[index])
}

proof fn rewinds_one_step(
  start: Census,
  index: Int,
  before: [Cell],
  unused_before: [Link],
  cells: [Cell],
  unused: [Link],
) {
  require start.is_exact(), 0 <= index < start.log.size
  require is_rewound(start, index + 1, before, unused_before), unused_before.is_prefix_of(unused)
  require is_partly_traced(
    before,
    cells,
    unused_before.size,
    unused,
    unused.size,
    start.batch.graphs[index],
  )
  require is_visited(cells, start.log[index].lost)
  claim is_rewound(start, index, cells, unused)
  claim start.batch.graphs[index].live_count() + Int(start.log[index].did_allocate)
    == start.batch.graphs[index + 1].live_count() + unused.size - unused_before.size

  then = start.batch.graphs[index]
  next = start.batch.graphs[index + 1]
  fresh = start.batch.fresh[index]
  died = range_list(unused_before.size, unused.size).map(at => Int(unused[at]))
  prove every at in unused_before.size..unused.size { died[at - unused_before.size] == unused[at] }

  all_that_was_live_is_visited(start.log[index], then, fresh, next, cells, died)
  counts_the_dead(start.log[index], then, fresh, next, died)
}

proof fn all_that_was_live_is_visited(
  entry: Entry,
  then: Graph,
  fresh: Int,
  next: Graph,
  cells: [Cell],
  died: [Int],
) {
  require describes(entry, then, fresh, next), is_visited(cells, entry.lost)
  require every cell in 1..next.cells.size { not next.is_live(cell) or is_visited(cells, cell) }
  require every cell in 1..then.cells.size {
    not (then.is_live(cell) and is_visited(cells, cell)) or next.is_live(cell) or died.has(cell)
  }

  require every cell in died {
    is_visited(cells, then.link(cell, :left)) and is_visited(cells, then.link(cell, :right))
  }

  claim every cell in 1..then.cells.size { not then.is_live(cell) or is_visited(cells, cell) }

  graph.by_following_links(then, cell => is_visited(cells, cell))
}

// What was live, with the fresh cell, is what's live next, with the cells that died.
proof fn counts_the_dead(entry: Entry, then: Graph, fresh: Int, next: Graph, died: [Int]) {
  require describes(entry, then, fresh, next), died.all_distinct(cell => cell)
  require every cell in died { then.is_live(cell) and not next.is_live(cell) }
  require every cell in 1..then.cells.size {
    not then.is_live(cell) or next.is_live(cell) or died.has(cell)
  }

  claim then.live_count() + Int(entry.did_allocate) == next.live_count() + died.size

  born: List<Int> = if entry.did_allocate { [fresh] } else { [] }
  earlier = then.live_cells() + born
  later = next.live_cells() + died
  pigeonhole(earlier, cell => cell, later)
  pigeonhole(later, cell => cell, earlier)
}
