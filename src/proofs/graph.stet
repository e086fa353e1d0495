// What follows from the meaning of "live", and why a memory that reuses cells mirrors the ideal
// one.
part of graph

pub proof fn live_cells_are_closed(graph: Graph) {
  require graph.has_no_dangling_link()
  claim every root in graph.registers { graph.reaches(root) }
  claim every cell in 1..graph.cells.size {
    if graph.is_live(cell) {
      graph.reaches(graph.link(cell, :left)) and graph.reaches(graph.link(cell, :right))
    }
  }
}

// A test that holds at the registers, and is passed on by the links of live cells, holds at every
// live cell.
pub proof fn by_following_links(graph: Graph, passes: fn(Int) -> Bool) {
  require graph.has_no_dangling_link()
  require every root in graph.registers { root == nil or passes(root) }
  require every cell in 1..graph.cells.size {
    left = graph.link(cell, :left)
    right = graph.link(cell, :right)
    if graph.is_live(cell) and passes(cell) {
      (left == nil or passes(left)) and (right == nil or passes(right))
    }
  }

  claim every cell in 1..graph.cells.size { not graph.is_live(cell) or passes(cell) }

  live_cells_are_closed(graph)
  group = Group {
    members: range_list(0, graph.cells.size).map(cell => graph.is_live(cell) and passes(cell)),
  }

  prove every cell in 1..graph.cells.size {
    group.covers(cell) == (graph.is_live(cell) and passes(cell))
  }

  prove graph.is_closed(group)
}

// Only an allocation makes a cell live.
pub proof fn the_dead_stay_dead(before: Graph, op: Op, fresh: Int, after: Graph) {
  require before.leads_to(op, fresh, after)
  claim every cell in 1..after.cells.size {
    if after.is_live(cell) { before.is_live(cell) or (op.allocates() and cell == fresh) }
  }

  by_following_links(after, cell => before.is_live(cell) or (op.allocates() and cell == fresh))
}

// What a swap takes out of a cell stays live. So does everything else, unless the controller gives
// up its own way to that cell by swapping with the register that holds it.
pub proof fn a_swap_drops_no_record(
  before: Graph,
  holder: Register,
  side: Side,
  other: Register,
  fresh: Int,
  after: Graph,
) {
  require before.leads_to(:swap(holder, side, other), fresh, after), other < before.registers.size
  claim after.reaches(before.link(before.held(holder), side))
  claim if holder != other {
    every cell in 1..before.cells.size { not before.is_live(cell) or after.is_live(cell) }
  }

  if holder != other { by_following_links(before, cell => after.is_live(cell)) }
}

pub proof fn mirrors_itself(graph: Graph) {
  require graph.has_no_dangling_link()
  claim graph.mirrors(graph)

  layout = Layout { places: range_list(0, graph.cells.size) }
  prove graph.lays_out(graph, layout)
}

pub proof fn keeps_mirroring(before: Graph, op: Op, fresh: Int, after: Graph, ideal: Graph) {
  require before.mirrors(ideal), before.leads_to(op, fresh, after)
  claim after.mirrors(ideal.after(op))

  prove every layout: Layout {
    if before.lays_out(ideal, layout) { after.mirrors(ideal.after(op)) }
  } by {
    extends_layout(before, op, fresh, after, ideal, layout)
  }
}

proof fn extends_layout(
  before: Graph,
  op: Op,
  fresh: Int,
  after: Graph,
  ideal: Graph,
  layout: Layout,
) {
  require before.lays_out(ideal, layout), before.leads_to(op, fresh, after)
  claim after.mirrors(ideal.after(op))

  next = ideal.after(op)
  extended = Layout { places: if op.allocates() { layout.places + [fresh] } else { layout.places } }
  places_are_live(before, ideal, layout)
  prove every cell in 0..ideal.cells.size { extended.place(cell) == layout.place(cell) }
  prove not op.allocates() or extended.place(ideal.cells.size) == fresh
  ideal_step(ideal, op)
  the_dead_stay_dead(ideal, op, ideal.cells.size, next)
}

proof fn ideal_step(ideal: Graph, op: Op) {
  require ideal.has_no_dangling_link(), not ideal.goes_through_nil(op)
  claim ideal.leads_to(op, ideal.cells.size, ideal.after(op))
  claim ideal.after(op).cells.size == ideal.cells.size + Int(op.allocates())
}

pub proof fn idling_changes_nothing(graph: Graph) { claim graph.after(:idle) == graph }

proof fn places_are_live(real: Graph, ideal: Graph, layout: Layout) {
  require real.lays_out(ideal, layout)
  claim every cell in 1..ideal.cells.size {
    not ideal.is_live(cell) or real.is_live(layout.place(cell))
  }

  by_following_links(ideal, cell => real.is_live(layout.place(cell)))
}

pub proof fn mirror_agrees(real: Graph, ideal: Graph, op: Op) {
  require real.mirrors(ideal)
  claim real.live_count() == ideal.live_count()
  claim real.goes_through_nil(op) == ideal.goes_through_nil(op)

  prove every layout: Layout {
    if real.lays_out(ideal, layout) {
      real.live_count() == ideal.live_count()
        and real.goes_through_nil(op) == ideal.goes_through_nil(op)
    }
  } by {
    counts_agree(real, ideal, layout)
  }
}

proof fn counts_agree(real: Graph, ideal: Graph, layout: Layout) {
  require real.lays_out(ideal, layout)
  claim real.live_count() == ideal.live_count()

  places = ideal.live_cells().map(cell => layout.place(cell))
  places_are_live(real, ideal, layout)
  live_cells_are_closed(ideal)
  prove every cell in 1..ideal.cells.size {
    not ideal.is_live(cell) or places.has(layout.place(cell))
  }

  by_following_links(real, cell => places.has(cell))
  counting.count_by_listing(real.cells.size, cell => real.is_live(cell), places)
}
