// The terms of the census's claims.
part of census

// What claims remember of the steps in the log. `graphs` has the memory before each of them, and
// then as it is now. `fresh` has the cell that each allocated, or nil.
spec data Batch { graphs: List<Graph>, fresh: List<Int> }

spec fn Batch.begun_at(now: Graph) -> Batch { Batch { graphs: [now], fresh: [] } }

spec fn Batch.then(self, fresh: Int, now: Graph) -> Batch {
  Batch { graphs: @graphs + [now], fresh: @fresh + [fresh] }
}

// The cell isn't live in any of the first `count` graphs.
spec fn Batch.is_dead_in(self, count: Int, cell: Int) -> Bool {
  every index, earlier in @graphs { index >= count or not earlier.is_live(cell) }
}

spec fn graph_of(roots: [Link], cells: [Cell]) -> Graph {
  opaque

  claim result.registers.size == roots.size, result.cells.size == cells.size
  claim every register, root in result.registers { root == roots[register] }
  claim every cell, node in result.cells { node == cells[cell].node() }

  Graph { registers: roots.map(root => Int(root)), cells: cells.map(cell => cell.node()) }
}

spec fn Cell.node(self) -> Node { Node { left: @links[0], right: @links[1] } }

pub spec fn Census.graph(self) -> Graph { graph_of(@registers, @cells) }

// The number of live cells after each step in the log.
pub spec fn Census.expected_counts(self) -> [Int] {
  range_list(1, @batch.graphs.size).map(index => @batch.graphs[index].live_count())
}

// Holds between calls. No cell is reused within a batch, so a cell that has died stays as it was.
pub spec fn Census.is_exact(self) -> Bool {
  opaque

  claim if result {
    @batch.fresh.size == @log.size and @batch.graphs.size == @log.size + 1
  }

  claim if result { @graph().has_no_dangling_link() and is_unvisited(@cells) }

  graphs = @batch.graphs
  @batch.fresh.size == @log.size
    and graphs.size == @log.size + 1
    and graphs[@log.size] == @graph()
    and @graph().has_no_dangling_link()
    and is_unvisited(@cells)
    and (every earlier in graphs { earlier.cells.size <= @cells.size })
    and (every index, entry in @log {
      describes(entry, graphs[index], @batch.fresh[index], graphs[index + 1])
        and @batch.is_dead_in(index + 1, @batch.fresh[index])
    })
    and @unused.all_distinct(cell => cell)
    and every cell in @unused {
      0 < cell < @cells.size and @batch.is_dead_in(graphs.size, cell)
    }
}

spec fn is_unvisited(cells: [Cell]) -> Bool {
  cells.size >= 1 and every cell in 0..cells.size { cells[cell].is_visited == (cell == nil) }
}

// A step adds only its fresh cell to the live ones, and drops only the link that it logs as lost.
spec fn describes(entry: Entry, before: Graph, fresh: Int, after: Graph) -> Bool {
  opaque

  before.has_no_dangling_link()
    and before.cells.size <= after.cells.size
    and entry.did_allocate == (fresh != nil)
    and after.reaches(fresh)
    and not before.is_live(fresh)
    and before.reaches(entry.lost)
    and (every cell in 1..after.cells.size {
      not after.is_live(cell) or before.is_live(cell) or cell == fresh
    })
    and (every root in before.registers { root == entry.lost or after.reaches(root) })
    and every cell in 1..before.cells.size {
      node = before.cells[cell]
      if not after.is_live(cell) {
        after.cells[cell] == node or (cell == entry.lost and is_unhooked(cell, node, after))
      } else {
        cell == fresh
          or ((node.left == entry.lost or after.reaches(node.left))
            and (node.right == entry.lost or after.reaches(node.right)))
      }
    }
}

// A cell that's swapped with its own register can die in the step that changes it. It then links to
// itself, in place of a link that's still live.
spec fn is_unhooked(cell: Int, was: Node, after: Graph) -> Bool {
  now = after.cells.get(cell) else return false
  (now == Node { ..was, left: cell } and after.reaches(was.left))
    or (now == Node { ..was, right: cell } and after.reaches(was.right))
}

// `count` has gone back to before the step at `index`. The visited cells are those that were live
// then, and those that were allocated later.
spec fn is_rewound(start: Census, index: Int, cells: [Cell], unused: [Link]) -> Bool {
  opaque

  then = start.batch.graphs.get(index) else return false
  has_same_links(start.cells, cells)
    and cells.size >= 1
    and cells[0].is_visited
    and (every cell in 1..cells.size {
      if cells[cell].is_visited {
        then.is_live(cell) or start.batch.is_dead_in(index, cell)
      } else {
        not then.is_live(cell)
          and not start.graph().is_live(cell)
          and (cell >= then.cells.size or then.cells[cell] == cells[cell].node())
      }
    })
    and unused.all_distinct(cell => cell)
    and every cell in unused {
      0 < cell < cells.size
        and not start.graph().is_live(cell)
        and (cells[cell].is_visited or start.batch.is_dead_in(start.batch.graphs.size, cell))
    }
}

spec fn has_same_links(before: [Cell], after: [Cell]) -> Bool {
  after.size == before.size
    and every cell in 0..after.size { after[cell].links == before[cell].links }
}

// A trace from `start` can only find cells that are live in `within`.
spec fn stays_within(cells: [Cell], start: Link, within: Graph) -> Bool {
  cells.size >= 1
    and cells[0].is_visited
    and within.reaches(start)
    and every cell in 1..cells.size {
      if within.is_live(cell) and not cells[cell].is_visited {
        within.reaches(cells[cell].links[0]) and within.reaches(cells[cell].links[1])
      }
    }
}

// `found[first..]` lists the cells that have been visited since `before`, once each, and the links
// of those before `next` have been followed.
spec fn is_partly_traced(
  before: [Cell],
  cells: [Cell],
  first: Int,
  found: [Link],
  next: Int,
  within: Graph,
) -> Bool {
  has_same_links(before, cells)
    and 0 <= first <= next <= found.size
    and (every at in first..found.size {
      cell = found[at]
      cell < cells.size
        and cells[cell].is_visited
        and not before[cell].is_visited
        and within.is_live(cell)
    })
    and (every at in first..found.size {
      every earlier in first..at { found[earlier] != found[at] }
    })
    and (every cell in 0..cells.size {
      cells[cell].is_visited == before[cell].is_visited
        or any at in first..found.size { found[at] == cell }
    })
    and every at in first..next {
      links = before[found[at]].links
      is_visited(cells, links[0]) and is_visited(cells, links[1])
    }
}

spec fn is_visited(cells: [Cell], link: Int) -> Bool {
  0 <= link < cells.size and cells[link].is_visited
}
