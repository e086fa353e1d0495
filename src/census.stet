// Counts a workload's live cells exactly, at every tick, on an ideal memory that's never full.
//
// Tracing the heap at each allocation would take quadratic time. So this logs the link that each
// step overwrites, and traces once for a whole batch, as the Merlin algorithm does. It visits all
// that's live now, and then goes back through the log. Whatever an overwritten link reaches, and
// hasn't been visited yet, was live until that very step.
part census_rules, proofs/census

import ./controller { Link, Op, Register, nil }
import ./counting
import ./graph { Graph, Node }

type Cell { links: [Link; 2], is_visited: Bool }

type Entry { lost: Link, did_allocate: Bool }

pub type Census {
  registers: List<Link>,
  // Indexed by Link. The cell at nil is always visited, which ends a trace there.
  cells: List<Cell> = [Cell { links: [nil, nil], is_visited: true }],
  unused: List<Link> = [],
  log: List<Entry> = [],
  // Scratch space for `count`.
  reached: List<Link> = [],
  batch: ProofOnly<Batch>,
}

pub fn Census.new(name_count: Size) -> Census {
  claim result.is_exact(), result.graph() == Graph.empty(name_count)
  claim result.expected_counts().size == 0

  Census {
    registers: List.filled(name_count + 1, nil),
    batch: proof_only(Batch.begun_at(Graph.empty(name_count))),
  }
}

pub fn Census.goes_through_nil(self, op: Op) -> Bool {
  claim result == @graph().goes_through_nil(op)

  // One pattern for all three makes the audit's loop measurably slower.
  if op is :swap(holder, _, _) { return @registers[holder] == nil }
  op is :load(_, holder, _) | :store(holder, _, _) and @registers[holder] == nil
}

// Returns the cell that was allocated, or nil.
pub inline fn Census.apply(edit self, op: Op) -> ignorable Link {
  require not @goes_through_nil(op)
  proved require @is_exact()
  claim @is_exact(), (old self).graph().leads_to(op, result, @graph())
  claim @expected_counts() == (old self).expected_counts() + [@graph().live_count()]

  spec before = self
  var fresh = nil
  lost = match op {
    :idle => nil
    :move(to, from) => @overwrite(to, @registers[from])
    :allocate(to, left, right) => {
      fresh = @allocate(@registers[left], @registers[right])
      @overwrite(to, fresh)
    }
    :load(to, holder, side) => @overwrite(to, @cells[@registers[holder]].links[Int(side)])
    :store(holder, side, from) =>
      replace(edit @cells[@registers[holder]].links[Int(side)], @registers[from])
    // The cell's old link is in a register afterward, so only the register's can be lost.
    :swap(holder, side, other) => {
      link = replace(edit @cells[@registers[holder]].links[Int(side)], @registers[other])
      @overwrite(other, link)
    }
  }

  @log.push(Entry { lost, did_allocate: op is :allocate(_, _, _) })
  @batch = proof_only(@batch.then(fresh, graph_of(@registers, @cells)))
  proof step_is_logged(before, op, fresh, lost, self)
  fresh
}

// Returns the number of live cells after each step that was applied since the last count. Its time
// is in proportion to those steps and to the most cells that have been held at once, live or not.
pub fn Census.count(edit self) -> List<Int> {
  proved require @is_exact()
  claim result == (old self).expected_counts()
  claim @is_exact(), @graph() == (old self).graph(), @expected_counts().size == 0

  spec start = self
  var live = visit_live(edit @cells, @registers, edit @reached), counts = List.filled(@log.size, 0)
  for index, entry in reverse @log {
    // The visited cells are those that have been live at any time since.
    invariant is_rewound(start, index, @cells, @unused)
    invariant live == @batch.graphs[index].live_count() and counts.size == @log.size
    invariant every later in index..@log.size {
      counts[later] == @batch.graphs[later + 1].live_count()
    }

    spec (cells_before, unused_before) = (@cells, @unused)
    proof can_rewind(start, index, @cells, @unused)
    counts[index] = live
    live -= Int(entry.did_allocate)
    live += visit(edit @cells, entry.lost, edit @unused, proof_only(@batch.graphs[index]))
    proof rewinds_one_step(start, index, cells_before, unused_before, @cells, @unused)
  }

  @log.clear()
  for cell in 1..@cells.size { @cells[cell].is_visited = false }
  @batch = proof_only(Batch.begun_at(start.graph()))
  counts
}

// Visits the live cells, and returns how many there are.
inline fn visit_live(edit cells: [Cell], roots: [Link], edit reached: List<Link>) -> Int {
  proved require is_unvisited(cells), graph_of(roots, cells).has_no_dangling_link()
  claim has_same_links(old cells, cells), result == graph_of(roots, old cells).live_count()
  claim every cell in 0..cells.size {
    cells[cell].is_visited == graph_of(roots, old cells).reaches(cell)
  }

  spec unvisited = cells
  spec now = graph_of(roots, cells)
  reached.clear()
  for root in roots { _ = visit(edit cells, root, edit reached, proof_only(now)) }

  proof trace_is_complete(roots, unvisited, cells, reached)
  reached.size
}

// Adds each cell that `start` reaches to `found`, unless it has been visited already, and returns
// how many it added. The end of `found` is also the queue of cells whose links are yet to be
// followed.
inline fn visit(
  edit cells: [Cell],
  start: Link,
  edit found: List<Link>,
  within: ProofOnly<Graph>,
) -> Int {
  proved require stays_within(cells, start, within)
  claim result == found.size - old found.size, (old found).is_prefix_of(found)
  claim is_partly_traced(old cells, cells, old found.size, found, found.size, within)
  claim cells[start].is_visited

  first = found.size
  var next = first
  discover(edit cells, start, edit found)
  while next < found.size {
    // The links of the cells before `next` have been followed.
    invariant is_partly_traced(old cells, cells, first, found, next, within)

    links = cells[found[next]].links
    discover(edit cells, links[0], edit found)
    discover(edit cells, links[1], edit found)
    next += 1
  }

  found.size - first
}

inline fn discover(edit cells: [Cell], cell: Link, edit found: List<Link>) {
  if cells[cell].is_visited { return }
  cells[cell].is_visited = true
  found.push(cell)
}

inline fn Census.overwrite(edit self, register: Register, link: Link) -> Link {
  replace(edit @registers[register], link)
}

inline fn Census.allocate(edit self, left: Link, right: Link) -> Link {
  if @unused.pop() is some(cell) {
    @cells[cell].links = [left, right]
    return cell
  }

  @cells.push(Cell { links: [left, right], is_visited: false })
  Link(@cells.size - 1)
}
