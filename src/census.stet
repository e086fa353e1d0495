// Counts a workload's live cells exactly, at every tick, on an ideal memory that's never full.
//
// Tracing the heap at each allocation would take quadratic time. So this logs the link that each
// step overwrites, and traces once for a whole batch, as the Merlin algorithm does. It visits all
// that's live now, and then goes back through the log. Whatever an overwritten link reaches, and
// hasn't been visited yet, was live until that very step.
import ./controller { Link, Op, Register, nil }

type Cell { links: [Link; 2], is_visited: Bool }

type Entry { lost: Link, did_allocate: Bool }

pub type Census {
  registers: List<Link>,
  // Indexed by Link. The cell at nil is always visited, which ends a trace there.
  cells: List<Cell> = [Cell { links: [nil, nil], is_visited: true }],
  unused: List<Link> = [],
  log: List<Entry> = [],
  pending: List<Link> = [],
}

pub fn Census.new(register_count: Size) -> Census {
  Census { registers: List.filled(register_count + 1, nil) }
}

pub fn Census.goes_through_nil(self, op: Op) -> Bool {
  match op {
    :load(_, holder, _) | :store(holder, _, _) => @registers[holder] == nil
    :idle | :move(_, _) | :allocate(_, _, _) => false
  }
}

pub inline fn Census.apply(edit self, op: Op) {
  require not @goes_through_nil(op)

  lost = match op {
    :idle => nil
    :move(to, from) => @overwrite(to, @registers[from])
    :allocate(to, left, right) => @overwrite(to, @allocate(@registers[left], @registers[right]))
    :load(to, holder, side) => @overwrite(to, @cells[@registers[holder]].links[Int(side)])
    :store(holder, side, from) =>
      replace(edit @cells[@registers[holder]].links[Int(side)], @registers[from])
  }

  @log.push(Entry { lost, did_allocate: op is :allocate(_, _, _) })
}

// Returns the number of live cells after each step that was applied since the last count. Its time
// is in proportion to those steps and to the most cells that have been held at once, live or not.
pub fn Census.count(edit self) -> List<Int> {
  var live = 0, counts = List.filled(@log.size, 0)
  for root in @registers {
    visit(edit @cells, edit @pending, root, _ => { live += 1 })
  }

  for index, entry in reverse @log {
    counts[index] = live
    live -= Int(entry.did_allocate)
    visit(edit @cells, edit @pending, entry.lost, dead => {
      live += 1
      @unused.push(dead)
    })
  }

  @log.clear()
  for edit cell in @cells[1..] { cell.is_visited = false }
  counts
}

// Passes `found` each cell that `start` reaches, unless it has been visited already.
inline fn visit(edit cells: [Cell], edit pending: List<Link>, start: Link, found: fn(Link)) {
  if cells[start].is_visited { return }
  cells[start].is_visited = true
  pending.push(start)
  while pending.pop() is some(cell) {
    found(cell)
    links = cells[cell].links
    for link in links {
      if not cells[link].is_visited {
        cells[link].is_visited = true
        pending.push(link)
      }
    }
  }
}

inline fn Census.overwrite(edit self, register: Register, link: Link) -> Link {
  replace(edit @registers[register], link)
}

inline fn Census.allocate(edit self, left: Link, right: Link) -> Link {
  if @unused.pop() is some(cell) {
    @cells[cell].links = [left, right]
    return cell
  }

  @cells.push(Cell { links: [left, right], is_visited: false })
  Link(@cells.size - 1)
}
