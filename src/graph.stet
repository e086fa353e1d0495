// What the controller sees of a memory, with no collector, and which of its cells are live. It's
// only for claims. The unit and the audit are both judged by these terms.
part proofs/graph

import ./controller { Op, Register, Side, nil }
import ./counting

pub spec data Node { left: Int, right: Int }

// Cells are numbered from 1, and `cells[0]` only takes up nil's place.
pub spec data Graph { registers: List<Int>, cells: List<Node> }

pub spec fn Graph.empty(name_count: Int) -> Graph {
  Graph {
    registers: range_list(0, name_count + 1).map(_ => 0),
    cells: [Node { left: 0, right: 0 }],
  }
}

pub spec fn Graph.held(self, register: Int) -> Int { @registers.get(register) else 0 }

pub spec fn Graph.link(self, cell: Int, side: Side) -> Int {
  node = @cells.get(cell) else return 0
  if side == :left { node.left } else { node.right }
}

pub spec fn Graph.has_no_dangling_link(self) -> Bool {
  @cells.size >= 1
    and (every root in @registers { 0 <= root < @cells.size })
    and every node in @cells {
      0 <= node.left < @cells.size and 0 <= node.right < @cells.size
    }
}

pub spec data Group { members: List<Bool> }

pub spec fn Group.covers(self, link: Int) -> Bool {
  link == nil or (0 <= link < @members.size and @members[link])
}

// The group has what the registers hold, and whatever its own cells link to.
spec fn Graph.is_closed(self, group: Group) -> Bool {
  (every root in @registers { group.covers(root) }) and every cell in 1..@cells.size {
    not group.covers(cell)
      or (group.covers(@link(cell, :left)) and group.covers(@link(cell, :right)))
  }
}

// The registers reach a cell if no closed group can leave it out.
pub spec fn Graph.is_live(self, cell: Int) -> Bool {
  opaque

  claim if result { 0 < cell < @cells.size }

  0 < cell < @cells.size and every group: Group { not @is_closed(group) or group.covers(cell) }
}

pub spec fn Graph.reaches(self, link: Int) -> Bool { link == nil or @is_live(link) }

pub spec fn Graph.live_count(self) -> Int {
  opaque

  claim result >= 0

  range_list(0, @cells.size).count(cell => @is_live(cell))
}

pub spec fn Graph.live_cells(self) -> [Int] {
  claim result.size == @live_count()

  counting.listing(@cells.size, cell => @is_live(cell))
}

pub spec fn Graph.goes_through_nil(self, op: Op) -> Bool {
  op is :load(_, holder, _) | :store(holder, _, _) | :swap(holder, _, _) and @held(holder) == nil
}

// In this function and the next, `fresh` is the cell that an allocation gets.
pub spec fn Graph.held_after(self, op: Op, fresh: Int, register: Int) -> Int {
  match op {
    :move(to, from) if to == register => @held(from)
    :allocate(to, _, _) if to == register => fresh
    :load(to, holder, side) if to == register => @link(@held(holder), side)
    :swap(holder, side, other) if other == register => @link(@held(holder), side)
    else => @held(register)
  }
}

pub spec fn Graph.link_after(self, op: Op, fresh: Int, cell: Int, side: Side) -> Int {
  match op {
    :allocate(_, left, right) if cell == fresh => @held(if side == :left { left } else { right })
    :store(holder, stored, from) if cell == @held(holder) and side == stored => @held(from)
    :swap(holder, swapped, other) if cell == @held(holder) and side == swapped => @held(other)
    else => @link(cell, side)
  }
}

pub spec fn Graph.node_after(self, op: Op, fresh: Int, cell: Int) -> Node {
  Node { left: @link_after(op, fresh, cell, :left), right: @link_after(op, fresh, cell, :right) }
}

// The ideal memory never reuses a cell, and is never full.
pub spec fn Graph.after(self, op: Op) -> Graph {
  opaque

  fresh = @cells.size
  size = @cells.size + Int(op.allocates())
  Graph {
    registers: range_list(0, @registers.size).map(register => @held_after(op, fresh, register)),
    cells: range_list(0, size).map(cell => @node_after(op, fresh, cell)),
  }
}

// A real memory may allocate any cell that isn't live, and may do as it likes with the other such
// cells.
pub spec fn Graph.leads_to(self, op: Op, fresh: Int, next: Graph) -> Bool {
  @has_no_dangling_link()
    and next.has_no_dangling_link()
    and not @goes_through_nil(op)
    and (not op.allocates() or (0 < fresh < next.cells.size and not @is_live(fresh)))
    and next.registers.size == @registers.size
    and next.cells.size >= @cells.size
    and (every register, root in next.registers { root == @held_after(op, fresh, register) })
    and every cell in 1..next.cells.size {
      if @is_live(cell) or (op.allocates() and cell == fresh) {
        next.cells[cell] == @node_after(op, fresh, cell)
      }
    }
}

// Where a real memory keeps each cell of the ideal one.
spec data Layout { places: List<Int> }

spec fn Layout.place(self, cell: Int) -> Int { @places.get(cell) else 0 }

// The two have the same live cells and links, apart from how the cells are numbered.
pub spec fn Graph.mirrors(self, ideal: Graph) -> Bool {
  opaque

  any layout: Layout { @lays_out(ideal, layout) }
}

spec fn Graph.lays_out(self, ideal: Graph, layout: Layout) -> Bool {
  @has_no_dangling_link()
    and ideal.has_no_dangling_link()
    and layout.places.size == ideal.cells.size
    and layout.place(nil) == nil
    and @registers.size == ideal.registers.size
    and (every register, root in @registers { root == layout.place(ideal.held(register)) })
    and (every cell in 1..ideal.cells.size {
      if ideal.is_live(cell) {
        layout.place(cell) != nil
          and @link(layout.place(cell), :left) == layout.place(ideal.link(cell, :left))
          and @link(layout.place(cell), :right) == layout.place(ideal.link(cell, :right))
      }
    })
    and every cell in 1..ideal.cells.size {
      every other in 1..ideal.cells.size {
        if ideal.is_live(cell) and ideal.is_live(other) and cell != other {
          layout.place(cell) != layout.place(other)
        }
      }
    }
}
