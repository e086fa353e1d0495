// The terms of the unit's claims: what holds between ticks, and what a tick may do.
part of unit

// Holds between ticks. The kept cells include all that the controller can reach, since they include
// what its registers hold and whatever a kept cell links to. None of them is free.
pub spec fn Unit.is_sound(self) -> Bool {
  @is_well_formed()
    and @registers.links.get(nil_register) == nil
    and (every link: Link { @left(link) < @cells.end() and @right(link) < @cells.end() })
    and @links_only_to_kept_cells()
    and (@swept == 0 or @has_empty_queues())
    and (every link: Link { link > @swept or not @is_white(link) })
    and (not @has_empty_queues() or @cannot_reach_white())
    and @marking_misses_nothing()
}

spec fn Unit.is_well_formed(self) -> Bool {
  @black != :free
    and @white != :free
    and @black != @white
    and 1 <= @cells.end() <= @heap_size + 1
    and @swept <= @heap_size
    and @cell(nil).color == :free
    and (every link in @freed { link != nil and link < @cells.end() and @is_free(link) })
    and (every link: Link {
      link == nil or link >= @cells.end() or not @is_free(link) or @freed.has(link)
    })
    and every j in 0..@freed.size {
      every i in 0..j { @freed[i] != @freed[j] }
    }
}

// White cells are given up when the sweep begins.
spec fn Unit.is_kept(self, link: Int) -> Bool {
  link == nil or @is_black(link) or (@swept == 0 and @is_white(link))
}

spec fn Unit.links_only_to_kept_cells(self) -> Bool {
  (every root in @registers.links { @is_kept(root) }) and every link: Link {
    link == nil or not @is_kept(link) or (@is_kept(@left(link)) and @is_kept(@right(link)))
  }
}

spec fn Unit.cannot_reach_white(self) -> Bool {
  (every root in @registers.links { not @is_white(root) }) and every link: Link {
    not @is_black(link) or not (@is_white(@left(link)) or @is_white(@right(link)))
  }
}

spec fn Unit.marking_misses_nothing(self) -> Bool {
  every group: List<Bool> { not @is_lost_to_marking(group) or @is_out_of_reach(group) }
}

// Marking will never find a group of white cells if none of them is queued, and no other white cell
// links into the group.
spec fn Unit.is_lost_to_marking(self, group: [Bool]) -> Bool {
  every link: Link {
    if is_in(group, link) {
      @is_white(link) and not @is_queued(link)
    } else {
      not @is_white(link) or not @links_into(group, link)
    }
  }
}

// Then no register or black cell may link into it either.
spec fn Unit.is_out_of_reach(self, group: [Bool]) -> Bool {
  (every root in @registers.links { not is_in(group, root) })
    and every link: Link { not @is_black(link) or not @links_into(group, link) }
}

spec fn is_in(group: [Bool], link: Link) -> Bool { link < group.size and group[link] }

spec fn Unit.links_into(self, group: [Bool], link: Link) -> Bool {
  is_in(group, @left(link)) or is_in(group, @right(link))
}

pub spec fn Unit.free_count(self) -> Int {
  range_list(0, @heap_size + 1).count(link => link != nil and @is_free(link))
}

// The operation names only the unit's registers, and doesn't go through nil.
pub spec fn Unit.can_serve(self, op: Op) -> Bool {
  op.fits(@registers.links.size - 1) and not @graph().goes_through_nil(op)
}

// The operation has the effect that it would have with no collector. `touched` is its cell.
spec fn does_as_asked(before: Unit, after: Unit, op: Op, touched: Link) -> Bool {
  links = after.cell(touched).links
  old_links = before.cell(touched).links
  match op {
    :idle => touched == nil and after.registers.links == before.registers.links
    :move(to, from) => touched == nil and sets(before, after, to, before.held(from))
    :allocate(to, left, right) => touched != nil
      and before.cell(touched).color == :free
      and sets(before, after, to, touched)
      and links[0] == before.held(left)
      and links[1] == before.held(right)
    :load(to, holder, side) => touched != nil
      and touched == before.held(holder)
      and sets(before, after, to, old_links[Int(side)])
    :store(holder, side, from) => touched != nil
      and touched == before.held(holder)
      and after.registers.links == before.registers.links
      and links[Int(side)] == before.held(from)
      and links[1 - Int(side)] == old_links[1 - Int(side)]
    :swap(holder, side, other) => touched != nil
      and touched == before.held(holder)
      and sets(before, after, other, old_links[Int(side)])
      and links[Int(side)] == before.held(other)
      and links[1 - Int(side)] == old_links[1 - Int(side)]
  }
}

spec fn sets(before: Unit, after: Unit, register: Register, link: Link) -> Bool {
  register != nil_register
    and after.registers.links.size == before.registers.links.size
    and every index, now in after.registers.links {
      now == if index == register { link } else { before.registers.links[index] }
    }
}

// A cell is allocated, or is freed because it's white, or else only a store changes its links. If a
// white cell is stored into or marked, it turns black and both of its old links are queued.
spec fn changes_safely(before: Unit, after: Unit, op: Op, activity: Activity, link: Link) -> Bool {
  was = before.cell(link)
  now = after.cell(link)
  is_touched = link == activity.controller_cell
  is_stored = is_touched and op.stores()
  if is_touched and op is :allocate(_, _, _) { return after.is_black(link) }
  if link == activity.engine_cell and activity.action == :free {
    return before.is_white(link) and now == free_cell and not is_touched
  }

  if not is_stored and now.links != was.links { return false }

  // It's `after.white` because a snapshot takes effect at the start of its tick.
  if was.color == after.white and (is_stored or now.color != was.color) {
    return after.is_black(link)
      and after.will_follow(was.links[0])
      and after.will_follow(was.links[1])
  }

  now.color == was.color
}

// A link doesn't leave the queues while its cell is white.
spec fn stays_queued(before: Unit, after: Unit, link: Link) -> Bool {
  not before.is_queued(link) or after.is_queued(link) or not after.is_white(link)
}

// The sweep waits for both queues to empty, and the next snapshot waits for the sweep.
spec fn keeps_to_phases(before: Unit, after: Unit, activity: Activity) -> Bool {
  keeps_colors = after.black == before.black and after.white == before.white
  match activity.action {
    :snapshot => before.swept == before.heap_size
      and after.swept == 0
      and after.black == before.white
      and after.white == before.black
      and every root in before.registers.links { after.will_follow(root) }
    :mark | :skip | :give_way => keeps_colors and before.swept == 0 and after.swept == 0
    :sweep | :free => keeps_colors
      and before.has_empty_queues()
      and after.has_empty_queues()
      and after.swept == before.swept + 1
      and activity.engine_cell == after.swept
      and not after.is_white(activity.engine_cell)
  }
}

// An allocation takes the cell that was freed last, or else the first that has never been used.
spec fn recycles(before: Unit, after: Unit, op: Op, activity: Activity) -> Bool {
  is_reused = op.allocates() and before.freed.size > 0
  is_new = op.allocates() and before.freed.size == 0
  kept = before.freed[..before.freed.size - Int(is_reused)]
  after.freed == (if activity.action == :free { kept + [activity.engine_cell] } else { kept })
    and (activity.action != :free or before.is_white(activity.engine_cell))
    and after.cells.end() == before.cells.end() + Int(is_new)
    and (not is_reused or before.freed.last() == activity.controller_cell)
    and (not is_new
      or (activity.controller_cell == before.cells.end()
        and before.cells.end() <= before.heap_size))
}

spec fn is_tick(before: Unit, after: Unit, op: Op, activity: Activity) -> Bool {
  after.is_well_formed()
    and after.heap_size == before.heap_size
    and after.cells.end() >= before.cells.end()
    and does_as_asked(before, after, op, activity.controller_cell)
    and keeps_to_phases(before, after, activity)
    and (every link: Link { changes_safely(before, after, op, activity, link) })
    and every link: Link { stays_queued(before, after, link) }
}

// The registers and links, without the colors.
pub spec fn Unit.graph(self) -> Graph {
  opaque

  claim result.registers.size == @registers.links.size, result.cells.size == @cells.end()
  claim every register, root in result.registers { root == @registers.links[register] }
  claim every link, node in result.cells { node == Node { left: @left(link), right: @right(link) } }

  Graph {
    registers: @registers.links.map(root => Int(root)),
    cells: range_list(0, @cells.end()).map(link => Node { left: @left(link), right: @right(link) }),
  }
}

spec fn Activity.cell_at(self, through: Port) -> Link {
  if through == :controller { @controller_cell } else { @engine_cell }
}

spec fn Unit.cell(self, link: Int) -> Cell { @cells.at(link) }

spec fn Unit.left(self, link: Int) -> Link { @cell(link).links[0] }

spec fn Unit.right(self, link: Int) -> Link { @cell(link).links[1] }

spec fn Unit.is_free(self, link: Int) -> Bool { @cell(link).color == :free }

spec fn Unit.is_black(self, link: Int) -> Bool { @cell(link).color == @black }

spec fn Unit.is_white(self, link: Int) -> Bool { @cell(link).color == @white }

spec fn Unit.held(self, register: Register) -> Link { @registers.links.get(register) else nil }

spec fn Unit.is_queued(self, link: Link) -> Bool {
  @mark_queue.items().has(link) or @barrier_queue.items().has(link)
}

spec fn Unit.will_follow(self, link: Link) -> Bool { link == nil or @is_queued(link) }

spec fn Unit.has_empty_queues(self) -> Bool { @mark_queue.size == 0 and @barrier_queue.size == 0 }

spec fn Unit.follow(self, register: Register, path: [Side]) -> Link {
  side = path.last() else return @held(register)
  link = @follow(register, path[..path.size - 1])
  if link == nil { nil } else if side == :left { @left(link) } else { @right(link) }
}
