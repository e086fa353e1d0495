// Tries every workload, of any length, that keeps to some small limits. It does that by trying
// every operation in every state that the unit can reach.
import random
import ./controller { Link, Op, Register, Side, nil, nil_register }
import ./model { random_op }
import ./sizing { Limits, Rate, max_marking_ticks, safe_heap, safe_queues }
import ./unit {
  Activity, CellCount, Unit, allocate_next, black_of, cells_of, registers_of, with_full_free_list,
}

data State {
  unit: Unit,
  // How many ticks ago each allocation in the rate's window was made.
  ages: List<Int> = [],
  marking_ticks: Int = 0,
}

data Findings { stalls: Bool = false, gives_way: Bool = false, longest_marking: Int = 0 }

fn every_op(name_count: Size, may_swap: Bool) -> List<Op> {
  var ops: List<Op> = [:idle]
  for named in Register(1)..=Register(name_count) {
    for other in nil_register..=Register(name_count) {
      ops.push(:move(named, other))
      for right in nil_register..=Register(name_count) { ops.push(:allocate(named, other, right)) }

      for side in Side.all {
        ops.push(:store(named, side, other))
        if other != nil_register { ops.push(:load(named, other, side)) }
        if other != nil_register and may_swap { ops.push(:swap(named, side, other)) }
      }
    }
  }

  ops
}

// What the controller sees: its registers, and the links of each cell.
data View { registers: List<Link>, links: List<[Link; 2]> }

fn Unit.view(self) -> View {
  View { registers: registers_of(self), links: cells_of(self).map(cell => cell.links) }
}

// Returns the cells that these links lead to.
fn View.reach(self, roots: [Link]) -> List<Link> {
  var reached = List<Link>(), pending = copy roots
  while pending.pop() is some(cell) {
    if cell != nil and not reached.has(cell) {
      reached.push(cell)
      pending.extend(@links[cell])
    }
  }

  reached
}

// What a memory with no collector would hold after the operation, or none if it goes through nil.
fn View.after(self, op: Op, new_cell: Link) -> View? {
  if op is :load(_, holder, _) | :store(holder, _, _) | :swap(holder, _, _)
      and @registers[holder] == nil {
    return none
  }

  var next = copy self
  match op {
    :idle => {}
    :move(to, from) => next.registers[to] = @registers[from]
    :allocate(to, left, right) => {
      next.links.grow_to(Int(new_cell) + 1, [nil, nil])
      next.links[new_cell] = [@registers[left], @registers[right]]
      next.registers[to] = new_cell
    }
    :load(to, holder, side) => next.registers[to] = @links[@registers[holder]][Int(side)]
    :store(holder, side, from) => next.links[@registers[holder]][Int(side)] = @registers[from]
    :swap(holder, side, other) => {
      next.links[@registers[holder]][Int(side)] = @registers[other]
      next.registers[other] = @links[@registers[holder]][Int(side)]
    }
  }

  next
}

// Takes a tick, and expects the controller to see no sign of the collector.
fn Unit.checked_tick(edit self, op: Op) -> Activity {
  before = @view()
  activity = @tick(op)
  if op is :allocate(_, _, _) {
    expect 1 <= activity.controller_cell <= @heap_size
    expect not before.reach(before.registers).has(activity.controller_cell)
  }

  expected = before.after(op, activity.controller_cell) else panic("the caller avoids nil")
  cells = cells_of(self)
  expect registers_of(self) == expected.registers
  for cell in expected.reach(expected.registers) {
    expect cells[cell].links == expected.links[cell] and cells[cell].color != :free
  }

  // Nothing changed but the one cell at each port.
  for cell, links in before.links {
    if cell != activity.controller_cell and cell != activity.engine_cell {
      expect cells[cell].links == links
    }
  }

  expect @reserve() == @heap_size - cells.count(cell => cell.color != :free)
  activity
}

fn Unit.expect_safe_depths(self, live: CellCount, name_count: Size, may_swap: Bool) {
  safe = safe_queues(live, name_count, may_swap)
  expect @mark_queue.size <= safe.mark and @barrier_queue.size <= safe.barrier
}

// States with the same key have the same futures. It leaves out which color is black, the links of
// cells that neither port can reach, and the order of the free cells, since the search tries each.
fn State.key(self) -> List<u8> {
  unit = @unit
  barrier = unit.barrier_queue.map(link => link)
  marks = unit.mark_queue.map(link => link)
  reached = unit.view().reach(registers_of(unit) + barrier + marks)
  var key: List<u8> = [u8(unit.swept), u8(@marking_ticks), u8(@ages.size)]
  for age in @ages { key.push(u8(age)) }
  for links in [registers_of(unit), barrier, marks] {
    key.push(u8(links.size))
    for link in links { key.push(u8(link)) }
  }

  for index, cell in cells_of(unit) {
    key.push(if cell.color == :free { 0 } else if cell.color == black_of(unit) { 1 } else { 2 })
    if reached.has(Link(index)) { key.extend([u8(cell.links[0]), u8(cell.links[1])]) }
  }

  key
}

// Passes `visit` each operation that the limits allow in a state, and the ages that follow it.
fn State.each_choice(self, ops: [Op], live: Int, rate: Rate?, visit: fn(Op, [Int])) {
  view = @unit.view()
  ages = @ages.map(age => age + 1).filter(age => age < (rate?.ticks else 0))
  for op in ops {
    ideal = view.after(op, Link(view.links.size)) else continue
    if op is not :allocate(_, _, _) {
      visit(op, ages)
    } else if ideal.reach(ideal.registers).size <= live {
      if rate is none { visit(op, []) }
      if rate is some(limit) and ages.size < limit.allocations { visit(op, ages + [0]) }
    }
  }
}

// With no rate, the controller may allocate whenever there's a free cell.
fn explore(
  live: CellCount,
  rate: Rate?,
  name_count: Size,
  heap_size: CellCount,
  may_swap: Bool = false,
) -> Findings {
  start = with_full_free_list(heap_size, name_count)
  ops = every_op(name_count, may_swap)
  var findings = Findings {}, seen = Set<List<u8>>(), pending: List<State> = [State { unit: start }]
  while pending.pop() is some(state) {
    state.each_choice(ops, live, rate, (op, ages) => {
      if state.unit.would_stall(op) { findings.stalls = true }
      free_cells = state.unit.reserve()
      for pick in 0..if op is :allocate(_, _, _) { free_cells } else { 1 } {
        var next = State { unit: state.unit, ages }
        if pick > 0 { allocate_next(edit next.unit, pick) }
        action = next.unit.checked_tick(op).action
        if action is :mark | :skip | :give_way { next.marking_ticks = state.marking_ticks + 1 }
        if action == :give_way { findings.gives_way = true }
        findings.longest_marking = max(findings.longest_marking, next.marking_ticks)
        expect next.marking_ticks <= max_marking_ticks(live, name_count)
        next.unit.expect_safe_depths(live, name_count, may_swap)

        key = next.key()
        if not seen.has(key) {
          seen.add(key)
          pending.push(next)
        }
      }
    })
  }

  findings
}

test "no workload on two cells and two registers loses a cell, or marks for too long" {
  set_time_limit(300s)
  expect explore(2, none, 2, 2, may_swap: each(false, true))
    == Findings { stalls: true, gives_way: true, longest_marking: 6 }
}

test "no workload that swaps with one register and two cells loses a cell, or overflows a safe queue" {
  set_time_limit(300s)
  expect explore(2, none, 1, 2, may_swap: true)
    == Findings { stalls: true, gives_way: true, longest_marking: 5 }
}

test "no workload within small limits stalls at the safe size, and some do with a cell fewer" {
  set_time_limit(300s)
  rate = Rate { allocations: 1, ticks: 4 }
  heap_size = safe_heap(Limits { live: 1, rate }, 1) else panic("these limits are small")
  expect not explore(1, rate, 1, heap_size).stalls
  expect explore(1, rate, 1, heap_size - 1).stalls
}

test "no small workload stalls at the safe size with a burst, a second live cell or a second register" {
  set_time_limit(300s)
  (live, allocations, ticks, name_count) = each((1, 2, 16, 1), (2, 1, 20, 1), (1, 1, 14, 2))
  rate = Rate { allocations, ticks }
  heap_size = safe_heap(Limits { live, rate }, name_count) else panic("these limits are small")
  expect not explore(live, rate, name_count, heap_size, each(false, true)).stalls
}

// Larger limits can only be sampled. This controller allocates whenever its limits let it, and
// relinks its cells in between.
test "a greedy random workload loses no cell, and never stalls at the safe size" (seed: u64) {
  var rng = random.new(seed)
  may_swap = each(false, true)
  name_count = rng.between(2, 5)
  allocations = rng.between(1, 4)
  rate = Rate { allocations, ticks: allocations + rng.between(2, 12) }
  live = rng.between(2, 10)
  heap_size = safe_heap(Limits { live, rate }, name_count) else panic("these limits are small")
  var state = State { unit: Unit(heap_size, name_count) }
  for _ in 0..400 {
    var candidates = List<Op>(), choice: (Op, List<Int>)? = none
    for _ in 0..4 { candidates.push(random_op(edit rng, name_count, may_swap)) }

    state.each_choice(candidates + [:idle], live, rate, (op, ages) => {
      if choice is none or op is :allocate(_, _, _) { choice = (op, ages) }
    })

    (op, ages) = choice else panic("idling is always allowed")
    expect not state.unit.would_stall(op)
    state.ages = ages
    action = state.unit.checked_tick(op).action
    state.marking_ticks = if action is :mark | :skip | :give_way {
      state.marking_ticks + 1
    } else {
      0
    }

    expect state.marking_ticks <= max_marking_ticks(live, name_count)
    state.unit.expect_safe_depths(live, name_count, may_swap)
  }
}
