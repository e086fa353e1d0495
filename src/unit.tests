import random
import ./model { random_op }
import ./sizing { Limits, Rate, max_marking_ticks, safe_heap, safe_queues }

const a: Register = 1
const b: Register = 2

fn Unit.run(edit self, ops: [Op]) -> List<Action> {
  var actions = List<Action>()
  for op in ops { actions.push(@tick(op).action) }
  actions
}

fn Unit.idle_until_snapshot(edit self) -> List<Action> {
  var actions = List<Action>()
  while @swept < @heap_size { actions.push(@tick(:idle).action) }
  actions
}

fn Unit.all_cells(self) -> List<Cell> {
  List.filled_by(@cells.end(), link => @cells.read(:engine, Link(link)))
}

// Register a holds cell 2, whose left link is the only way to cell 1. A snapshot is next.
fn parent_and_child() -> Unit {
  var unit = Unit(3, 2)
  _ = unit.run([:allocate(a, nil_register, nil_register), :allocate(a, a, nil_register)])
  _ = unit.idle_until_snapshot()
  unit
}

test "a collection is a snapshot, a tick for each queued link and a tick for each cell" {
  var unit = parent_and_child()
  expect unit.run(List.filled(7, Op.idle))
    == [:snapshot, :mark, :mark, :sweep, :sweep, :sweep, :snapshot]
}

test "a cycle of garbage is freed" {
  var unit = parent_and_child()
  _ = unit.run([:load(b, a, :left), :store(b, :right, a), :move(a, 0), :move(b, 0)])
  _ = unit.idle_until_snapshot()
  expect unit.reserve() == 1
  expect unit.run(List.filled(4, Op.idle)) == [:snapshot, :free, :free, :sweep]
  expect unit.reserve() == 3
}

test "a link is followed though it's overwritten in the tick that the engine reads its cell" {
  var unit = parent_and_child()

  // The child moves to a register too late for the snapshot to see it there.
  expect unit.tick(:load(b, a, :left)).action == :snapshot
  expect unit.tick(:store(a, :left, nil_register))
    == Activity { controller_cell: 2, engine_cell: 2, action: :give_way }
  expect unit.all_cells()[2].links == [nil, nil]
  expect unit.tick(:idle) == Activity { controller_cell: nil, engine_cell: 1, action: :mark }
  expect unit.idle_until_snapshot() == [:sweep, :sweep, :sweep]
}

test "a link is followed though it's overwritten in the tick of the snapshot" {
  var unit = parent_and_child()
  expect unit.tick(:store(a, :left, nil_register)).action == :snapshot
  expect unit.idle_until_snapshot() == [:mark, :skip, :sweep, :sweep, :sweep]
}

test "the engine gives way to a swap, and follows the link that went to a register" {
  var unit = parent_and_child()
  _ = unit.tick(:idle)
  expect unit.tick(:swap(a, :left, b))
    == Activity { controller_cell: 2, engine_cell: 2, action: :give_way }
  expect unit.all_cells()[2].links == [nil, nil] and unit.registers.links == [nil, 2, 1]
  expect unit.idle_until_snapshot() == [:mark, :sweep, :sweep, :sweep]
}

test "a swap with the cell's own register links the cell to itself" {
  var unit = parent_and_child()
  expect unit.tick(:swap(a, :left, a)).controller_cell == 2
  expect unit.all_cells()[2].links == [2, nil] and unit.registers.links == [nil, 1, nil]
}

test "a store in every tick doesn't prolong marking" {
  var unit = parent_and_child()
  expect unit.run(List.filled(7, Op.store(a, :left, a)))
    == [:snapshot, :mark, :skip, :sweep, :sweep, :sweep, :snapshot]
}

test "a cell that's allocated as the engine sweeps it is kept" {
  var unit = Unit(2, 1)
  _ = unit.tick(:idle)
  expect unit.tick(:allocate(a, nil_register, nil_register))
    == Activity { controller_cell: 1, engine_cell: 1, action: :sweep }
  expect unit.reserve() == 1
}

test "the cell that was freed last is allocated first" {
  var unit = Unit(4, 1)
  allocate = Op.allocate(a, nil_register, nil_register)
  _ = unit.run([allocate, allocate, :move(a, nil_register)])
  _ = unit.idle_until_snapshot()
  expect unit.run(List.filled(3, Op.idle)) == [:snapshot, :free, :free]
  for cell in [2, 1, 3] { expect unit.tick(allocate).controller_cell == cell }
}

test "only an allocation stalls in a full heap" {
  var unit = Unit(1, 1)
  _ = unit.tick(:allocate(a, nil_register, nil_register))
  expect unit.would_stall(:allocate(a, a, a)) and not unit.would_stall(:store(a, :left, a))
}

test "one register that swaps its way down a list fills the safe barrier queue" {
  live: CellCount = each(1..=12)
  var unit = Unit(live, 1)
  _ = unit.run([:allocate(a, a, a), :store(a, :left, a), :store(a, :right, a)])
  _ = unit.run(List.filled(live - 1, Op.allocate(a, a, a)))
  _ = unit.idle_until_snapshot()
  _ = unit.run(List.filled(live, Op.swap(a, :left, a)))
  expect unit.barrier_queue.size == safe_queues(live, 1, true).barrier
}

// The searches below try every workload, of any length, that keeps to some small limits. They do
// that by trying every operation in every state that the unit can reach.

data State {
  unit: Unit,
  // How many ticks ago each allocation in the rate's window was made.
  ages: List<Int> = [],
  marking_ticks: Int = 0,
}

data Findings { stalls: Bool = false, gives_way: Bool = false, longest_marking: Int = 0 }

fn every_op(name_count: Size, may_swap: Bool) -> List<Op> {
  var ops: List<Op> = [:idle]
  for named in Register(1)..=Register(name_count) {
    for other in nil_register..=Register(name_count) {
      ops.push(:move(named, other))
      for right in nil_register..=Register(name_count) { ops.push(:allocate(named, other, right)) }

      for side in Side.all {
        ops.push(:store(named, side, other))
        if other != nil_register { ops.push(:load(named, other, side)) }
        if other != nil_register and may_swap { ops.push(:swap(named, side, other)) }
      }
    }
  }

  ops
}

// What the controller sees: its registers, and the links of each cell.
data View { registers: List<Link>, links: List<[Link; 2]> }

fn Unit.view(self) -> View {
  View { registers: @registers.links, links: @all_cells().map(cell => cell.links) }
}

// Returns the cells that these links lead to.
fn View.reach(self, roots: [Link]) -> List<Link> {
  var reached = List<Link>(), pending = copy roots
  while pending.pop() is some(cell) {
    if cell != nil and not reached.has(cell) {
      reached.push(cell)
      pending.extend(@links[cell])
    }
  }

  reached
}

// What a memory with no collector would hold after the operation, or none if it goes through nil.
fn View.after(self, op: Op, new_cell: Link) -> View? {
  if op is :load(_, holder, _) | :store(holder, _, _) | :swap(holder, _, _)
      and @registers[holder] == nil {
    return none
  }

  var next = copy self
  match op {
    :idle => {}
    :move(to, from) => next.registers[to] = @registers[from]
    :allocate(to, left, right) => {
      next.links.grow_to(Int(new_cell) + 1, [nil, nil])
      next.links[new_cell] = [@registers[left], @registers[right]]
      next.registers[to] = new_cell
    }
    :load(to, holder, side) => next.registers[to] = @links[@registers[holder]][Int(side)]
    :store(holder, side, from) => next.links[@registers[holder]][Int(side)] = @registers[from]
    :swap(holder, side, other) => {
      next.links[@registers[holder]][Int(side)] = @registers[other]
      next.registers[other] = @links[@registers[holder]][Int(side)]
    }
  }

  next
}

// Takes a tick, and expects the controller to see no sign of the collector.
fn Unit.checked_tick(edit self, op: Op) -> Activity {
  before = @view()
  activity = @tick(op)
  if op is :allocate(_, _, _) {
    expect 1 <= activity.controller_cell <= @heap_size
    expect not before.reach(before.registers).has(activity.controller_cell)
  }

  expected = before.after(op, activity.controller_cell) else panic("the caller avoids nil")
  cells = @all_cells()
  expect @registers.links == expected.registers
  for cell in expected.reach(expected.registers) {
    expect cells[cell].links == expected.links[cell] and cells[cell].color != :free
  }

  // Nothing changed but the one cell at each port.
  for cell, links in before.links {
    if cell != activity.controller_cell and cell != activity.engine_cell {
      expect cells[cell].links == links
    }
  }

  expect @reserve() == @heap_size - cells.count(cell => cell.color != :free)
  activity
}

fn Unit.expect_safe_depths(self, live: CellCount, name_count: Size, may_swap: Bool) {
  safe = safe_queues(live, name_count, may_swap)
  expect @mark_queue.size <= safe.mark and @barrier_queue.size <= safe.barrier
}

// States with the same key have the same futures. It leaves out which color is black, the links of
// cells that neither port can reach, and the order of the free cells, since the search tries each.
fn State.key(self) -> List<u8> {
  unit = @unit
  barrier = unit.barrier_queue.map(link => link)
  marks = unit.mark_queue.map(link => link)
  reached = unit.view().reach(unit.registers.links + barrier + marks)
  var key: List<u8> = [u8(unit.swept), u8(@marking_ticks), u8(@ages.size)]
  for age in @ages { key.push(u8(age)) }
  for links in [unit.registers.links, barrier, marks] {
    key.push(u8(links.size))
    for link in links { key.push(u8(link)) }
  }

  for index, cell in unit.all_cells() {
    key.push(if cell.color == :free { 0 } else if cell.color == unit.black { 1 } else { 2 })
    if reached.has(Link(index)) { key.extend([u8(cell.links[0]), u8(cell.links[1])]) }
  }

  key
}

// Passes `visit` each operation that the limits allow in a state, and the ages that follow it.
fn State.each_choice(self, ops: [Op], live: Int, rate: Rate?, visit: fn(Op, [Int])) {
  view = @unit.view()
  ages = @ages.map(age => age + 1).filter(age => age < (rate?.ticks else 0))
  for op in ops {
    ideal = view.after(op, Link(view.links.size)) else continue
    if op is not :allocate(_, _, _) {
      visit(op, ages)
    } else if ideal.reach(ideal.registers).size <= live {
      if rate is none { visit(op, []) }
      if rate is some(limit) and ages.size < limit.allocations { visit(op, ages + [0]) }
    }
  }
}

// With no rate, the controller may allocate whenever there's a free cell.
fn explore(
  live: CellCount,
  rate: Rate?,
  name_count: Size,
  heap_size: CellCount,
  may_swap: Bool = false,
) -> Findings {
  var start = Unit(heap_size, name_count)
  for link in 1..=heap_size { start.cells.write(:engine, Link(link), free_cell) }
  start.freed = List.filled_by(heap_size, index => Link(index + 1))

  ops = every_op(name_count, may_swap)
  var findings = Findings {}, seen = Set<List<u8>>(), pending: List<State> = [State { unit: start }]
  while pending.pop() is some(state) {
    state.each_choice(ops, live, rate, (op, ages) => {
      if state.unit.would_stall(op) { findings.stalls = true }
      free_cells = state.unit.freed.size
      for pick in 0..if op is :allocate(_, _, _) { free_cells } else { 1 } {
        var next = State { unit: state.unit, ages }
        if pick > 0 { next.unit.freed.swap(free_cells - 1, free_cells - 1 - pick) }
        action = next.unit.checked_tick(op).action
        if action is :mark | :skip | :give_way { next.marking_ticks = state.marking_ticks + 1 }
        if action == :give_way { findings.gives_way = true }
        findings.longest_marking = max(findings.longest_marking, next.marking_ticks)
        expect next.marking_ticks <= max_marking_ticks(live, name_count)
        next.unit.expect_safe_depths(live, name_count, may_swap)

        key = next.key()
        if not seen.has(key) {
          seen.add(key)
          pending.push(next)
        }
      }
    })
  }

  findings
}

test "no workload on two cells and two registers loses a cell, or marks for too long" {
  set_time_limit(300s)
  expect explore(2, none, 2, 2, may_swap: each(false, true))
    == Findings { stalls: true, gives_way: true, longest_marking: 6 }
}

test "nor does any that swaps with fewer registers than cells, or overflow a safe queue" {
  set_time_limit(300s)
  expect explore(2, none, 1, 2, may_swap: true)
    == Findings { stalls: true, gives_way: true, longest_marking: 5 }
}

test "no workload within small limits stalls at the safe size, and some do with a cell fewer" {
  set_time_limit(300s)
  rate = Rate { allocations: 1, ticks: 4 }
  heap_size = safe_heap(Limits { live: 1, rate }, 1) else panic("these limits are small")
  expect not explore(1, rate, 1, heap_size).stalls
  expect explore(1, rate, 1, heap_size - 1).stalls
}

test "nor does any stall with a burst, with a second live cell or with a second register" {
  set_time_limit(300s)
  (live, allocations, ticks, name_count) = each((1, 2, 16, 1), (2, 1, 20, 1), (1, 1, 14, 2))
  rate = Rate { allocations, ticks }
  heap_size = safe_heap(Limits { live, rate }, name_count) else panic("these limits are small")
  expect not explore(live, rate, name_count, heap_size, each(false, true)).stalls
}

// Larger limits can only be sampled. This controller allocates whenever its limits let it, and
// relinks its cells in between.
test "a greedy random workload loses no cell, and never stalls at the safe size" (seed: u64) {
  var rng = random.new(seed)
  may_swap = each(false, true)
  name_count = rng.between(2, 5)
  allocations = rng.between(1, 4)
  rate = Rate { allocations, ticks: allocations + rng.between(2, 12) }
  live = rng.between(2, 10)
  heap_size = safe_heap(Limits { live, rate }, name_count) else panic("these limits are small")
  var state = State { unit: Unit(heap_size, name_count) }
  for _ in 0..400 {
    var candidates = List<Op>(), choice: (Op, List<Int>)? = none
    for _ in 0..4 { candidates.push(random_op(edit rng, name_count, may_swap)) }

    state.each_choice(candidates + [:idle], live, rate, (op, ages) => {
      if choice is none or op is :allocate(_, _, _) { choice = (op, ages) }
    })

    (op, ages) = choice else panic("idling is always allowed")
    expect not state.unit.would_stall(op)
    state.ages = ages
    action = state.unit.checked_tick(op).action
    state.marking_ticks = if action is :mark | :skip | :give_way {
      state.marking_ticks + 1
    } else {
      0
    }

    expect state.marking_ticks <= max_marking_ticks(live, name_count)
    state.unit.expect_safe_depths(live, name_count, may_swap)
  }
}
