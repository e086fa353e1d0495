// Ticks that are worked by hand. unit_search.tests tries every small workload, with the pub helpers
// here for what only this module may see.
import ./sizing { safe_queues }

const a: Register = 1
const b: Register = 2

fn Unit.run(edit self, ops: [Op]) -> List<Action> {
  var actions = List<Action>()
  for op in ops { actions.push(@tick(op).action) }
  actions
}

fn Unit.idle_until_snapshot(edit self) -> List<Action> {
  var actions = List<Action>()
  while @swept < @heap_size { actions.push(@tick(:idle).action) }
  actions
}

pub fn cells_of(unit: Unit) -> List<Cell> {
  List.filled_by(unit.cells.end(), link => unit.cells.read(:engine, Link(link)))
}

pub fn registers_of(unit: Unit) -> [Link] { unit.registers.links }

pub fn black_of(unit: Unit) -> Color { unit.black }

// A new unit whose cells are all on the free list, as if each had been used and freed.
pub fn with_full_free_list(heap_size: CellCount, name_count: Size) -> Unit {
  var unit = Unit(heap_size, name_count)
  for link in 1..=heap_size { unit.cells.write(:engine, Link(link), free_cell) }
  unit.freed = List.filled_by(heap_size, index => Link(index + 1))
  unit
}

// Makes the next allocation take the cell that's this far from the top of the free list.
pub fn allocate_next(edit unit: Unit, depth: Int) {
  top = unit.freed.size - 1
  unit.freed.swap(top, top - depth)
}

// Register a holds cell 2, whose left link is the only way to cell 1. A snapshot is next.
fn parent_and_child() -> Unit {
  var unit = Unit(3, 2)
  _ = unit.run([:allocate(a, nil_register, nil_register), :allocate(a, a, nil_register)])
  _ = unit.idle_until_snapshot()
  unit
}

test "a collection is a snapshot, a tick for each queued link and a tick for each cell" {
  var unit = parent_and_child()
  expect unit.run(List.filled(7, Op.idle))
    == [:snapshot, :mark, :mark, :sweep, :sweep, :sweep, :snapshot]
}

test "a cycle of garbage is freed" {
  var unit = parent_and_child()
  _ = unit.run([:load(b, a, :left), :store(b, :right, a), :move(a, 0), :move(b, 0)])
  _ = unit.idle_until_snapshot()
  expect unit.reserve() == 1
  expect unit.run(List.filled(4, Op.idle)) == [:snapshot, :free, :free, :sweep]
  expect unit.reserve() == 3
}

test "a link is followed though it's overwritten in the tick that the engine reads its cell" {
  var unit = parent_and_child()

  // The child moves to a register too late for the snapshot to see it there.
  expect unit.tick(:load(b, a, :left)).action == :snapshot
  expect unit.tick(:store(a, :left, nil_register))
    == Activity { controller_cell: 2, engine_cell: 2, action: :give_way }
  expect cells_of(unit)[2].links == [nil, nil]
  expect unit.tick(:idle) == Activity { controller_cell: nil, engine_cell: 1, action: :mark }
  expect unit.idle_until_snapshot() == [:sweep, :sweep, :sweep]
}

test "a link is followed though it's overwritten in the tick of the snapshot" {
  var unit = parent_and_child()
  expect unit.tick(:store(a, :left, nil_register)).action == :snapshot
  expect unit.idle_until_snapshot() == [:mark, :skip, :sweep, :sweep, :sweep]
}

test "the engine gives way to a swap, and follows the link that went to a register" {
  var unit = parent_and_child()
  _ = unit.tick(:idle)
  expect unit.tick(:swap(a, :left, b))
    == Activity { controller_cell: 2, engine_cell: 2, action: :give_way }
  expect cells_of(unit)[2].links == [nil, nil] and unit.registers.links == [nil, 2, 1]
  expect unit.idle_until_snapshot() == [:mark, :sweep, :sweep, :sweep]
}

test "a swap with the cell's own register links the cell to itself" {
  var unit = parent_and_child()
  expect unit.tick(:swap(a, :left, a)).controller_cell == 2
  expect cells_of(unit)[2].links == [2, nil] and unit.registers.links == [nil, 1, nil]
}

test "a store in every tick doesn't prolong marking" {
  var unit = parent_and_child()
  expect unit.run(List.filled(7, Op.store(a, :left, a)))
    == [:snapshot, :mark, :skip, :sweep, :sweep, :sweep, :snapshot]
}

test "a cell that's allocated as the engine sweeps it is kept" {
  var unit = Unit(2, 1)
  _ = unit.tick(:idle)
  expect unit.tick(:allocate(a, nil_register, nil_register))
    == Activity { controller_cell: 1, engine_cell: 1, action: :sweep }
  expect unit.reserve() == 1
}

test "the cell that was freed last is allocated first" {
  var unit = Unit(4, 1)
  allocate = Op.allocate(a, nil_register, nil_register)
  _ = unit.run([allocate, allocate, :move(a, nil_register)])
  _ = unit.idle_until_snapshot()
  expect unit.run(List.filled(3, Op.idle)) == [:snapshot, :free, :free]
  for cell in [2, 1, 3] { expect unit.tick(allocate).controller_cell == cell }
}

test "only an allocation stalls in a full heap" {
  var unit = Unit(1, 1)
  _ = unit.tick(:allocate(a, nil_register, nil_register))
  expect unit.would_stall(:allocate(a, a, a)) and not unit.would_stall(:store(a, :left, a))
}

test "one register that swaps its way down a list fills the safe barrier queue" {
  live: CellCount = each(1..=12)
  var unit = Unit(live, 1)
  _ = unit.run([:allocate(a, a, a), :store(a, :left, a), :store(a, :right, a)])
  _ = unit.run(List.filled(live - 1, Op.allocate(a, a, a)))
  _ = unit.idle_until_snapshot()
  _ = unit.run(List.filled(live, Op.swap(a, :left, a)))
  expect unit.barrier_queue.size == safe_queues(live, 1, true).barrier
}
