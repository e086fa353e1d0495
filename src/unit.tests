const a: Register = 1
const b: Register = 2

fn Unit.run(edit self, ops: [Op]) -> List<Action> {
  var actions = List<Action>()
  for op in ops { actions.push(@tick(op).action) }
  actions
}

fn Unit.idle_until_snapshot(edit self) -> List<Action> {
  var actions = List<Action>()
  while @swept < @capacity { actions.push(@tick(:idle).action) }
  actions
}

// Register a holds cell 2, whose left link is the only way to cell 1. A snapshot is next.
fn parent_and_child() -> Unit {
  var unit = Unit(3, 2)
  _ = unit.run([:allocate(a, nil_register, nil_register), :allocate(a, a, nil_register)])
  _ = unit.idle_until_snapshot()
  unit
}

test "a collection is a snapshot, a tick for each queued link and a tick for each cell" {
  var unit = parent_and_child()
  expect unit.run(List.filled(7, Op.idle))
    == [:snapshot, :mark, :mark, :sweep, :sweep, :sweep, :snapshot]
}

test "a cycle of garbage is freed" {
  var unit = parent_and_child()
  _ = unit.run([:load(b, a, :left), :store(b, :right, a), :move(a, 0), :move(b, 0)])
  _ = unit.idle_until_snapshot()
  expect unit.reserve() == 1
  expect unit.run(List.filled(4, Op.idle)) == [:snapshot, :free, :free, :sweep]
  expect unit.reserve() == 3
}

test "a link is followed though it's overwritten in the tick that the engine reads its cell" {
  var unit = parent_and_child()

  // The child moves to a register too late for the snapshot to see it there.
  expect unit.tick(:load(b, a, :left)).action == :snapshot
  expect unit.tick(:store(a, :left, nil_register))
    == Activity { controller_cell: 2, engine_cell: 2, action: :give_way }
  expect unit.cells[2].links == [nil, nil]
  expect unit.tick(:idle) == Activity { controller_cell: nil, engine_cell: 1, action: :mark }
  expect unit.idle_until_snapshot() == [:sweep, :sweep, :sweep]
}

test "a link is followed though it's overwritten in the tick of the snapshot" {
  var unit = parent_and_child()
  expect unit.tick(:store(a, :left, nil_register)).action == :snapshot
  expect unit.idle_until_snapshot() == [:mark, :skip, :sweep, :sweep, :sweep]
}

test "a store in every tick doesn't prolong marking" {
  var unit = parent_and_child()
  expect unit.run(List.filled(7, Op.store(a, :left, a)))
    == [:snapshot, :mark, :skip, :sweep, :sweep, :sweep, :snapshot]
}

test "a cell that's allocated as the engine sweeps it is kept" {
  var unit = Unit(2, 1)
  _ = unit.tick(:idle)
  expect unit.tick(:allocate(a, nil_register, nil_register))
    == Activity { controller_cell: 1, engine_cell: 1, action: :sweep }
  expect unit.reserve() == 1
}

test "only an allocation stalls in a full heap" {
  var unit = Unit(1, 1)
  _ = unit.tick(:allocate(a, nil_register, nil_register))
  expect unit.would_stall(:allocate(a, a, a)) and not unit.would_stall(:store(a, :left, a))
}
