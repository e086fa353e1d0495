import ./parser

fn run_text(text: Str, capacity: CellCount, last_tick: Int = 1_000_000) -> Run {
  run(parser.parse(text), capacity, last_tick, (_, _, _, _) => {})
}

// The comments give the tick, and what the engine does in a heap of four cells.
const worked_by_hand = """
  a = new        # 1 snapshot
  b = new        # 2 sweep 1
  a = new a b    # 3 sweep 2
  b = a          # 4 sweep 3
  wait 2         # 5 sweep 4, 6 snapshot, which queues cell 3 twice
  a.left = nil   # 7 give way at 3, whose links join the barrier queue
  wait 2         # 8 mark 1, 9 mark 2
  b = a.right    # 10 skip 3
  wait 2         # 11 sweep 1, 12 sweep 2
  b = a.right    # 13 sweep 3
  wait 6         # 14 sweep 4, 15 snapshot, 16 mark 3, 17 mark 2, 18 skip 2, 19 free 1
  """

test "the figures are those of a run that was worked by hand" {
  expect run_text(worked_by_hand, 4) == Run {
    ticks: 19,
    allocations: 3,
    freed: 1,
    collections: 3,
    longest_marking: 4,
    deepest_mark_queue: 2,
    deepest_barrier_queue: 2,
    conflicts: Conflicts { stores_while_marking: 1, loads_while_marking: 1, while_sweeping: 1 },
    smallest_reserve: 1,
    smallest_reserve_tick: 3,
  }
}

test "a run stops at the first allocation that finds no cell" {
  stalled = run_text(worked_by_hand, 2)
  expect stalled.stall == Stall { tick: 3, line: 3 }
  expect stalled.ticks == 2 and stalled.smallest_reserve == 0
}

test "a cell that's freed in one tick can be allocated in the next, and no sooner" {
  // Ticks 1 and 2 are the first collection, 3 is a snapshot and 4 frees the cell.
  expect run_text("a = new\na = nil\nwait 1\na = new", 1).stall == Stall { tick: 4, line: 4 }
  expect run_text("a = new\na = nil\nwait 2\na = new", 1).stall is none
}

test "a run stops after its last tick, even in a wait" {
  last_tick = each(0, 5, 19)
  expect run_text(worked_by_hand, 4, last_tick).ticks == last_tick
}
