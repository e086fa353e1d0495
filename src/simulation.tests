import random
import ./model { random_steps, workload_of }
import ./parser
import ./plain_unit { PlainUnit, Tick }

const roomy = QueueSizes { mark: 1000, barrier: 1000 }

fn run_text(
  text: Str,
  heap: CellCount,
  last_tick: Int = 1_000_000,
  queues: QueueSizes = roomy,
) -> Run {
  run(parser.parse(text), Sizes { heap, queues }, last_tick, (_, _, _, _) => {})
}

// The comments give the tick, and what the engine does in a heap of four cells.
const worked_by_hand = """
  a = new        # 1 snapshot
  b = new        # 2 sweep 1
  a = new a b    # 3 sweep 2
  b = a          # 4 sweep 3
  wait 2         # 5 sweep 4, 6 snapshot, which queues cell 3 twice
  a.left = nil   # 7 give way at 3, whose links join the barrier queue
  wait 2         # 8 mark 1, 9 mark 2
  b = a.right    # 10 skip 3
  wait 2         # 11 sweep 1, 12 sweep 2
  b = a.right    # 13 sweep 3
  wait 6         # 14 sweep 4, 15 snapshot, 16 mark 3, 17 mark 2, 18 skip 2, 19 free 1
  """

test "the figures are those of a run that was worked by hand" {
  expect run_text(worked_by_hand, 4) == Run {
    ticks: 19,
    allocations: 3,
    freed: 1,
    collections: 3,
    longest_marking: 4,
    deepest_mark_queue: 2,
    deepest_barrier_queue: 2,
    conflicts: Conflicts { stores_while_marking: 1, loads_while_marking: 1, while_sweeping: 1 },
    smallest_reserve: 1,
    smallest_reserve_tick: 3,
  }
}

test "a run stops at the first allocation that finds no cell" {
  stalled = run_text(worked_by_hand, 2)
  expect stalled.halt == Halt { tick: 3, line: 3, cause: :stall }
  expect stalled.ticks == 2 and stalled.smallest_reserve == 0
}

test "a cell that's freed in one tick can be allocated in the next, and no sooner" {
  // Ticks 1 and 2 are the first collection, 3 is a snapshot and 4 frees the cell.
  expect run_text("a = new\na = nil\nwait 1\na = new", 1).halt
    == Halt { tick: 4, line: 4, cause: :stall }
  expect run_text("a = new\na = nil\nwait 2\na = new", 1).halt is none
}

test "a run stops after its last tick, even in a wait" {
  last_tick = each(0, 5, 19)
  expect run_text(worked_by_hand, 4, last_tick).ticks == last_tick
}

test "a full queue is fine, and a run stops before the first tick that would overflow one" {
  expect run_text(worked_by_hand, 4, queues: QueueSizes { mark: 2, barrier: 2 })
    == run_text(worked_by_hand, 4)

  (queues, tick, line, needed) = each(
    (QueueSizes { mark: 1, barrier: 2 }, 6, 5, QueueSizes { mark: 2, barrier: 0 }),
    (QueueSizes { mark: 2, barrier: 1 }, 7, 6, QueueSizes { mark: 1, barrier: 2 }),
  )

  halt = Halt { tick, line, cause: :overflow(needed) }
  expect run_text(worked_by_hand, 4, queues: queues)
    == Run { ..run_text(worked_by_hand, 4, tick - 1), halt }
}

// Works each figure out from the whole list of ticks.
fn recount(ticks: [Tick], heap: CellCount, halt: Halt?) -> Run {
  shared = ticks
    .filter(tick => tick.activity.engine_cell != nil)
    .filter(tick => tick.activity.controller_cell == tick.activity.engine_cell)
  markings = ticks.split_where(tick => not tick.is_marking())
  smallest_reserve = ticks.map(tick => tick.reserve).min() else heap
  lowest_at = ticks.find_where(tick => tick.reserve == smallest_reserve and tick.reserve < heap)
  Run {
    ticks: ticks.size,
    allocations: ticks.count(tick => tick.op is :allocate(_, _, _)),
    freed: ticks.count(tick => tick.activity.action == :free),
    collections: ticks.count(tick => tick.activity.action == :snapshot),
    longest_marking: markings.map(marking => marking.size).max() else 0,
    deepest_mark_queue: ticks.map(tick => tick.mark_depth).max() else 0,
    deepest_barrier_queue: ticks.map(tick => tick.barrier_depth).max() else 0,
    conflicts: Conflicts {
      stores_while_marking: shared.count(
        tick => tick.is_marking() and tick.op is :store(_, _, _) | :swap(_, _, _)
      ),
      loads_while_marking: shared.count(tick => tick.is_marking() and tick.op is :load(_, _, _)),
      while_sweeping: shared.count(tick => not tick.is_marking()),
    },
    smallest_reserve,
    smallest_reserve_tick: lowest_at.map(index => index + 1) else 0,
    halt,
  }
}

fn plain_run(steps: [Step], name_count: Size, sizes: Sizes, last_tick: Int) -> (List<Tick>, Halt?) {
  var unit = PlainUnit(sizes.heap, name_count), ticks = List<Tick>()
  for step in steps {
    for _ in 0..min(step.ticks, last_tick - ticks.size) {
      stall = Halt { tick: ticks.size + 1, line: step.line, cause: :stall }
      tick = unit.tick(step.op) else return (ticks, stall)
      if tick.mark_depth > sizes.queues.mark or tick.barrier_depth > sizes.queues.barrier {
        needed = QueueSizes { mark: tick.mark_depth, barrier: tick.barrier_depth }
        return (ticks, Halt { ..stall, cause: :overflow(needed) })
      }

      ticks.push(tick)
    }
  }

  (ticks, none)
}

// Runs a drawn workload in a drawn heap, and compares each tick and each figure with a plain run's.
fn checked_run(seed: u64, queues: QueueSizes = roomy, may_swap: Bool = false) -> Run {
  var rng = random.new(seed), seen = List<Tick>()
  name_count = rng.between(1, 5)
  steps = random_steps(edit rng, name_count, rng.below(300), may_swap)
  sizes = Sizes { heap: rng.between(1, 40), queues }
  last_tick = if rng.chance(0.2) { rng.below(200) } else { Int.max_value() }
  workload = workload_of(steps, name_count)
  figures = run(workload, sizes, last_tick, (number, step, activity, memory) => {
    seen.push(Tick {
      op: step.op,
      activity,
      mark_depth: memory.mark_queue.size,
      barrier_depth: memory.barrier_queue.size,
      reserve: memory.reserve(),
    })

    expect number == seen.size
  })

  (ticks, halt) = plain_run(steps, name_count, sizes, last_tick)
  expect seen == ticks
  expect figures == recount(ticks, sizes.heap, halt)
  figures
}

test "the figures are those that a plain unit's ticks add up to" (seed: u64) {
  _ = checked_run(seed, may_swap: each(false, true))
}

test "the drawn workloads have every kind of conflict, deep queues and stalls" {
  may_swap = each(false, true)
  runs = List.filled_by(100, seed => checked_run(u64(seed), may_swap: may_swap))
  expect runs.any(drawn => drawn.conflicts.stores_while_marking > 1)
  expect runs.any(drawn => drawn.conflicts.loads_while_marking > 1)
  expect runs.any(drawn => drawn.conflicts.while_sweeping > 1)
  expect runs.any(drawn => drawn.deepest_mark_queue > 5)
  expect runs.any(drawn => drawn.deepest_barrier_queue > 2)
  expect runs.any(drawn => drawn.halt?.cause == Cause.stall)
  expect runs.any(drawn => drawn.halt is none and drawn.collections > 5)
}

test "small queues overflow just where a plain unit's would" (seed: u64) {
  _ = checked_run(seed, QueueSizes { mark: each(1, 3, 6), barrier: each(1, 2) }, each(false, true))
}

test "the drawn workloads overflow each queue, and also fill both and carry on" {
  runs = List.filled_by(100, seed => checked_run(u64(seed), QueueSizes { mark: 6, barrier: 2 }))
  expect runs.any(drawn => drawn.halt?.cause is some(:overflow(needed)) and needed.mark > 6)
  expect runs.any(drawn => drawn.halt?.cause is some(:overflow(needed)) and needed.barrier > 2)
  expect runs.any(drawn => {
    drawn.halt is none and drawn.deepest_mark_queue == 6 and drawn.deepest_barrier_queue == 2
  })
}
