import ./simulation { Conflicts, Run }
import ./sizing { Rate, Sizes }
import ./unit { QueueSizes }

const sample_design = Design {
  limits: Limits { live: 1000, rate: Rate { allocations: 2, ticks: 30 } },
  register_count: 4,
  is_register_count_given: true,
  safe: Sizes { heap: 1450, queues: QueueSizes { mark: 1337, barrier: 5 } },
  in_use: Sizes { heap: 1300, queues: QueueSizes { mark: 1100, barrier: 2 } },
}

test "each figure is shown under its own label" {
  run = Run {
    ticks: 90_000,
    allocations: 5000,
    freed: 4000,
    collections: 21,
    longest_marking: 1500,
    deepest_mark_queue: 12,
    deepest_barrier_queue: 1,
    conflicts: Conflicts { stores_while_marking: 3, loads_while_marking: 5, while_sweeping: 9 },
    smallest_reserve: 77,
    smallest_reserve_tick: 8123,
  }

  expect describe_run(sample_design, Outcome { run, most_live: 999, verdict: :ok }) == """
    Run with 1,300 cells
      ticks                  90,000
      allocated              5,000 cells
      freed                  4,000 cells
      most live              999 cells
      collections begun      21
      longest marking        1,500 ticks, of 2,004 allowed for
      deepest mark queue     12 links, of 1,100
      deepest barrier queue  1 link, of 2
      port conflicts         17
        store while marking  3
        load while marking   5
        while sweeping       9
      smallest free reserve  77 cells, at tick 8,123


    """
}

fn overflow_verdict(mark: Int, barrier: Int) -> Text {
  halt = Halt { tick: 2500, line: 7, cause: :overflow(QueueSizes { mark, barrier }) }
  describe_verdict(sample_design, :halted(halt))
}

test "each queue that overflows gets a line, and one that's only full doesn't" {
  at = "OVERFLOW at tick 2,500, line 7"
  mark = "{at}: the mark queue needs 1,102 links. Its safe size is 1,337 links.\n"
  barrier = "{at}: the barrier queue needs 3 links. Its safe size is 5 links.\n"
  expect overflow_verdict(1102, 2) == mark
  expect overflow_verdict(1100, 3) == barrier
  expect overflow_verdict(1102, 3) == mark + barrier
}
