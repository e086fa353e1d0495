import ./simulation { Conflicts }
import ./sizing { Rate }

test "each figure is shown under its own label" {
  limits = Limits { live: 1000, rate: Rate { allocations: 2, ticks: 30 } }
  run = Run {
    ticks: 90_000,
    allocations: 5000,
    freed: 4000,
    collections: 21,
    longest_marking: 1500,
    deepest_mark_queue: 12,
    deepest_barrier_queue: 1,
    conflicts: Conflicts { stores_while_marking: 3, loads_while_marking: 5, while_sweeping: 9 },
    smallest_reserve: 77,
    smallest_reserve_tick: 8123,
  }

  safe_queues = QueueSizes { mark: 1337, barrier: 5 }
  design = Design { limits, register_count: 4, safe_heap: 1450, heap: 1300, safe_queues }
  expect describe_run(design, run, 999) == """
    Run with 1,300 cells
      ticks                  90,000
      allocated              5,000 cells
      freed                  4,000 cells
      most live              999 cells
      collections begun      21
      longest marking        1,500 ticks, of 2,004 allowed for
      deepest mark queue     12 links
      deepest barrier queue  1 link
      port conflicts         17
        store while marking  3
        load while marking   5
        while sweeping       9
      smallest free reserve  77 cells, at tick 8,123


    """
}
