fn limits(live: CellCount, allocations: CellCount, ticks: Int) -> Limits {
  Limits { live, rate: Rate { allocations, ticks } }
}

test safe_heap {
  limits(1000, 1, 10), 4                    => 1705
  limits(1000, 1, 2), 4                     => 10016
  limits(1000, 50, 1_000_000), 4            => 1050
  limits(1, 1, Int.max_value()), 0          => 2
  limits(max_cells - 1, 1, 1 << 40), 1      => max_cells
  limits(max_cells, 1, 1 << 40), 1          => none
  limits(max_cells, max_cells, 1 << 32), 16 => none
}

test safe_queues {
  1004, 5, false                => QueueSizes { mark: 1343, barrier: 6 }
  2, 16, false                  => QueueSizes { mark: 18, barrier: 3 }
  3, 3, false                   => QueueSizes { mark: 7, barrier: 4 }
  1, 0, false                   => QueueSizes { mark: 1, barrier: 1 }
  max_cells, 0xffff_ffff, false => QueueSizes { mark: 10_021_590_355, barrier: 4_294_967_296 }
  1004, 5, true                 => QueueSizes { mark: 1343, barrier: 1005 }
  2, 16, true                   => QueueSizes { mark: 18, barrier: 3 }
  2, 1, true                    => QueueSizes { mark: 3, barrier: 3 }
  1, 0, true                    => QueueSizes { mark: 1, barrier: 1 }
  max_cells, 1, true            => QueueSizes { mark: 5_726_623_061, barrier: 4_294_967_296 }
}

test link_bits {
  1         => 1
  2         => 2
  255       => 8
  256       => 9
  max_cells => 32
}

// Counts the allocations of a controller that allocates as early as it may.
fn greedy_allocations(rate: Rate, ticks: Int) -> Int {
  var count = 0
  for tick in 0..ticks { count += Int(tick % rate.ticks < rate.allocations) }
  count
}

fn is_enough(declared: Limits, register_count: Int, cells: Int) -> Bool {
  marking = 1 + register_count + 2 * declared.live
  for swept in 0..cells {
    this_collection = marking + swept + 1
    in_heap = declared.live + greedy_allocations(declared.rate, marking + cells + this_collection)
    in_swept_part = declared.live + greedy_allocations(declared.rate, this_collection)
    if in_heap > cells and in_swept_part > swept { return false }
  }

  true
}

test "the size is the smallest that the argument allows" {
  declared = limits(each(1, 2, 5), each(1, 2, 3), each(4, 5, 9, 40))
  register_count = each(1, 3)
  cells = safe_heap(declared, register_count) else panic("these limits are small")
  expect is_enough(declared, register_count, cells)
  expect not is_enough(declared, register_count, cells - 1)
}
