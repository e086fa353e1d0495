// Works out a heap size at which a workload that keeps to its limits can't stall, and queue sizes
// at which it can't overflow.
//
// A collection's snapshot and marking take at most M ticks, and its sweep takes N, the heap's size.
// A cell that the sweep passes over was live at that collection's snapshot, or was allocated since.
// So with `swept` cells behind the engine, an allocation finds a free cell for either of two
// reasons:
//
// - The heap is larger than all that was live at the previous snapshot or was allocated since.
// - The swept part alone is larger than all that was live at this snapshot or was allocated since.
//
// The second comes true at some point in the sweep and then stays true, since the engine sweeps
// faster than the controller allocates. The heap is sized so that the first lasts until then.
//
// Here and elsewhere, `register_count` is how many registers the controller has, and `name_count`
// is how many of them a workload names.
import ./unit { CellCount, QueueSizes, max_cells }

// At most `allocations` in any `ticks` consecutive ticks. No heap can sustain an allocation in
// every tick, because the engine frees at most one cell in a tick and none while it's marking.
pub data Rate { allocations: CellCount, ticks: Int } where allocations < ticks

// How a rate is written, in a workload or as an option.
pub const rate_rule = "A/W, with A from 1 to 4294967295 allocations, and W > A ticks"

pub Rate is Shown, FromText {
  misfit = "must be {rate_rule}"

  fn text(self) -> Text { "{@allocations}/{@ticks}" }

  fn read(text: Str) -> Rate? {
    (before, after) = text.cut('/')
    allocations = try CellCount.of(try before.parse_digits(10))
    ticks = try (try after).parse_digits(10)
    if allocations < ticks { Rate { allocations, ticks } } else { none }
  }
}

pub data Limits { live: CellCount, rate: Rate }

pub data Sizes { heap: CellCount, queues: QueueSizes }

// The most links that marking follows: one from each register, and two from each live cell.
pub fn max_marking_ticks(live: CellCount, register_count: Size) -> Int { register_count + 2 * live }

// These are enough at any rate and in any heap. README.md says why.
pub fn safe_queues(live: CellCount, register_count: Size, allows_swap: Bool) -> QueueSizes {
  claim are_safe_queues(live, register_count, allows_swap, result)

  // A store uses up a white cell that a register holds, but a swap can pick up the next as it does.
  white_cells = if allows_swap and register_count > 0 { live } else { min(register_count, live) }
  QueueSizes { mark: register_count + live + live / 3, barrier: white_cells + 1 }
}

// The fewest bits that tell nil and all of the cells apart.
pub fn link_bits(cells: CellCount) -> Int { cells.bit_width() }

// Returns none if the heap would need more cells than a link can address.
pub fn safe_heap(limits: Limits, register_count: Size) -> CellCount? {
  claim if result is some(cells) { is_safe_from(limits, register_count, cells) }

  before_sweep = 1 + max_marking_ticks(limits.live, register_count)
  turning_point = try cells_to_outlast(limits, before_sweep + 1)
  cells_to_outlast(limits, 2 * before_sweep + turning_point)
}

// Finds the fewest cells that hold the live data and all that can be allocated while they're swept,
// and for `other_ticks` more. The ticks without an allocation have to make up for the live data and
// the other ticks, and each window that it takes to collect those brings its allocations with it.
fn cells_to_outlast(limits: Limits, other_ticks: Int) -> CellCount? {
  require 0 <= other_ticks <= 1 << 60
  claim if result is some(cells) {
    every swept in cells..=max_cells { outlasts(limits, swept, swept + other_ticks) }
  }

  claim if result is some(cells) {
    every ticks in 0..=cells + other_ticks { outlasts(limits, cells, ticks) }
  }

  rate = limits.rate
  windows = (limits.live + other_ticks).ceil_div(rate.ticks - rate.allocations)
  allocated = try windows.checked_mul(rate.allocations)
  if allocated > max_cells - limits.live { none } else { limits.live + allocated }
}

// The most allocations that the rate allows in a run of consecutive ticks.
pub spec fn most_allocations(rate: Rate, ticks: Int) -> Int {
  ticks / rate.ticks * rate.allocations + min(ticks % rate.ticks, rate.allocations)
}

pub proof fn longer_allows_more(rate: Rate, shorter: Int, longer: Int) {
  require 0 <= shorter <= longer
  claim most_allocations(rate, shorter) <= most_allocations(rate, longer)
}

// `simulation.run` claims that a workload within these limits never stalls in such a heap.
pub spec fn is_safe(limits: Limits, name_count: Int, cells: Int) -> Bool {
  every swept in 0..=cells { has_free_cell(limits, name_count, cells, swept) }
}

// A heap of `fewest` cells is safe, and so is every larger one, for a workload that names any
// number of the registers.
pub spec fn is_safe_from(limits: Limits, register_count: Int, fewest: Int) -> Bool {
  every cells in fewest..=max_cells {
    every name_count in 0..=register_count { is_safe(limits, name_count, cells) }
  }
}

// `simulation.run` claims that a workload within these limits never overflows such queues.
pub spec fn are_safe_queues(
  live: Int,
  register_count: Int,
  allows_swap: Bool,
  queues: QueueSizes,
) -> Bool {
  queues.mark >= register_count + live + live / 3
    and queues.barrier > min(register_count, live)
    and (not allows_swap or register_count == 0 or queues.barrier > live)
}

// The two reasons at the top of this file. Each count includes the allocation that needs the cell.
pub spec fn has_free_cell(limits: Limits, name_count: Int, cells: Int, swept: Int) -> Bool {
  before_sweep = 1 + name_count + 2 * limits.live
  since_snapshot = before_sweep + swept + 1
  since_previous = before_sweep + cells + since_snapshot
  outlasts(limits, cells, since_previous) or outlasts(limits, swept, since_snapshot)
}

spec fn outlasts(limits: Limits, cells: Int, ticks: Int) -> Bool {
  cells >= limits.live + most_allocations(limits.rate, ticks)
}
