// What it means for a workload to keep to its limits, in the words of README.md. It's only for
// claims, and it knows nothing of the collector, or of how the audit counts.
import ./controller { Op }
import ./graph { Graph }
import ./sizing { Limits, Rate, most_allocations }
import ./workload { Workload }

pub spec fn op_at(workload: Workload, tick: Int) -> Op { workload.step_at(tick)?.op else :idle }

// The ideal memory at the end of a tick.
pub spec fn memory_at(workload: Workload, tick: Int) -> Graph {
  if tick <= 0 { return Graph.empty(workload.register_names.size) }
  memory_at(workload, tick - 1).after(op_at(workload, tick))
}

pub spec fn live_at(workload: Workload, tick: Int) -> Int { memory_at(workload, tick).live_count() }

// The allocations up to the end of a tick.
pub spec fn allocations_by(workload: Workload, tick: Int) -> Int {
  claim result >= 0

  if tick <= 0 { return 0 }
  allocations_by(workload, tick - 1) + Int(op_at(workload, tick).allocates())
}

// The window that ends with this tick has too many allocations.
pub spec fn is_too_fast(workload: Workload, rate: Rate, tick: Int) -> Bool {
  allocations_by(workload, tick) - allocations_by(workload, tick - rate.ticks) > rate.allocations
}

pub spec fn goes_through_nil(workload: Workload, tick: Int) -> Bool {
  memory_at(workload, tick - 1).goes_through_nil(op_at(workload, tick))
}

pub spec fn offends(workload: Workload, limits: Limits, tick: Int) -> Bool {
  opaque

  live_at(workload, tick) > limits.live
    or is_too_fast(workload, limits.rate, tick)
    or goes_through_nil(workload, tick)
}

pub spec fn keeps_to(workload: Workload, limits: Limits, last_tick: Int) -> Bool {
  every tick in 1..=last_tick { not offends(workload, limits, tick) }
}

pub proof fn nothing_is_live_at_first(workload: Workload) {
  claim live_at(workload, 0) == 0, memory_at(workload, 0).has_no_dangling_link()
}

pub proof fn allocations_add_up(workload: Workload, from: Int, to: Int) {
  require from <= to
  decreases to - from
  claim 0 <= allocations_by(workload, to) - allocations_by(workload, from) <= to - from

  if from < to { allocations_add_up(workload, from, to - 1) }
}

// The rate limits a stretch of any length, and not just a window.
pub proof fn rate_limits_any_stretch(workload: Workload, limits: Limits, from: Int, to: Int) {
  require 0 <= from <= to, keeps_to(workload, limits, to)
  decreases to
  claim allocations_by(workload, to) - allocations_by(workload, from)
    <= most_allocations(limits.rate, to - from)

  window = limits.rate.ticks
  if to - from >= window { rate_limits_any_stretch(workload, limits, from, to - window) }
}

// The controller does nothing after tick `from`, up to and including tick `to`.
pub spec fn is_idle(workload: Workload, from: Int, to: Int) -> Bool {
  every tick in from + 1..=to { op_at(workload, tick) is :idle }
}

pub proof fn idling_changes_nothing(workload: Workload, from: Int, to: Int) {
  require from >= 0, is_idle(workload, from, to)
  decreases to - from
  claim every tick in from..=to {
    memory_at(workload, tick) == memory_at(workload, from)
      and allocations_by(workload, tick) == allocations_by(workload, from)
  }

  if from < to {
    idling_changes_nothing(workload, from, to - 1)
    graph.idling_changes_nothing(memory_at(workload, to - 1))
  }
}

pub proof fn idling_is_never_too_fast(workload: Workload, rate: Rate, from: Int, to: Int) {
  require from >= 0, is_idle(workload, from, to), not is_too_fast(workload, rate, from)
  claim every tick in from..=to { not is_too_fast(workload, rate, tick) }
}
