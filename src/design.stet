// The unit that a workload is run on: what it's sized for, and the sizes that it gets.
import ./sizing { Limits, Sizes }
import ./workload { Workload }

pub data Design {
  limits: Limits,
  // How many registers the controller has, including any that the workload doesn't name. If the
  // designer gave no count, it has just those that are named.
  register_count: Size,
  is_register_count_given: Bool,
  // The sizes that are recommended.
  safe: Sizes,
  // The safe sizes, apart from any that the designer gave.
  in_use: Sizes,
}

// The workload can run on this controller, and the safe sizes are enough if it keeps to the limits.
pub spec fn Design.suits(self, workload: Workload) -> Bool {
  workload.is_valid()
    and workload.register_names.size <= @register_count
    and sizing.is_safe_from(@limits, @register_count, @safe.heap)
    and sizing.are_safe_queues(@limits.live, @register_count, workload.allows_swap, @safe.queues)
}
