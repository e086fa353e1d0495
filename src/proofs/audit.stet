// Shows that the audit finds the first offense. The terms are defined in audit_rules.stet.
part of audit

proof fn begins_in_step(auditor: Auditor) {
  require auditor.elapsed == 0, auditor.most_live == 0, auditor.meter.recent.size == 0
  require auditor.uncounted.size == 0, auditor.census.expected_counts().size == 0
  require auditor.census.is_exact(), auditor.census.graph() == memory_at(auditor.workload, 0)
  claim auditor.is_in_step()

  graph.mirrors_itself(auditor.census.graph())
}

proof fn stays_in_step(before: Auditor, step: Step, fresh: Int, after: Auditor) {
  require before.is_in_step(), is_next(before.workload, before.elapsed, step)
  require after.workload == before.workload, after.limits() == before.limits()
  require after.most_live == before.most_live, after.elapsed == before.elapsed + step.ticks
  require after.uncounted == before.uncounted + [(before.elapsed + 1, step.line)]
  require after.census.is_exact(),
    before.census.graph().leads_to(step.op, fresh, after.census.graph())
  require after.census.expected_counts()
    == before.census.expected_counts() + [after.census.graph().live_count()]
  require after.meter.tracks(after.workload, before.elapsed + Int(step.op.allocates()))
  claim after.is_in_step()

  workload: Workload = before.workload
  tick = before.elapsed + 1
  ideal = memory_at(workload, before.elapsed)
  prove op_at(workload, tick) == step.op and is_idle(workload, tick, after.elapsed)
  timeline.idling_changes_nothing(workload, tick, after.elapsed)

  graph.mirror_agrees(before.census.graph(), ideal, step.op)
  graph.keeps_mirroring(before.census.graph(), step.op, fresh, after.census.graph(), ideal)

  if not step.op.allocates() { meter_waits(after.meter, workload, before.elapsed, tick) }
  step_has_only_live_offenses(workload, after.meter.rate, tick, after.elapsed)
}

proof fn meter_waits(meter: RateMeter, workload: Workload, from: Int, to: Int) {
  require meter.tracks(workload, from), from <= to
  require allocations_by(workload, to) == allocations_by(workload, from)
  claim meter.tracks(workload, to)
}

proof fn step_has_only_live_offenses(workload: Workload, rate: Rate, first: Int, last: Int) {
  require first >= 1,
    has_only_live_offenses(workload, rate, first - 1),
    is_idle(workload, first, last)
  require not is_too_fast(workload, rate, first), not timeline.goes_through_nil(workload, first)
  claim has_only_live_offenses(workload, rate, last)
}

proof fn counts_one_step(auditor: Auditor, index: Int, most_live: Int) {
  require auditor.has_checked_steps(), 0 <= index < auditor.uncounted.size
  require auditor.has_counted(index, most_live)
  claim if auditor.census.expected_counts()[index] <= auditor.max_live {
    auditor.has_counted(index + 1, max(most_live, auditor.census.expected_counts()[index]))
  } else {
    (tick, line) = auditor.uncounted[index]
    auditor.has_found(Offense { tick, line, fault: :too_many_live }, most_live)
  }

  (first, line) = auditor.uncounted[index]
  live = auditor.census.expected_counts()[index]
  prove live_at(auditor.workload, first) == live
  steps_have_elapsed(auditor, index + 1)
}

proof fn steps_have_elapsed(auditor: Auditor, index: Int) {
  require auditor.has_checked_steps(), 0 <= index <= auditor.uncounted.size
  decreases auditor.uncounted.size - index
  claim auditor.first_tick_of(index) <= auditor.elapsed + 1

  if index < auditor.uncounted.size { steps_have_elapsed(auditor, index + 1) }
}

proof fn nothing_came_first(auditor: Auditor) {
  require auditor.has_checked_steps(), auditor.uncounted.size == 0
  claim keeps_to(auditor.workload, auditor.limits(), auditor.elapsed)
  claim is_most_live(auditor.workload, auditor.elapsed, auditor.most_live)
}

// The audit stopped in a wait that goes past the last tick, or at the workload's end.
proof fn finds_no_offense(auditor: Auditor, last_tick: Int) {
  require auditor.is_in_step(), auditor.uncounted.size == 0, last_tick >= 0
  require is_idle(auditor.workload, last_tick, auditor.elapsed)
  require is_idle(auditor.workload, auditor.elapsed, last_tick)
  claim keeps_to(auditor.workload, auditor.limits(), last_tick)
  claim is_most_live(auditor.workload, last_tick, auditor.most_live)

  timeline.idling_changes_nothing(auditor.workload, last_tick, auditor.elapsed)
  timeline.idling_changes_nothing(auditor.workload, auditor.elapsed, last_tick)
}
