// The terms of the audit's claims. timeline.stet says what the limits mean.
part of audit

pub spec fn is_first_offense(workload: Workload, limits: Limits, offense: Offense) -> Bool {
  is_offense(workload, limits, offense) and keeps_to(workload, limits, offense.tick - 1)
}

// The workload has that fault, at that tick and line. If it exceeds both limits, it's the rate.
spec fn is_offense(workload: Workload, limits: Limits, offense: Offense) -> Bool {
  claim if result { timeline.offends(workload, limits, offense.tick) }

  tick = offense.tick
  tick >= 1 and workload.step_at(tick)?.line == offense.line and match offense.fault {
    :too_many_live =>
      live_at(workload, tick) > limits.live and not is_too_fast(workload, limits.rate, tick)
    :too_fast(since) =>
      is_too_fast(workload, limits.rate, tick) and overfills(workload, limits.rate, since, tick)
    :through_nil => timeline.goes_through_nil(workload, tick)
  }
}

// These ticks fit in a window, begin with an allocation, and have one too many.
spec fn overfills(workload: Workload, rate: Rate, first: Int, last: Int) -> Bool {
  last - first < rate.ticks
    and op_at(workload, first).allocates()
    and allocations_by(workload, last) - allocations_by(workload, first - 1) == rate.allocations + 1
}

pub spec fn is_most_live(workload: Workload, last_tick: Int, most_live: Int) -> Bool {
  (every tick in 0..=last_tick { live_at(workload, tick) <= most_live })
    and any tick in 0..=last_tick { live_at(workload, tick) == most_live }
}

// At the end of tick `now`, the meter has every allocation that's in the window.
spec fn RateMeter.tracks(self, workload: Workload, now: Int) -> Bool {
  @has_latest(workload, now) and @misses_none_after(workload, now - @rate.ticks, now)
}

spec fn RateMeter.has_latest(self, workload: Workload, now: Int) -> Bool {
  now >= 0 and @recent.size <= @rate.allocations and every index, tick in @recent.items() {
    1 <= tick <= now
      and op_at(workload, tick).allocates()
      and allocations_by(workload, now) - allocations_by(workload, tick) == @recent.size - 1 - index
  }
}

spec fn RateMeter.misses_none_after(self, workload: Workload, tick: Int, now: Int) -> Bool {
  allocations_by(workload, now) - allocations_by(workload, tick) <= @recent.size
}

spec fn Auditor.limits(self) -> Limits { Limits { live: @max_live, rate: @meter.rate } }

// Holds between steps.
spec fn Auditor.is_in_step(self) -> Bool {
  @has_checked_steps() and @meter.tracks(@workload, @elapsed)
}

// No tick so far has offended, unless it's an uncounted one with too many live cells.
spec fn Auditor.has_checked_steps(self) -> Bool {
  counts = @census.expected_counts()
  @elapsed >= 0
    and @census.is_exact()
    and @census.graph().mirrors(memory_at(@workload, @elapsed))
    and has_only_live_offenses(@workload, @meter.rate, @elapsed)
    and @has_counted(0, @most_live)
    and counts.size == @uncounted.size
    and every index, (tick, line) in @uncounted {
      is_logged(@workload, tick, @first_tick_of(index + 1), line, counts[index])
    }
}

spec fn has_only_live_offenses(workload: Workload, rate: Rate, last_tick: Int) -> Bool {
  opaque

  every tick in 1..=last_tick {
    not is_too_fast(workload, rate, tick) and not timeline.goes_through_nil(workload, tick)
  }
}

// The step on this line takes the ticks in `first..end`, and leaves `live` cells live.
spec fn is_logged(workload: Workload, first: Int, end: Int, line: Int, live: Int) -> Bool {
  opaque

  1 <= first < end
    and workload.step_at(first)?.line == line
    and every tick in first..end { live_at(workload, tick) == live }
}

spec fn Auditor.first_tick_of(self, index: Int) -> Int {
  @uncounted.get(index)?.0 else @elapsed + 1
}

// The ticks before the uncounted step at `index` keep to the live limit.
spec fn Auditor.has_counted(self, index: Int, most_live: Int) -> Bool {
  most_live <= @max_live and is_most_live(@workload, @first_tick_of(index) - 1, most_live)
}

spec fn Auditor.has_found(self, offense: Offense, most_live: Int) -> Bool {
  is_first_offense(@workload, @limits(), offense)
    and is_most_live(@workload, offense.tick - 1, most_live)
}

spec fn is_next(workload: Workload, elapsed: Int, step: Step) -> Bool {
  every tick in elapsed + 1..=elapsed + step.ticks { workload.step_at(tick) == step }
}
