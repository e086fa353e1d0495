// Finds the first tick at which a workload breaks its limits. That doesn't depend on the heap or on
// the collector, so it's settled before the unit runs.
import ./census { Census }
import ./sizing { Limits, Rate }
import ./workload { Cursor, Step, Workload }

pub type Fault =
  | too_many_live
  | too_fast(since: Int)  // The tick of the first allocation in the window that was overfilled.
  | through_nil

// Ticks are numbered from 1.
pub data Offense { tick: Int, line: Int, fault: Fault }

// `most_live` covers the ticks before the offense, if there is one.
pub data Audit { most_live: Int, offense: Offense? }

// Holds the ticks of the allocations that may still be in the window, oldest first.
type RateMeter { rate: Rate, recent: Deque<Int> = Deque() }

// Records an allocation, unless it's one too many. Then it returns the tick of the window's first.
fn RateMeter.admit(edit self, tick: Int) -> Int? {
  while @recent.first() is some(oldest) and tick - oldest >= @rate.ticks { @recent.pop_front() }
  if @recent.size == @rate.allocations { return @recent[0] }
  @recent.push_back(tick)
  none
}

type Auditor {
  max_live: Int,
  meter: RateMeter,
  census: Census,
  // The tick and line of each step that the census has yet to count.
  uncounted: List<(Int, Int)> = [],
  elapsed: Int = 0,
  most_live: Int = 0,
}

// Looks no further than the step that includes `last_tick`. Live cells are counted in batches of at
// least `min_batch` steps, which only affects the speed.
pub fn audit(
  workload: Workload,
  limits: Limits,
  last_tick: Int = Int.max_value(),
  min_batch: Size = 4096,
) -> Audit {
  var auditor = Auditor {
    max_live: limits.live,
    meter: RateMeter { rate: limits.rate },
    census: Census(workload.register_names.size),
  }

  {
    var cursor = Cursor()
    while auditor.elapsed < last_tick and cursor.next(workload) is some(step) {
      invariant cursor.is_in(workload) and auditor.census.is_exact()

      auditor.take_step(step)
      if auditor.uncounted.size >= max(min_batch, auditor.most_live) { auditor.count_live() }
    }

    auditor.count_live()
  } catch offense {
    return Audit { most_live: auditor.most_live, offense }
  }

  Audit { most_live: auditor.most_live, offense: none }
}

inline fn Auditor.take_step(edit self, step: Step) fails Offense {
  proved require @census.is_exact()
  claim @census.is_exact()

  tick = @elapsed + 1
  if @fault_of(step, tick) is some(fault) {
    @count_live()  // An uncounted step may have offended first.
    fail Offense { tick, line: step.line, fault }
  }

  @census.apply(step.op)
  @uncounted.push((tick, step.line))
  @elapsed += step.ticks
}

inline fn Auditor.fault_of(edit self, step: Step, tick: Int) -> Fault? {
  if @census.goes_through_nil(step.op) { return :through_nil }
  if step.op is :allocate(_, _, _) { :too_fast(try @meter.admit(tick)) } else { none }
}

fn Auditor.count_live(edit self) fails Offense {
  proved require @census.is_exact()
  claim @census.is_exact()

  for index, live in @census.count() {
    if live > @max_live {
      (tick, line) = @uncounted[index]
      fail Offense { tick, line, fault: :too_many_live }
    }

    @most_live = max(@most_live, live)
  }

  @uncounted.clear()
}
