// Finds the first tick at which a workload breaks its limits. That doesn't depend on the heap or on
// the collector, so it's settled before the unit runs.
part audit_rules, proofs/audit

import ./census { Census }
import ./graph
import ./sizing { Limits, Rate }
import ./timeline { allocations_by, is_idle, is_too_fast, keeps_to, live_at, memory_at, op_at }
import ./unit { CellCount }
import ./workload { Cursor, Step, Workload }

pub type Fault =
  | too_many_live
  | too_fast(since: Int)  // The tick of the first allocation in the window that was overfilled.
  | through_nil

// Ticks are numbered from 1.
pub data Offense { tick: Int, line: Int, fault: Fault }

// `most_live` covers the ticks before the offense, if there is one.
pub data Audit { most_live: Int, offense: Offense? }

// Holds the ticks of the allocations that may still be in the window, oldest first.
type RateMeter { rate: Rate, recent: Deque<Int> = Deque() }

// Records an allocation, unless it's one too many. Then it returns the tick of the window's first.
fn RateMeter.admit(edit self, tick: Int, workload: ProofOnly<Workload>) -> Int? {
  proved require @tracks(workload, tick - 1), op_at(workload, tick).allocates()
  claim (result is not none) == is_too_fast(workload, @rate, tick), @rate == old @rate
  claim if result is some(since) {
    overfills(workload, @rate, since, tick)
  } else {
    @tracks(workload, tick)
  }

  while @recent.first() is some(oldest) and tick - oldest >= @rate.ticks {
    invariant @has_latest(workload, tick - 1)
      and @misses_none_after(workload, tick - @rate.ticks, tick - 1)

    @recent.pop_front()
  }

  if @recent.size == @rate.allocations { return @recent[0] }
  @recent.push_back(tick)
  none
}

type Auditor {
  workload: ProofOnly<Workload>,
  max_live: CellCount,
  meter: RateMeter,
  census: Census,
  // The tick and line of each step that the census has yet to count.
  uncounted: List<(Int, Int)> = [],
  elapsed: Int = 0,
  most_live: Int = 0,
}

// Looks no further than the step that includes `last_tick`. Live cells are counted in batches of at
// least `min_batch` steps, which only affects the speed.
pub fn audit(
  workload: Workload,
  limits: Limits,
  last_tick: Int = Int.max_value(),
  min_batch: Size = 4096,
) -> Audit {
  // An offense is a real one, and the first. If there's none, the workload keeps to its limits.
  claim if result.offense is some(offense) {
    is_first_offense(workload, limits, offense)
      and is_most_live(workload, offense.tick - 1, result.most_live)
  } else {
    keeps_to(workload, limits, last_tick)
      and is_most_live(workload, max(last_tick, 0), result.most_live)
  }

  var auditor = Auditor {
    workload: proof_only(workload),
    max_live: limits.live,
    meter: RateMeter { rate: limits.rate },
    census: Census(workload.register_names.size),
  }

  // A count looks at every register, so a batch is long enough to leave only a few for each step.
  batch = max(min_batch, workload.register_names.size / 8)
  proof begins_in_step(auditor)
  {
    var cursor = Cursor()
    while auditor.elapsed < last_tick and cursor.next(workload) is some(step) {
      invariant cursor.is_in(workload) and auditor.elapsed == cursor.elapsed(workload)

      // The census and the meter have followed the workload so far.
      invariant auditor.is_in_step()

      auditor.take_step(step)
      if auditor.uncounted.size >= max(batch, auditor.most_live) { auditor.count_live() }
    }

    auditor.count_live()
  } catch offense {
    return Audit { most_live: auditor.most_live, offense }
  }

  proof finds_no_offense(auditor, max(last_tick, 0))
  Audit { most_live: auditor.most_live, offense: none }
}

inline fn Auditor.take_step(edit self, step: Step) fails Offense {
  proved require @is_in_step(), is_next(@workload, @elapsed, step)
  claim @workload == old @workload, @limits() == (old self).limits()
  claim if succeeds { @is_in_step() and @elapsed == old @elapsed + step.ticks }
  claim if fails offense { (old self).has_found(offense, @most_live) }

  spec before = self
  tick = @elapsed + 1
  proof graph.mirror_agrees(@census.graph(), memory_at(@workload, @elapsed), step.op)
  if @census.goes_through_nil(step.op) {
    @fail_at(Offense { tick, line: step.line, fault: :through_nil })
  }

  if step.op is :allocate(_, _, _) and @meter.admit(tick, @workload) is some(since) {
    @fail_at(Offense { tick, line: step.line, fault: :too_fast(since) })
  }

  fresh = @census.apply(step.op)
  @uncounted.push((tick, step.line))
  @elapsed += step.ticks
  proof stays_in_step(before, step, fresh, self)
}

// An uncounted step may have offended first.
fn Auditor.fail_at(edit self, found: Offense) -> never fails Offense {
  proved require @has_checked_steps(),
    found.tick == @elapsed + 1,
    is_offense(@workload, @limits(), found)
  claim @workload == old @workload, @limits() == (old self).limits()
  claim if fails offense { (old self).has_found(offense, @most_live) }

  @count_live()
  proof nothing_came_first(self)
  fail found
}

fn Auditor.count_live(edit self) fails Offense {
  proved require @has_checked_steps()
  claim @workload == old @workload, @max_live == old @max_live
  claim identical(@meter, old @meter), @elapsed == old @elapsed
  claim if succeeds { @has_checked_steps() and @uncounted.size == 0 }
  claim if fails offense { (old self).has_found(offense, @most_live) }

  spec before = self
  for index, live in @census.count() {
    // Every earlier tick kept to the live limit, so an offense here is the first.
    invariant before.has_counted(index, @most_live)

    proof counts_one_step(before, index, @most_live)
    if live > @max_live {
      (tick, line) = @uncounted[index]
      fail Offense { tick, line, fault: :too_many_live }
    }

    @most_live = max(@most_live, live)
  }

  @uncounted.clear()
}
