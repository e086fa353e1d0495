import random
import ./model { PlainMemory, random_steps, workload_of }
import ./parser

fn offense_in(text: Str) -> Offense? {
  audit(parser.parse(text), Limits { live: 2, rate: Rate { allocations: 2, ticks: 5 } }).offense
}

test "a workload may sit exactly at both limits" {
  expect offense_in("repeat 50\na = new\nb = new\nwait 3\nend") is none
}

test "the window slides, so a burst can't straddle two of them" {
  expect offense_in("wait 3\na = new\na = new\nwait 2\na = new")
    == Offense { tick: 8, line: 5, fault: :too_fast(4) }
}

test "one live cell too many is caught, though it lasts for a single tick" {
  expect offense_in("repeat 3\nwait 9\na = new a nil\nend\na = nil\nwait 100")
    == Offense { tick: 30, line: 3, fault: :too_many_live }
}

test "the earlier of two offenses is the one reported" {
  expect offense_in("a = new\na = new a a\nwait 9\na = new a a\nb = nil\nb = b.left")
    == Offense { tick: 12, line: 4, fault: :too_many_live }
}

test "an offense is found without running all that follows it" {
  endless = "repeat 3\nwait 9\na = new a a\nend\nrepeat 1000000000000000\nwait 1\nend"
  expect offense_in(endless)?.tick == 30
}

test "the last tick that can be counted can offend" {
  expect offense_in("wait 9223372036854775806\na = a.left")
    == Offense { tick: Int.max_value(), line: 2, fault: :through_nil }
}

// Judges each tick by itself, from the words in README.md and NOTES.md.
fn plain_audit(steps: [Step], name_count: Size, limits: Limits) -> Audit {
  var memory = PlainMemory(name_count), allocated_at = List<Int>(), tick = 0, most_live = 0
  for step in steps {
    for _ in 0..step.ticks {
      tick += 1
      is_valid = memory.apply(step.op)
      if step.op is :allocate(_, _, _) { allocated_at.push(tick) }
      in_window = allocated_at.filter(at => at > tick - limits.rate.ticks)
      var fault: Fault? = none
      if memory.live() > limits.live { fault = :too_many_live }
      if in_window.size > limits.rate.allocations { fault = :too_fast(in_window[0]) }
      if not is_valid { fault = :through_nil }
      if fault is some(found) {
        return Audit { most_live, offense: Offense { tick, line: step.line, fault: found } }
      }

      most_live = max(most_live, memory.live())
    }
  }

  Audit { most_live, offense: none }
}

// Audits a drawn workload against drawn limits, and compares that with a plain audit.
fn checked_audit(seed: u64, may_swap: Bool) -> Audit {
  var rng = random.new(seed)
  steps = random_steps(edit rng, 3, rng.below(120), may_swap, nil_chance: 0.02)
  allocations = rng.between(1, 8)
  rate = Rate { allocations, ticks: allocations + rng.between(1, 5) }
  limits = Limits { live: rng.between(1, 16), rate }
  found = audit(workload_of(steps, 3), limits, min_batch: rng.between(1, 50))
  expect found == plain_audit(steps, 3, limits)
  found
}

test "the audit agrees with judging every tick" (seed: u64) {
  _ = checked_audit(seed, may_swap: each(false, true))
}

test "the drawn workloads have every kind of offense, and some have none" {
  may_swap = each(false, true)
  faults = List.filled_by(100, seed => checked_audit(u64(seed), may_swap).offense?.fault)
  expect faults.any(fault => fault is some(:too_many_live))
  expect faults.any(fault => fault is some(:too_fast(_)))
  expect faults.any(fault => fault is some(:through_nil))
  expect faults.any(fault => fault is none)
}

test "an audit can stop short of the end" {
  workload = parser.parse("repeat 9\na = new a a\nwait 9\nend")
  limits = Limits { live: 5, rate: Rate { allocations: 1, ticks: 10 } }
  expect audit(workload, limits, last_tick: 20) == Audit { most_live: 2, offense: none }
  expect audit(workload, limits, last_tick: 21) == Audit { most_live: 3, offense: none }
}
