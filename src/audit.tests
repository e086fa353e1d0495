import random
import ./controller { Op }
import ./model { PlainMemory, random_op }
import ./parser

fn offense_in(text: Str) -> Offense? {
  audit(parser.parse(text), Limits { live: 2, rate: Rate { allocations: 2, ticks: 5 } }).offense
}

test "a workload may sit exactly at both limits" {
  expect offense_in("repeat 50\na = new\nb = new\nwait 3\nend") is none
}

test "the window slides, so a burst can't straddle two of them" {
  expect offense_in("wait 3\na = new\na = new\nwait 2\na = new")
    == Offense { tick: 8, line: 5, fault: :too_fast(4) }
}

test "one live cell too many is caught, though it lasts for a single tick" {
  expect offense_in("repeat 3\nwait 9\na = new a nil\nend\na = nil\nwait 100")
    == Offense { tick: 30, line: 3, fault: :too_many_live }
}

test "the earlier of two offenses is the one reported" {
  expect offense_in("a = new\na = new a a\nwait 9\na = new a a\nb = nil\nb = b.left")
    == Offense { tick: 12, line: 4, fault: :too_many_live }
}

test "an offense is found without running all that follows it" {
  endless = "repeat 3\nwait 9\na = new a a\nend\nrepeat 1000000000000000\nwait 1\nend"
  expect offense_in(endless)?.tick == 30
}

test "the last tick that can be counted can offend" {
  expect offense_in("wait 9223372036854775806\na = a.left")
    == Offense { tick: Int.max_value(), line: 2, fault: :through_nil }
}

// Judges each tick by itself, from the words in NOTES.md.
fn plain_audit(steps: [Step], name_count: Size, limits: Limits) -> Audit {
  var memory = PlainMemory(name_count), allocated_at = List<Int>(), tick = 0, most_live = 0
  for step in steps {
    for _ in 0..step.ticks {
      tick += 1
      is_valid = memory.apply(step.op)
      if step.op is :allocate(_, _, _) { allocated_at.push(tick) }
      in_window = allocated_at.filter(at => at > tick - limits.rate.ticks)
      var fault: Fault? = none
      if memory.live() > limits.live { fault = :too_many_live }
      if in_window.size > limits.rate.allocations { fault = :too_fast(in_window[0]) }
      if not is_valid { fault = :through_nil }
      if fault is some(found) {
        return Audit { most_live, offense: Offense { tick, line: step.line, fault: found } }
      }

      most_live = max(most_live, memory.live())
    }
  }

  Audit { most_live, offense: none }
}

test "the audit agrees with judging every tick" (seed: u64) {
  var rng = random.new(seed), memory = PlainMemory(3), steps = List<Step>()
  may_swap = each(false, true)
  for line in 1..=rng.below(120) {
    op = random_op(edit rng, 3, may_swap)
    if memory.apply(op) or rng.chance(0.02) {
      steps.push(Step { op, ticks: if op == Op.idle { rng.between(1, 6) } else { 1 }, line })
    }
  }

  allocations = rng.between(1, 8)
  rate = Rate { allocations, ticks: allocations + rng.between(1, 5) }
  limits = Limits { live: rng.between(1, 16), rate }
  workload = Workload { register_names: ["a", "b", "c"], code: steps.map(step => :step(step)) }
  expect audit(workload, limits, min_batch: rng.between(1, 50)) == plain_audit(steps, 3, limits)
}

test "an audit can stop short of the end" {
  workload = parser.parse("repeat 9\na = new a a\nwait 9\nend")
  limits = Limits { live: 5, rate: Rate { allocations: 1, ticks: 10 } }
  expect audit(workload, limits, last_tick: 20) == Audit { most_live: 2, offense: none }
  expect audit(workload, limits, last_tick: 21) == Audit { most_live: 3, offense: none }
}
