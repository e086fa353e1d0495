// Joins the audit, which judges a workload against its limits, to the run on the unit.
import ./audit { audit, is_first_offense }
import ./design { Design }
import ./simulation { Run, is_overflow, is_stall }
import ./timeline { keeps_to }
import ./unit { Activity, Unit }
import ./verdict { Verdict }
import ./workload { Step, Workload }

// Like the run's own figures, `most_live` covers only the ticks that were run.
pub data Outcome { run: Run, most_live: Int, verdict: Verdict }

// `observe` is called at the end of each tick that's run.
pub inline fn simulate<E>(
  workload: Workload,
  design: Design,
  observe: fn(Int, Step, Activity, Unit) fails E,
) -> Outcome fails E {
  proved require design.suits(workload), not workload.ends_by(0)

  // There's no stall in the recommended heap, or in a larger one.
  claim if succeeds and design.in_use.heap >= design.safe.heap { not is_stall(result.run.halt) }

  // Nor is there an overflow with the recommended queues or larger ones, in any heap.
  claim if succeeds and design.safe.queues.fit_in(design.in_use.queues) {
    not is_overflow(result.run.halt)
  }

  // The verdict has the first tick that would stall or overflow, and never one that offends.
  claim if succeeds {
    result.verdict.halt() == result.run.halt
      and result.run.keeps_to_queues(workload, design.in_use)
      and if result.run.halt is some(halt) { keeps_to(workload, design.limits, halt.tick) }
  }

  // Unless it halts, the run goes on to the workload's end or to its first offense.
  claim if succeeds and result.run.halt is none {
    workload.ends_by(result.run.ticks)
      or not keeps_to(workload, design.limits, result.run.ticks + 1)
  }

  // The verdict has the first offense, and has none just if the workload keeps to its limits.
  claim if succeeds {
    (result.verdict.offense() is none) == keeps_to(workload, design.limits, Int.max_value())
      and if result.verdict.offense() is some(offense) {
        is_first_offense(workload, design.limits, offense)
      }
  }

  // "OK" always follows a tick that was run.
  claim if succeeds and result.verdict is :ok { result.run.ticks >= 1 }

  // The unit promises nothing once a limit is broken, so the run ends just before that tick.
  whole = audit(workload, design.limits)
  last_tick = if whole.offense is some(offense) { offense.tick - 1 } else { Int.max_value() }
  run = simulation.run(workload, design.in_use, last_tick, observe)

  // The first audit went on past any halt, and may have counted cells that the run never had.
  most_live = if run.halt is none {
    whole.most_live
  } else {
    audit(workload, design.limits, last_tick: run.ticks).most_live
  }

  Outcome { run, most_live, verdict: Verdict(run.halt, whole.offense) }
}
