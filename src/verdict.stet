// How a workload ended. The report's last lines and the exit code both come from this.
import ./audit { Offense }
import ./simulation { Halt }

pub type Verdict =
  | ok
  | halted(Halt)
  // The limits are judged as if nothing halted, so an offense is reported even after a halt.
  | offended(Offense, earlier_halt: Halt?)

pub fn Verdict.new(halt: Halt?, offense: Offense?) -> Verdict {
  claim result.halt() == halt, result.offense() == offense

  if offense is some(found) { return :offended(found, halt) }
  if halt is some(found) { :halted(found) } else { :ok }
}

pub spec fn Verdict.halt(self) -> Halt? {
  match self {
    :ok => none
    :halted(halt) => halt
    :offended(_, earlier_halt) => earlier_halt
  }
}

pub spec fn Verdict.offense(self) -> Offense? {
  if self is :offended(offense, _) { offense } else { none }
}
