// A workload: the controller's program, and the limits and register count that it declares.
part workload_rules, proofs/workload

import ./controller { Op, RegisterCount }
import ./sizing { Rate }
import ./unit { CellCount }

pub type Count = Int where it >= 1

// One line of the program. Only a wait lasts for more than one tick.
pub data Step { op: Op, ticks: Count, line: Int } where ticks == 1 or op is :idle

// A loop runs at least once and takes at least one tick. `end` holds the position of its body.
pub type Instruction = step(Step) | repeat(Count) | end(Size)

pub data Workload {
  live: CellCount? = none,
  rate: Rate? = none,
  declared_registers: RegisterCount? = none,
  allows_swap: Bool = false,
  // Register 1's name comes first.
  register_names: List<Text> = [],
  code: List<Instruction> = [],
}

// It may still have declarations, and waits and repeats that come to nothing.
pub fn Workload.has_no_ticks(self) -> Bool {
  claim result == @ends_by(0)

  var cursor = Cursor()
  cursor.next(self) is none
}

// A position in a workload's steps, which starts before the first.
pub type Cursor {
  at: Size,
  passes_left: Int,
  outer_passes_left: List<Int>,
  moves: ProofOnly<Moves>,
}

pub fn Cursor.new() -> Cursor {
  Cursor { at: 0, passes_left: 0, outer_passes_left: [], moves: proof_only(Moves { count: 0 }) }
}

// Returns the next step that the controller takes, or none once the workload has ended.
pub inline fn Cursor.next(edit self, workload: Workload) -> Step? {
  proved require @is_in(workload)
  claim @is_in(workload)
  claim @elapsed(workload) == (old self).elapsed(workload) + (result?.ticks else 0)
  claim every tick in (old self).elapsed(workload) + 1..=@elapsed(workload) {
    workload.step_at(tick) == result
  }

  claim if workload.is_valid() and result is some(step) {
    step.op.fits(workload.register_names.size) and (workload.allows_swap or not step.op.swaps())
  }

  claim if result is none { workload.ends_by(@elapsed(workload)) }

  spec started = @elapsed(workload)
  while @at < workload.code.size {
    invariant @is_in(workload) and @elapsed(workload) == started

    spec moved = @moves.count
    @moves = proof_only(Moves { count: moved + 1 })
    match workload.code[@at] {
      :step(step) => {
        proof takes_step(workload, moved, step)
        @at += 1
        return step
      }
      :repeat(count) => {
        @outer_passes_left.push(@passes_left)
        @passes_left = count
      }
      :end(body) => {
        @passes_left -= 1
        if @passes_left > 0 {
          @at = body
          continue
        }

        @passes_left = @outer_passes_left.pop() else panic("each end has a repeat before it")
      }
    }

    @at += 1
  }

  proof has_ended(workload, @moves.count)
  none
}
