// A workload: the controller's program, and the limits that it declares.
import ./controller { Op }
import ./sizing { Rate }
import ./unit { CellCount }

pub type Count = Int where it >= 1

// One line of the program. Only a wait lasts for more than one tick.
pub data Step { op: Op, ticks: Count, line: Int }

// A loop runs at least once and takes at least one tick. `end` holds the position of its body.
pub type Instruction = step(Step) | repeat(Count) | end(Size)

pub data Workload {
  live: CellCount? = none,
  rate: Rate? = none,
  // Register 1's name comes first.
  register_names: List<Text> = [],
  code: List<Instruction> = [],
}

// Passes each step to `visit`, in the order that the controller takes them, until `visit` fails.
pub inline fn Workload.each_step<E>(self, visit: fn(Step) fails E) fails E {
  var at = 0, passes_left = 0, outer_passes_left = List<Int>()
  while at < @code.size {
    match @code[at] {
      :step(step) => visit(step)
      :repeat(count) => {
        outer_passes_left.push(passes_left)
        passes_left = count
      }
      :end(body) => {
        passes_left -= 1
        if passes_left > 0 {
          at = body
          continue
        }

        passes_left = outer_passes_left.pop() else panic("each end has a repeat before it")
      }
    }

    at += 1
  }
}
