// Which step a workload takes in each tick. The audit and the run are both proved to follow it.
part of workload

spec data Moves { count: Int }

// `passes_left` has a number for each loop that's open, with the innermost last.
spec data Place { at: Int, passes_left: List<Int>, elapsed: Int }

// A move is one instruction, and only a step takes any ticks.
spec fn Workload.move_from(self, place: Place) -> Place {
  instruction = @code.get(place.at) else return place
  next = Place { ..place, at: place.at + 1 }
  match instruction {
    :step(step) => Place { ..next, elapsed: place.elapsed + step.ticks }
    :repeat(count) => Place { ..next, passes_left: place.passes_left + [count] }
    :end(body) => {
      passes = place.passes_left.last() else return next
      outer = place.passes_left[..place.passes_left.size - 1]
      if passes > 1 {
        Place { ..place, at: body, passes_left: outer + [passes - 1] }
      } else {
        Place { ..next, passes_left: outer }
      }
    }
  }
}

spec fn Workload.place_after(self, moves: Int) -> Place {
  if moves <= 0 { return Place { at: 0, passes_left: [], elapsed: 0 } }
  @move_from(@place_after(moves - 1))
}

spec fn Workload.move_takes(self, moves: Int, tick: Int) -> Bool {
  @place_after(moves).elapsed < tick <= @place_after(moves + 1).elapsed
}

spec fn Workload.is_at(self, at: Int, tick: Int) -> Bool {
  any moves: Moves {
    @move_takes(moves.count, tick) and @place_after(moves.count).at == at
  }
}

// Ticks are numbered from 1. This is none once the workload has ended.
pub spec fn Workload.step_at(self, tick: Int) -> Step? {
  opaque

  at = range_list(0, @code.size).find_where(at => @is_at(at, tick)) else return none
  if @code[at] is :step(step) { step } else { none }
}

pub spec fn Workload.ends_by(self, last_tick: Int) -> Bool {
  every tick: Int { tick <= last_tick or @step_at(tick) is none }
}

// Each step names only the workload's own registers, and none swaps unless that's allowed.
pub spec fn Workload.is_valid(self) -> Bool {
  steps_fit(@code, @register_names.size) and (@allows_swap or has_no_swap(@code))
}

pub spec fn has_no_swap(code: [Instruction]) -> Bool {
  every instruction in code {
    if instruction is :step(step) { not step.op.swaps() }
  }
}

pub spec fn steps_fit(code: [Instruction], name_count: Int) -> Bool {
  every instruction in code {
    if instruction is :step(step) { step.op.fits(name_count) }
  }
}

pub spec fn Cursor.is_in(self, workload: Workload) -> Bool {
  place = workload.place_after(@moves.count)
  @moves.count >= 0
    and place.at == @at
    and [0] + place.passes_left == @outer_passes_left + [@passes_left]
}

// The ticks that the steps so far have taken.
pub spec fn Cursor.elapsed(self, workload: Workload) -> Int {
  workload.place_after(@moves.count).elapsed
}
