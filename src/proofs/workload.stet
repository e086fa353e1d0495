// Shows that each tick belongs to one step at most. The terms are in workload_rules.stet.
part of workload

proof fn time_runs_forward(workload: Workload, earlier: Int, later: Int) {
  require earlier <= later
  decreases later - earlier
  claim workload.place_after(earlier).elapsed <= workload.place_after(later).elapsed

  if earlier < later { time_runs_forward(workload, earlier, later - 1) }
}

proof fn takes_step(workload: Workload, moved: Int, step: Step) {
  require moved >= 0, workload.code.get(workload.place_after(moved).at) == :step(step)
  claim every tick in workload.place_after(moved).elapsed + 1
      ..=workload.place_after(moved + 1).elapsed {
    workload.step_at(tick) == step
  }

  prove every tick in workload.place_after(moved).elapsed + 1
      ..=workload.place_after(moved + 1).elapsed {
    workload.step_at(tick) == step
  } by {
    one_move_takes_each_tick(workload, Moves { count: moved }, tick)
  }
}

proof fn one_move_takes_each_tick(workload: Workload, moves: Moves, tick: Int) {
  require workload.move_takes(moves.count, tick)
  claim every at in 0..workload.code.size {
    workload.is_at(at, tick) == (at == workload.place_after(moves.count).at)
  }

  prove every other: Moves {
    if workload.move_takes(other.count, tick) { other.count == moves.count }
  } by {
    if other.count < moves.count { time_runs_forward(workload, other.count + 1, moves.count) }
    if other.count > moves.count { time_runs_forward(workload, moves.count + 1, other.count) }
  }
}

proof fn has_ended(workload: Workload, moved: Int) {
  require moved >= 0, workload.place_after(moved).at >= workload.code.size
  claim workload.ends_by(workload.place_after(moved).elapsed)

  prove every moves: Moves {
    workload.place_after(moves.count + 1).elapsed <= workload.place_after(moved).elapsed
  } by {
    if moves.count < moved { time_runs_forward(workload, moves.count + 1, moved) }
  }
}
