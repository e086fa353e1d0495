// Shows what both ports did in each tick, a line at a time.
import ./controller { Op, Register, nil, nil_register }
import ./simulation { is_conflict }
import ./unit { Action, Activity, Unit }
import ./workload { Count, Step }

pub data TickRange { first: Count, last: Count } where first <= last

// A range is written as FIRST-LAST, and includes both.
pub TickRange is Shown, FromText {
  misfit = "must be FIRST-LAST, with 1 <= FIRST <= LAST"

  fn text(self) -> Text { "{@first}-{@last}" }

  fn read(text: Str) -> TickRange? {
    (before, after) = text.cut('-')
    first = try Count.of(try before.parse_digits(10))
    last = try (try after).parse_digits(10)
    if first <= last { TickRange { first, last } } else { none }
  }
}

pub fn heading() -> Text {
  row("tick", "line", "controller", "cell", "engine", "marks", "barrier", "free") + "\n"
}

// `memory` is the unit at the end of the tick.
pub fn line(names: [Text], tick: Int, step: Step, activity: Activity, memory: Unit) -> Text {
  columns = row(
    "{tick}",
    "{step.line}",
    describe_op(names, step.op),
    if activity.controller_cell == nil { "-" } else { "{activity.controller_cell}" },
    describe_engine(activity),
    "{memory.mark_queue.size}",
    "{memory.barrier_queue.size}",
    "{memory.reserve()}",
  )

  columns + if is_conflict(activity) { "  conflict\n" } else { "\n" }
}

fn row(
  tick: Str,
  line_number: Str,
  op: Str,
  cell: Str,
  engine: Str,
  marks: Str,
  barrier: Str,
  free: Str,
) -> Text {
  "{tick.pad_start(8)} {line_number.pad_start(5)}  {op.pad_end(24)} {cell.pad_start(6)}"
    + "  {engine.pad_end(16)} {marks.pad_start(5)} {barrier.pad_start(7)} {free.pad_start(6)}"
}

fn describe_op(names: [Text], op: Op) -> Text {
  match op {
    :idle => "wait"
    :move(to, from) => "{name(names, to)} = {name(names, from)}"
    :allocate(to, left, right) => "{name(names, to)} = new {name(names, left)} {name(names, right)}"
    :load(to, holder, side) => "{name(names, to)} = {name(names, holder)}.{side.name}"
    :store(holder, side, from) => "{name(names, holder)}.{side.name} = {name(names, from)}"
    :swap(holder, side, other) => "swap {name(names, holder)}.{side.name} {name(names, other)}"
  }
}

fn name(names: [Text], register: Register) -> Str {
  if register == nil_register { "nil" } else { names[register - 1] }
}

fn describe_engine(activity: Activity) -> Text {
  if activity.engine_cell == nil { return verb(activity.action) }
  "{verb(activity.action)} {activity.engine_cell}"
}

table verb(action: Action) -> Str {
  :snapshot => "snapshot"
  :mark     => "mark"
  :skip     => "skip"
  :give_way => "give way"
  :sweep    => "sweep"
  :free     => "free"
}
