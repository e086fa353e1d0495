// Runs drawn workloads, and compares a report with its own trace or with another run's report.
import random
import server/scenarios
import /src/controller { Register, nil_register }
import /src/main { Report, ok, report_of, warning, with_tool }
import /src/model { PlainMemory, random_steps }
import /src/workload { Step }

const name_count = 3
const whole_trace = "--trace 1-9999"

// `input` is the steps as a workload's text, and `options` has its limits and its heap.
data Drawn { steps: List<Step>, input: Text, options: Text }

fn draw(edit rng: random.Rng, may_swap: Bool = false) -> Drawn {
  // Each register is set first, since a workload can't read one that no line sets.
  opening = List.filled_by(name_count, index => {
    Step { op: :move(Register(index + 1), nil_register), ticks: 1, line: index + 1 }
  })

  steps = opening + random_steps(edit rng, name_count, rng.below(200), may_swap)
  input = steps.map(step => source_line(step)).join("\n")
    + if may_swap { "\nallow swap" } else { "" }
  options = "--live {rng.between(3, 30)} --rate 7/8 --heap {rng.between(3, 40)}"
  Drawn { steps, input, options }
}

fn Drawn.report(self, more_options: Str) -> Report {
  report_of("{@options} {more_options}", @input)
}

fn Drawn.most_live_by(self, last_tick: Int) -> Int {
  var memory = PlainMemory(name_count), elapsed = 0, most_live = 0
  for step in @steps {
    if elapsed >= last_tick { break }
    _ = memory.apply(step.op)
    elapsed += step.ticks
    most_live = max(most_live, memory.live())
  }

  most_live
}

fn source_line(step: Step) -> Text {
  match step.op {
    :idle => "wait {step.ticks}"
    :move(to, from) => "r{to} = {name_of(from)}"
    :allocate(to, left, right) => "r{to} = new {name_of(left)} {name_of(right)}"
    :load(to, holder, side) => "r{to} = r{holder}.{side.name}"
    :store(holder, side, from) => "r{holder}.{side.name} = {name_of(from)}"
    :swap(holder, side, other) => "swap r{holder}.{side.name} r{other}"
  }
}

fn name_of(register: Register) -> Text {
  if register == 0 { "nil" } else { "r{register}" }
}

fn first_number(text: Str) -> Int {
  text.words().first()?.replace(",", "").to_int() else panic("the text begins with a number")
}

fn number_after(text: Str, lead: Str) -> Int {
  first_number(text.cut_text(lead).1 else panic("the text has that lead"))
}

fn figure(report: Report, label: Str) -> Int { first_number(report.row(label)) }

// A trace's row ends with three numbers, and then perhaps the word "conflict".
data Row { marks: Int, barrier: Int, free: Int, is_conflict: Bool }

fn read_row(line: Str) -> Row {
  [.., marks, barrier, free] = line.words().filter_map(word => word.to_int()) else {
    panic("a row has numbers")
  }

  Row { marks, barrier, free, is_conflict: line.ends_with("conflict") }
}

// The lines of a report that don't depend on the register count, or on room that isn't used.
fn lines_of_the_run(report: Report) -> List<Text> {
  report.text.lines()
    .filter(line => not line.starts_with("  registers") and not line.starts_with("  safe "))
    .filter(line => not line.starts_with("WARNING"))
    .map(line => "{line.cut_text(", of ").0.cut_text(" The safe heap").0}")
}

// Expects just the warnings that the report's own sizes and verdict call for.
fn expect_warnings(report: Report) {
  var expected = ""
  for (part, noun, in_use) in [
    ("heap", "cell", number_after(report.text, "Run with ")),
    ("mark queue", "link", number_after(report.row("deepest mark queue"), ", of ")),
    ("barrier queue", "link", number_after(report.row("deepest barrier queue"), ", of ")),
  ] {
    safe = figure(report, "safe {part}")
    if in_use < safe { expected.add(warning(part, safe.with_noun(noun))) }
  }

  if report.text.contains(ok) {
    expect report.text.cut_text(ok).1 == expected
  } else {
    expect not report.text.contains("WARNING")
  }
}

test "the printed figures are those of the printed ticks" (seed: u64) with scenarios {
  var rng = random.new(seed)
  drawn = draw(edit rng, may_swap: each(false, true))
  with_tool(() => {
    report = drawn.report(whole_trace)
    rows = report.trace().map(line => read_row(line))
    expect figure(report, "ticks") == rows.size
    expect figure(report, "most live") == drawn.most_live_by(rows.size)
    expect figure(report, "deepest mark queue") == rows.map(row => row.marks).max()
    expect figure(report, "deepest barrier queue") == rows.map(row => row.barrier).max()
    expect figure(report, "port conflicts") == rows.count(row => row.is_conflict)
    expect figure(report, "smallest free reserve") == rows.map(row => row.free).min()

    // The Run section and the verdict are the same with no trace.
    expect drawn.report("").text.cut_text("Run with").1 == report.text.cut_text("Run with").1
  })
}

test "registers that aren't named change nothing in a given heap" (seed: u64) with scenarios {
  var rng = random.new(seed)
  drawn = draw(edit rng)
  register_count = name_count + rng.below(1 << rng.below(24))
  with_tool(() => {
    plain = drawn.report(whole_trace)
    declared = drawn.report("{whole_trace} --registers {register_count}")
    expect figure(declared, "registers") == register_count
    expect lines_of_the_run(declared) == lines_of_the_run(plain)
    expect declared.exit_code == plain.exit_code
    expect_warnings(declared)
  })
}

test "small queues only cut a run short, before the first row that doesn't fit" (seed: u64)
    with scenarios {
  var rng = random.new(seed)
  drawn = draw(edit rng)
  (mark, barrier) = (rng.between(1, 6), rng.between(1, 3))
  with_tool(() => {
    safe = drawn.report(whole_trace)
    small = drawn.report("{whole_trace} --mark-queue {mark} --barrier-queue {barrier}")
    expect not safe.text.contains("OVERFLOW")
    expect_warnings(safe)
    expect_warnings(small)

    rows = safe.trace().map(line => read_row(line))
    if rows.find_where(row => row.marks > mark or row.barrier > barrier) is some(ticks) {
      expect small.trace() == safe.trace()[..ticks]
      expect figure(small, "ticks") == ticks
      expect figure(small, "most live") == drawn.most_live_by(ticks)

      (_, lines) = small.verdict()
      expect lines.starts_with("OVERFLOW at tick {(ticks + 1).with_commas()}, ")
      expect not lines.contains("STALL") and not lines.contains("OK")
    } else {
      expect lines_of_the_run(small) == lines_of_the_run(safe)
    }
  })
}
