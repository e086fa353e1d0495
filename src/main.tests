// Runs the real main on a simulated machine, and reads what it prints. The tests that do that are
// in command/, with a file for each subject.
import random
import server/scenarios { CommandResult, run_command }
import ./controller { Register }
import ./model { PlainMemory, random_steps }
import ./workload { Step }

// Builds a list of three cells, one every four ticks, and then drops it and starts again.
pub const lists = """
  live 3
  rate 1/4
  repeat 10
    repeat 3
      head = new head nil
      head.right = head
      wait 2
    end
    head = nil
  end
  """

pub const as_named = ", as named (more would need larger sizes)"
pub const ok = "OK: the workload kept to its limits, and never stalled.\n"

const saved_reports = embed "command/reports/"

// The machine has one file, named lists.
pub fn with_tool(scene: fn()) {
  scenarios.run(main, autostart: false, files: [("lists", lists)], scene)
}

pub data Report { exit_code: Int, text: Text }

// Runs a command that should get a report, and no complaint.
pub fn report_of(arguments: Str, input: Str = "") -> Report {
  ran = run_command(arguments, input: input)
  expect ran.stderr == ""
  Report { exit_code: ran.exit_code, text: ran.stdout }
}

// What follows the label in the first row that has it.
pub fn Report.row(self, label: Str) -> Text {
  line = @text.lines().first_where(line => line.trim_start().starts_with("{label}  "))
    else panic("the report has no such row")
  line.trim_start()[label.size..].trim_start()
}

// The trace's lines, without its heading.
pub fn Report.trace(self) -> List<Text> {
  section = @text.split_text("\n\n").first_where(part => part.starts_with("    tick  line"))
    else panic("the report has no trace")
  section.lines()[1..].map(line => "{line}")
}

// Returns the exit code, and the lines after the last section.
pub fn Report.verdict(self) -> (Int, Text) { (@exit_code, @text.split_text("\n\n").last() else "") }

pub fn verdict(arguments: Str, input: Str = "") -> (Int, Text) {
  report_of(arguments, input).verdict()
}

// The text of command/reports/NAME.txt. A test spells out just the rows that it's about, and
// compares the whole report with one of these.
pub fn saved(name: Str) -> Text {
  (_, bytes) = saved_reports.first_where(((file, _)) => file == "{name}.txt")
    else panic("no report is saved under that name")
  bytes.utf8_lossy()
}

pub fn warning(part: Str, safe_size: Str) -> Text {
  "WARNING: the {part} is below its safe size of {safe_size}, so this OK holds for this run only.\n"
}

pub fn refusal(message: Str) -> CommandResult {
  CommandResult { exit_code: 2, stderr: "nostall: {message}\n" }
}

fn name_of(register: Register) -> Text {
  if register == 0 { "nil" } else { "r{register}" }
}

fn source_line(step: Step) -> Text {
  match step.op {
    :idle => "wait {step.ticks}"
    :move(to, from) => "r{to} = {name_of(from)}"
    :allocate(to, left, right) => "r{to} = new {name_of(left)} {name_of(right)}"
    :load(to, holder, side) => "r{to} = r{holder}.{side.name}"
    :store(holder, side, from) => "r{holder}.{side.name} = {name_of(from)}"
    :swap(holder, side, other) => "swap r{holder}.{side.name} r{other}"
  }
}

// The first number after a label in the report.
fn figure(section: Str, label: Str) -> Int? {
  line = try section.lines().first_where(line => line.starts_with("  {label}  "))
  (try line[label.size + 2..].words().first()).replace(",", "").to_int()
}

// A trace's row ends with three numbers, and then perhaps the word "conflict".
data Row { marks: Int, barrier: Int, free: Int, is_conflict: Bool }

fn read_row(line: Str) -> Row {
  [.., marks, barrier, free] = line.words().filter_map(word => word.to_int()) else {
    panic("a row has numbers")
  }

  Row { marks, barrier, free, is_conflict: line.ends_with("conflict") }
}

fn most_live_in(steps: [Step], ticks: Int) -> Int {
  var memory = PlainMemory(3), elapsed = 0, most_live = 0
  for step in steps {
    if elapsed >= ticks { break }
    _ = memory.apply(step.op)
    elapsed += step.ticks
    most_live = max(most_live, memory.live())
  }

  most_live
}

test "the printed figures are those of the printed ticks" (seed: u64) with scenarios {
  var rng = random.new(seed)
  may_swap = each(false, true)
  steps = random_steps(edit rng, 3, rng.below(200), may_swap)
  input = "r1 = nil\nr2 = nil\nr3 = nil\n"
    + steps.map(step => source_line(step)).join("\n")
    + if may_swap { "\nallow swap" } else { "" }
  options = "--live {rng.between(3, 30)} --rate 7/8 --heap {rng.between(3, 40)}"
  with_tool(() => {
    sections =
      run_command("{options} --trace 1-9999", input: input).stdout.split_text("\n\n").list()
    rows = sections[1].lines()[1..].map(line => read_row(line))
    expect figure(sections[2], "ticks") == rows.size
    expect figure(sections[2], "most live") == most_live_in(steps, rows.size - 3)
    expect figure(sections[2], "deepest mark queue") == rows.map(row => row.marks).max()
    expect figure(sections[2], "deepest barrier queue") == rows.map(row => row.barrier).max()
    expect figure(sections[2], "port conflicts") == rows.count(row => row.is_conflict)
    expect figure(sections[2], "smallest free reserve") == rows.map(row => row.free).min()
    expect run_command(options, input: input).stdout.contains(sections[2])
  })
}

// The lines of a report that don't depend on the register count, or on room that isn't used.
fn lines_of_the_run(report: Str) -> List<Text> {
  report.lines()
    .filter(line => not line.starts_with("  registers") and not line.starts_with("  safe "))
    .filter(line => not line.starts_with("WARNING"))
    .map(line => "{line.cut_text(", of ").0.cut_text(" The safe heap").0}")
}

// Expects just the warnings that the report's own sizes and verdict call for.
fn expect_warnings(report: Str) {
  var expected = ""
  for (part, noun, size_follows) in [
    ("heap", "cell", "Run with "),
    ("mark queue", "link", ", of "),
    ("barrier queue", "link", ", of "),
  ] {
    row = report.cut_text("deepest {part}").1 else report
    in_use = row.cut_text(size_follows).1?.words().first()?.replace(",", "").to_int()
      else panic("a report has the sizes in use")
    safe = figure(report, "safe {part}") else panic("a report has the safe sizes")
    if in_use < safe { expected.add(warning(part, safe.with_noun(noun))) }
  }

  if report.contains(ok) {
    expect report.cut_text(ok).1 == expected
  } else {
    expect not report.contains("WARNING")
  }
}

test "registers that aren't named change nothing in a given heap" (seed: u64) with scenarios {
  var rng = random.new(seed)
  steps = random_steps(edit rng, 3, rng.below(200))
  input = "r1 = nil\nr2 = nil\nr3 = nil\n" + steps.map(step => source_line(step)).join("\n")
  options = "--live {rng.between(3, 30)} --rate 7/8 --heap {rng.between(3, 40)} --trace 1-9999"
  register_count = 3 + rng.below(1 << rng.below(24))
  with_tool(() => {
    plain = run_command(options, input: input)
    declared = run_command("{options} --registers {register_count}", input: input)
    expect figure(declared.stdout, "registers") == register_count
    expect lines_of_the_run(declared.stdout) == lines_of_the_run(plain.stdout)
    expect declared.exit_code == plain.exit_code
    expect_warnings(declared.stdout)
  })
}

test "the sizes only cut a run short, before the first row that doesn't fit" (seed: u64)
    with scenarios {
  var rng = random.new(seed)
  steps = random_steps(edit rng, 3, rng.below(200))
  input = "r1 = nil\nr2 = nil\nr3 = nil\n" + steps.map(step => source_line(step)).join("\n")
  options = "--live {rng.between(3, 30)} --rate 7/8 --heap {rng.between(3, 40)} --trace 1-9999"
  (mark, barrier) = (rng.between(1, 6), rng.between(1, 3))
  with_tool(() => {
    safe = run_command(options, input: input).stdout
    fixed =
      run_command("{options} --mark-queue {mark} --barrier-queue {barrier}", input: input).stdout
    expect not safe.contains("OVERFLOW")
    expect_warnings(safe)
    expect_warnings(fixed)

    rows = safe.split_text("\n\n").list()[1].lines()[1..]
    first =
      rows.map(line => read_row(line)).find_where(row => row.marks > mark or row.barrier > barrier)
    if first is some(ticks) {
      sections = fixed.split_text("\n\n").list()
      expect sections[1].lines()[1..] == rows[..ticks]
      expect figure(sections[2], "ticks") == ticks
      expect figure(sections[2], "most live") == most_live_in(steps, ticks - 3)
      expect sections[3].starts_with("OVERFLOW at tick {(ticks + 1).with_commas()}, ")
      expect not sections[3].contains("STALL") and not sections[3].contains("OK")
    } else {
      expect lines_of_the_run(fixed) == lines_of_the_run(safe)
    }
  })
}
