// Runs the real main on a simulated machine, and reads what it prints. The tests that do that are
// in command/, with a file for each subject.
import server/scenarios { CommandResult, run_command }

// Builds a list of three cells, one every four ticks, and then drops it and starts again.
pub const lists = """
  live 3
  rate 1/4
  repeat 10
    repeat 3
      head = new head nil
      head.right = head
      wait 2
    end
    head = nil
  end
  """

pub const as_named = ", as named (more would need larger sizes)"
pub const ok = "OK: the workload kept to its limits, and never stalled.\n"

const saved_reports = embed "command/reports/"

// The machine has one file, named lists.
pub fn with_tool(scene: fn()) {
  scenarios.run(main, autostart: false, files: [("lists", lists)], scene)
}

pub data Report { exit_code: Int, text: Text }

// Runs a command that should get a report, and no complaint.
pub fn report_of(arguments: Str, input: Str = "") -> Report {
  ran = run_command(arguments, input: input)
  expect ran.stderr == ""
  Report { exit_code: ran.exit_code, text: ran.stdout }
}

// What follows the label in the first row that has it.
pub fn Report.row(self, label: Str) -> Text {
  line = @text.lines().first_where(line => line.trim_start().starts_with("{label}  "))
    else panic("the report has no such row")
  line.trim_start()[label.size..].trim_start()
}

// The trace's lines, without its heading.
pub fn Report.trace(self) -> List<Text> {
  section = @text.split_text("\n\n").first_where(part => part.starts_with("    tick  line"))
    else panic("the report has no trace")
  section.lines()[1..].map(line => "{line}")
}

// Returns the exit code, and the lines after the last section.
pub fn Report.verdict(self) -> (Int, Text) { (@exit_code, @text.split_text("\n\n").last() else "") }

pub fn verdict(arguments: Str, input: Str = "") -> (Int, Text) {
  report_of(arguments, input).verdict()
}

// The text of command/reports/NAME.txt. A test spells out just the rows that it's about, and
// compares the whole report with one of these.
pub fn saved(name: Str) -> Text {
  (_, bytes) = saved_reports.first_where(((file, _)) => file == "{name}.txt")
    else panic("no report is saved under that name")
  bytes.utf8_lossy()
}

pub fn warning(part: Str, safe_size: Str) -> Text {
  "WARNING: the {part} is below its safe size of {safe_size}, so this OK holds for this run only.\n"
}

pub fn refusal(message: Str) -> CommandResult {
  CommandResult { exit_code: 2, stderr: "nostall: {message}\n" }
}
