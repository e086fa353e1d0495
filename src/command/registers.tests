// Where the controller's register count comes from, and what it changes.
import server/scenarios { run_command }
import /src/main { as_named, ok, report_of, saved, verdict, warning, with_tool }

// Names 16 registers and fills them all, with ten live cells that have two links each.
fn sixteen_registers() -> Text {
  "live 10\nrate 1/4\nc = new\nc.left = c\nc.right = c\nwait 1\nrepeat 8\nc = new c c\nwait 3\nend\n"
    + List.filled_by(14, index => "r{index + 1} = c\n").join("")
    + "repeat 300\ns = new c c\nwait 3\nend\n"
}

test "the heap is sized for the registers that are declared" with scenarios {
  input = "live 10\nrate 1/4\nregisters 16\nrepeat 30\n  a = new\n  b = a\n  wait 2\nend\n"
  with_tool(() => {
    report = report_of("", input)
    expect report.row("registers") == "16" and report.row("safe heap") == "47 cells"
    expect report.verdict() == (0, ok)
    expect report.text == saved("declared_registers")
  })
}

test "--registers takes the place of the line, and a workload may use them all" with scenarios {
  with_tool(() => {
    report = report_of("--registers 16", input: "registers 2\n" + sixteen_registers())
    expect report.row("registers") == "16"
    expect report.row("longest marking") == "36 ticks, of 36 allowed for"
    expect report.verdict() == (0, ok)
    expect report.text == saved("all_registers_used")

    // This is the heap that's recommended for two registers.
    expect verdict("--heap 36", input: sixteen_registers())
      == (3, "STALL at tick 199, line 26: no cell is free. The safe heap is 47 cells.\n")
  })
}

test "a billion registers change only what's allowed for" with scenarios {
  input = "live 2\nrate 1/4\nregisters = new\nwait 3\nregisters = new registers nil\n"
    + "registers 1000000000\n"
  with_tool(() => {
    report = report_of("--heap 8", input)
    expect report.row("longest marking") == "0 ticks, of 1,000,000,004 allowed for"
    expect report.verdict() == (0, ok + warning("heap", "777,777,786 cells"))
    expect report.text == saved("billion_registers")
  })
}

test "a register count is shown bare just if it was given" with scenarios {
  (named, has_line, has_option) = (each(0..=2), each(false, true), each(false, true))
  input = "live 10\nrate 1/4\n"
    + List.filled_by(named, index => "r{index} = nil\n").join("")
    + if has_line { "registers 2" } else { "# registers 2" }
  expected = if has_line or has_option { "2" } else { "{named}{as_named}" }
  with_tool(() => {
    ran = run_command(if has_option { "--registers 2" } else { "" }, input: input)
    expect ran.stdout.contains("\n  registers              {expected}\n")
  })
}
