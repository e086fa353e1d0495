// How a run ends, and the exit code that says so. Overflows are in queues.tests.
import server/scenarios { start_command }
import /src/main { lists, ok, report_of, saved, verdict, with_tool }

test "a workload within its limits gets the whole report, from a file or standard input"
    with scenarios {
  (arguments, input) = each(("lists", ""), ("", lists))
  with_tool(() => {
    report = report_of(arguments, input)
    expect report.verdict() == (0, ok)
    expect report.text == saved("lists")
  })
}

test "one tick is enough for a verdict" with scenarios {
  with_tool(() => {
    report = report_of("", input: "live 1\nrate 1/2\na = new a nil\n")
    expect report.row("ticks") == "1" and report.verdict() == (0, ok)
    expect report.text == saved("one_tick")
  })
}

test "--live and --rate take the place of the workload's own limits" with scenarios {
  input = "live 50\nrate 9/10\na = new\nb = new\nwait 2\nc = new\nwait 1\n"
  with_tool(() => {
    report = report_of("--live 2 --rate 2/6", input)

    // That tick exceeds the live limit too.
    expect report.verdict()
      == (1, "RATE LIMIT EXCEEDED at tick 5, line 6: 3 allocations in 5 ticks.\n")
    expect report.text == saved("limits_as_options")
  })
}

test "an offense is reported at its tick, and the run ends before it" with scenarios {
  with_tool(() => {
    expect verdict("lists --live 2")
      == (1, "LIVE LIMIT EXCEEDED at tick 9, line 5: 3 cells are live.\n")
    expect report_of("lists --live 2").row("ticks") == "8"
    expect verdict("lists --rate 2/9")
      == (1, "RATE LIMIT EXCEEDED at tick 9, line 5: 3 allocations in 9 ticks.\n")
    expect verdict("--live 1 --rate 1/2", input: "a = new\na = a.left\na.left = a")
      == (1, "NIL LINK at tick 3, line 3: the register doesn't hold a cell.\n")
  })
}

test "an offense in the first tick is reported, though no tick is run" with scenarios {
  with_tool(() => {
    report = report_of("", input: "live 10\nrate 1/4\na = a.left\n")
    expect report.row("ticks") == "0" and report.row("smallest free reserve") == "35 cells"
    expect report.verdict()
      == (1, "NIL LINK at tick 1, line 3: the register doesn't hold a cell.\n")
    expect report.text == saved("nil_in_first_tick")
  })
}

test "a heap that's too small stalls, and a later offense is still reported" with scenarios {
  with_tool(() => {
    expect verdict("lists --heap 2")
      == (3, "STALL at tick 9, line 5: no cell is free. The safe heap is 12 cells.\n")
    expect report_of("lists --heap 2").row("most live") == "2 cells"

    (code, lines) = verdict("lists --heap 1 --live 2")
    expect code == 1 and lines.starts_with("STALL at tick 5, line 5")
    expect lines.ends_with("\nLIVE LIMIT EXCEEDED at tick 9, line 5: 3 cells are live.\n")
  })
}

test "the figures end at a stall, though the limits are judged beyond it" with scenarios {
  input = "live 2\nrate 1/4\nrepeat 3\n  head = new head nil\n  wait 3\nend\n"
  with_tool(() => {
    report = report_of("--heap 1", input)
    expect report.row("ticks") == "4" and report.row("most live") == "1 cell"
    expect report.exit_code == 1
    expect report.text == saved("stall_then_offense")
  })
}

test "output that can't be written has its own exit code" with scenarios {
  arguments =
    each("lists", "lists --memory --trace 1-9", "lists --heap 2", "--help", "-h", "lists --help")
  with_tool(() => {
    process = start_command(arguments)
    process.close_output()
    expect process.wait_for_exit(1m) == 4
  })
}
