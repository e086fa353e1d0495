// What --trace shows.
import server/scenarios { run_command }
import /src/main { report_of, saved, with_tool }

const conflict: Str = embed "../../examples/conflict.load"

test "a trace shows both ports, in just the ticks that were asked for" with scenarios {
  expected = [
    "    tick  line  controller                 cell  engine           marks barrier   free",
    "       8     9  child = parent.left           2  snapshot             1       0      4",
    "       9    10  parent.left = nil             2  give way 2           0       1      4  conflict",
    "      10    11  wait                          -  mark 1               0       0      4",
    "      11    11  wait                          -  sweep 1              0       0      4",
  ]

  with_tool(() => {
    sections = run_command("--trace 8-11", input: conflict).stdout.split_text("\n\n").list()
    expect sections[1] == expected.join("\n")
    expect [sections[0], sections[2], sections[3]].join("\n\n")
      == run_command("", input: conflict).stdout
    expect run_command("lists --trace 9-8").exit_code == 2
  })
}

test "a long trace loses no line, and ends with the run" with scenarios {
  with_tool(() => {
    ran = run_command("--live 1 --rate 1/2 --trace 1-5000", input: "wait 2000")
    expect ran.stdout.count("  wait  ") == 2000
  })
}

test "a load from the cell that's being marked is a conflict, in the trace and in the figures"
    with scenarios {
  input = "live 3\nrate 3/8\na = new\na = new\na = new\nwait 3\nb = a.left\nwait 2\nb = new\nb = new a b\n"
  with_tool(() => {
    report = report_of("--heap 4 --trace 6-99", input)
    expect report.trace()[1].ends_with("conflict") and report.row("load while marking") == "1"
    expect report.exit_code == 0
    expect report.text == saved("load_while_marking")
  })
}
