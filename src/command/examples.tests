// The workloads in examples/.
import server/scenarios
import /src/main { ok, report_of, verdict, warning, with_tool }

const readme: Str = embed "../../README.md"
const first: Str = embed "../../examples/first.load"
const motion: Str = embed "../../examples/motion.load"
const dense: Str = embed "../../examples/dense.load"
const leak: Str = embed "../../examples/leak.load"

test "README.md shows the first example and its whole report" with scenarios {
  with_tool(() => {
    report = report_of("", input: first)
    expect report.exit_code == 0
    expect readme.contains("```\n{first}```") and readme.contains("```\n{report.text}```")
  })
}

test "the examples end as README.md says" with scenarios {
  with_tool(() => {
    expect verdict("", input: motion).0 == 0
    expect verdict("--mark-queue 23", input: motion).0 == 5
    expect verdict("--heap 2900", input: dense).0 == 3
    expect verdict("", input: leak)
      == (1, "LIVE LIMIT EXCEEDED at tick 4,952, line 7: 101 cells are live.\n")
  })
}

test "the motion example's queues and memory are those of its safe sizes" with scenarios {
  sizes = """
      safe mark queue        1,343 links
      safe barrier queue     6 links

    Memory with 11-bit links
      heap                   30,432 bits
      free list              13,948 bits
      mark queue             14,773 bits
      barrier queue          66 bits
      registers              55 bits
      total                  59,274 bits

    Run with 1,268 cells
    """

  with_tool(() => {
    report = report_of("--memory", input: motion)
    expect report.text.contains(sizes)
    expect report.row("deepest mark queue") == "24 links, of 1,343"
    expect report.row("deepest barrier queue") == "1 link, of 6"
  })
}

test "the motion example's lucky passes don't read like safe ones" with scenarios {
  with_tool(() => {
    expect verdict("--heap 1167", input: motion) == (0, ok + warning("heap", "1,268 cells"))
    expect verdict("--heap 2000000 --mark-queue 1", input: motion)
      == (0, ok + warning("mark queue", "1,343 links"))
  })
}

test "a leak is found in a file whose lines end with CR" with scenarios {
  with_tool(() => {
    expect verdict("--live 100 --rate 2/50", input: leak.replace("\n", "\r"))
      == (1, "LIVE LIMIT EXCEEDED at tick 4,952, line 7: 101 cells are live.\n")
  })
}
