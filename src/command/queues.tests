// Queues that are just full, and queues that overflow.
import server/scenarios
import /src/main { ok, report_of, saved, verdict, warning, with_tool }

// A store in the tick of a snapshot sends two cells through the barrier, each with two links.
const fills_the_mark_queue = """
  live 3
  rate 3/20
  a = new
  b = new a a
  a.left = b
  a.right = b
  c = new a b
  wait 5
  c.left = nil
  wait 10
  """

// In a heap of two cells, tick 4 is a snapshot that queues two links, and it allocates too.
const allocates_in_a_snapshot = "live 4\nrate 4/40\na = new\nb = a\nwait 1\nc = new\n"

test "a workload can fill the safe mark queue" with scenarios {
  with_tool(() => {
    report = report_of("--trace 11-14", input: fills_the_mark_queue)
    expect report.row("deepest mark queue") == "7 links, of 7"
    expect report.verdict() == (0, ok)
    expect report.text == saved("full_mark_queue")
  })
}

test "a workload can fill the safe barrier queue, and its memory comes before its trace"
    with scenarios {
  input = "live 3\nrate 3/20\na = new\nb = new a a\nc = new a a\na.left = a\na.right = a\n"
    + "wait 5\na.left = nil\nb.left = nil\nc.left = nil\nwait 8\n"
  with_tool(() => {
    report = report_of("--mark-queue 3 --barrier-queue 4 --memory --trace 11-14", input)
    expect report.row("safe barrier queue") == "4 links"
    expect report.row("deepest barrier queue") == "4 links, of 4"
    expect report.text.contains("166 bits\n\n    tick  line")
    expect report.verdict() == (0, ok + warning("mark queue", "7 links"))
    expect report.text == saved("full_barrier_queue")
  })
}

test "a mark queue that's a link short overflows, and that tick is in no trace or figure"
    with scenarios {
  with_tool(() => {
    report = report_of("--mark-queue 6 --trace 11-14", input: fills_the_mark_queue)
    expect report.trace().size == 2 and report.row("ticks") == "12"
    expect report.row("deepest mark queue") == "5 links, of 6"
    expect report.verdict()
      == (
        5,
        "OVERFLOW at tick 13, line 10: the mark queue needs 7 links. Its safe size is 7 links.\n",
      )
    expect report.text == saved("mark_queue_overflow")
  })
}

test "both queues can overflow in one tick, and a later offense is still reported" with scenarios {
  input = "live 4\nrate 4/40\na = new\nb = new a a\nc = new b b\nd = new a a\nb = nil\n"
    + "wait 4\nc.left = nil\nd.left = nil\nwait 5\nb = new\n"
  lines = """
    OVERFLOW at tick 11, line 10: the mark queue needs 5 links. Its safe size is 9 links.
    OVERFLOW at tick 11, line 10: the barrier queue needs 3 links. Its safe size is 5 links.
    RATE LIMIT EXCEEDED at tick 17, line 12: 5 allocations in 17 ticks.

    """

  with_tool(() => {
    report = report_of("--heap 8 --mark-queue 3 --barrier-queue 2", input)
    expect report.verdict() == (1, lines)
    expect report.text == saved("both_queues_overflow")
  })
}

test "a snapshot can overflow, and what its tick allocates is never live" with scenarios {
  with_tool(() => {
    report = report_of("--heap 2 --mark-queue 1", input: allocates_in_a_snapshot)
    expect report.row("allocated") == "1 cell" and report.row("most live") == "1 cell"
    expect report.verdict()
      == (
        5,
        "OVERFLOW at tick 4, line 6: the mark queue needs 2 links. Its safe size is 8 links.\n",
      )
    expect report.text == saved("snapshot_overflow")
  })
}

test "a tick that stalls can't overflow" with scenarios {
  with_tool(() => {
    report =
      report_of("--heap 1 --mark-queue 1", input: "live 4\nrate 4/40\na = new\nb = a\nc = new\n")
    expect report.verdict()
      == (3, "STALL at tick 3, line 5: no cell is free. The safe heap is 8 cells.\n")
    expect report.text == saved("stall_before_overflow")
  })
}

test "a tick that offends can't overflow" with scenarios {
  with_tool(() => {
    expect verdict("--heap 2 --mark-queue 1 --live 1", input: allocates_in_a_snapshot)
      == (1, "LIVE LIMIT EXCEEDED at tick 4, line 6: 2 cells are live.\n")
  })
}
