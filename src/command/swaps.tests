// What a swap does in a run, and what `allow swap` does to the report.
import server/scenarios { CommandResult, run_command }
import /src/main { lists, ok, report_of, saved, verdict, with_tool }

test "`allow swap` adds a row to Design" with scenarios {
  with_tool(() => {
    plain = run_command("lists --registers 3 --memory").stdout
    expected = plain.replace("  safe heap", "  swap                   allowed\n  safe heap")
    expect run_command("--registers 3 --memory", input: "{lists}\nallow swap")
      == CommandResult { stdout: expected }
  })
}

test "a swap is a store to the barrier, to the engine and in the count of conflicts"
    with scenarios {
  input = """
    allow swap
    live 3
    rate 3/20
    registers 4
    a = new
    a = new a nil
    a = new a nil
    b = nil
    wait 6
    swap a.left b
    swap b.left a
    swap a.left b
    b = a.left
    b = b.left
    b.right = nil
    wait 12
    """

  with_tool(() => {
    report = report_of("--trace 10-17", input)
    expect report.trace().count(line => line.contains("give way")) == 2
    expect report.row("deepest barrier queue") == "1 link, of 4"
    expect report.row("store while marking") == "2"
    expect report.verdict() == (0, ok)
    expect report.text == saved("swap_as_store")
  })
}

test "a link that's swapped into a register during marking is still followed" with scenarios {
  input = """
    live 2
    rate 2/20
    allow swap
    child = new
    parent = new nil child
    child = nil
    wait 5
    swap parent.right child
    child.left = nil
    wait 12
    """

  with_tool(() => {
    report = report_of("--trace 8-12 --memory", input)
    expect report.trace()[2].contains("give way 1") and report.row("freed") == "0 cells"
    expect report.verdict() == (0, ok)
    expect report.text == saved("swap_during_marking")
  })
}

test "a cell can be swapped with its own register, and `allow swap` can come last" with scenarios {
  input = """
    live 2
    rate 3/4
    allow = new
    swap = new allow nil
    swap swap.left swap
    allow = new swap nil
    wait 30
    allow swap
    """

  with_tool(() => {
    report = report_of("--trace 1-4", input)
    expect report.row("swap") == "allowed" and report.row("most live") == "2 cells"
    expect report.verdict() == (0, ok)
    expect report.text == saved("swap_with_own_register")
  })
}

test "a swap through nil is a NIL LINK" with scenarios {
  input = """
    allow swap
    live 1
    rate 1/10
    a = new
    swap a.right b
    swap b.left a
    """

  with_tool(() => {
    report = report_of("", input)
    expect report.verdict()
      == (1, "NIL LINK at tick 3, line 6: the register doesn't hold a cell.\n")
    expect report.text == saved("swap_through_nil")
  })
}

test "a cell that's swapped into a register stays live" with scenarios {
  input = """
    allow swap
    live 2
    rate 3/20
    a = new
    a = new a nil
    swap a.left b
    swap a.right b
    swap a.right b
    c = new
    """

  with_tool(() => {
    report = report_of("", input)
    expect report.verdict() == (1, "LIVE LIMIT EXCEEDED at tick 6, line 9: 3 cells are live.\n")
    expect report.text == saved("swapped_cell_stays_live")
  })
}

test "swapping down a list fits the safe barrier queue, and not the one for no swaps"
    with scenarios {
  input = "allow swap\nlive 4\nrate 4/40\na = new\na.left = a\na.right = a\n"
    + "repeat 3\na = new a a\nend\nwait 3\nrepeat 4\nswap a.left a\nend\n"
  with_tool(() => {
    expect verdict("", input: input).0 == 0
    report = report_of("--memory", input)
    expect report.row("deepest barrier queue") == "5 links, of 5"
    expect report.row("barrier queue") == "20 bits"
    expect verdict("--barrier-queue 2", input: input)
      == (
        5,
        "OVERFLOW at tick 11, line 12: the barrier queue needs 3 links. Its safe size is 5 links.\n",
      )
  })
}
