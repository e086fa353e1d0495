// A workload that lasts for no ticks gets its sizes, and is then refused.
import server/scenarios { CommandResult, run_command }
import /src/main { as_named, ok, refusal, saved, verdict, warning, with_tool }

// The Design section at `--live 10 --rate 1/4`, with its blank line.
fn small_design(registers: Str, safe_heap: Int, mark: Int, barrier: Str) -> Text {
  """
    Design
      live limit             10 cells
      rate limit             1 allocation in any 4 ticks
      registers              {registers}
      safe heap              {safe_heap} cells
      safe mark queue        {mark} links
      safe barrier queue     {barrier}


    """
}

fn nothing_to_run(design: Text) -> CommandResult {
  CommandResult { ..refusal("nothing to run: the workload lasts for no ticks"), stdout: design }
}

test "an empty workload sizes the heap, and gets no verdict" with scenarios {
  sizes = """
    safe heap              10,004 cells
      safe mark queue        1,333 links
      safe barrier queue     1 link


    """

  with_tool(() => {
    ran = run_command("--live 1000 --rate 1/2")
    expect ran.exit_code == 2 and ran.stdout.ends_with(sizes)
    expect run_command("--live 10 --rate 1/4 --registers 16")
      == nothing_to_run(small_design("16", 47, 29, "11 links"))
  })
}

test "a workload whose lines take no ticks gets no trace, run or verdict" with scenarios {
  options = each("", "--trace 1-5", "--heap 1")
  (lines, design) = each(
    ("", small_design("0{as_named}", 35, 13, "1 link")),
    (
      "# nothing happens\nwait 0\nrepeat 0\n  a = new\nend\n",
      small_design("1{as_named}", 35, 14, "2 links"),
    ),
    (
      "repeat 9223372036854775807\nrepeat 0\nwait 1\nend\nwait 0\nend",
      small_design("0{as_named}", 35, 13, "1 link"),
    ),
  )

  with_tool(() => {
    expect run_command(options, input: "live 10\nrate 1/4\n{lines}") == nothing_to_run(design)
    expect verdict(options, input: "live 10\nrate 1/4\n{lines}\nwait 1")
      == (0, ok + if options == "--heap 1" { warning("heap", "35 cells") } else { "" })
  })
}

test "a workload with no ticks gets its memory, and other refusals don't" with scenarios {
  sizes = "--registers 16 --heap 256 --barrier-queue 1000000000000"
  with_tool(() => {
    ran = run_command("--live 100 --rate 1/4 {sizes} --memory")
    expect ran.stdout.ends_with("  total                  9,000,000,008,909 bits\n\n")
    expect ran == nothing_to_run(saved("no_ticks_with_memory"))
    expect run_command("--memory --live 1")
      == refusal("there's no rate limit: add a line such as 'rate 1/10', or pass --rate")
  })
}

test "with fewer registers than cells, `allow swap` alone takes a larger barrier queue"
    with scenarios {
  (options, registers, mark, barrier) =
    each(("", "0{as_named}", 13, "1 link"), ("--registers 1", "1", 14, "11 links"))
  design = small_design(registers, 35, mark, barrier)
    .replace("  safe heap", "  swap                   allowed\n  safe heap")
  with_tool(() => {
    expect run_command(options, input: "live 10\nrate 1/4\nallow swap") == nothing_to_run(design)
  })
}
