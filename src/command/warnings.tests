// The warnings that follow an "OK" below the safe sizes.
import server/scenarios
import /src/main { ok, verdict, warning, with_tool }

// Its safe sizes are 5 cells, 6 links to mark and 3 for the barrier, but it passes with less.
const sparse = "live 2\nrate 1/10\nregisters 4\nrepeat 5\n  a = new\n  wait 9\nend\n"

test "warnings follow an OK in order, and a large heap doesn't excuse a small queue"
    with scenarios {
  (heap, mark) = (warning("heap", "5 cells"), warning("mark queue", "6 links"))
  with_tool(() => {
    expect verdict("--heap 3 --mark-queue 1 --barrier-queue 2", input: sparse)
      == (0, ok + heap + mark + warning("barrier queue", "3 links"))
    expect verdict("--heap 1000 --mark-queue 5 --barrier-queue 3", input: sparse) == (0, ok + mark)
  })
}

test "an OK warns of each size that's below its safe size, and of no other" with scenarios {
  (heap, mark, barrier) = (each(4, 5, 6), each(5, 6, 7), each(2, 3, 4))
  var expected: Text = ok
  if heap == 4 { expected.add(warning("heap", "5 cells")) }
  if mark == 5 { expected.add(warning("mark queue", "6 links")) }
  if barrier == 2 { expected.add(warning("barrier queue", "3 links")) }
  sizes = "--heap {heap} --mark-queue {mark} --barrier-queue {barrier}"
  with_tool(() => {
    expect verdict(sizes, input: sparse) == (0, expected)
    expect verdict(sizes, input: "{sparse}a = nil\na = a.left")
      == (1, "NIL LINK at tick 52, line 9: the register doesn't hold a cell.\n")
  })
}
