// What's refused before anything is printed. A workload with no ticks is in no_ticks.tests, and a
// line break in a comment is in comments.tests.
import server/scenarios { CommandResult, run_command }
import /src/main { ok, refusal, report_of, verdict, with_tool }

const bad_allocation = "an allocation is 'a = new' or 'a = new b c'"
const bad_swap = "a swap is 'swap a.left b' or 'swap a.right b'"
const keyword_list = "nil, new, wait, repeat, end, live and rate"

const bad_name =
  "a register's name is letters, digits and _, and isn't a number or one of {keyword_list}"

const readme: [u8] = embed "../../README.md"

// The line that's added is line 6.
fn run_with_line(line: Str) -> CommandResult {
  run_command("", input: "allow swap\nlive 2\nrate 2/4\na = new\nb = nil\n{line}\n")
}

test "a run that can't begin says why" with scenarios {
  with_tool(() => {
    expect run_command("x") == refusal("\"x\": no such file or folder")
    expect run_command("", input: "\nend") == refusal("line 2: this end has no repeat")
    expect run_command("--rate 1/2")
      == refusal("there's no live limit: add a line such as 'live 100', or pass --live")
    expect run_command("--live 1")
      == refusal("there's no rate limit: add a line such as 'rate 1/10', or pass --rate")
    expect run_command("--live 500000000 --rate 1/2")
      == refusal("these limits need more than the 4,294,967,295 cells that links can address")
    for option in ["--rate 1/1", "--live 0", "--heap 0", "--heap 4294967296"] {
      ran = run_command("lists {option}")
      expect ran.exit_code == 2 and ran.stdout == ""
    }
  })
}

test "limits that are too large are refused, even with a small heap" with scenarios {
  with_tool(() => {
    expect run_command("--heap 10 --memory", input: "live 500000000\nrate 1/2\na = new\n")
      == refusal("these limits need more than the 4,294,967,295 cells that links can address")
  })
}

test "a repeat with no end is reported ahead of a swap or a register that's wrong" with scenarios {
  with_tool(() => {
    expect run_command("", input: "live 2\nrate 1/4\nb = c\nswap b.left b\nrepeat 2\n  wait 1\n")
      == refusal("line 5: this repeat has no end")
  })
}

test "a bad rate is told the rule, in a workload or as an option" with scenarios {
  rule = "A/W, with A from 1 to 4294967295 allocations, and W > A ticks"
  with_tool(() => {
    expect run_command("", input: "rate 4/4") == refusal("line 1: a rate is {rule}")
    expect run_command("lists --rate 4/4").stderr.contains("must be {rule}")
  })
}

test "more names than registers are refused, and so is a bad register count" with scenarios {
  too_many = refusal("the workload names 3 registers, but the controller has only 2")
  with_tool(() => {
    limits = "live 10\nrate 1/4\n"
    names = "a = new\nb = a\nc = b\n"
    expect run_command("", input: "{limits}registers 2\n{names}") == too_many
    expect run_command("--registers 2", input: "{limits}registers 3\n{names}") == too_many
    expect run_command("--registers 2", input: "{limits}repeat 0\n{names}end") == too_many
    expect run_command("", input: "{limits}registers 4\nwait 1\nregisters 4\n")
      == refusal("line 5: that limit has already been declared")
    expect run_command("--registers 3", input: "{limits}registers 0\n{names}")
      == refusal("line 3: the number of registers must be from 1 to 4294967295")
    expect run_command("lists --rate 1/2 --registers 4294967295 --heap 12")
      == refusal("these limits need more than the 4,294,967,295 cells that links can address")
    ran = run_command("lists --registers {each(0, 4_294_967_296)}")
    expect ran.exit_code == 2 and ran.stdout == ""
  })
}

test "a queue has from 1 to 1000000000000 links" with scenarios {
  queue = each("mark", "barrier")
  option = "--{queue}-queue"
  with_tool(() => {
    for size in ["0", "-1", "1000000000001", "many"] {
      ran = run_command("{option} {size}", input: "live 3\nrate 1/4\nwait 1\n")
      expect ran.exit_code == 2 and ran.stdout == "" and ran.stderr.contains(option)
    }

    row = "deepest {queue} queue"
    expect report_of("lists {option} 1").row(row) == "0 links, of 1"
    expect report_of("lists {option} 1000000000000").row(row) == "0 links, of 1,000,000,000,000"
  })
}

test "every allocation of the wrong shape is told the right ones" with scenarios {
  (target, is_link) = each(("b", false), ("swap", false), ("a.left", true), ("a.right", true))
  (link, count) = (each(" a", " nil"), each(0..=4))
  with_tool(() => {
    ran = run_with_line("{target} = new{link.repeat(count)}")
    if not is_link and count is 0 | 2 {
      expect ran.exit_code == 0
    } else {
      expect ran == refusal("line 6: {bad_allocation}")
    }
  })
}

test "every swap that doesn't begin with a link is told the right shapes" with scenarios {
  line = "swap {each("b", "left", "nil", "5")} {each("a", "a.left", "a.right", "a.next", "new")}"
  with_tool(() => { expect run_with_line(line) == refusal("line 6: {bad_swap}") })
}

test "a word of the language is a register unless it's listed, in the refusal and in README.md"
    with scenarios {
  with_tool(() => {
    for word in "live rate registers allow swap new nil left right wait repeat end".words() {
      ran = run_with_line("{word} = new")
      if keyword_list.contains(word) {
        expect ran == refusal("line 6: {bad_name}")
      } else {
        expect ran.exit_code == 0
      }
    }
  })

  expect readme.contains(keyword_list)
}

test "a swap is refused without `allow swap`, or with nil for a register" with scenarios {
  unallowed = "live 2\nrate 1/10\na = new\nrepeat 0\n  swap a.left b\nend\nswap a.right b\n"
  with_tool(() => {
    expect run_command("", input: unallowed)
      == refusal("line 5: this swaps, but no line says 'allow swap'")
    expect run_command("", input: "allow swap\nlive 2\nrate 1/10\na = new\nswap a.left nil\n")
      == refusal("line 5: {bad_name}")
  })
}

test "`allow swap` can be said only once" with scenarios {
  with_tool(() => {
    expect run_command("", input: "allow swap\nlive 2\nrate 1/10\na = new\nwait 3\nallow swap\n")
      == refusal("line 6: that limit has already been declared")
  })
}

test "a mistyped swap is refused, and two swaps with one register aren't" with scenarios {
  mistyped = "allow swap\nlive 2\nrate 2/4\nchild = new\na = new\nswap a.left chidl\n"
  with_tool(() => {
    expect run_command("", input: mistyped)
      == refusal("line 6: this reads a register that no line sets")
    expect verdict("", input: "{mistyped}swap a.right chidl") == (0, ok)
  })
}
