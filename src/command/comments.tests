// What a comment may hold, and where a line ends.
import random
import server/scenarios { run_command, write_file }
import /src/main { ok, refusal, report_of, saved, with_tool }

const hidden_line = "this comment holds a line break other than LF or CR, which could hide a line"

const line_breaks: List<List<u8>> = [
  [0x0b],
  [0x0c],
  [0xc2, 0x85],
  [0xe2, 0x80, 0xa8],
  [0xe2, 0x80, 0xa9],
]

// The bytes of those breaks, their neighbors, and others that begin a character or can't.
const comment_bytes: List<u8> = [
  0, '\t', 0x0e, '#', 0x80, 0x85, 0xa7, 0xa8, 0xa9, 0xc2, 0xc3, 0xe2, 0xf0, 0xff,
]

test "a comment can't hide a second allocation" with scenarios {
  with_tool(() => {
    expect run_command("", input: "live 2\nrate 1/2\na = new # x\u{2028}b = new\n")
      == refusal("line 3: {hidden_line}")
  })
}

test "a comment is refused just if it holds a line break, whatever its other bytes" (seed: u64)
    with scenarios {
  var rng = random.new(seed), comment = List<u8>()
  for _ in 0..rng.below(8) {
    if rng.chance(0.15) {
      comment.extend(line_breaks[rng.below(line_breaks.size)])
    } else {
      comment.push(comment_bytes[rng.below(comment_bytes.size)])
    }
  }

  (code, rest) = each(("", "\nwait 1"), ("a = new ", ""))
  with_tool(() => {
    write_file("noted", concat(["live 2\r\nrate 1/2\r{code}#", comment, rest]))
    expect run_command("noted")
      == if line_breaks.any(bytes => comment.contains(bytes)) {
        refusal("line 3: {hidden_line}")
      } else {
        run_command("", input: "live 2\nrate 1/2\n{code}{rest}")
      }
  })
}

test "a comment may hold characters that share bytes with a line break" with scenarios {
  input = "allow swap\nlive 2\nrate 2/20\na = new # Å …\na = new a nil\n"
    + "swap a.left b\nswap a.right b\nwait 20\n"
  with_tool(() => {
    report = report_of("", input)
    expect report.verdict() == (0, ok)
    expect report.text == saved("odd_comment")
  })
}

test "a line break in a comment is reported ahead of that line's other faults" with scenarios {
  with_tool(() => {
    expect run_command("", input: "live 2\nrate 1/4\nrepeat 2\njump # x\u{85}y\n")
      == refusal("line 4: {hidden_line}")
  })
}

test "a file may have a byte-order mark, mixed line ends and odd spaces" with scenarios {
  untidy = "\u{feff}live 3\r\nrate 1/4 # a note\rrepeat 2\n\trepeat 3\r\n    head = new head nil\r"
    + "    wait\u{c}3\n  end\r\n  head = nil\rend"
  with_tool(() => {
    write_file("plan.load", untidy)
    report = report_of("plan.load --trace 9-12")
    expect report.trace()[0].contains(" 5  head = new head nil")
    expect report.verdict() == (0, ok)
    expect report.text == saved("untidy_file")
  })
}
