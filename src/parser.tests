import random
import ./workload { Cursor }

fn steps(text: Str) -> List<Step> {
  workload = parse(text)
  var taken = List<Step>(), cursor = Cursor()
  while cursor.next(workload) is some(step) { taken.push(step) }
  taken
}

fn lines_run(text: Str) -> List<Int> { steps(text).map(step => step.line) }

fn error_in(text: Str) -> (Int, Problem)? {
  _ = parse(text) catch e { return (e.line, e.problem) }
  none
}

const every_kind_of_line = """
  live 10  # A comment
  rate 2/7
  registers 3
  a = new
  b = new a nil
  repeat 1
    a = b.left
    b.right = a
  end
  b.left = nil
  a = b
  a = nil
  wait 5
  swap b.right a
  allow swap
  """

test "each kind of line is read" {
  workload = parse(every_kind_of_line)
  expect workload.live == 10 and workload.rate == Rate { allocations: 2, ticks: 7 }
  expect workload.declared_registers == 3 and workload.register_names == ["a", "b"]
  expect steps(every_kind_of_line) == [
    Step { op: :allocate(1, 0, 0), ticks: 1, line: 4 },
    Step { op: :allocate(2, 1, 0), ticks: 1, line: 5 },
    Step { op: :load(1, 2, :left), ticks: 1, line: 7 },
    Step { op: :store(2, :right, 1), ticks: 1, line: 8 },
    Step { op: :store(2, :left, 0), ticks: 1, line: 10 },
    Step { op: :move(1, 2), ticks: 1, line: 11 },
    Step { op: :move(1, 0), ticks: 1, line: 12 },
    Step { op: :idle, ticks: 5, line: 13 },
    Step { op: :swap(2, :right, 1), ticks: 1, line: 14 },
  ]
}

test "the register count is optional, and `registers` is still a name" {
  expect parse("registers = new").declared_registers is none
  workload = parse("registers = new\nregisters 4294967295\nregisters.left = registers")
  expect workload.declared_registers == 4_294_967_295 and workload.register_names == ["registers"]
}

test "swaps are allowed by a line of their own, and its words are still names" {
  expect not parse("allow = new\nswap = allow\nallow = swap").allows_swap
  workload = parse("allow = new\nallow swap\nswap = allow")
  expect workload.allows_swap and workload.register_names == ["allow", "swap"]
}

test "a swap sets its second register if another line names it, and names both in order" {
  expect parse("allow swap\nswap a.left b\na = b").register_names == ["a", "b"]
  expect steps("allow swap\nswap swap.left swap\nrepeat 0\nswap.left = nil\nend")
    == [Step { op: :swap(1, :left, 1), ticks: 1, line: 2 }]
}

test lines_run {
  ""                               => []
  "\u{feff}wait 1\r\n\twait 1\r\n" => [1, 2]
  "repeat 2\nwait 1\nrepeat 3\nwait 1\nend\nend\nwait 1" => [2, 4, 4, 4, 2, 4, 4, 4, 7]
  "repeat 2\nrepeat 0\nwait 1\nend\nwait 1\nend" => [5, 5]
  "repeat 9223372036854775807\nwait 0\nend\nwait 1" => [4]
}

// Adds a drawn block to `lines`, and returns the numbers of the lines that it runs, unrolled.
fn add_block(edit rng: random.Rng, edit lines: List<Text>, depth: Int) -> List<Int> {
  var unrolled = List<Int>()
  for _ in 0..rng.below(4) {
    count = rng.below(4)
    if depth > 0 and rng.chance(0.5) {
      lines.push("repeat {count}")
      body = add_block(edit rng, edit lines, depth - 1)
      lines.push("end")
      for _ in 0..count { unrolled.extend(body) }
    } else {
      lines.push("wait {count}")
      if count > 0 { unrolled.push(lines.size) }
    }
  }

  unrolled
}

test "nested loops run as they would if they were unrolled" (seed: u64) {
  var rng = random.new(seed), lines = List<Text>()
  unrolled = add_block(edit rng, edit lines, 4)
  expect lines_run(lines.join("\n")) == unrolled
}

// The workload, or else the line that it's refused at and why.
fn outcome(text: Str) -> (Workload?, (Int, Problem)?) {
  workload = parse(text) catch e { return (none, (e.line, e.problem)) }
  (workload, none)
}

const comments: List<Text> = ["", "", "#", " # wait 1", "\t# end # é"]
const line_ends: List<Text> = ["\n", "\r\n", "\r"]

test "comments and line ends change neither a workload nor its line numbers" (seed: u64) {
  var rng = random.new(seed), lines = every_kind_of_line.lines().map(line => "{line.cut('#').0}")
  _ = add_block(edit rng, edit lines, 3)
  if rng.chance(0.3) { lines.insert(rng.below(lines.size), "jump") }

  // Each line is indented, so that a CR and an empty line's LF can't be taken for a CR LF.
  var written = ""
  for line in lines {
    written.add(" {line}{comments[rng.below(comments.size)]}{line_ends[rng.below(line_ends.size)]}")
  }

  expect outcome(written) == outcome(lines.join("\n"))
}

data NamingLine { text: Text, names: List<Text>, sets: Text? = none, swaps: Text? = none }

// Every way for a line to name `a`, `b` or both.
fn naming_lines() -> List<NamingLine> {
  var lines = List<NamingLine>()
  for (x, y) in [("a", "a"), ("a", "b"), ("b", "a"), ("b", "b")] {
    lines.append([
      NamingLine { text: "{x} = new # {y}", names: [x], sets: x },
      NamingLine { text: "{x} = new {y} {y}", names: [x, y], sets: x },
      NamingLine { text: "{x} = {y}", names: [x, y], sets: x },
      NamingLine { text: "{x} = {y}.left", names: [x, y], sets: x },
      NamingLine { text: "{x}.left = {y}", names: [x, y] },
      NamingLine { text: "swap {x}.left {y}", names: [x, y], swaps: y },
    ])
  }

  lines
}

fn is_set_by(lines: [NamingLine], name: Str) -> Bool {
  naming = lines.count(line => line.names.has(name))
  lines.any(line => line.sets == name or (line.swaps == name and naming > 1))
}

test "any three lines are refused at the first that reads a register which none sets" {
  passes = each(0, 2)
  choices = naming_lines() + [NamingLine { text: "", names: [] }]
  for first in choices {
    for second in choices {
      for third in choices {
        lines = [first, second, third]
        unset = lines.find_where(line => not line.names.all(name => is_set_by(lines, name)))
        text = "allow swap\nrepeat {passes}\n{first.text}\n{second.text}\n{third.text}\nend"
        expect error_in(text) == unset.map(index => (index + 3, Problem.never_set))
      }
    }
  }
}

test error_in {
  "jump"                                    => (1, :unknown_line)
  "a = new a"                               => (1, :bad_allocation)
  "nil = new"                               => (1, :bad_name)
  "a = 5"                                   => (1, :bad_name)
  "a = nil.left"                            => (1, :bad_name)
  "a.left = new"                            => (1, :bad_allocation)
  "a = new\na.left = a.right"               => (2, :bad_name)
  "a = .left"                               => (1, :bad_name)
  "wait 9223372036854775807\nrepeat 1\nwait 1\nend" => (4, :too_long)
  "a = a.next"                              => (1, :bad_side)
  "wait -1"                                 => (1, :bad_count)
  "repeat 9223372036854775808\nend"         => (1, :bad_count)
  "live 0"                                  => (1, :bad_live)
  "live 4294967296"                         => (1, :bad_live)
  "rate 4/4"                                => (1, :bad_rate)
  "rate 0/4"                                => (1, :bad_rate)
  "rate 4"                                  => (1, :bad_rate)
  "live 1\nlive 1"                          => (2, :limit_twice)
  "repeat 2\nrate 1/2\nend"                 => (2, :limit_in_loop)
  "registers 0"                             => (1, :bad_registers)
  "registers 4294967296"                    => (1, :bad_registers)
  "registers -1"                            => (1, :bad_registers)
  "registers many"                          => (1, :bad_registers)
  "registers"                               => (1, :unknown_line)
  "registers 4\nwait 1\nregisters 4"        => (3, :limit_twice)
  "repeat 0\nregisters 4\nend"              => (2, :limit_in_loop)
  "allow"                                   => (1, :unknown_line)
  "allow swaps"                             => (1, :unknown_line)
  "allow swap\nwait 1\nallow swap"          => (3, :limit_twice)
  "repeat 0\nallow swap\nend"               => (2, :limit_in_loop)
  "allow swap\nswap a.left nil"             => (2, :bad_name)
  "allow swap\nswap nil.left a"             => (2, :bad_name)
  "allow swap\nswap a.left b.left"          => (2, :bad_name)
  "allow swap\nswap a.next a"               => (2, :bad_side)
  "allow swap\nswap a b"                    => (2, :bad_swap)
  "allow swap\nswap a.left"                 => (2, :unknown_line)
  "allow swap\nswap a.left b"               => (2, :never_set)
  "allow swap\nswap swap.left swap"         => (2, :never_set)
  "allow swap\nswap a.left a\njump"         => (3, :unknown_line)
  "swap a.left a # allow swap"              => (1, :swap_not_allowed)
  "b = c\nswap a.left a\nswap a.left a"     => (2, :swap_not_allowed)
  "repeat 0\nswap a.left a\nend"            => (2, :swap_not_allowed)
  "swap a.left a\nrepeat 1"                 => (2, :missing_end)
  "head = new\n\ntail = haed"               => (3, :never_set)
  "end"                                     => (1, :stray_end)
  "wait 1\nrepeat 2\nrepeat 2\nend"         => (2, :missing_end)
  "wait 9223372036854775807\nwait 1"        => (2, :too_long)
  "repeat 4611686018427387904\nwait 2\nend" => (3, :too_long)
}
