// Reads a workload's text. README.md describes the language.
part parser_rules

import ./controller { Op, Register, RegisterCount, Side, nil_register }
import ./sizing { Rate, rate_rule }
import ./unit { CellCount }
import ./workload { Count, Instruction, Step, Workload, has_no_swap, steps_fit }

// `registers`, `allow` and `swap` aren't among these, so a register may have those names.
const keywords: List<Text> = ["nil", "new", "wait", "repeat", "end", "live", "rate"]

const keywords_in_words =
  "{keywords[..keywords.size - 1].join(", ")} and {keywords[keywords.size - 1]}"

pub table Problem  | message: Str {
  unknown_line     | "expected live, rate, registers, allow swap, swap, wait, repeat, end, or an assignment with spaces around ="
  bad_name         | "a register's name is letters, digits and _, and isn't a number or one of {keywords_in_words}"
  bad_allocation   | "an allocation is 'a = new' or 'a = new b c'"
  bad_swap         | "a swap is 'swap a.left b' or 'swap a.right b'"
  bad_side         | "a cell's links are .left and .right"
  bad_count        | "expected a whole number from 0 to 9223372036854775807"
  bad_live         | "the live limit must be from 1 to 4294967295 cells"
  bad_rate         | "a rate is {rate_rule}"
  bad_registers    | "the number of registers must be from 1 to 4294967295"
  hidden_line      | "this comment holds a line break other than LF or CR, which could hide a line"
  limit_twice      | "that limit has already been declared"
  limit_in_loop    | "a limit can't be declared inside a repeat"
  never_set        | "this reads a register that no line sets"
  swap_not_allowed | "this swaps, but no line says 'allow swap'"
  stray_end        | "this end has no repeat"
  missing_end      | "this repeat has no end"
  too_long         | "the workload lasts for more ticks than can be counted"
}

pub data SyntaxError { line: Int, problem: Problem }

const line_end_bytes = ascii_set("\n\r")

// An editor may begin a new line at any of these, though a workload's lines don't end there.
const other_line_breaks: List<Text> = ["\u{b}", "\u{c}", "\u{85}", "\u{2028}", "\u{2029}"]

type Name {
  register: Register,
  first_line: Int,
  last_line: Int,
  is_assigned: Bool = false,
  // It's some swap's second register.
  is_swapped: Bool = false,
}

// A swap reads its second register too, so one that no other line names is likely a typing mistake.
// A swapped name needs no test of `is_assigned`: a swap's own line assigns nothing, so a line that
// does is another line that names it.
fn Name.is_set(self) -> Bool {
  if @is_swapped { @last_line != @first_line } else { @is_assigned }
}

type OpenLoop { line: Int, start: Size, passes: Int, ticks_before: Int }

type Parser {
  workload: Workload = Workload {},
  names: Map<Text, Name> = Map(),
  loops: List<OpenLoop> = [],
  line: Int = 0,
  // A swap counts even in a `repeat 0`, which leaves no code.
  first_swap_line: Int? = none,
  // The length so far of one pass of the innermost loop, or else of the whole workload.
  ticks: Int = 0,
}

pub fn parse(text: Str) -> Workload fails SyntaxError {
  claim if succeeds { result.is_valid() }
  claim if succeeds and result.allows_swap { Parser.add_line(_, ["allow", "swap"]) called }

  // No swap's second register is named only on that swap's line.
  claim if succeeds {
    not any Parser.add_swap(parser, _, other) returned _ {
      not was_named_elsewhere(other, parser.line)
    }
  }

  // No comment holds a line break.
  claim if succeeds { hides_no_line(text.trim_prefix("\u{feff}")) }

  var parser = Parser {}, unread = text.trim_prefix("\u{feff}"), words = List<Str>()
  while not unread.is_empty() {
    invariant parser.is_valid() and parser.has_true_lines() and parser.has_every_swap()
    invariant hides_no_line(unread) == hides_no_line(text.trim_prefix("\u{feff}"))

    (line, rest) = cut_line(unread)
    unread = rest
    parser.line += 1
    parser.read_line(line, edit words) catch problem {
      fail SyntaxError { line: parser.line, problem }
    }
  }

  parser.check_whole()
  Workload { ..take parser.workload, register_names: parser.names.keys() }
}

// Returns the first line, and the text that follows it. A line ends with LF, CR LF or CR.
inline fn cut_line(text: Str) -> (Str, Str) {
  claim hides_no_line(text) == (not has_break_in_comment(result.0) and hides_no_line(result.1))

  // A blank line is quicker to test for than to search.
  is_blank = text.get(0) is some(first) and line_end_bytes.has(first)
  end = if is_blank { 0 } else { text.find_in(line_end_bytes) else return (text, "") }
  (text[..end], text[end..].strip_prefix("\r\n") else text[end + 1..])
}

// `words` is scratch space, which saves an allocation for each line.
inline fn Parser.read_line(edit self, take line: Str, edit words: List<Str>) fails Problem {
  words.clear()
  for word in without_comment(line).words() { words.push(word) }
  @add_line(words)
}

inline fn without_comment(line: Str) -> Str fails Problem {
  (code, comment) = line.cut('#')
  if comment is some(skipped) and other_line_breaks.any(mark => skipped.contains(mark)) {
    fail Problem.hidden_line
  }

  code
}

// Finds the mistakes that only show once every line has been read.
fn Parser.check_whole(self) fails SyntaxError {
  if @loops.last() is some(open) { fail SyntaxError { line: open.line, problem: :missing_end } }
  if @first_swap_line is some(line) and not @workload.allows_swap {
    fail SyntaxError { line, problem: :swap_not_allowed }
  }

  for _, name in @names {
    if not name.is_set() {
      fail SyntaxError { line: name.first_line, problem: :never_set }
    }
  }
}

fn Parser.add_line(edit self, words: [Str]) fails Problem {
  claim if succeeds and (old self).is_valid() { @is_valid() }

  // No other line allows swaps.
  claim if @workload.allows_swap { old @workload.allows_swap or words is ["allow", "swap"] }

  // A name's lines change only to one that names it, and no swap is forgotten.
  claim if succeeds {
    every word, name in @names {
      (name.first_line == (old @names).get(word)?.first_line or was_named(word, name.first_line))
        and (name.last_line == (old @names).get(word)?.last_line or was_named(word, name.last_line))
    }
  }

  claim if succeeds { @has_every_swap() }
  claim if succeeds {
    every word, name in old @names { not name.is_swapped or @has_swapped(word) }
  }

  match words {
    [] => {}
    [target, "=", "new", ..] => @add_step(@read_allocation(target, words[3..]), 1)
    [target, "=", source] => @add_step(@read_assignment(target, source), 1)
    ["swap", link, other] => @add_swap(link, other)
    ["wait", ticks] => if Count.of(parse_count(ticks)) is some(count) { @add_step(:idle, count) }
    ["repeat", passes] => @open_loop(parse_count(passes))
    ["end"] => @close_loop()
    ["live", cells] => {
      @check_declaration(@workload.live is not none)
      @workload.live = parse_live(cells) else fail Problem.bad_live
    }
    ["rate", rate] => {
      @check_declaration(@workload.rate is not none)
      @workload.rate = Rate.read(rate) else fail Problem.bad_rate
    }
    ["registers", count] => {
      @check_declaration(@workload.declared_registers is not none)
      @workload.declared_registers = parse_registers(count) else fail Problem.bad_registers
    }
    ["allow", "swap"] => {
      @check_declaration(@workload.allows_swap)
      @workload.allows_swap = true
    }
    else => fail Problem.unknown_line
  }
}

fn Parser.read_allocation(edit self, target: Str, links: [Str]) -> Op fails Problem {
  if target.has('.') { fail Problem.bad_allocation }
  match links {
    [] => :allocate(@record_assigned(target), nil_register, nil_register)
    [left, right] =>
      :allocate(@record_assigned(target), @record_source(left), @record_source(right))
    else => fail Problem.bad_allocation
  }
}

fn Parser.read_assignment(edit self, target: Str, source: Str) -> Op fails Problem {
  if target.cut('.') is (holder, some(side)) {
    return :store(@record_name(holder), parse_side(side), @record_source(source))
  }

  if source.cut('.') is (holder, some(side)) {
    return :load(@record_assigned(target), @record_name(holder), parse_side(side))
  }

  :move(@record_assigned(target), @record_source(source))
}

fn Parser.add_swap(edit self, link: Str, other: Str) fails Problem {
  (holder, some(side)) = link.cut('.') else fail Problem.bad_swap
  @add_step(:swap(@record_name(holder), parse_side(side), @record_name(other)), 1)
  @names[other].is_swapped = true
  @first_swap_line = @first_swap_line else @line
}

fn Parser.add_step(edit self, op: Op, ticks: Count) fails Problem {
  @ticks = @ticks.checked_add(ticks) else fail Problem.too_long
  @workload.code.push(:step(Step { op, ticks, line: @line }))
}

fn Parser.open_loop(edit self, passes: Int) {
  @loops.push(OpenLoop { line: @line, start: @workload.code.size, passes, ticks_before: @ticks })
  @ticks = 0
  if Count.of(passes) is some(count) { @workload.code.push(:repeat(count)) }
}

fn Parser.close_loop(edit self) fails Problem {
  open = @loops.pop() else fail Problem.stray_end
  ticks = @ticks.checked_mul(open.passes) else fail Problem.too_long
  @ticks = open.ticks_before.checked_add(ticks) else fail Problem.too_long
  if ticks == 0 {
    @workload.code.truncate(open.start)
  } else {
    @workload.code.push(:end(open.start + 1))
  }
}

fn Parser.check_declaration(self, is_declared: Bool) fails Problem {
  if is_declared { fail Problem.limit_twice }
  if not @loops.is_empty() { fail Problem.limit_in_loop }
}

// Records that this line sets the register.
fn Parser.record_assigned(edit self, word: Str) -> Register fails Problem {
  register = @record_name(word)
  @names[word].is_assigned = true
  register
}

// A source may be `nil`, which isn't a name.
fn Parser.record_source(edit self, word: Str) -> Register fails Problem {
  if word == "nil" { nil_register } else { @record_name(word) }
}

// Numbers a name that's new, and records that this line has it. `check_whole` goes by those lines,
// and every name counts against the controller's registers.
fn Parser.record_name(edit self, word: Str) -> Register fails Problem {
  if edit @names.get(word) is some(name) {
    name.last_line = @line
    return name.register
  }

  if not is_name(word) { fail Problem.bad_name }
  register = Register(@names.size + 1)
  @names[word] = Name { register, first_line: @line, last_line: @line }
  register
}

fn is_name(word: Str) -> Bool {
  first = word.get(0) else return false
  not first.is_digit()
    and word.bytes.all(byte => byte.is_letter() or byte.is_digit() or byte == '_')
    and not keywords.any(keyword => keyword == word)
}

fn parse_side(word: Str) -> Side fails Problem { Side.from_name(word) else fail Problem.bad_side }

fn parse_count(word: Str) -> Int fails Problem { word.parse_digits(10) else fail Problem.bad_count }

fn parse_live(word: Str) -> CellCount? { CellCount.of(try word.parse_digits(10)) }

fn parse_registers(word: Str) -> RegisterCount? { RegisterCount.of(try word.parse_digits(10)) }
