// The terms of the reader's claims.
part of parser

spec fn Parser.is_valid(self) -> Bool {
  steps_fit(@workload.code, @names.size)
    and (@first_swap_line is not none or has_no_swap(@workload.code))
    and every _, name in @names { 1 <= name.register <= @names.size }
}

// This goes by the calls that the reader has made, and not by what it has kept of them.
spec fn was_named(word: Str, line: Int) -> Bool {
  any Parser.record_name(parser, named) returned _ { named == word and parser.line == line }
}

spec fn Parser.has_true_lines(self) -> Bool {
  every word, name in @names {
    was_named(word, name.first_line) and was_named(word, name.last_line)
  }
}

spec fn Parser.has_swapped(self, word: Str) -> Bool {
  @names.get(word) is some(name) and name.is_swapped
}

spec fn Parser.has_every_swap(self) -> Bool {
  every Parser.add_swap(_, _, other) returned _ { @has_swapped(other) }
}

spec fn was_named_elsewhere(word: Str, line: Int) -> Bool {
  any Parser.record_name(parser, named) returned _ { named == word and parser.line != line }
}

// Each CR or LF ends a line here, since the empty one inside a CR LF has no comment.
spec fn hides_no_line(text: [u8]) -> Bool {
  end = text.find_where(byte => byte is '\n' | '\r') else return not has_break_in_comment(text)
  not has_break_in_comment(text[..end]) and hides_no_line(text[end + 1..])
}

spec fn has_break_in_comment(line: [u8]) -> Bool {
  comment = line.cut('#').1 else return false
  comment.contains("\u{2028}")
    or comment.contains("\u{2029}")
    or comment.contains("\u{85}")
    or comment.contains("\u{b}")
    or comment.contains("\u{c}")
}
