// Typesets every mark in a note, and lists those that it couldn't read.
import ./marks
import ./problem { Problem }
import ./rounding { Cap }
import ./typeset { typeset }
import ./unit_choice { Rule }

// Lines and columns count from 1, and a column is a character.
pub data Position { line: Int = 1, column: Int = 1 }
pub data Flag { position: Position, mark: Text, problem: Problem }
pub data Typeset { text: Text, flags: List<Flag> }

// What a piece of the note is printed as.
type Outcome { text: Text, problem: Problem? = none }

pub fn typeset_note(note: Str, rules: [Rule] = [], cap: Cap? = none) -> Typeset {
  claim result.text.bytes
    == marks.split(note).flat_map(piece => rewrite(piece, rules, cap).text.bytes)
  claim result.flags.size
    == marks.split(note).count(piece => rewrite(piece, rules, cap).problem is not none)
  spec pieces = marks.split(note)
  claim every at, piece in pieces {
    if rewrite(piece, rules, cap).problem is some(problem) {
      any flag in result.flags { is_flag_for(flag, typed_text(pieces[..at]), piece, problem) }
    }
  }

  var text = "", flags = List<Flag>(), position = Position {}
  for done, piece in marks.split(note) {
    // There are as many flags as unreadable marks so far.
    invariant flags.size
      == pieces[..done].count(earlier => rewrite(earlier, rules, cap).problem is not none)
    invariant is_at_end_of(position, typed_text(pieces[..done]))

    // Each unreadable mark so far has its own flag, at the place where it starts.
    invariant every at, earlier in pieces[..done] {
      if rewrite(earlier, rules, cap).problem is some(problem) {
        any flag in flags {
          is_flag_for(flag, typed_text(pieces[..at]), earlier, problem)
        }
      }
    }

    outcome = rewrite(piece, rules, cap)
    text.add(outcome.text)
    if outcome.problem is some(problem) {
      flags.push(Flag { position, mark: piece.typed, problem })
    }

    proof columns_carry_on(typed_text(pieces[..done]), piece.typed.bytes)
    position.advance(piece.typed)
  }

  Typeset { text, flags }
}

fn rewrite(piece: marks.Piece, rules: [Rule], cap: Cap?) -> Outcome {
  claim if not piece.is_mark { result.text == piece.typed and result.problem is none }
  claim if piece.is_mark {
    (result.problem is not none) == (typeset_mark(piece.typed, rules, cap) fails _)
  }

  claim if piece.is_mark and marks.contents(piece.typed) is some(typed) {
    (if typeset(typed, rules, cap) returns text { result.text == text and result.problem is none })
      and (if typeset(typed, rules, cap) fails problem { result.problem == problem })
  }

  claim if piece.is_mark and marks.contents(piece.typed) is none {
    result.problem == Problem.unclosed_mark
  }

  claim if result.problem is not none { result.text == piece.typed }

  // A citation or an index in code, such as x[[2]], keeps its brackets.
  claim if piece.is_mark and marks.contents(piece.typed) is some(typed) {
    result.problem is not none or any byte in typed.bytes { byte is not '0'..='9' }
  }

  if not piece.is_mark { return Outcome { text: piece.typed } }
  text = typeset_mark(piece.typed, rules, cap) catch problem {
    return Outcome { text: piece.typed, problem }
  }

  Outcome { text }
}

fn typeset_mark(mark: Str, rules: [Rule], cap: Cap?) -> Text {
  typeset(marks.contents(mark) else fail Problem.unclosed_mark, rules, cap)
}

fn Position.advance(edit self, passed: Str) {
  claim @line == old @line + passed.bytes.count_of('\n')
  claim @column == column_after(old @column, passed.bytes)

  for char in passed.chars {
    invariant _rest.size <= passed.size and _rest.bytes == passed.bytes[passed.size - _rest.size..]
    invariant @line == old @line + passed.bytes[..passed.size - _rest.size].count_of('\n')
    invariant @column == column_after(old @column, passed.bytes[..passed.size - _rest.size])

    spec end = passed.size - _rest.size
    spec start = end - char.utf8_size()
    prove 0 <= start
    prove (passed[start] == '\n') == (char == '\n') and not 128 <= passed[start] < 192
    prove every at in start + 1..end { 128 <= passed[at] < 192 }
    proof passing_a_char(old @column, passed.bytes, start, end)
    if char == '\n' {
      @line += 1
      @column = 1
    } else {
      @column += 1
    }
  }
}

spec fn typed_text(pieces: [marks.Piece]) -> [u8] { pieces.flat_map(piece => piece.typed.bytes) }

spec fn is_flag_for(flag: Flag, before: [u8], mark: marks.Piece, problem: Problem) -> Bool {
  is_at_end_of(flag.position, before) and flag.mark == mark.typed and flag.problem == problem
}

spec fn is_at_end_of(position: Position, text: [u8]) -> Bool {
  position.line == 1 + text.count_of('\n') and position.column == column_after(1, text)
}

// In UTF-8, the bytes from 128 to 191 continue a character.
spec fn column_after(column: Int, text: [u8]) -> Int {
  last = text.last() else return column
  if last == '\n' { return 1 }
  column_after(column, text[..text.size - 1]) + if 128 <= last < 192 { 0 } else { 1 }
}

proof fn columns_carry_on(before: [u8], passed: [u8]) {
  claim column_after(1, before + passed) == column_after(column_after(1, before), passed)
}

proof fn passing_a_char(column: Int, text: [u8], start: Int, end: Int) {
  require 0 <= start < end <= text.size and not 128 <= text[start] < 192
  require every at in start + 1..end { 128 <= text[at] < 192 }
  claim text[..end].count_of('\n') == text[..start].count_of('\n') + Int(text[start] == '\n')
  claim column_after(column, text[..end])
    == if text[start] == '\n' { 1 } else { column_after(column, text[..start]) + 1 }

  if start + 1 < end { passing_a_char(column, text, start, end - 1) }
}
