// Typesets every mark in a note, and lists those that it couldn't read.
import ./marks
import ./problem { Problem }
import ./typeset { typeset }

// Lines and columns count from 1, and a column is a character.
pub data Position { line: Int = 1, column: Int = 1 }
pub data Flag { position: Position, mark: Text, problem: Problem }
pub data Typeset { text: Text, flags: List<Flag> }

// What a piece of the note is printed as.
type Outcome { text: Text, problem: Problem? = none }

pub fn typeset_note(note: Str) -> Typeset {
  claim result.text.bytes == marks.split(note).flat_map(piece => rewrite(piece).text.bytes)
  claim result.flags.size == marks.split(note).count(piece => rewrite(piece).problem is not none)

  var text = "", flags = List<Flag>(), position = Position {}
  for piece in marks.split(note) {
    outcome = rewrite(piece)
    text.add(outcome.text)
    if outcome.problem is some(problem) {
      flags.push(Flag { position, mark: piece.typed, problem })
    }

    position.advance(piece.typed)
  }

  Typeset { text, flags }
}

fn rewrite(piece: marks.Piece) -> Outcome {
  claim if not piece.is_mark { result.text == piece.typed and result.problem is none }
  claim if piece.is_mark {
    (result.problem is not none) == (typeset_mark(piece.typed) fails _)
  }

  claim if piece.is_mark and marks.contents(piece.typed) is some(typed) {
    (if typeset(typed) returns text { result.text == text and result.problem is none })
      and (if typeset(typed) fails problem { result.problem == problem })
  }

  claim if piece.is_mark and marks.contents(piece.typed) is none {
    result.problem == Problem.unclosed_mark
  }

  claim if result.problem is not none { result.text == piece.typed }

  if not piece.is_mark { return Outcome { text: piece.typed } }
  text = typeset_mark(piece.typed) catch problem { return Outcome { text: piece.typed, problem } }
  Outcome { text }
}

fn typeset_mark(mark: Str) -> Text {
  typeset(marks.contents(mark) else fail Problem.unclosed_mark)
}

fn Position.advance(edit self, passed: Str) {
  for char in passed.chars {
    if char == '\n' {
      @line += 1
      @column = 1
    } else {
      @column += 1
    }
  }
}
