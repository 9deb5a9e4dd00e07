// Typesets every mark in a note, and lists those that it couldn't read.
import ./marks
import ./problem { Problem }
import ./typeset { typeset }

// Lines and columns count from 1, and a column is a character.
pub data Position { line: Int = 1, column: Int = 1 }
pub data Flag { position: Position, mark: Text, problem: Problem }
pub data Typeset { text: Text, flags: List<Flag> }

pub fn typeset_note(note: Str) -> Typeset {
  var text = "", flags = List<Flag>(), position = Position {}
  for piece in marks.split(note) {
    written = rewrite(piece) catch problem {
      flags.push(Flag { position, mark: piece.typed, problem })
      copy piece.typed
    }

    text.add(written)
    position.advance(piece.typed)
  }

  Typeset { text, flags }
}

fn rewrite(piece: marks.Piece) -> Text {
  if not piece.is_mark { return piece.typed }
  typeset(marks.contents(piece.typed) else fail Problem.unclosed_mark)
}

fn Position.advance(edit self, passed: Str) {
  for char in passed.chars {
    if char == '\n' {
      @line += 1
      @column = 1
    } else {
      @column += 1
    }
  }
}
