// Splits a note into prose and [[marks]].

const opener = "[["
const closer = "]]"

// A mark's `typed` includes its brackets. One that's never closed is just the opening pair.
pub data Piece { typed: Str, is_mark: Bool }

pub fn split(note: Str) -> List<Piece> {
  claim result.flat_map(piece => piece.typed.bytes) == note.bytes
  claim every piece in result {
    if piece.is_mark { piece.typed.starts_with("[[") }
  }

  var pieces = List<Piece>(), done = 0
  while find_opener(note, done) is some(start) {
    invariant pieces.flat_map(piece => piece.typed.bytes) == note.bytes[..done]

    end = start + mark_size(note[start..])
    pieces.push(Piece { typed: note[done..start], is_mark: false })
    pieces.push(Piece { typed: note[start..end], is_mark: true })
    done = end
  }

  pieces.push(Piece { typed: note[done..], is_mark: false })
  pieces
}

// What's between a mark's brackets, or none if it's never closed.
pub fn contents(mark: Str) -> Str? { (try mark.strip_prefix(opener)).strip_suffix(closer) }

// In [[[5 nm]]] the inner pair opens the mark. A pair after a backslash opens nothing.
fn find_opener(note: Str, from: Int) -> Int? {
  var at = from
  loop {
    at += try note.bytes[at..].find_bytes(opener)
    if note.get(at + opener.size) != '[' and note.get(at - 1) != '\\' { return at }
    at += 1
  }
}

// A mark has to close before the next one opens, so that a missing ]] spoils only its own mark.
fn mark_size(from_opener: Str) -> Int {
  (up_to_next, _) = from_opener[opener.size..].cut_text(opener)
  size = up_to_next.find_bytes(closer) else return opener.size
  opener.size + size + closer.size
}
