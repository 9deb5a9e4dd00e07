// Splits a note into prose and [[marks]].

const opener = "[["
const closer = "]]"

// A mark's `typed` includes its brackets. One that's never closed is just the opening pair.
pub data Piece { typed: Str, is_mark: Bool }

pub fn split(note: Str) -> List<Piece> {
  claim result.flat_map(piece => piece.typed.bytes) == note.bytes
  claim every piece in result {
    if piece.is_mark { piece.typed.starts_with("[[") }
  }

  claim every at, piece in result { is_cut_right(note.bytes, size_of(result[..at]), piece) }

  var pieces = List<Piece>(), done = 0
  while find_opener(note, done) is some(start) {
    invariant pieces.flat_map(piece => piece.typed.bytes) == note.bytes[..done]
    invariant size_of(pieces) == done
    invariant every at, piece in pieces { is_cut_right(note.bytes, size_of(pieces[..at]), piece) }

    end = start + mark_size(note[start..])
    pieces.push(Piece { typed: note[done..start], is_mark: false })
    pieces.push(Piece { typed: note[start..end], is_mark: true })
    done = end
  }

  pieces.push(Piece { typed: note[done..], is_mark: false })
  pieces
}

spec fn size_of(pieces: [Piece]) -> Int { pieces.sum(piece => piece.typed.size) }

// A mark starts wherever one opens, and nowhere else. So none is left in the prose, or swallowed by
// another mark.
spec fn is_cut_right(note: [u8], start: Int, piece: Piece) -> Bool {
  end = start + piece.typed.size
  if piece.is_mark {
    opens_mark(note, start)
      and ends_mark(note, start, end)
      and every at in start + 1..end { not opens_mark(note, at) }
  } else {
    every at in start..end { not opens_mark(note, at) }
  }
}

spec fn opens_mark(note: [u8], at: Int) -> Bool {
  has_pair(note, at, '[') and note.get(at + 2) != '[' and note.get(at - 1) != '\\'
}

// A mark ends with the first ]]. If a [[ comes before any, it's just its own opening pair.
spec fn ends_mark(note: [u8], start: Int, end: Int) -> Bool {
  if end == start + 2 {
    every at in end..note.size { not closes_mark(note, start, at) }
  } else {
    closes_mark(note, start, end - 2)
  }
}

spec fn closes_mark(note: [u8], start: Int, at: Int) -> Bool {
  at >= start + 2 and has_pair(note, at, ']') and every inside in start + 2..at {
    not has_pair(note, inside, '[') and not has_pair(note, inside, ']')
  }
}

spec fn has_pair(note: [u8], at: Int, bracket: u8) -> Bool {
  note.get(at) == bracket and note.get(at + 1) == bracket
}

// What's between a mark's brackets, or none if it's never closed.
pub fn contents(mark: Str) -> Str? {
  claim if result is some(inside) { mark == "[[{inside}]]" }
  claim if mark.starts_with("[[") and mark.ends_with("]]") { result is not none }

  (try mark.strip_prefix(opener)).strip_suffix(closer)
}

// In [[[5 nm]]] the inner pair opens the mark. A pair after a backslash opens nothing.
fn find_opener(note: Str, from: Int) -> Int? {
  claim if result is some(found) { from <= found and opens_mark(note.bytes, found) }
  claim every skipped in from..(result else note.size) { not opens_mark(note.bytes, skipped) }

  var at = from
  loop {
    invariant from <= at
    invariant every skipped in from..at { not opens_mark(note.bytes, skipped) }

    proof pairs_appear(note.bytes, at, opener.bytes)
    at += try note.bytes[at..].find_bytes(opener)
    if note.get(at + opener.size) != '[' and note.get(at - 1) != '\\' { return at }
    at += 1
  }
}

// A mark has to close before the next one opens, so that a missing ]] spoils only its own mark.
fn mark_size(from_opener: Str) -> Int {
  claim 2 <= result <= from_opener.size and ends_mark(from_opener.bytes, 0, result)

  (up_to_next, _) = from_opener[opener.size..].cut_text(opener)
  prove every at in 2..up_to_next.size + 1 {
    has_pair(from_opener.bytes, at, ']') == appears_at(up_to_next.bytes, closer.bytes, at - 2)
  }

  size = up_to_next.find_bytes(closer) else return opener.size
  opener.size + size + closer.size
}

proof fn pairs_appear(note: [u8], from: Int, pair: [u8]) {
  require pair.size == 2 and pair[0] == pair[1]
  claim every at in from..note.size {
    if from >= 0 {
      has_pair(note, at, pair[0]) == appears_at(note[from..], pair, at - from)
    }
  }
}
