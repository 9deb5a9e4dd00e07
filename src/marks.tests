fn marks_in(note: Str) -> Text {
  split(note).filter(piece => piece.is_mark).map(piece => piece.typed).join(" ")
}

test "marks are found" {
  expect marks_in("") == ""
  expect marks_in("a [[1 J]] é [[2 µJ]][[]]") == "[[1 J]] [[2 µJ]] [[]]"
  expect marks_in("wrapped [[1\nJ]]") == "[[1\nJ]]"
  expect marks_in("[[[5 nm]]]") == "[[5 nm]]"
}

test "other brackets are prose" { expect marks_in(`[1] a[b[0]] x\[[1]] [ [2]]`) == "" }

test "a mark that's never closed doesn't swallow the next" {
  expect marks_in("[[1 J] and [[2 J]] and [[") == "[[ [[2 J]] [["
  expect contents("[[") is none
  expect contents("[[2 J]]") == "2 J"
}

test "of more than two brackets, the last pair opens a mark and the first pair closes it" {
  expect marks_in("[[[[1]]]]") == "[[1]]"
  expect marks_in("[[[") == "[["
  expect marks_in("[[]]]") == "[[]]"
  expect marks_in(`\[[[1]]`) == "[[1]]"
}

test "a pair after a backslash opens nothing, even inside a mark that it spoils" {
  expect marks_in(`[[1 \[[2]]`) == "[["
}
