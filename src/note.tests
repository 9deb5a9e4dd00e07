test "marks are replaced, and the prose is untouched" {
  expect typeset_note("\u{feff}A  [[1500 fs]] pulse,\r\n1500 fs\tlong")
    == Typeset { text: "\u{feff}A  1.500\u{a0}ps pulse,\r\n1500 fs\tlong", flags: [] }
}

test "an unreadable mark stays as typed, and is flagged where it starts" {
  result = typeset_note("[[1\nJ]] é [[ 3  Furlongs ]]\n[[2 W] [[2 W]]")
  expect result.text == "1\u{a0}J é [[ 3  Furlongs ]]\n[[2 W] 2\u{a0}W"
  expect result.flags == [
    Flag {
      position: Position { line: 2, column: 7 },
      mark: "[[ 3  Furlongs ]]",
      problem: :unknown_unit("Furlongs"),
    },
    Flag { position: Position { line: 3, column: 1 }, mark: "[[", problem: :unclosed_mark },
  ]
}
