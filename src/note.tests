test "marks are replaced, and the prose is untouched" {
  expect typeset_note("\u{feff}A  [[1500 fs]] pulse,\r\n1500 fs\tlong")
    == Typeset { text: "\u{feff}A  1.500\u{a0}ps pulse,\r\n1500 fs\tlong", flags: [] }
}

test "an unreadable mark stays as typed, and is flagged where it starts" {
  result = typeset_note("[[1\nJ]] é [[ 3  Furlongs ]]\n[[2 W] [[2 W]]")
  expect result.text == "1\u{a0}J é [[ 3  Furlongs ]]\n[[2 W] 2\u{a0}W"
  expect result.flags == [
    Flag {
      position: Position { line: 2, column: 7 },
      mark: "[[ 3  Furlongs ]]",
      problem: :unknown_unit("Furlongs"),
    },
    Flag { position: Position { line: 3, column: 1 }, mark: "[[", problem: :unclosed_mark },
  ]
}

test "a citation and code keep their brackets" {
  result = typeset_note("See [[1]](paper.pdf) for [[35fs]],\nand x[[20]] in the script.\n")
  expect result.text == "See [[1]](paper.pdf) for 35\u{a0}fs,\nand x[[20]] in the script.\n"
  expect result.flags.map(flag => flag.position)
    == [Position { line: 1, column: 5 }, Position { line: 2, column: 6 }]
}

test "a mark with anything besides digits is typeset" {
  expect typeset_note("[[ 12 ]] [[12\n]] [[+12]] [[-5]] [[12.0]] [[12 500]] [[1-3]] [[12mm]]")
    == Typeset { text: "12 12 12 −5 12.0 12500 1–3 12\u{a0}mm", flags: [] }
}
