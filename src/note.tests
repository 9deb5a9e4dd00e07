test "marks are replaced, and the prose is untouched" {
  expect typeset_note("\u{feff}A  [[1500 fs]] pulse,\r\n1500 fs\tlong")
    == Typeset { text: "\u{feff}A  1.500\u{a0}ps pulse,\r\n1500 fs\tlong", flags: [] }
}

test "an unreadable mark stays as typed, and is flagged where it starts" {
  result = typeset_note("[[1\nJ]] é [[ 3  Furlongs ]]\n[[2 W] [[2 W]]")
  expect result.text == "1\u{a0}J é [[ 3  Furlongs ]]\n[[2 W] 2\u{a0}W"
  expect result.flags == [
    Flag {
      position: Position { line: 2, column: 7 },
      mark: "[[ 3  Furlongs ]]",
      problem: :unknown_unit("Furlongs"),
    },
    Flag { position: Position { line: 3, column: 1 }, mark: "[[", problem: :unclosed_mark },
  ]
}

test "an escaped mark, a third bracket, a wrapped mark and one that's never closed" {
  result =
    typeset_note("\\[[1500 fs]] and [[[1500 fs]]] and [[1500\r\nfs]].\r\n[[2 W] then [[2000 W]]")
  expect result.text.replace("\u{a0}", " ")
    == "\\[[1500 fs]] and [1.500 ps] and 1.500 ps.\r\n[[2 W] then 2.000 kW"
  expect result.flags
    == [Flag { position: Position { line: 3, column: 1 }, mark: "[[", problem: :unclosed_mark }]
}
