test "spaces, blank lines, comments, Windows line ends and a byte-order mark are ignored" {
  text = "\u{feff}  nm \r\n\r\n \t\n  # furlongs\r\n\u{a0}J/cm2\t"
  expect read(text) == read("nm\nJ/cm2\n") and read(text).size == 2
  expect read(each("", "\u{feff}", "\u{feff}# nm")) == []
}

test "a unit is typed in any way that a mark allows" {
  expect read(each("1/cm", "/cm", "cm⁻¹", "centimetres^-1")) == read("cm-1")
}

test "the first line of any other form is refused" {
  expect read("# Lengths\nmm\n\nfurlongs\nleagues") fails BadLine {
    line: 4,
    problem: :unknown_unit("furlongs"),
  }

  expect read(each("nm # wavelengths", "nm, um", "um -> nm", "(nm)")) fails BadLine {
    line: 1,
    problem: :no_rule,
  }
}
