import ./typeset { typeset }

// With ordinary spaces, so that the cases are easy to read.
fn shown(typed: Str) -> Text {
  typeset(typed).replace("\u{a0}", " ") catch _ { "refused" }
}

test "a range with two dashes side by side is refused" {
  typed = each(
    "400--700 nm",
    "-40--85 degC",
    "-20--10 degC",
    "1 ns--2 ns",
    "(2--3)e14 W/cm2",
    "20–−25 degC",
    "400--700 nm -> um",
  )
  expect shown(typed) == "refused"
}

test "a range with one dash, or with its minus set apart, is read" {
  expect shown(each("-20 to -10 degC", "-20 - -10 degC")) == "−20 °C to −10 °C"
  expect shown("-40-85 degC") == "−40 °C to 85 °C"
  expect shown("400-700 nm") == "400–700 nm"
}
