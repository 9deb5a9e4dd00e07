import ./helpers { dashes, marks_of, shown, shown_or_refused }
import ./typeset { typeset }

test "a range can be typed in many ways" {
  typed = each(
    "10-20 ns",
    "10 - 20ns",
    "10–20 ns",
    "10 to 20 ns",
    "10..20 ns",
    "10 ns-20 ns",
    "10 ns to 0.020 us",
    "(10 ... 20) ns",
    "(1.0-2.0)e-8 s",
    "1.0e-8-2.0e-8 s",
    "10 ns to 20",
  )
  expect shown(typed) == "10–20 ns"
}

test "a range of any other form is refused" {
  expect typeset(each("5 -0.1 mm", "1-2-3 mm")) fails Problem.unexpected("-")
  expect typeset("5 to") fails :no_number
  expect typeset("(1-2 ns") fails :unclosed_bracket
  expect typeset("(1-2 ns) s") fails :unit_in_brackets
}

test "an uncertainty can be typed in many ways" {
  typed = each(
    "1.234 ± 0.056 mJ",
    "1.234+-0.056mJ",
    "1.234 mJ +/- 56 uJ",
    `1234 \pm 56 uJ`,
    "(1.234 ± 0.056) mJ",
    "(1.234 ± 0.056) x 10^-3 J",
    "1.234e-3 ± 5.6e-5 J",
    "1.234(56) mJ",
    "1.234(56)e-3 J",
    "1.234 mJ ± 0.056",
    "1.23449 ± 0.05649 mJ",
  )
  expect shown(typed) == "(1.234 ± 0.056) mJ"
}

test "an uncertainty of any other form is refused" {
  expect typeset(each("± 5 J", "5 ± J", "5() J")) fails :no_number
  expect typeset("5 +0.2/-0.1 mm") fails Problem.unexpected("+")
  expect typeset("1-2 ± 0.1 mm") fails Problem.unexpected("±")
}

test "nothing may be left over" {
  expect typeset("1.2.3 J") fails Problem.unexpected(".")
  expect typeset("5 mJ, typical") fails Problem.unexpected(",")
  expect typeset("5 fs pulses") fails Problem.unknown_unit("pulses")
}

// Two dashes

test "a range with two dashes side by side is refused" {
  typed = each(
    "400--700 nm",
    "-40--85 degC",
    "-20--10 degC",
    "1 ns--2 ns",
    "(2--3)e14 W/cm2",
    "20–−25 degC",
    "400--700 nm -> um",
  )
  expect shown_or_refused(typed) == "refused"
}

test "a range with one dash, or with its minus set apart, is read" {
  expect shown(each("-20 to -10 degC", "-20 - -10 degC")) == "−20 °C to −10 °C"
  expect shown("-40-85 degC") == "−40 °C to 85 °C"
  expect shown("400-700 nm") == "400–700 nm"
}

const spaces = ["", " ", "\u{a0}", "\r\n  "]

test "a dash is a range's minus only if it's apart from the dash before it" {
  (dash, minus) = (each(dashes), each(dashes))
  for (first, second) in [("400", "700"), ("-20", "1"), ("0", ".5"), ("2e3", "10^4")] {
    for before in spaces {
      for after in spaces {
        for typed in marks_of(first, "{before}{dash}{minus}{after}", second) {
          expect (typed, shown_or_refused(typed)) == (typed, "refused")
        }
      }
    }

    with_word = marks_of(first, " to -", second)
    for at, typed in marks_of(first, " {dash} {minus}", second) {
      expect (typed, typeset(typed)) == (typed, typeset(with_word[at]))
    }
  }
}
