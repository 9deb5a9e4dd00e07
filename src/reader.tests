import ./helpers { dashes, shown, shown_or_refused }
import ./typeset { typeset }

test "a range with two dashes side by side is refused" {
  typed = each(
    "400--700 nm",
    "-40--85 degC",
    "-20--10 degC",
    "1 ns--2 ns",
    "(2--3)e14 W/cm2",
    "20–−25 degC",
    "400--700 nm -> um",
  )
  expect shown_or_refused(typed) == "refused"
}

test "a range with one dash, or with its minus set apart, is read" {
  expect shown(each("-20 to -10 degC", "-20 - -10 degC")) == "−20 °C to −10 °C"
  expect shown("-40-85 degC") == "−40 °C to 85 °C"
  expect shown("400-700 nm") == "400–700 nm"
}

const spaces = ["", " ", "\u{a0}", "\r\n  "]

// Every way to give two ends their units, brackets and an arrow.
fn marks_of(first: Str, sign: Str, second: Str) -> List<Text> {
  ends = "{first}{sign}{second}"
  marks: List<Text> = [
    ends,
    "{ends} mm",
    "({ends}) mm",
    "({ends})e3 mm",
    "{first} J/mm{sign}{second}",
    "{first} J/mm{sign}{second} J/um",
  ]

  marks + ["{ends} mm -> um", "({ends}) mm→um", "{first} J/mm{sign}{second} -> J/m"]
}

test "a dash is a range's minus only if it's apart from the dash before it" {
  (dash, minus) = (each(dashes), each(dashes))
  for (first, second) in [("400", "700"), ("-20", "1"), ("0", ".5"), ("2e3", "10^4")] {
    for before in spaces {
      for after in spaces {
        for typed in marks_of(first, "{before}{dash}{minus}{after}", second) {
          expect (typed, shown_or_refused(typed)) == (typed, "refused")
        }
      }
    }

    with_word = marks_of(first, " to -", second)
    for at, typed in marks_of(first, " {dash} {minus}", second) {
      expect (typed, typeset(typed)) == (typed, typeset(with_word[at]))
    }
  }
}

test "a grating's grooves or lines aren't taken for grams or litres" {
  typed = each(
    "1200 g/mm",
    "600 l/mm",
    "1800 L / mm",
    "1200 g mm-1",
    "300-1200 g/mm",
    "1200 +- 5 g/mm",
    "1200 g/mm -> kg/m",
  )
  expect shown_or_refused(typed) == "refused"
}

test "a unit that's only like a grating's is read, and an arrow may choose g/mm" {
  expect shown("1200 g/m") == "1.200 kg/m"
  expect shown("1200 mg/mm") == "1.200 g/mm"
  expect shown("1200 g/mm2") == "1.200 kg/mm²"
  expect shown("1.2 kg/m -> g/mm") == "1.2 g/mm"
}

// Every place where a mark can have a unit, before any arrow. The other is a unit that fits it.
fn marks_in(unit: Str, other: Str) -> List<Text> {
  amounts = ["12", "3-12", "12 ± 5", "(3-12)", "(12 ± 5)e2", "12(5)", "3 {other} to 12"]
  endings = [" to 15", " to 15 {other}", " ± 5", " ± 2 %", " -> {other}"]
  amounts.map(amount => "{amount} {unit}") + endings.map(ending => "12 {unit}{ending}")
}

test "a quantity in grams or litres per millimetre is refused, however that's spelled" {
  (top, other) = each(("g", "kg/m"), ("Grams", "mg/mm"), ("l", "kL/m"), ("litre", "L/m"))
  bottom = each("mm", "millimetre", "Millimeters")
  units = ["{top}/{bottom}", "{top} / ({bottom})", "{top}¹·{bottom}⁻¹", "{bottom}^-1*{top}"]
  for unit in dashes.map(dash => "{top} {bottom}{dash}1") + units {
    for typed in marks_in(unit, other) {
      expect (typed, shown_or_refused(typed)) == (typed, "refused")
    }

    expect shown("1.2 {other} -> {unit}").ends_with("/mm")
  }
}

test "any other unit with grams, litres or millimetres is read" {
  unit = each("g/m", "g/um", "kg/mm", "mL/mm", "g/mm2", "g2/mm", "g*mm", "mm/g", "g/mm/s", "J/mm")
  for typed in marks_in(unit, unit) {
    expect (typed, shown_or_refused(typed)) != (typed, "refused")
  }
}

test "a dash after a power of ten isn't taken for a range to a number with none" {
  typed = each(
    "10^14-15 W/cm2",
    "10¹⁴–15 W/cm2",
    "2e14-3 W/cm2",
    "2 x 10^14 - 3 W/cm2",
    "(2e14-3) W/cm2",
    "10^-6-7 mbar",
  )
  expect shown_or_refused(typed) == "refused"
}

test "a range that starts with a power of ten is read if it can mean only one thing" {
  expect shown("1e-3 to 5 J") == "0.001–5 J"
  expect shown("1e3 Hz-5 kHz") == "1–5 kHz"
  expect shown("2e14-3e14 W/cm2") == "0.2–0.3 PW/cm²"
}

test "a power of ten that's pasted from a PDF isn't taken for a range" {
  expect shown_or_refused(each("10−6 mbar", "10-9 Torr", "(10–3) J")) == "refused"
}

test "any other range from 10, or downwards, is read" {
  expect shown(each("10 to 6 mbar", "10 - 6 mbar")) == "10–6 mbar"
  expect shown("-10-5 V") == "−10 V to 5 V"
  expect shown("10-6.5 V") == "10–6.5 V"
  expect shown("10-20 ns") == "10–20 ns"
  expect shown("10-19 cm2") == "10–19 cm²"
  expect shown("4000-400 cm-1") == "4000–400 cm⁻¹"
}

const powers = ["2e14", "-2E-3", "0e3", "10^14", "-10^(-6)", "10¹⁴", "2 x 10^14", "2.5×10⁻³"]

test "after a power of ten, a dash makes a range only with another power or a unit on each end" {
  dash = each(dashes)
  for sign in [dash, "{dash} ", " {dash} ", "\u{a0}{dash}\r\n  "] {
    for first in powers {
      for second in ["15", "3", "0", "+.5", "12 500"] {
        with_word = marks_of(first, " to ", second)
        for at, typed in marks_of(first, sign, second) {
          has_two_units = typed.count("J/") == 2 and not typed.contains("->")
          expect (typed, shown_or_refused(typed))
            == (typed, if has_two_units { shown(with_word[at]) } else { "refused" })
        }
      }

      for second in ["3e14", "10^15", "10⁻⁷"] {
        expect shown("{first}{sign}{second} W") == shown("{first} to {second} W")
      }
    }
  }
}

test "a dash between whole numbers makes a range, unless it spells 10⁻¹ to 10⁻⁹" {
  dash = each(dashes)
  for first in ["10", "+10", "-10", "010", "10.0", "1", "100", "110"] {
    for second in ["0", "1", "2", "3", "4", "5", "6", "7", "8", "9", "10", "06", "+6", "6 000"] {
      for sign in [dash, "{dash} ", " {dash} "] {
        is_power = first == "10" and sign == dash and second.size == 1 and second != "0"
        for (before, after) in [("", ""), (" ", "mbar"), ("( ", " )e3 J"), ("", " 1/cm -> 1/m")] {
          typed = "{before}{first}{sign}{second}{after}"
          with_word = shown("{before}{first} to {second}{after}")
          expect (typed, shown_or_refused(typed))
            == (typed, if is_power { "refused" } else { with_word })
        }
      }
    }
  }

  expect shown("10 mbar{dash}6 mbar") == "10–6 mbar"
}

test "a dash right after a unit isn't taken for a range to a bare number" {
  typed = each(
    "3 pW Hz-0.5",
    "0.3 pW Hz−0.5",
    "10 J cm-2 ns-0.5",
    "25.4 mm-0.1",
    "1 ns-25",
    "1500 cm-\n1",
  )
  expect shown_or_refused(typed) == "refused"
}

test "a dash after a unit is read if it's a power, has a unit after it, or is set apart" {
  expect shown("1500 cm-1") == "1500 cm⁻¹"
  expect shown("1 ns-2.5 ns") == "1–2.5 ns"
  expect shown("1 ns - 25") == "1–25 ns"
  expect shown("25.4 - 0.1 mm") == "25.4–0.1 mm"
}

test "what can't be told from a range, or from amperes, is read as one" {
  expect shown("10-19 cm2") == "10–19 cm²"
  expect shown("25.4 - 0.1 mm") == "25.4–0.1 mm"
  expect shown("6328 A") == "6.328 kA"
}
