import ./helpers { dashes, every_last_unit, marks_of, shown, shown_or_refused }
import ./note { Position, Typeset, typeset_note }
import ./typeset { typeset }
import ./unit { Base }

// A power of ten that may be for both numbers

test "a power of ten that may be for one number or for both is refused" {
  typed = each(
    "2-3e14 W/cm2",
    "1.5 +- 0.2e3 W",
    "1.5 +- 0.2e-3 J",
    "1.5 ± 0.2E-3 J",
    "(1 to 5e3) Hz",
    "1.5 +/- 2e-3",
    "-2..2e-3 V",
    "1 to 5 x 10^3 Hz",
    "1.5 ± 0.2 x 10^-3 J",
  )
  expect typeset(typed) fails :doubtful_power_of_ten
}

test "a power of ten on a value and not on its uncertainty is refused" {
  typed = each(
    "1.5e-3 +- 0.2 J",
    "1.5e3 +- 20 W",
    "1.5 x 10^14 ± 0.2 W/cm2",
    "(1.5E-3 +/- 0.2) J",
    "1.5e-3 J +- 0.2",
    "1.5e-3 +- 0.2",
    "1.5e3 +- 2%",
    "0e3 +- 20 W",
  )
  expect typeset(typed) fails :power_on_value_alone
}

test "a power of ten that can mean only one thing is read" {
  expect shown(each("(2-3)e14 W/cm2", "2e14-3e14 W/cm2")) == "0.2–0.3 PW/cm²"
  expect shown("1.5 J +- 2e-3 J") == "(1.500 ± 0.002) J"
  expect shown(each("1.5e3 W +- 20 W", "1.5e3 +- 2.0e1 W")) == "(1.500 ± 0.020) kW"
  expect shown("1.5e3 W +- 2%") == "(1.50 ± 0.03) kW"
  expect shown("10^3 +- 20 W") == "(1.000 ± 0.020) kW"
  expect shown("1.5e3 +- 10^2 W") == "(1.5 ± 0.1) kW"
  expect shown(each("1.5e-3 +- 0.2e-3 J", "(1.5 +- 0.2)e-3 J")) == "(1.5 ± 0.2) mJ"
  expect shown("1e-3 to 5 J") == "0.001–5 J"
  expect shown("1.5(2)e3 W") == "(1.5 ± 0.2) kW"
  expect shown("0 to 5e3 Hz") == "0–5 kHz"
  expect shown("1 to 10^3 Hz") == "0.001–1 kHz"
  expect shown("1-2eV") == "1–2 eV"
}

// A power of ten that looks like a range

test "a dash after a power of ten isn't taken for a range to a number with none" {
  typed = each(
    "10^14-15 W/cm2",
    "10¹⁴–15 W/cm2",
    "2e14-3 W/cm2",
    "2 x 10^14 - 3 W/cm2",
    "(2e14-3) W/cm2",
    "10^-6-7 mbar",
  )
  expect shown_or_refused(typed) == "refused"
}

test "a range that starts with a power of ten is read if it can mean only one thing" {
  expect shown("1e-3 to 5 J") == "0.001–5 J"
  expect shown("1e3 Hz-5 kHz") == "1–5 kHz"
  expect shown("2e14-3e14 W/cm2") == "0.2–0.3 PW/cm²"
}

const powers = ["2e14", "-2E-3", "0e3", "10^14", "-10^(-6)", "10¹⁴", "2 x 10^14", "2.5×10⁻³"]

test "after a power of ten, a dash makes a range only with another power or a unit on each end" {
  dash = each(dashes)
  for sign in [dash, "{dash} ", " {dash} ", "\u{a0}{dash}\r\n  "] {
    for first in powers {
      for second in ["15", "3", "0", "+.5", "12 500"] {
        with_word = marks_of(first, " to ", second)
        for at, typed in marks_of(first, sign, second) {
          has_two_units = typed.count("J/") == 2 and not typed.contains("->")
          expect (typed, shown_or_refused(typed))
            == (typed, if has_two_units { shown(with_word[at]) } else { "refused" })
        }
      }

      for second in ["3e14", "10^15", "10⁻⁷"] {
        expect shown("{first}{sign}{second} W") == shown("{first} to {second} W")
      }
    }
  }
}

test "a power of ten that's pasted from a PDF isn't taken for a range" {
  expect shown_or_refused(each("10−6 mbar", "10-9 Torr", "(10–3) J")) == "refused"
}

test "any other range from 10, or downwards, is read" {
  expect shown(each("10 to 6 mbar", "10 - 6 mbar")) == "10–6 mbar"
  expect shown("-10-5 V") == "−10 V to 5 V"
  expect shown("10-6.5 V") == "10–6.5 V"
  expect shown("10-20 ns") == "10–20 ns"
  expect shown("10-19 cm2") == "10–19 cm²"
  expect shown("4000-400 cm-1") == "4000–400 cm⁻¹"
}

test "a dash between whole numbers makes a range, unless it spells 10⁻¹ to 10⁻⁹" {
  dash = each(dashes)
  for first in ["10", "+10", "-10", "010", "10.0", "1", "100", "110"] {
    for second in ["0", "1", "2", "3", "4", "5", "6", "7", "8", "9", "10", "06", "+6", "6 000"] {
      for sign in [dash, "{dash} ", " {dash} "] {
        is_power = first == "10" and sign == dash and second.size == 1 and second != "0"
        for (before, after) in [("", ""), (" ", "mbar"), ("( ", " )e3 J"), ("", " 1/cm -> 1/m")] {
          typed = "{before}{first}{sign}{second}{after}"
          with_word = shown("{before}{first} to {second}{after}")
          expect (typed, shown_or_refused(typed))
            == (typed, if is_power { "refused" } else { with_word })
        }
      }
    }
  }

  expect shown("10 mbar{dash}6 mbar") == "10–6 mbar"
}

// A dash after a unit

test "a dash right after a unit isn't taken for a range to a bare number" {
  typed = each(
    "3 pW Hz-0.5",
    "0.3 pW Hz−0.5",
    "10 J cm-2 ns-0.5",
    "25.4 mm-0.1",
    "1 ns-25",
    "1500 cm-\n1",
  )
  expect shown_or_refused(typed) == "refused"
}

test "a dash after a unit is read if it's a power, has a unit after it, or is set apart" {
  expect shown("1500 cm-1") == "1500 cm⁻¹"
  expect shown("1 ns-2.5 ns") == "1–2.5 ns"
  expect shown("1 ns - 25") == "1–25 ns"
  expect shown("25.4 - 0.1 mm") == "25.4–0.1 mm"
}

test "a dash that touches a unit and isn't its power makes a range only if a unit follows" {
  (dash, arrow) = (each(dashes), each("", " -> "))
  for last in every_last_unit() + ["m2", "cm-1", "J/cm2", "J/cm²", "J/cm^(2)"] {
    chosen = if arrow.is_empty() { "" } else { arrow + last }
    for end in ["20", "2.5", "0.5", ".5", "2e3", "+2", " 2", "\r\n  1"] {
      typed = "5 {last}{dash}{end}{chosen}"
      expect (typed, shown_or_refused(typed)) == (typed, "refused")

      as_range = shown("5 {last} to {end}{chosen}")
      expect shown("5 {last}{dash}{end} {last}{chosen}") == as_range
      expect shown("5 {last} {dash} {end}{chosen}") == as_range
    }

    expect shown("5 {last}{dash}2 {last}") == shown("5 {last} to 2 {last}")
  }

  for powered in ["m2", "cm-1", "J/cm2", "J/cm²", "J/cm^(2)"] {
    expect shown_or_refused("5 {powered}{dash}2") == "refused"
  }
}

// A percentage that may be a share

test "a percentage that may be a share of a pure number is refused" {
  typed = each("1.45 +- 2%", "0.22 ± 10 %", "1.45 +/- 20 ppm", "-2 +- 2.0 percent")
  expect typeset(typed) fails :doubtful_share
  expect typeset("(1.45 +- 2%)") fails :unit_in_brackets
  expect typeset("1.45 +- -2%") fails :bad_uncertainty
}

test "a percentage is in points if it's below the value, or the mark shows that it is" {
  expect shown("99.5 +- 0.2%") == "(99.5 ± 0.2) %"
  expect shown("10 +- 2%") == "(10 ± 2) %"
  expect shown("2.1 +- 2%") == "(2 ± 2) %"
  expect shown("-50 +- 2 %") == "(−50 ± 2) %"
  expect shown("0 +- 20 ppm") == "(0 ± 20) ppm"
  expect shown(each("(1.45 +- 2) %", "1 % +- 2 %", "1 % +- 2", "1(2) %")) == "(1 ± 2) %"
  expect shown("1 +- 2 ppm/K") == "(1 ± 2) ppm/K"
}

test "a tolerance isn't multiplied into a unit with a negative power" {
  expect typeset(each("100 +- 2% cm-1", "10 +- 2 ppm K-1")) fails :unit_after_ratio
}

const plus_minus_signs = [" ± ", "+-", " +/- ", ` \pm `]
const ratio_spellings = ["%", " %", " percent", " Percent", "ppm", " PPM", " ppb"]

test "a ratio after ± is joined to any unit by a space only if the mark shows it's no tolerance" {
  (sign, ratio) = (each(plus_minus_signs), each(ratio_spellings))
  for base in Base.all {
    for (space, power) in [(" ", "-1"), ("\u{a0}", "⁻²"), (" \n ", "^(-1) s-1"), (" ", "^-1/s")] {
      rest = "{base.symbol}{power}"
      unit = "{ratio}{space}{rest}"
      for value in ["100", "1", "0", "10^2"] {
        typed = "{value}{sign}2{unit}"
        expect (typed, shown_or_refused(typed)) == (typed, "refused")
      }

      product = shown("(100 ± 2){ratio}*{rest}")
      for typed in [
        "(100{sign}2){unit}",
        "100(2){unit}",
        "100{unit}{sign}2{unit}",
        "100{unit}{sign}2",
        "100{sign}2{ratio}^1{space}{rest}",
        "100{sign}2{ratio} * {rest}",
      ] {
        expect (typed, shown_or_refused(typed)) == (typed, product)
      }

      expect shown("1 to 2{unit}") == shown("1 to 2{ratio}*{rest}")
    }
  }
}

test "after ±, a space still multiplies unless the unit starts with a ratio" {
  for base in Base.all.filter(base => base is not :percent | :ppm | :ppb) {
    for unit in ["{base.symbol} cm-1", "{base.symbol}*% cm-1", "{base.symbol}^-1 %"] {
      expect shown("100 ± 2 {unit}") == shown("(100 ± 2) {unit}")
    }
  }

  expect shown(each("10 ± 2 ppm / K", "10 ± 2 ppm /K")) == "(10 ± 2) ppm/K"
}

// Two units that don't agree

test "two units may differ only in their prefixes" {
  expect typeset(each("1 ns to 2 nm", "30 s-2 min", "1 m to 2 m2")) fails :different_units
  expect typeset("5 J ± 1 W") fails :different_units
}

test "a level whose two numbers have different prefixes is refused" {
  (first, second) = each(
    ("-140 dBc/Hz", "110 dBc/kHz"),
    ("-30 dBm/nm", "1 dBm/pm"),
    ("0 dB/MHz", "3 dB Hz-1"),
    ("-30 dBm/(nm ms)", "1 dBm/(um us)"),
  )

  expect typeset("{first} {each("to", "±")} {second}") fails :level_in_two_units
  expect typeset("-140 dBc/Hz to -110 dBc/kHz -> dBc/Hz") fails :level_in_two_units
}

test "a level in one unit is read, and so is a loss in two" {
  typed = each("-140 dBc/Hz to -110 dBc/Hz", "-140 dBc Hz-1 to -110 dBc/Hz", "-140 dBc/Hz to -110")
  expect shown(typed) == "−140 dBc/Hz to −110 dBc/Hz"
  expect shown(each("-30 dBm/um ± 1 dBm/µm", "-30 ± 1 dBm/um")) == "(−30 ± 1) dBm/µm"
  expect shown("0.2 dB/km to 0.003 dB/m") == "0.2–3 dB/km"
  expect typeset("-140 dBc/Hz to -110 dBm/kHz") fails :different_units
}

// An uncertainty with no digit to round to

test "an uncertainty is above zero" {
  expect typeset(each("5 ± 0 J", "5 ± 0.00 J", "5 ± -1 J", "5(0) J")) fails :bad_uncertainty
}

// A grating

test "a grating's grooves or lines aren't taken for grams or litres" {
  typed = each(
    "1200 g/mm",
    "600 l/mm",
    "1800 L / mm",
    "1200 g mm-1",
    "300-1200 g/mm",
    "1200 +- 5 g/mm",
    "1200 g/mm -> kg/m",
    "500 mg/mm to 2 g/mm",
  )
  expect shown_or_refused(typed) == "refused"
}

test "a unit that's only like a grating's is read, and an arrow may choose g/mm" {
  expect shown("1200 g/m") == "1.200 kg/m"
  expect shown("1200 mg/mm") == "1.200 g/mm"
  expect shown("1200 g/mm2") == "1.200 kg/mm²"
  expect shown("1.2 kg/m -> g/mm") == "1.2 g/mm"
}

// Every place where a mark can have a unit, before any arrow. The other is a unit that fits it.
fn marks_in(unit: Str, other: Str) -> List<Text> {
  amounts = ["12", "3-12", "12 ± 5", "(3-12)", "(12 ± 5)e2", "12(5)", "3 {other} to 12"]
  endings = [" to 15", " to 15 {other}", " ± 5", " ± 2 %", " -> {other}"]
  amounts.map(amount => "{amount} {unit}") + endings.map(ending => "12 {unit}{ending}")
}

test "a quantity in grams or litres per millimetre is refused, however that's spelled" {
  (top, other) = each(("g", "kg/m"), ("Grams", "mg/mm"), ("l", "kL/m"), ("litre", "L/m"))
  bottom = each("mm", "millimetre", "Millimeters")
  units = ["{top}/{bottom}", "{top} / ({bottom})", "{top}¹·{bottom}⁻¹", "{bottom}^-1*{top}"]
  for unit in dashes.map(dash => "{top} {bottom}{dash}1") + units {
    for typed in marks_in(unit, other) {
      expect (typed, shown_or_refused(typed)) == (typed, "refused")
    }

    expect shown("1.2 {other} -> {unit}").ends_with("/mm")
  }
}

test "any other unit with grams, litres or millimetres is read" {
  unit = each("g/m", "g/um", "kg/mm", "mL/mm", "g/mm2", "g2/mm", "g*mm", "mm/g", "g/mm/s", "J/mm")
  for typed in marks_in(unit, unit) {
    expect (typed, shown_or_refused(typed)) != (typed, "refused")
  }
}

// Digits alone

test "a citation and code keep their brackets" {
  result = typeset_note("See [[1]](paper.pdf) for [[35fs]],\nand x[[20]] in the script.\n")
  expect result.text == "See [[1]](paper.pdf) for 35\u{a0}fs,\nand x[[20]] in the script.\n"
  expect result.flags.map(flag => flag.position)
    == [Position { line: 1, column: 5 }, Position { line: 2, column: 6 }]
}

test "a mark with anything besides digits is typeset" {
  expect typeset_note("[[ 12 ]] [[12\n]] [[+12]] [[-5]] [[12.0]] [[12 500]] [[1-3]] [[12mm]]")
    == Typeset { text: "12 12 12 −5 12.0 12500 1–3 12\u{a0}mm", flags: [] }
}

// Which flag wins

test "of the flags that fit a range, the earliest in the judge's list wins" {
  expect typeset("1e3 Hz-25") fails :dash_after_power
  expect typeset("10^14 Hz-15") fails :dash_after_power
  expect typeset("(2-3e14 W) s") fails :doubtful_power_of_ten
  expect typeset("1 ns-1200 g/mm") fails :grating
  expect typeset("1200 g/mm--5") fails :grating
}

test "of the flags that fit an uncertainty, the earliest in the judge's list wins" {
  expect typeset("1.5e3 +- 2 % cm-1") fails :unit_after_ratio
  expect typeset(each("1.5e-3 +- 2%", "1.5 +- 2e1 %")) fails :doubtful_share
  expect typeset(each("(1.5e-3 +- 2%)", "1.5e3 +- 0 W")) fails :power_on_value_alone
  expect typeset("1.5 +- 0e3 W") fails :doubtful_power_of_ten
  expect typeset("5 J +- 0 W") fails :different_units
  expect typeset("5 +- 0 J, typical") fails :bad_uncertainty
}
