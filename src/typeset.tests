import random
import ./helpers { dashes, every_last_unit, shown, shown_or_refused }
import ./problem { Problem }
import ./unit { Base }

test "nothing may be left over" {
  expect typeset("1.2.3 J") fails Problem.unexpected(".")
  expect typeset("5 mJ, typical") fails Problem.unexpected(",")
  expect typeset("5 fs pulses") fails Problem.unknown_unit("pulses")
}

test "a range can be typed in many ways" {
  typed = each(
    "10-20 ns",
    "10 - 20ns",
    "10–20 ns",
    "10 to 20 ns",
    "10..20 ns",
    "10 ns-20 ns",
    "10 ns to 0.020 us",
    "(10 ... 20) ns",
    "(1.0-2.0)e-8 s",
    "1.0e-8-2.0e-8 s",
    "10 ns to 20",
  )
  expect shown(typed) == "10–20 ns"
}

test "a range that's wrong or could mean two things is refused" {
  expect typeset(each("1 ns to 2 nm", "30 s-2 min", "1 m to 2 m2")) fails :different_units
  expect typeset("1 to 5 x 10^3 Hz") fails :doubtful_power_of_ten
  expect typeset(each("5 -0.1 mm", "1-2-3 mm")) fails Problem.unexpected("-")
  expect typeset("5 to") fails :no_number
  expect typeset("(1-2 ns") fails :unclosed_bracket
  expect typeset("(1-2 ns) s") fails :unit_in_brackets
}

test "a dash that touches a unit and isn't its power makes a range only if a unit follows" {
  (dash, arrow) = (each(dashes), each("", " -> "))
  for last in every_last_unit() + ["m2", "cm-1", "J/cm2", "J/cm²", "J/cm^(2)"] {
    chosen = if arrow.is_empty() { "" } else { arrow + last }
    for end in ["20", "2.5", "0.5", ".5", "2e3", "+2", " 2", "\r\n  1"] {
      typed = "5 {last}{dash}{end}{chosen}"
      expect (typed, shown_or_refused(typed)) == (typed, "refused")

      as_range = shown("5 {last} to {end}{chosen}")
      expect shown("5 {last}{dash}{end} {last}{chosen}") == as_range
      expect shown("5 {last} {dash} {end}{chosen}") == as_range
    }

    expect shown("5 {last}{dash}2 {last}") == shown("5 {last} to 2 {last}")
  }

  for powered in ["m2", "cm-1", "J/cm2", "J/cm²", "J/cm^(2)"] {
    expect shown_or_refused("5 {powered}{dash}2") == "refused"
  }
}

test "an uncertainty can be typed in many ways" {
  typed = each(
    "1.234 ± 0.056 mJ",
    "1.234+-0.056mJ",
    "1.234 mJ +/- 56 uJ",
    `1234 \pm 56 uJ`,
    "(1.234 ± 0.056) mJ",
    "(1.234 ± 0.056) x 10^-3 J",
    "1.234e-3 ± 5.6e-5 J",
    "1.234(56) mJ",
    "1.234(56)e-3 J",
    "1.234 mJ ± 0.056",
    "1.23449 ± 0.05649 mJ",
  )
  expect shown(typed) == "(1.234 ± 0.056) mJ"
}

test "an uncertainty that's wrong or could mean two things is refused" {
  expect typeset(each("5 ± 0 J", "5 ± 0.00 J", "5 ± -1 J", "5(0) J")) fails :bad_uncertainty
  expect typeset("5 J ± 1 W") fails :different_units
  expect typeset("1.5 ± 0.2 x 10^-3 J") fails :doubtful_power_of_ten
  expect typeset(each("± 5 J", "5 ± J", "5() J")) fails :no_number
  expect typeset("5 +0.2/-0.1 mm") fails Problem.unexpected("+")
  expect typeset("1-2 ± 0.1 mm") fails Problem.unexpected("±")
}

test "a power of ten that may be for one number or for both is refused" {
  typed = each(
    "2-3e14 W/cm2",
    "1.5 +- 0.2e3 W",
    "1.5 +- 0.2e-3 J",
    "1.5 ± 0.2E-3 J",
    "(1 to 5e3) Hz",
    "1.5 +/- 2e-3",
    "-2..2e-3 V",
  )
  expect typeset(typed) fails :doubtful_power_of_ten
}

test "a power of ten on a value and not on its uncertainty is refused" {
  typed = each(
    "1.5e-3 +- 0.2 J",
    "1.5e3 +- 20 W",
    "1.5 x 10^14 ± 0.2 W/cm2",
    "(1.5E-3 +/- 0.2) J",
    "1.5e-3 J +- 0.2",
    "1.5e-3 +- 0.2",
    "1.5e3 +- 2%",
    "0e3 +- 20 W",
  )
  expect typeset(typed) fails :power_on_value_alone
}

test "a power of ten that can mean only one thing is read" {
  expect shown(each("(2-3)e14 W/cm2", "2e14-3e14 W/cm2")) == "0.2–0.3 PW/cm²"
  expect shown("1.5 J +- 2e-3 J") == "(1.500 ± 0.002) J"
  expect shown(each("1.5e3 W +- 20 W", "1.5e3 +- 2.0e1 W")) == "(1.500 ± 0.020) kW"
  expect shown("1.5e3 W +- 2%") == "(1.50 ± 0.03) kW"
  expect shown("10^3 +- 20 W") == "(1.000 ± 0.020) kW"
  expect shown("1.5e3 +- 10^2 W") == "(1.5 ± 0.1) kW"
  expect shown(each("1.5e-3 +- 0.2e-3 J", "(1.5 +- 0.2)e-3 J")) == "(1.5 ± 0.2) mJ"
  expect shown("1e-3 to 5 J") == "0.001–5 J"
  expect shown("1.5(2)e3 W") == "(1.5 ± 0.2) kW"
  expect shown("0 to 5e3 Hz") == "0–5 kHz"
  expect shown("1 to 10^3 Hz") == "0.001–1 kHz"
  expect shown("1-2eV") == "1–2 eV"
}

test "a percentage that may be a share of a pure number is refused" {
  typed = each("1.45 +- 2%", "0.22 ± 10 %", "1.45 +/- 20 ppm", "-2 +- 2.0 percent")
  expect typeset(typed) fails :doubtful_share
  expect typeset("(1.45 +- 2%)") fails :unit_in_brackets
  expect typeset("1.45 +- -2%") fails :bad_uncertainty
}

test "a percentage is in points if it's below the value, or the mark shows that it is" {
  expect shown("99.5 +- 0.2%") == "(99.5 ± 0.2) %"
  expect shown("10 +- 2%") == "(10 ± 2) %"
  expect shown("2.1 +- 2%") == "(2 ± 2) %"
  expect shown("-50 +- 2 %") == "(−50 ± 2) %"
  expect shown("0 +- 20 ppm") == "(0 ± 20) ppm"
  expect shown(each("(1.45 +- 2) %", "1 % +- 2 %", "1 % +- 2", "1(2) %")) == "(1 ± 2) %"
  expect shown("1 +- 2 ppm/K") == "(1 ± 2) ppm/K"
}

test "a level whose two numbers have different prefixes is refused" {
  (first, second) = each(
    ("-140 dBc/Hz", "110 dBc/kHz"),
    ("-30 dBm/nm", "1 dBm/pm"),
    ("0 dB/MHz", "3 dB Hz-1"),
    ("-30 dBm/(nm ms)", "1 dBm/(um us)"),
  )

  expect typeset("{first} {each("to", "±")} {second}") fails :level_in_two_units
  expect typeset("-140 dBc/Hz to -110 dBc/kHz -> dBc/Hz") fails :level_in_two_units
}

test "a level in one unit is read, and so is a loss in two" {
  typed = each("-140 dBc/Hz to -110 dBc/Hz", "-140 dBc Hz-1 to -110 dBc/Hz", "-140 dBc/Hz to -110")
  expect shown(typed) == "−140 dBc/Hz to −110 dBc/Hz"
  expect shown(each("-30 dBm/um ± 1 dBm/µm", "-30 ± 1 dBm/um")) == "(−30 ± 1) dBm/µm"
  expect shown("0.2 dB/km to 0.003 dB/m") == "0.2–3 dB/km"
  expect typeset("-140 dBc/Hz to -110 dBm/kHz") fails :different_units
}

test "a tolerance isn't multiplied into a unit with a negative power" {
  expect typeset(each("100 +- 2% cm-1", "10 +- 2 ppm K-1")) fails :unit_after_ratio
}

const plus_minus_signs = [" ± ", "+-", " +/- ", ` \pm `]
const ratio_spellings = ["%", " %", " percent", " Percent", "ppm", " PPM", " ppb"]

test "a ratio after ± is joined to any unit by a space only if the mark shows it's no tolerance" {
  (sign, ratio) = (each(plus_minus_signs), each(ratio_spellings))
  for base in Base.all {
    for (space, power) in [(" ", "-1"), ("\u{a0}", "⁻²"), (" \n ", "^(-1) s-1"), (" ", "^-1/s")] {
      rest = "{base.symbol}{power}"
      unit = "{ratio}{space}{rest}"
      for value in ["100", "1", "0", "10^2"] {
        typed = "{value}{sign}2{unit}"
        expect (typed, shown_or_refused(typed)) == (typed, "refused")
      }

      product = shown("(100 ± 2){ratio}*{rest}")
      for typed in [
        "(100{sign}2){unit}",
        "100(2){unit}",
        "100{unit}{sign}2{unit}",
        "100{unit}{sign}2",
        "100{sign}2{ratio}^1{space}{rest}",
        "100{sign}2{ratio} * {rest}",
      ] {
        expect (typed, shown_or_refused(typed)) == (typed, product)
      }

      expect shown("1 to 2{unit}") == shown("1 to 2{ratio}*{rest}")
    }
  }
}

test "after ±, a space still multiplies unless the unit starts with a ratio" {
  for base in Base.all.filter(base => base is not :percent | :ppm | :ppb) {
    for unit in ["{base.symbol} cm-1", "{base.symbol}*% cm-1", "{base.symbol}^-1 %"] {
      expect shown("100 ± 2 {unit}") == shown("(100 ± 2) {unit}")
    }
  }

  expect shown(each("10 ± 2 ppm / K", "10 ± 2 ppm /K")) == "(10 ± 2) ppm/K"
}

const fragments = [
  "0", "1", "5", "99", "250", ".", "e", "-", " ", " ", "±", " to ", "(", ")", "x10^", "^", "²", "⁻",
  "/", "*", "m", "fs", "J", "cm", "%", "°", "C", "dB",
]

// Most of these can't be read, which mustn't cause a panic either.
test "the house style reads back unchanged, from any jumble that can be read" (seed: u64) {
  var rng = random.new(seed)
  for _ in 0..2000 {
    var typed = "{rng.below(20)}"
    for _ in 0..rng.below(8) { typed.add(fragments[rng.below(fragments.size)]) }
    written = typeset(typed) catch _ { continue }
    if has_power_past_999(written) {
      expect typeset(written) fails :exponent_too_large
    } else if written.bytes.all(byte => byte.is_digit()) {
      expect typeset(written) fails :only_digits
      expect (typed, typeset(" {written}")) == (typed, written)
    } else if looks_like_pasted_power(written) {
      expect typeset(written) fails :pasted_power
      expect (typed, typeset(written.replace("–", " to "))) == (typed, written)
    } else {
      expect (typed, typeset(written)) == (typed, written)
    }
  }
}

fn looks_like_pasted_power(written: Str) -> Bool {
  end = written.strip_prefix("10–") else return false
  end.get(0) is some('1'..='9') and end.get(1) is not some('0'..='9' | '.')
}

fn has_power_past_999(written: Str) -> Bool {
  written.char_list()
    .split_where(char => not "⁰¹²³⁴⁵⁶⁷⁸⁹".char_list().has(char))
    .any(run => run.size > 3)
}
