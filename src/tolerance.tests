import ./helpers { shown, shown_or_refused }
import ./typeset { typeset }
import ./unit { Base, Factor, Power }

test "a tolerance may be a share of the value" {
  expect shown("100 mJ ± 2%") == "(100 ± 2) mJ"
  expect shown("100.0 mJ ± 2%") == "(100.0 ± 2.0) mJ"
  expect shown("-75 mV +/- 2 percent") == "(−75.0 ± 1.5) mV"
  expect shown("1.234 J/cm2 ± 5 %") == "(1.234 ± 0.062) J/cm²"
  expect shown("80 MHz ± 10 ppm") == "(80.0000 ± 0.0008) MHz"
  expect typeset(each("0 J ± 2 %", "5 J ± 0 %", "5 J ± -2 %")) fails :bad_uncertainty
}

test "a percentage isn't a share of a ratio, a level or a temperature" {
  expect shown(each("50 ± 2 %", "50 % ± 2 %")) == "(50 ± 2) %"
  expect typeset(each("50 % ± 2 ppm", "10 dBm ± 2 %", "25 °C ± 2 %")) fails :different_units
}

test "a percentage isn't a share of a ratio or a level that's per something" {
  ratios = ["10 ppm/K ± 2 ppm", "0.5 %/K ± 0.1 %", "50 ppm/K ± 500 ppb"]
  levels = ["-140 dBc/Hz ± 2 %", "-30 dBm/nm ± 10 %", "-150 dB/Hz ± 2 %"]
  for typed in ratios[..] + levels {
    expect (typed, shown_or_refused(typed)) == (typed, "refused")
  }
}

test "a percentage is a share of a loss, a drift or a finer ratio" {
  expect shown("0.20 dB/km ± 5 %") == "(0.20 ± 0.01) dB/km"
  expect shown("25 °C/W ± 4 %") == "(25 ± 1) °C/W"
  expect shown("10 ppm/K ± 5 %") == "(10.0 ± 0.5) ppm/K"
}

fn number_of(whole: Int) -> Number {
  Number(false, "{whole}".bytes.map(byte => Digit(byte - '0')), 0)
}

test "long multiplication agrees with integer arithmetic" (left: u32, right: u16) {
  expect share_of(number_of(left), number_of(right)) == number_of(Int(left) * Int(right))
}

type Place = Int where -6 <= it <= 6

test "a share drops only the zeros beyond the value's last place" (
  value: u32,
  value_place: Place,
  is_negative: Bool,
  share: u16,
  share_place: Place,
) {
  var exact = Int(value) * Int(share), place = value_place + share_place
  for _ in share_place..0 {
    if exact > 0 and exact % 10 == 0 { (exact, place) = (exact / 10, place + 1) }
  }

  signed = Number(is_negative, number_of(value).digits, value_place)
  part = share_of(signed, number_of(share).shifted(share_place))
  expect part.digits == number_of(exact).digits and not part.is_negative
  if exact > 0 { expect part.place == place }
}

// Points are typed in the value's own ratio or a finer one, as in 50 ppm/K ± 500 ppb.
table may_be_points_of(tolerance: Base, value: Base) -> Bool {
  _            | :percent => true
  :ppm or :ppb | :ppm     => true
  :ppb         | :ppb     => true
  _            | _        => false
}

fn unit_of(factors: [(Base, Power)]) -> Unit {
  Unit(factors.map(((base, power)) => Factor { prefix: :unprefixed, base, power }))
}

test "a tolerance is a share of a compound unit, unless that's a level or it may be in points" {
  (ratio, exponent) = each((Base.percent, -2), (Base.ppm, -6), (Base.ppb, -9))
  for first in Base.all {
    for second in Base.all {
      for power in [Power(-2), -1, 1] {
        above: List<Base> = if power > 0 { [first, second] } else { [first] }
        is_level = above.has(:decibel_milliwatt)
          or above.has(:decibel_carrier)
          or (above.has(:decibel) and (first == :hertz or second == :hertz))

        may_be_points = above.any(base => may_be_points_of(ratio, base))
        expected = if is_level or may_be_points { none } else { exponent }
        value_unit = unit_of([(first, 1), (second, power)])
        expect (first, second, power, share_exponent(value_unit, unit_of([(ratio, 1)])))
          == (first, second, power, expected)
      }
    }
  }
}
