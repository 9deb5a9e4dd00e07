// Turns a tolerance such as "100 mJ ± 2 %" into an uncertainty in the value's own unit.
import ./number { Digit, Number }
import ./unit { Base, Unit }

// The power of ten that a tolerance's unit stands for, if the tolerance is a share of the value.
pub fn share_exponent(value_unit: Unit, tolerance_unit: Unit) -> Int? {
  if value_unit.is_empty() { return none }

  // In "50 % ± 2 %" it's percentage points, and 2 % of a level in dBm isn't 2 % of the power.
  if sole_base(value_unit) is some(base) {
    if ratio_exponent(base) is not none or not starts_at_zero(base) { return none }
  }

  ratio_exponent(try sole_base(tolerance_unit))
}

// The exact product, without the zeros that it has beyond the value's last place. So 2 % of 100 is
// 2, and 2 % of 100.0 is 2.0.
pub fn share_of(value: Number, share: Number) -> Number {
  var digits = product(value.digits, share.digits), place = value.place + share.place
  while place < value.place and digits.last() == 0 {
    _ = digits.pop()
    place += 1
  }

  Number(share.is_negative, digits, place)
}

// Long multiplication.
fn product(left: [Digit], right: [Digit]) -> List<Digit> {
  var digits = List.filled(left.size + right.size, Digit(0))
  for row, multiplier in reverse right {
    var carry = 0
    for column, digit in reverse left {
      sum = Int(digits[row + column + 1]) + Int(multiplier) * Int(digit) + carry
      digits[row + column + 1] = Digit(sum % 10)
      carry = sum / 10
    }

    digits[row] = Digit(carry)
  }

  digits
}

fn sole_base(unit: Unit) -> Base? {
  [factor] = unit.factors else return none
  if factor.power == 1 { factor.base } else { none }
}

table ratio_exponent(base: Base) -> Int? {
  :percent => -2
  :ppm     => -6
  :ppb     => -9
  else     => none
}

fn starts_at_zero(base: Base) -> Bool {
  base is not :celsius | :fahrenheit | :decibel | :decibel_milliwatt | :decibel_carrier
}
