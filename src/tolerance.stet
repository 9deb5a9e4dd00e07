// Turns a tolerance such as "100 mJ ± 2 %" into an uncertainty in the value's own unit.
import ./comparison
import ./digit_values { powers_multiply, ten_to, whole, whole_from_the_front, whole_with_digit }
import ./number { Digit, Number }
import ./unit { Unit, ratio_exponent }

// The power of ten that a tolerance's unit stands for, if the tolerance is a share of the value.
pub fn share_exponent(value_unit: Unit, tolerance_unit: Unit) -> Int? {
  exponent = try ratio_exponent(try tolerance_unit.sole_base())
  if value_unit.is_empty() or value_unit.is_level() or may_be_points(value_unit, exponent) {
    return none
  }

  exponent
}

// The exact product, without the zeros that it has beyond the value's last place. So 2 % of 100 is
// 2, and 2 % of 100.0 is 2.0.
pub fn share_of(value: Number, share: Number) -> Number {
  claim is_share(result, value, share)

  var digits = product(value.digits, share.digits), place = value.place + share.place
  while place < value.place and digits.last() == 0 {
    invariant whole(digits) * ten_to(place - value.place - share.place)
      == whole(value.digits) * whole(share.digits)

    _ = digits.pop()
    place += 1
  }

  Number(share.is_negative, digits, place)
}

// It's the value's size times the share, exactly. It ends where that product does, less any zeros
// beyond the value's last place.
pub spec fn is_share(part: Number, value: Number, share: Number) -> Bool {
  dropped = part.place - (value.place + share.place)
  0 <= dropped <= max(-share.place, 0)
    and whole(part.digits) * ten_to(dropped) == whole(value.digits) * whole(share.digits)
    and (part.place >= value.place or part.digits.last() != 0)
    and part.is_negative == (share.is_negative and part.digits.size > 0)
}

pub fn swamps(tolerance: Number, value: Number) -> Bool {
  claim result == is_no_larger(value, tolerance)

  not tolerance.is_negative and comparison.is_at_most(value, tolerance)
}

// Without its sign, the value is at most the tolerance.
pub spec fn is_no_larger(value: Number, tolerance: Number) -> Bool {
  not tolerance.is_negative
    and comparison.is_worth_at_most(value.digits, value.place, tolerance.digits, tolerance.place)
}

// Long multiplication.
fn product(left: [Digit], right: [Digit]) -> List<Digit> {
  claim whole(result) == whole(left) * whole(right)

  var digits = List.filled(left.size + right.size, Digit(0))
  for row, multiplier in reverse right {
    invariant every at in 0..row { digits[at] == 0 }
    invariant whole(digits) == whole(left) * whole(right[row..])

    spec before = digits
    spec weight = ten_to(right.size - row - 1)  // What the multiplier's place is worth.
    var carry = 0
    for column, digit in reverse left {
      invariant digits.size == before.size and 0 <= carry <= 9
      invariant whole(digits) + carry * ten_to(left.size - column) * weight
        == whole(before) + multiplier * whole(left[column..]) * weight

      sum = Int(digits[row + column + 1]) + Int(multiplier) * Int(digit) + carry

      // Changing one digit changes the whole by that much at its place.
      proof whole_with_digit(digits, row + column + 1, Digit(sum % 10))
      proof powers_multiply(left.size - column - 1, right.size - row - 1)
      proof whole_from_the_front(left[column..])
      digits[row + column + 1] = Digit(sum % 10)
      carry = sum / 10
    }

    proof whole_with_digit(digits, row, Digit(carry))
    proof powers_multiply(left.size, right.size - row - 1)
    digits[row] = Digit(carry)
  }

  digits
}

// In "50 % ± 2 %" the tolerance is percentage points, and so it may be in "10 ppm/K ± 2 ppm". Of a
// compound unit, a coarser ratio can only be a share, as in "10 ppm/K ± 5 %".
fn may_be_points(value_unit: Unit, tolerance_exponent: Int) -> Bool {
  if value_unit.sole_base() is some(base) { return base.is_ratio() }

  value_unit.bases_above_slash().any(base => {
    ratio_exponent(base) is some(exponent) and tolerance_exponent <= exponent
  })
}
