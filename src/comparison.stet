// Compares numbers exactly, by their digits alone.
import ./digit_values { first_difference_decides, longer_is_larger, ten_to, whole }
import ./number { Digit, Digits, Number }
import ./rounding { round_to }

// They may have different digits, as 1.5 and 1.50 do.
pub fn is_equal(left: Number, right: Number) -> Bool {
  claim result == has_same_value(left, right)

  left.is_negative == right.is_negative and is_at_most(left, right) and is_at_most(right, left)
}

// Their signs are ignored.
pub fn is_at_most(left: Number, right: Number) -> Bool {
  claim result == is_worth_at_most(left.digits, left.place, right.digits, right.place)

  place = min(left.place, right.place)  // At the finer place, neither loses a digit.
  are_digits_at_most(round_to(left, place).digits, round_to(right, place).digits)
}

fn are_digits_at_most(left: Digits, right: Digits) -> Bool {
  claim result == (whole(left) <= whole(right))

  proof longer_is_larger(left, right)
  proof longer_is_larger(right, left)
  proof first_difference_decides(left, right)
  if left.size == right.size { left <= right } else { left.size < right.size }
}

pub spec fn has_same_value(left: Number, right: Number) -> Bool {
  place = min(left.place, right.place)
  left.is_negative == right.is_negative
    and whole(left.digits) * ten_to(left.place - place)
      == whole(right.digits) * ten_to(right.place - place)
}

// Each list of digits ends at its own place.
pub spec fn is_worth_at_most(
  left: [Digit],
  left_place: Int,
  right: [Digit],
  right_place: Int,
) -> Bool {
  place = min(left_place, right_place)
  whole(left) * ten_to(left_place - place) <= whole(right) * ten_to(right_place - place)
}
