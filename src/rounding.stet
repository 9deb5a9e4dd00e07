// Rounds a number, or a value and its uncertainty to the same place, by their digits alone.
import ./digit_values { nines_are_one_short, only_zeros_are_zero, ten_to, whole, whole_splits }
import ./number { Digit, Number }

// The most significant digits that a number keeps. README.md gives these limits for --digits.
pub type Cap = Int where 2 <= it <= 15

pub type Uncertainty = Number where not it.is_zero() and not it.is_negative

pub type Measurement { pub readonly value: Number, pub readonly uncertainty: Number }
  claim @value.place == @uncertainty.place
  claim 1 <= @uncertainty.digits.size <= 2 and not @uncertainty.is_negative

// The uncertainty keeps at most two significant digits, and the value ends where it does.
pub fn Measurement.new(value: Number, uncertainty: Uncertainty) -> Measurement {
  claim is_rounding_of(result, value, uncertainty)

  rounded = capped(uncertainty, 2)
  Measurement { value: round_to(value, rounded.place), uncertainty: rounded }
}

// A value that would have more than `cap` digits is rounded to that many, and its uncertainty ends
// where it does. Both are rounded afresh, since rounding twice can miss the nearest number.
pub fn Measurement.capped(value: Number, uncertainty: Uncertainty, cap: Cap) -> Measurement {
  claim is_capping_of(result, Measurement(value, uncertainty), value, uncertainty, cap)

  // Capped or not, each is the nearest number to the one that was typed.
  claim is_rounded(result.value, value) and is_rounded(result.uncertainty, uncertainty)

  in_full = Measurement(value, uncertainty)
  if in_full.value.digits.size <= cap { return in_full }

  short_value = round_to_digits(value, cap)
  short_uncertainty = round_to(uncertainty, short_value.place)

  // An uncertainty must never vanish, so 1064.2 ± 0.1 keeps its digits.
  if short_uncertainty.is_zero() { return in_full }

  Measurement { value: short_value, uncertainty: short_uncertainty }
}

pub fn Measurement.shifted(self, places: Int) -> Measurement {
  Measurement { value: @value.shifted(places), uncertainty: @uncertainty.shifted(places) }
}

// Whichever of the two has its first digit further to the left.
pub fn Measurement.wider(self) -> Number {
  if @value.magnitude() >= @uncertainty.magnitude() { @value } else { @uncertainty }
}

pub fn capped(number: Number, cap: Cap) -> Number {
  claim is_capped(result, number, cap)

  if number.digits.size > cap { round_to_digits(number, cap) } else { number }
}

fn round_to_digits(number: Number, count: Cap) -> Number {
  require not number.is_zero()
  claim is_rounded_to_digits(result, number, count)

  place = number.magnitude() + 1 - count
  rounded = round_to(number, place)

  // A carry makes 0.0996 into 0.100, which is one digit too many.
  if rounded.digits.size > count { round_to(number, place + 1) } else { rounded }
}

// Returns the nearest number that ends at `place`. A tie goes to the even digit.
pub fn round_to(number: Number, place: Int) -> Number {
  claim result.place == place and is_rounded(result, number)

  digits = if place <= number.place {
    with_zeros(number.digits, number.place - place)
  } else {
    rounded_off(number.digits, place - number.place)
  }

  Number(number.is_negative, digits, place)
}

// Drops the last `count` digits.
fn rounded_off(digits: [Digit], count: Int) -> List<Digit> {
  require count > 0
  claim is_nearest(whole(result), ten_to(count), whole(digits))

  if count > digits.size { return [] }

  kept = digits[..digits.size - count]
  dropped = digits[digits.size - count..]
  proof whole_splits(digits, kept.size)
  proof whole_splits(dropped, 1)
  proof only_zeros_are_zero(dropped[1..])
  is_odd = kept.last() is some(last) and last % 2 == 1
  is_up = if dropped[0] == 5 {
    is_odd or dropped[1..].any(digit => digit != 0)
  } else {
    dropped[0] > 5
  }

  if is_up { plus_one(kept) } else { copy kept }
}

fn plus_one(digits: [Digit]) -> List<Digit> {
  claim whole(result) == whole(digits) + 1

  // The nines at the end become zeros, and the digit before them goes up.
  end = if digits.find_last_where(digit => digit != 9) is some(at) { at + 1 } else { 0 }
  raised: List<Digit> = if end == 0 {
    [1]
  } else {
    digits[..end - 1] + [Digit(digits[end - 1] + 1)]
  }

  proof whole_splits(digits, end)
  proof nines_are_one_short(digits[end..])
  with_zeros(raised, digits.size - end)
}

fn with_zeros(digits: [Digit], count: Size) -> List<Digit> {
  claim whole(result) == whole(digits) * ten_to(count)

  longer = digits + List.filled(count, Digit(0))
  proof whole_splits(longer, digits.size)
  proof only_zeros_are_zero(longer[digits.size..])
  longer
}

pub spec fn is_rounding_of(rounded: Measurement, value: Number, uncertainty: Number) -> Bool {
  is_rounded(rounded.value, value)
    and is_rounded(rounded.uncertainty, uncertainty)
    and rounded.uncertainty.digits.size == min(uncertainty.digits.size, 2)
    and is_capped(rounded.uncertainty, uncertainty, 2)
}

// `in_full` is the measurement with no cap.
pub spec fn is_capping_of(
  shown: Measurement,
  in_full: Measurement,
  value: Number,
  uncertainty: Number,
  cap: Int,
) -> Bool {
  if in_full.value.digits.size <= cap { return shown == in_full }

  (is_rounded_to_digits(shown.value, value, cap) and is_rounded(shown.uncertainty, uncertainty))
    or (shown == in_full and any short: Number {
      is_rounded_to_digits(short, value, cap) and vanishes_at(short.place, uncertainty)
    })
}

spec fn vanishes_at(place: Int, number: Number) -> Bool {
  place > number.place and is_nearest(0, ten_to(place - number.place), whole(number.digits))
}

pub spec fn is_capped(shown: Number, exact: Number, cap: Int) -> Bool {
  if exact.digits.size <= cap { shown == exact } else { is_rounded_to_digits(shown, exact, cap) }
}

// It ends at the exact number's `count`th digit, or one earlier if a carry there would add a digit.
spec fn is_rounded_to_digits(rounded: Number, exact: Number, count: Int) -> Bool {
  place = exact.place + exact.digits.size - count
  has_carry = any long: Number {
    long.place == place and is_rounded(long, exact) and long.digits.size > count
  }

  is_rounded(rounded, exact)
    and rounded.digits.size == count
    and (rounded.place == place or (rounded.place == place + 1 and has_carry))
}

// No number that ends at the same place is nearer to the exact one.
spec fn is_rounded(rounded: Number, exact: Number) -> Bool {
  has_right_sign = rounded.is_negative == (exact.is_negative and rounded.digits.size > 0)
  has_right_sign
    and if rounded.place <= exact.place {
      whole(rounded.digits) == whole(exact.digits) * ten_to(exact.place - rounded.place)
    } else {
      is_nearest(whole(rounded.digits), ten_to(rounded.place - exact.place), whole(exact.digits))
    }
}

// So many steps miss the exact number by less than half a step, or by half if they're even.
spec fn is_nearest(steps: Int, step: Int, exact: Int) -> Bool {
  miss = max(steps * step - exact, exact - steps * step)
  2 * miss < step or (2 * miss == step and steps % 2 == 0)
}
