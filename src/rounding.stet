// Rounds a value and its uncertainty to the same decimal place, by their digits alone.
import ./number { Digit, Number }

pub type Measurement { pub readonly value: Number, pub readonly uncertainty: Number }
  claim @value.place == @uncertainty.place
  claim 1 <= @uncertainty.digits.size <= 2 and not @uncertainty.is_negative

// The uncertainty keeps at most two significant digits, and the value ends where it does.
pub fn Measurement.new(value: Number, uncertainty: Number) -> Measurement {
  require not uncertainty.is_zero() and not uncertainty.is_negative

  place = uncertainty.place + max(uncertainty.digits.size - 2, 0)
  var rounded = round_to(uncertainty, place)

  // A carry makes 0.0996 into 0.100, which is one digit too many.
  if rounded.digits.size > 2 { rounded = round_to(uncertainty, place + 1) }

  Measurement { value: round_to(value, rounded.place), uncertainty: rounded }
}

pub fn Measurement.shifted(self, places: Int) -> Measurement {
  Measurement { value: @value.shifted(places), uncertainty: @uncertainty.shifted(places) }
}

// Whichever of the two has its first digit further to the left.
pub fn Measurement.wider(self) -> Number {
  if @value.magnitude() >= @uncertainty.magnitude() { @value } else { @uncertainty }
}

// Returns the nearest number that ends at `place`. A tie goes to the even digit.
pub fn round_to(number: Number, place: Int) -> Number {
  digits = if place <= number.place {
    number.digits + List.filled(number.place - place, Digit(0))
  } else {
    rounded_off(number.digits, place - number.place)
  }

  Number(number.is_negative, digits, place)
}

// Drops the last `count` digits.
fn rounded_off(digits: [Digit], count: Int) -> List<Digit> {
  require count > 0

  if count > digits.size { return [] }

  kept = digits[..digits.size - count]
  dropped = digits[digits.size - count..]
  is_odd = kept.last() is some(last) and last % 2 == 1
  is_up = if dropped[0] == 5 {
    is_odd or dropped[1..].any(digit => digit != 0)
  } else {
    dropped[0] > 5
  }

  if is_up { plus_one(kept) } else { copy kept }
}

fn plus_one(digits: [Digit]) -> List<Digit> {
  at = digits.find_last_where(digit => digit != 9)
    else return [Digit(1)] + List.filled(digits.size, Digit(0))

  digits[..at] + [Digit(digits[at] + 1)] + List.filled(digits.size - at - 1, Digit(0))
}
