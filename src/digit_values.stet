// What a list of digits is worth. Only claims use this, since the program never works it out.
import ./number { Digit }

pub spec fn ten_to(power: Int) -> Int {
  claim result >= 1

  if power <= 0 { 1 } else { 10 * ten_to(power - 1) }
}

pub spec fn whole(digits: [Digit]) -> Int {
  claim 0 <= result < ten_to(digits.size)

  last = digits.last() else return 0
  10 * whole(digits[..digits.size - 1]) + last
}

pub proof fn whole_splits(digits: [Digit], at: Int) {
  require 0 <= at <= digits.size
  claim whole(digits) == whole(digits[..at]) * ten_to(digits.size - at) + whole(digits[at..])

  if at < digits.size { whole_splits(digits[..digits.size - 1], at) }
}

pub proof fn only_zeros_are_zero(digits: [Digit]) {
  claim (whole(digits) == 0) == every digit in digits { digit == 0 }
}

pub proof fn nines_are_one_short(digits: [Digit]) {
  require every digit in digits { digit == 9 }
  claim whole(digits) == ten_to(digits.size) - 1
}

pub proof fn powers_multiply(a: Int, b: Int) {
  require a >= 0 and b >= 0
  claim ten_to(a + b) == ten_to(a) * ten_to(b)
}

pub proof fn whole_from_the_front(digits: [Digit]) {
  require digits.size > 0
  claim whole(digits) == digits[0] * ten_to(digits.size - 1) + whole(digits[1..])
}

pub proof fn whole_with_digit(digits: [Digit], at: Int, digit: Digit) {
  require 0 <= at < digits.size
  claim whole(digits.with_item_at(at, digit))
    == whole(digits) + (digit - digits[at]) * ten_to(digits.size - at - 1)

  if at < digits.size - 1 { whole_with_digit(digits[..digits.size - 1], at, digit) }
}

pub proof fn longer_is_larger(short: [Digit], long: [Digit]) {
  claim if short.size < long.size and long[0] != 0 { whole(short) < whole(long) }

  if short.size < long.size {
    whole_from_the_front(long)  // Its first digit is worth at least a 1 in that place.
    powers_multiply(short.size, long.size - 1 - short.size)  // That's beyond all of the short one.
  }
}

pub proof fn first_difference_decides(left: [Digit], right: [Digit]) {
  claim if left.size == right.size { (left <= right) == (whole(left) <= whole(right)) }

  if left.size == right.size and left.size > 0 {
    whole_from_the_front(left)   // A first digit outweighs all that follow it.
    whole_from_the_front(right)  // The same holds of the other number.
    first_difference_decides(left[1..], right[1..])
  }
}
