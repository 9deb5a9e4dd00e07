// Decimal numbers, kept as their digits, so that nothing is ever rounded in binary.
import ./digit_values { only_zeros_are_zero, whole, whole_splits }
import ./numerals { decimals_in, has_digits_of }

pub type Digit = u8 where it <= 9

// The significant digits of a number, most significant first. Zero has none.
pub type Digits = List<Digit> where it.is_empty() or it[0] != 0

// `place` is the power of ten of the last digit, so 1.50 has the digits 150 and the place -2.
pub data Number { is_negative: Bool, digits: Digits, place: Int }
  where not (is_negative and digits.is_empty())

// Drops leading zeros, and the sign of a zero.
pub fn Number.new(is_negative: Bool, digits: [Digit], place: Int) -> Number {
  claim whole(result.digits) == whole(digits)

  first = digits.find_where(digit => digit != 0) else digits.size
  proof whole_splits(digits, first)
  proof only_zeros_are_zero(digits[..first])
  Number { is_negative: is_negative and first < digits.size, digits: copy digits[first..], place }
}

pub fn Number.is_zero(self) -> Bool { @digits.is_empty() }

// The power of ten of the first digit. For a zero, that's the last one that was written.
pub fn Number.magnitude(self) -> Int { @place + max(@digits.size - 1, 0) }

// Multiplies by a power of ten, which only moves the decimal point.
pub fn Number.shifted(self, places: Int) -> Number { Number { ..self, place: @place + places } }

// Whether digits and a decimal point can show it. They can't show a 5 in the hundreds, since the
// zeros of 500 would pass for significant digits.
pub fn Number.fits_decimal_text(self) -> Bool { @place <= 0 or @is_zero() }

// Writes the digits with a decimal point, as in 0.050.
pub fn Number.decimal_text(self) -> Text {
  require @fits_decimal_text()
  claim has_digits_of(result.bytes, self) and decimals_in(result.bytes) == max(-@place, 0)

  decimals = max(-@place, 0)
  var text = "0".repeat(max(decimals + 1 - @digits.size, 0))
  for digit in @digits { text.push('0' + digit) }
  if decimals > 0 { text.insert(text.size - decimals, ".") }
  if @is_negative { "−" + text } else { text }
}
