// What a printed number says to someone who reads it. Only claims use this.
import ./number { Number }

// It has the number's sign and significant digits, and no others, as "−0.0150" does for −150.
pub spec fn has_digits_of(numeral: [u8], number: Number) -> Bool {
  sign = if number.is_negative { "−".bytes } else { [] }
  if not sign.is_prefix_of(numeral) { return false }

  unsigned = numeral[sign.size..]
  point = point_in(unsigned)
  figures = if point == unsigned.size { unsigned } else { unsigned.without(point) }
  leading_zeros = repeated_byte('0', figures.size - number.digits.size)
  point > 0 and figures == leading_zeros + number.digits.map(digit => '0' + digit)
}

// How many digits follow its decimal point.
pub spec fn decimals_in(numeral: [u8]) -> Int { max(numeral.size - point_in(numeral) - 1, 0) }

spec fn point_in(numeral: [u8]) -> Int { numeral.find_where(byte => byte == '.') else numeral.size }

// Times ten to this exponent, it's the number, with the same significant digits.
pub spec fn is_numeral_for(numeral: [u8], exponent: Int, number: Number) -> Bool {
  has_digits_of(numeral, number) and exponent - decimals_in(numeral) == number.place
}

// A whole number in superscript, as in ⁻¹².
pub spec fn raised(number: Int) -> [u8] {
  signed_decimal(number).flat_map(byte => raised_byte(byte))
}

pub spec fn raised_byte(byte: u8) -> [u8] {
  match byte {
    '0' => "⁰".bytes
    '1' => "¹".bytes
    '2' => "²".bytes
    '3' => "³".bytes
    '4' => "⁴".bytes
    '5' => "⁵".bytes
    '6' => "⁶".bytes
    '7' => "⁷".bytes
    '8' => "⁸".bytes
    '9' => "⁹".bytes
    else => "⁻".bytes
  }
}
