// Reads numbers such as -1.50, 12 500, 3e-9 and 3 x 10^-9, from normalized text.
import scan { Scanner }
import ./number { Digit, Number }
import ./problem { Problem }

const decimal_digits = ascii_set("0123456789")

// Without a limit, a mark as short as "1e999999999 ± 1" would call for a billion zeros.
const max_exponent = 999

pub fn read_number(edit input: Scanner) -> Number {
  is_negative = read_sign(edit input)
  if read_power_of_ten(edit input) is some(exponent) { return Number(is_negative, [1], exponent) }

  whole = read_whole_part(edit input)

  // Two dots are the middle of a range.
  has_point = not input.rest.starts_with("..") and input.eat(".")
  fraction = if has_point { input.eat_while(decimal_digits) } else { "" }
  if whole.is_empty() and fraction.is_empty() { fail Problem.no_number }
  if input.rest.starts_with(",") { fail Problem.comma }

  exponent = read_exponent(edit input) else 0
  Number(is_negative, digits_of(whole + fraction), exponent - fraction.size)
}

// Reads the "e-9" or the " x 10^-9" that may follow a number.
pub fn read_exponent(edit input: Scanner) -> Int? {
  var ahead = copy input
  exponent = if ahead.eat("e") or ahead.eat("E") {
    try read_integer(edit ahead)  // With no digits, it's the start of a unit, such as eV.
  } else if ahead.eat_token("*") or ahead.eat_token("x") or ahead.eat_token("X") {
    _ = ahead.skip_to_token()
    try read_power_of_ten(edit ahead)
  } else {
    return none
  }

  input = ahead
  exponent
}

// Reads the "(56)" of "1.234(56)", which is an uncertainty in the value's last digits.
pub fn read_last_digits(edit input: Scanner, value: Number) -> Number? {
  if not input.eat("(") { return none }
  digits = input.eat_while(decimal_digits)
  if digits.is_empty() { fail Problem.no_number }
  if not input.eat(")") { fail Problem.unclosed_bracket }

  Number(false, digits_of(digits), value.place)
}

// Reads "^2", "^-2", "^(-2)" or "^{-2}".
pub fn read_raised(edit input: Scanner) -> Int? {
  var ahead = copy input
  if not ahead.eat("^") { return none }
  closer = if ahead.eat("(") { ")" } else if ahead.eat("\{") { "}" } else { "" }
  power = try read_integer(edit ahead)
  if not ahead.eat(closer) { return none }

  input = ahead
  power
}

// Reads a power, with or without a sign.
pub fn read_integer(edit input: Scanner) -> Int? {
  var ahead = copy input
  is_negative = read_sign(edit ahead)
  digits = ahead.eat_while(decimal_digits)
  if digits.is_empty() { return none }
  size = digits.parse_digits(10) else fail Problem.exponent_too_large
  if size > max_exponent { fail Problem.exponent_too_large }

  input = ahead
  if is_negative { -size } else { size }
}

fn read_power_of_ten(edit input: Scanner) -> Int? {
  var ahead = copy input
  if not ahead.eat("10") { return none }
  exponent = try read_raised(edit ahead)

  input = ahead
  exponent
}

// Returns whether it's a minus.
fn read_sign(edit input: Scanner) -> Bool { not input.eat("+") and input.eat("-") }

// The digits may be in groups of three, as in 12 500.
fn read_whole_part(edit input: Scanner) -> Text {
  var whole = copy input.eat_while(decimal_digits)
  if not 1 <= whole.size <= 3 { return whole }

  while input.rest.starts_with(" ") and input.rest.skip(1, decimal_digits) == 4 {
    _ = input.eat(" ")
    whole.add(input.eat_while(decimal_digits))
  }

  whole
}

fn digits_of(text: Str) -> List<Digit> { text.bytes.map(byte => Digit(byte - '0')) }
