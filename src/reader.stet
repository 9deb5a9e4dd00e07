// Reads what's typed between a pair of marks.
import scan { Scanner }
import ./number { Number }
import ./number_reader { read_exponent, read_last_digits, read_number }
import ./problem { Problem }
import ./quantity { Amount, Quantity, has_same_bases, is_same_number }
import ./rounding { Measurement }
import ./spelling
import ./tolerance
import ./unit { Unit }
import ./unit_reader { eat_after_spaces, read_unit }

// One number, with the unit that's typed right after it.
type Term { number: Number, notation: Notation, unit: Unit }

type Notation =
  | plain       // 1500
  | bare_power  // 10^3
  | scientific  // 1.5e3 or 1.5 x 10^3

const plain_characters = ascii_set("0123456789+-. ")

pub fn read(typed: Str) -> Quantity {
  // However two numbers are joined, a power of ten that may be for both is never guessed at.
  claim if succeeds {
    after read_term returned first {
      every read_term returned second { not is_doubtful_pair(first, second) }
    }
  }

  text = spelling.normalize(typed)
  var input = scan.new(text.trim())
  quantity = if input.eat("(") { read_bracketed(edit input) } else { read_terms(edit input) }
  if not input.is_at_end() {
    fail Problem.unexpected(input.rest.trim_start().first_chars(1))
  }

  quantity
}

fn read_bracketed(edit input: Scanner) -> Quantity {
  inside = read_terms(edit input)
  if not input.eat_token(")") { fail Problem.unclosed_bracket }
  if not inside.unit.is_empty() { fail Problem.unit_in_brackets }

  read_after_bracket(edit input, inside.amount)
}

// What follows a closing bracket covers the whole amount, as in "(1 to 5) x 10^3 Hz".
fn read_after_bracket(edit input: Scanner, amount: Amount) -> Quantity {
  exponent = read_exponent(edit input) else 0
  Quantity { amount: amount.shifted(exponent), unit: read_unit(edit input) }
}

fn read_terms(edit input: Scanner) -> Quantity {
  first = read_term(edit input)
  if first.unit.is_empty() and read_last_digits(edit input, first.number) is some(uncertainty) {
    return read_after_bracket(edit input, uncertain(first.number, uncertainty))
  }

  if eat_one_of(edit input, ["±", "+/-", "+-", `\pm`]) {
    return with_uncertainty(first, read_term(edit input))
  }

  if eat_range_sign(edit input) {
    (from, to, unit) = in_one_unit(first, read_term(edit input))
    return Quantity { amount: :range(trim_zero(from, to), trim_zero(to, from)), unit }
  }

  Quantity { amount: :single(first.number), unit: first.unit }
}

fn with_uncertainty(first: Term, second: Term) -> Quantity {
  if tolerance.share_exponent(first.unit, second.unit) is some(exponent) {
    uncertainty = tolerance.share_of(first.number, second.number.shifted(exponent))
    return Quantity { amount: uncertain(first.number, uncertainty), unit: first.unit }
  }

  (value, uncertainty, unit) = in_one_unit(first, second)
  Quantity { amount: uncertain(value, uncertainty), unit }
}

// An uncertainty of zero has no digit to round to.
fn uncertain(value: Number, uncertainty: Number) -> Amount {
  if uncertainty.is_zero() or uncertainty.is_negative { fail Problem.bad_uncertainty }
  :uncertain(Measurement(value, uncertainty))
}

fn read_term(edit input: Scanner) -> Term {
  _ = input.skip_to_token()
  start = input.offset()
  number = read_number(edit input)
  notation = notation_of(input.text_since(start))
  Term { number, notation, unit: read_unit(edit input) }
}

// Anything that isn't known to be plain has a power of ten, so a new way to type one is covered
// too.
fn notation_of(typed: Str) -> Notation {
  claim (result == :plain)
    == every byte in typed.bytes { byte is '0'..='9' | '+' | '-' | '.' | ' ' }
  claim (result == :bare_power)
    == (typed.starts_with("10^") or typed.starts_with("+10^") or typed.starts_with("-10^"))

  if typed.skip(0, plain_characters) == typed.size { return :plain }
  if ["10^", "+10^", "-10^"].any(start => typed.starts_with(start)) {
    :bare_power
  } else {
    :scientific
  }
}

fn eat_range_sign(edit input: Scanner) -> Bool {
  // The hyphen in "5 -0.1 mm" looks like a minus, and may be a tolerance on one side.
  rest = input.rest.trim_start()
  is_minus = input.rest.starts_with(" ") and rest.starts_with("-") and not rest.starts_with("- ")
  not is_minus and eat_one_of(edit input, ["to", "...", "..", "…", "-"])
}

fn eat_one_of(edit input: Scanner, signs: [Str]) -> Bool {
  for sign in signs {
    if eat_after_spaces(edit input, sign) { return true }
  }

  false
}

// Returns both numbers in one unit. If only one of them has a unit, it's for both.
fn in_one_unit(first: Term, second: Term) -> (Number, Number, Unit) {
  claim if succeeds {
    is_kept(first, result.0, result.2) and is_kept(second, result.1, result.2)
  }

  claim if succeeds {
    result.2 == if first.unit.is_empty() { second.unit } else { first.unit }
  }

  claim (fails :doubtful_power_of_ten) == is_doubtful_pair(first, second)

  if first.unit.is_empty() {
    // In "1 to 5e3 Hz", the power of ten might be for both as well.
    is_doubtful = first.notation == :plain and second.notation == :scientific
    if is_doubtful and not first.number.is_zero() { fail Problem.doubtful_power_of_ten }
    return (first.number, second.number, second.unit)
  }

  if second.unit.is_empty() { return (first.number, second.number, first.unit) }
  if not first.unit.is_like(second.unit) { fail Problem.different_units }

  (first.number, second.number.shifted(second.unit.scale() - first.unit.scale()), first.unit)
}

// The first would be another number if the second's power of ten were for it too, and has no unit
// or power of its own to show that it isn't.
spec fn is_doubtful_pair(first: Term, second: Term) -> Bool {
  second.notation == :scientific
    and first.number.digits.size > 0
    and first.unit.factors.size == 0
    and first.notation == :plain
}

spec fn is_kept(term: Term, number: Number, unit: Unit) -> Bool {
  if term.unit.factors.size == 0 { return number == term.number }
  has_same_bases(unit, term.unit) and is_same_number(number, unit, term.number, term.unit)
}

// A zero has no significant digits to keep, so it shows no more decimals than the range's other
// end. Otherwise "0 Hz to 80 MHz" would start at 0.000000.
fn trim_zero(end: Number, other_end: Number) -> Number {
  if end.is_zero() { Number { ..end, place: max(end.place, other_end.place) } } else { end }
}
