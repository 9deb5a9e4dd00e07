// Reads units such as mJ/cm^2, W cm-2 and ps/(nm km), from normalized text.
import scan { Scanner }
import unicode
import ./number_reader { read_integer, read_raised }
import ./problem { Problem }
import ./tokens { eat_after_spaces, is_next }
import ./unit { Factor, Power, Prefix, Unit }
import ./unit_names

// A factor, and how it's spelled. In "m^1" a power is typed, though it's the same factor as "m".
type TypedFactor { factor: Factor, word: Str, has_typed_power: Bool }

// Returns an empty unit if none comes next.
pub fn read_unit(edit input: Scanner) -> Unit {
  var factors = List<Factor>()
  if starts_unit(input) {
    factors = read_product(edit input, is_divisor: false)
  } else if input.rest.starts_with(" 1/") {
    _ = input.eat(" 1")
  }

  while eat_after_spaces(edit input, "/") {
    for factor in read_divisor(edit input) {
      factors.push(Factor { ..factor, power: -factor.power })
    }
  }

  Unit(factors)
}

// Returns none unless the text is one unit and nothing else.
pub fn read_lone_unit(text: Str) -> Unit? {
  spaced = " " + text.trim()  // As it would be after a number, which "1/cm" needs.
  var input = scan.new(spaced)
  unit = read_unit(edit input)
  if unit.is_empty() or not input.is_at_end() { none } else { unit }
}

// Whether it starts with %, ppm or ppb, with no power typed on it, and then a space and a unit.
pub fn starts_spaced_ratio(typed_unit: Str) -> Bool {
  var ahead = scan.new(typed_unit)
  word = read_word(edit ahead)
  starts_unit(ahead) and unit_names.look_up(word) is some(factor) and factor.base.is_ratio()
}

fn read_divisor(edit input: Scanner) -> List<Factor> {
  has_brackets = input.eat_token("(")
  factors = read_product(edit input, is_divisor: true)
  if has_brackets {
    if not input.eat_token(")") { fail Problem.unclosed_bracket }
    check_no_power_is_left(input)
  }

  // People disagree on whether J/kg K divides by K.
  is_continued = starts_unit(input) or is_next(input, "*")
  if is_continued or (factors.size > 1 and not has_brackets) { fail Problem.product_after_slash }

  factors
}

fn read_product(edit input: Scanner, is_divisor: Bool) -> List<Factor> {
  var previous = read_factor(edit input, is_divisor)
  var factors: List<Factor> = [previous.factor]
  loop {
    is_spaced = not eat_after_spaces(edit input, "*")
    if is_spaced and not starts_unit(input) { return factors }

    next = read_factor(edit input, is_divisor)
    if is_spaced { check_space_multiplies(previous, next, is_divisor) }
    factors.push(next.factor)
    previous = next
  }
}

// A space between two units may mean something else. Of the flags that fit, the first here wins.
fn check_space_multiplies(left: TypedFactor, right: TypedFactor, is_divisor: Bool) {
  // The negative power of "ppm K-1" or "m s-1" shows that it's a product.
  if right.factor.power < 0 { return }

  // "100 ± 2 % mJ" is likelier to be a tolerance, and "300 deg K" a temperature. Neither would have
  // a power typed on its first word, not even a 1.
  if not left.has_typed_power {
    if left.factor.base.is_ratio() { fail Problem.unit_after_ratio }
    if left.factor.base == :degree { fail Problem.unit_after_degree }
  }

  // A divisor's brackets already show that the m of W/(m K) is a unit of its own.
  if is_divisor { return }
  if may_be_english(right) { fail Problem.doubtful_product(right.word) }
  if split_unit_problem(left, right) is some(problem) { fail problem }
}

// "5 mJ min" may be a minimum. The PV of "50 nm PV" is "peak to valley", since the house style has
// no petavolts.
fn may_be_english(typed: TypedFactor) -> Bool {
  is_past_house_style = typed.factor.prefix.exponent > typed.factor.base.largest.exponent
  typed.word is "min" | "in" | "as" | "am"
    or (is_past_house_style and typed.word == typed.word.upper_ascii())
}

// The flag for two words that may be one unit with a stray space in it, if they may.
fn split_unit_problem(left: TypedFactor, right: TypedFactor) -> Problem? {
  // Only a power other than 1 shows that the left word is whole, so "m^1 W" is flagged too.
  if left.factor.power != 1 { return none }

  // Closing the space gives a unit, as in "m W" and "dB m".
  if unit_names.look_up(left.word + right.word) is not none { return :doubtful_product(left.word) }

  // "mJoules" is no unit, so "m Joules" needs other advice.
  base = right.factor.base
  can_take_prefix = right.factor.prefix == :unprefixed and base.takes_prefix()
  is_stray = can_take_prefix and Prefix.all.any(prefix => prefix.symbol == left.word)
  if is_stray { :stray_prefix(left.word, base.symbol) } else { none }
}

fn read_factor(edit input: Scanner, is_divisor: Bool) -> TypedFactor {
  word = read_word(edit input)
  if word.is_empty() { fail Problem.no_unit }
  var factor = unit_names.look_up(word) else fail Problem.unknown_unit(word)

  if factor.base == :degree and next_word(input) is "C" | "F" | "Celsius" | "Fahrenheit" {
    factor.base = if read_word(edit input).starts_with("C") { :celsius } else { :fahrenheit }
  }

  power_start = input.offset()
  factor.power = Power.of(read_power(edit input, is_divisor)) else fail Problem.bad_power
  TypedFactor { factor, word, has_typed_power: input.offset() > power_start }
}

fn read_power(edit input: Scanner, is_divisor: Bool) -> Int {
  power = if input.rest.starts_with("^") {
    read_raised(edit input)
  } else if starts_with_digit(input.rest) or (not is_divisor and starts_hyphen_power(input)) {
    read_integer(edit input)
  } else {
    check_no_power_is_left(input)
    return 1
  }

  if input.rest.starts_with(".") and starts_with_digit(input.rest[1..]) { fail Problem.bad_power }
  power else fail Problem.bad_power
}

// The hyphen is a minus in "5 cm-1" and "5 W cm-2 sr-1", but it makes a range of "1 ns-2.5 ns" and
// "30 s-2 min". So it's a minus if it has one digit, and any unit after it has a minus too.
fn starts_hyphen_power(input: Scanner) -> Bool {
  var ahead = copy input
  if not ahead.eat("-") or ahead.eat_chars_while(char => char.is_digit()).size != 1 { return false }
  if ahead.rest.starts_with(".") { return ahead.rest.starts_with("..") }
  if not ahead.eat_token("*") and not starts_unit(ahead) { return true }

  if unit_names.look_up(read_word(edit ahead)) is none { return false }
  ["-", "^-", "^(-", "^\{-"].any(minus => ahead.rest.starts_with(minus))
}

// A hyphen that isn't read as a minus goes on to make a range. But "5 J/cm-2" and "5 cm-1." are
// likelier to end in a power, with a slash too many or the sentence's full stop.
fn check_no_power_is_left(input: Scanner) {
  if input.rest.trim_suffix(".").bytes is ['-', '0'..='9'] { fail Problem.doubtful_hyphen }
}

// "to" is the middle of a range.
fn starts_unit(input: Scanner) -> Bool { next_word(input) is not "" | "to" }

fn next_word(input: Scanner) -> Str {
  var ahead = copy input
  read_word(edit ahead)
}

fn read_word(edit input: Scanner) -> Str {
  _ = input.skip_to_token()
  input.eat_chars_while(char => unicode.is_letter(char) or char is '°' | '%' | '℃' | '℉')
}

fn starts_with_digit(text: Str) -> Bool { text.get(0) is some(byte) and byte.is_digit() }
