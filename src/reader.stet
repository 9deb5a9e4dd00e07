// Reads what's typed between a pair of marks.
import scan { Scanner }
import ./number { Number }
import ./number_reader { read_exponent, read_last_digits, read_number }
import ./problem { Problem }
import ./quantity { has_same_bases, is_same_number }
import ./reading { ExactAmount, Reading }
import ./spelling
import ./tolerance
import ./unit { Factor, Unit }
import ./unit_reader { eat_after_spaces, read_unit, starts_spaced_ratio }

// One number, with the unit that's typed right after it.
type Term {
  number: Number,
  typed_number: Str,
  notation: Notation,
  unit: Unit,
  has_spaced_ratio: Bool,  // It's typed like "2 % cm-1", and not like "2 %/cm".
}

type Notation =
  | plain       // 1500
  | bare_power  // 10^3
  | scientific  // 1.5e3 or 1.5 x 10^3

pub type RangeSign =
  | to_or_dots       // 1 to 2 or 1..2
  | bare_dash        // 1-2
  | dash_then_space  // 1- 2
  | spaced_dash      // 1 - 2

const plain_characters = ascii_set("0123456789+-. ")

pub fn read(typed: Str) -> Reading {
  // However two numbers are joined, a power of ten that may be for both is never guessed at.
  claim if succeeds { has_read_no_doubtful_pair() }

  // Nor is one that's on a value and not on its uncertainty.
  claim if succeeds and result.amount is :uncertain(_, _) { has_read_no_power_on_value_alone() }

  // A dash that may belong to the first number's power of ten, or to its unit, makes no range.
  claim if succeeds { has_read_no_doubtful_dash() }

  // Without brackets, a percentage that would swamp a pure number is never taken for its unit.
  claim if succeeds and result.amount is :uncertain(_, _) and read_bracketed never called {
    has_read_no_doubtful_share()
  }

  // Grooves or lines per millimetre never pass for grams or litres, on either number.
  claim if succeeds { not is_grating(result.unit) and has_read_no_grating() }

  claim if succeeds {
    any byte in typed.bytes { byte is not '0'..='9' }
  }

  // What's read isn't changed on its way out.
  claim if succeeds {
    (last read_bracketed returned found and found == result)
      or (read_bracketed never called and last read_terms returned bare and bare == result)
  }

  // There's nothing in it to typeset, and it may be the link [[1]](url) or the code x[[2]].
  if typed.bytes.all(byte => byte.is_digit()) {
    fail if typed.is_empty() { Problem.no_number } else { Problem.only_digits }
  }

  text = spelling.normalize(typed)
  var input = scan.new(text.trim())
  reading = if input.eat("(") {
    read_bracketed(edit input)
  } else {
    read_terms(edit input, is_bracketed: false)
  }

  if not input.is_at_end() {
    fail Problem.unexpected(input.rest.trim_start().first_chars(1))
  }

  reading
}

fn read_bracketed(edit input: Scanner) -> Reading {
  claim if succeeds { has_read_no_doubtful_dash() }
  claim if succeeds { has_read_no_doubtful_pair() }
  claim if succeeds and result.amount is :uncertain(_, _) { has_read_no_power_on_value_alone() }
  claim if succeeds {
    last read_terms returned terms
      and last read_after_bracket(_, amount) returned found
      and terms.unit.factors.size == 0
      and amount == terms.amount
      and found == result
  }

  inside = read_terms(edit input, is_bracketed: true)
  if not input.eat_token(")") { fail Problem.unclosed_bracket }
  if not inside.unit.is_empty() { fail Problem.unit_in_brackets }

  read_after_bracket(edit input, inside.amount)
}

// What follows a closing bracket covers the whole amount, as in "(1 to 5) x 10^3 Hz".
fn read_after_bracket(edit input: Scanner, amount: ExactAmount) -> Reading {
  claim if succeeds {
    last read_exponent returned exponent and result.amount == amount.shifted(exponent else 0)
  }

  claim if succeeds { last read_unit returned unit and result.unit == unit }

  exponent = read_exponent(edit input) else 0
  Reading { amount: amount.shifted(exponent), unit: read_unit_after_number(edit input) }
}

fn read_terms(edit input: Scanner, is_bracketed: Bool) -> Reading {
  claim if succeeds { has_read_no_doubtful_dash() }
  claim if succeeds { has_read_no_doubtful_pair() }
  claim if succeeds and result.amount is :uncertain(_, _) { has_read_no_power_on_value_alone() }
  claim if succeeds and result.amount is :uncertain(_, _) and not is_bracketed {
    has_read_no_doubtful_share()
  }

  // A number that stands alone is kept as it is, and two make a range or a measurement.
  claim if succeeds {
    match read_term.calls.map(call => call.result) {
      [some(term)] => (last read_after_bracket returned found and found == result)
        or (result.amount == :single(term.number) and result.unit == term.unit)
      [some(first), some(second)] =>
        is_range_of(result, first, second) or is_measurement_of(result, first, second)
      else => false
    }
  }

  claim before read_after_bracket(_, amount) {
    last read_term returned term
      and last read_last_digits returned some(uncertainty)
      and term.unit.factors.size == 0
      and is_uncertain(amount, term.number, uncertainty)
  }

  first = read_term(edit input)
  if first.unit.is_empty() and read_last_digits(edit input, first.number) is some(uncertainty) {
    return read_after_bracket(edit input, uncertain(first.number, uncertainty))
  }

  if eat_one_of(edit input, ["±", "+/-", "+-", `\pm`]) {
    second = read_term(edit input)
    if not is_bracketed { check_no_share_is_meant(first, second) }
    return with_uncertainty(first, second)
  }

  // The second dash of "-20--10" may be a minus, or half of LaTeX's range sign.
  if input.rest.trim_start().starts_with("--") { fail Problem.two_dashes }
  if read_range_sign(edit input) is some(sign) {
    second = read_term(edit input)
    check_range_is_meant(first, sign, second)
    return range_between(first, second)
  }

  Reading { amount: :single(first.number), unit: first.unit }
}

// A dash has other uses than joining a range.
fn check_range_is_meant(first: Term, sign: RangeSign, second: Term) {
  if sign == :to_or_dots { return }

  // The 15 of "10^14-15" may be a power too.
  is_doubtful = first.notation != :plain and second.notation == :plain
  if is_doubtful and (first.unit.is_empty() or second.unit.is_empty()) {
    fail Problem.dash_after_power
  }

  // In "3 pW Hz-0.5" it may start the unit's power, and in "25.4 mm-0.1" a tolerance.
  touches_unit = sign != :spaced_dash and not first.unit.is_empty()
  if touches_unit and second.unit.is_empty() { fail Problem.dash_after_unit }

  // 10⁻⁶ is pasted from a PDF as "10−6".
  is_ten_and_dash = first.typed_number == "10" and first.unit.is_empty() and sign == :bare_dash
  if is_ten_and_dash and second.typed_number.bytes is ['1'..='9'] { fail Problem.pasted_power }
}

fn range_between(first: Term, second: Term) -> Reading {
  claim if succeeds { is_range_of(result, first, second) }

  (from, to, unit) = in_one_unit(first, second)
  Reading { amount: :range(from, to), unit }
}

// A unit that's typed once is for both numbers, but a ratio may be a share of the first instead.
fn check_no_share_is_meant(first: Term, second: Term) {
  claim fails
    == (is_doubtful_share(first, second) or (first.unit.is_empty() and second.has_spaced_ratio))

  if not first.unit.is_empty() { return }
  if second.has_spaced_ratio { fail Problem.unit_after_ratio }
  if first.number.is_zero() { return }

  // "50 ± 2 %" is too common to refuse, but "1.45 ± 2 %" is unlikely to be percentage points.
  if tolerance.is_ratio(second.unit) and tolerance.swamps(second.number, first.number) {
    fail Problem.doubtful_share
  }
}

fn with_uncertainty(first: Term, second: Term) -> Reading {
  claim if succeeds { is_measurement_of(result, first, second) }
  claim (fails :power_on_value_alone) == is_power_on_value_alone(first, second)

  // In "1.5e-3 ± 0.2 J", the power of ten might be for both.
  is_doubtful = first.notation == :scientific and second.notation == :plain
  if is_doubtful and (first.unit.is_empty() or second.unit.is_empty()) {
    fail Problem.power_on_value_alone
  }

  if tolerance.share_exponent(first.unit, second.unit) is some(exponent) {
    uncertainty = tolerance.share_of(first.number, second.number.shifted(exponent))
    return Reading { amount: uncertain(first.number, uncertainty), unit: first.unit }
  }

  (value, uncertainty, unit) = in_one_unit(first, second)
  Reading { amount: uncertain(value, uncertainty), unit }
}

// An uncertainty of zero has no digit to round to.
fn uncertain(value: Number, uncertainty: Number) -> ExactAmount {
  claim succeeds == (uncertainty.digits.size > 0 and not uncertainty.is_negative)
  claim if succeeds { is_uncertain(result, value, uncertainty) }

  if uncertainty.is_zero() or uncertainty.is_negative { fail Problem.bad_uncertainty }
  :uncertain(value, uncertainty)
}

fn read_term(edit input: Scanner) -> Term {
  _ = input.skip_to_token()
  start = input.offset()
  number = read_number(edit input)
  typed_number = input.text[start..input.offset()]
  notation = notation_of(typed_number)
  has_spaced_ratio = starts_spaced_ratio(input)
  Term {
    number,
    typed_number,
    notation,
    unit: read_unit_after_number(edit input),
    has_spaced_ratio,
  }
}

// An arrow or a style may choose g/mm or L/mm, but on a number they may be grooves or lines.
fn read_unit_after_number(edit input: Scanner) -> Unit {
  unit = read_unit(edit input)
  [above, below] = unit.factors else return unit
  may_be_count = above.base is :gram | :litre and above.prefix == :unprefixed and above.power == 1
  if may_be_count and below == Factor { prefix: :milli, base: :metre, power: -1 } {
    fail Problem.grating
  }

  unit
}

// Whatever isn't plain has a power of ten, so a new way to type one can't be missed.
fn notation_of(typed: Str) -> Notation {
  claim (result == :plain)
    == every byte in typed.bytes { byte is '0'..='9' | '+' | '-' | '.' | ' ' }
  claim (result == :bare_power)
    == (typed.starts_with("10^") or typed.starts_with("+10^") or typed.starts_with("-10^"))

  if typed.skip(0, plain_characters) == typed.size { return :plain }
  if ["10^", "+10^", "-10^"].any(start => typed.starts_with(start)) {
    :bare_power
  } else {
    :scientific
  }
}

pub fn read_range_sign(edit input: Scanner) -> RangeSign? {
  if eat_one_of(edit input, ["to", "...", "..", "…"]) { return :to_or_dots }
  if input.eat("-") {
    return if input.eat(" ") { :dash_then_space } else { :bare_dash }
  }

  // The hyphen in "5 -0.1 mm" looks like a minus, and may be a tolerance on one side.
  if eat_after_spaces(edit input, "- ") { :spaced_dash } else { none }
}

fn eat_one_of(edit input: Scanner, signs: [Str]) -> Bool {
  for sign in signs {
    if eat_after_spaces(edit input, sign) { return true }
  }

  false
}

// Returns both numbers in one unit. If only one of them has a unit, it's for both.
fn in_one_unit(first: Term, second: Term) -> (Number, Number, Unit) {
  claim if succeeds {
    is_kept(first, result.0, result.2) and is_kept(second, result.1, result.2)
  }

  claim if succeeds {
    result.2 == if first.unit.is_empty() { second.unit } else { first.unit }
  }

  claim (fails :doubtful_power_of_ten) == is_doubtful_pair(first, second)
  claim (fails :level_in_two_units) == is_level_in_two_units(first, second)
  claim if fails and not is_doubtful_pair(first, second) {
    first.unit.factors.size > 0
      and second.unit.factors.size > 0
      and (not has_same_bases(first.unit, second.unit) or is_level_in_two_units(first, second))
  }

  if first.unit.is_empty() {
    // In "1 to 5e3 Hz", the power of ten might be for both as well.
    is_doubtful = first.notation == :plain and second.notation == :scientific
    if is_doubtful and not first.number.is_zero() { fail Problem.doubtful_power_of_ten }
    return (first.number, second.number, second.unit)
  }

  if second.unit.is_empty() { return (first.number, second.number, first.unit) }
  if not first.unit.is_like(second.unit) { fail Problem.different_units }

  // −110 dBc/kHz is −140 dBc/Hz, so moving the decimal point would be wrong.
  if first.unit.is_level() and first.unit != second.unit { fail Problem.level_in_two_units }

  (first.number, second.number.shifted(second.unit.scale() - first.unit.scale()), first.unit)
}

spec fn has_read_no_doubtful_pair() -> Bool {
  after read_term returned first {
    every read_term returned second { not is_doubtful_pair(first, second) }
  }
}

// The first would be another number if the second's power of ten were for it too, and has no unit
// or power of its own to show that it isn't.
spec fn is_doubtful_pair(first: Term, second: Term) -> Bool {
  second.notation == :scientific
    and first.number.digits.size > 0
    and first.unit.factors.size == 0
    and first.notation == :plain
}

spec fn has_read_no_power_on_value_alone() -> Bool {
  after read_term returned first {
    every read_term returned second { not is_power_on_value_alone(first, second) }
  }
}

// Only a unit on each number shows that the second doesn't share the first's power of ten.
spec fn is_power_on_value_alone(first: Term, second: Term) -> Bool {
  first.notation == :scientific
    and second.notation == :plain
    and not (first.unit.factors.size > 0 and second.unit.factors.size > 0)
}

spec fn has_read_no_doubtful_dash() -> Bool {
  every read_range_sign returned found {
    if found is some(sign) {
      after read_term returned first {
        every read_term returned second { not is_doubtful_dash(first, sign, second) }
      }
    }
  }
}

// Only a unit on each end shows that the dash joins two quantities.
spec fn is_doubtful_dash(first: Term, sign: RangeSign, second: Term) -> Bool {
  follows_power = sign != :to_or_dots and first.notation != :plain and second.notation == :plain
  touches_unit = sign is :bare_dash | :dash_then_space and first.unit.factors.size > 0
  (follows_power or touches_unit)
    and not (first.unit.factors.size > 0 and second.unit.factors.size > 0)
}

spec fn has_read_no_doubtful_share() -> Bool {
  after read_term returned first {
    every read_term returned second { not is_doubtful_share(first, second) }
  }
}

// As percentage points, the second would be all of the first or more.
spec fn is_doubtful_share(first: Term, second: Term) -> Bool {
  first.unit.factors.size == 0
    and second.unit.factors is [Factor { base: :percent | :ppm | :ppb, power: 1, .. }]
    and first.number.digits.size > 0
    and tolerance.is_no_larger(first.number, second.number)
}

spec fn has_read_no_grating() -> Bool {
  every read_unit returned unit { not is_grating(unit) }
}

spec fn is_grating(unit: Unit) -> Bool {
  unit.factors is [
    Factor { prefix: :unprefixed, base: :gram | :litre, power: 1 },
    Factor { prefix: :milli, base: :metre, power: -1 },
  ]
}

spec fn is_level_in_two_units(first: Term, second: Term) -> Bool {
  first.unit.is_level() and has_same_bases(first.unit, second.unit) and first.unit != second.unit
}

spec fn is_range_of(reading: Reading, first: Term, second: Term) -> Bool {
  reading.unit == shared_unit(first, second)
    and reading.amount is :range(from, to)
    and is_kept(first, from, reading.unit)
    and is_kept(second, to, reading.unit)
}

// The second is a share of the first, or else both are put in one unit.
spec fn is_measurement_of(reading: Reading, first: Term, second: Term) -> Bool {
  reading.unit == shared_unit(first, second) and any value: Number, uncertainty: Number {
    is_uncertain(reading.amount, value, uncertainty)
      and is_kept(first, value, reading.unit)
      and if tolerance.share_exponent(first.unit, second.unit) is some(exponent) {
        tolerance.is_share(uncertainty, value, second.number.shifted(exponent))
      } else {
        is_kept(second, uncertainty, reading.unit)
      }
  }
}

spec fn is_uncertain(amount: ExactAmount, value: Number, uncertainty: Number) -> Bool {
  amount is :uncertain(first, second) and first == value and second == uncertainty
}

spec fn shared_unit(first: Term, second: Term) -> Unit {
  if first.unit.factors.size == 0 { second.unit } else { first.unit }
}

spec fn is_kept(term: Term, number: Number, unit: Unit) -> Bool {
  if term.unit.factors.size == 0 { return number == term.number }

  // A level would be another one if its prefixes changed.
  has_same_bases(unit, term.unit)
    and (unit == term.unit or not unit.is_level())
    and is_same_number(number, unit, term.number, term.unit)
}
