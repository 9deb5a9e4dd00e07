// Parses what's typed between a pair of marks, and asks judge.stet what the parts mean.
import scan { Scanner }
import ./judge {
  RangeSign, is_doubtful_dash, is_doubtful_pair, is_doubtful_share, is_grating, is_measurement_of,
  is_power_on_value_alone, is_range_of, is_uncertain,
}
import ./number_reader { read_exponent, read_last_digits, read_number }
import ./problem { Problem }
import ./reading { ExactAmount, Reading }
import ./spelling
import ./term { Term }
import ./tokens { eat_after_spaces, eat_one_of, is_next }
import ./unit_reader { read_unit }

pub fn read(typed: Str) -> Reading {
  // However two numbers are joined, a power of ten that may be for both is never guessed at.
  claim if succeeds { has_read_no_doubtful_pair() }

  // Nor is one that's on a value and not on its uncertainty.
  claim if succeeds and result.amount is :uncertain(_, _) { has_read_no_power_on_value_alone() }

  // A dash that may belong to the first number's power of ten, or to its unit, makes no range.
  claim if succeeds { has_read_no_doubtful_dash() }

  // Without brackets, a percentage that would swamp a pure number is never taken for its unit.
  claim if succeeds and result.amount is :uncertain(_, _) and read_bracketed never called {
    has_read_no_doubtful_share()
  }

  // Grooves or lines per millimetre never pass for grams or litres, on either number.
  claim if succeeds { not is_grating(result.unit) and has_read_no_grating() }

  claim if succeeds {
    any byte in typed.bytes { byte is not '0'..='9' }
  }

  // What's read isn't changed on its way out.
  claim if succeeds {
    (last read_bracketed returned found and found == result)
      or (read_bracketed never called and last read_terms returned bare and bare == result)
  }

  judge.check_is_more_than_digits(typed)
  text = spelling.normalize(typed)
  var input = scan.new(text.trim())
  reading = if input.eat("(") {
    read_bracketed(edit input)
  } else {
    read_terms(edit input, is_bracketed: false)
  }

  if not input.is_at_end() {
    fail Problem.unexpected(input.rest.trim_start().first_chars(1))
  }

  reading
}

fn read_bracketed(edit input: Scanner) -> Reading {
  claim if succeeds { has_read_no_doubtful_dash() }
  claim if succeeds { has_read_no_doubtful_pair() }
  claim if succeeds and result.amount is :uncertain(_, _) { has_read_no_power_on_value_alone() }
  claim if succeeds {
    last read_terms returned terms
      and last read_after_bracket(_, amount) returned found
      and terms.unit.factors.size == 0
      and amount == terms.amount
      and found == result
  }

  inside = read_terms(edit input, is_bracketed: true)
  if not input.eat_token(")") { fail Problem.unclosed_bracket }
  if not inside.unit.is_empty() { fail Problem.unit_in_brackets }

  read_after_bracket(edit input, inside.amount)
}

// What follows a closing bracket covers the whole amount, as in "(1 to 5) x 10^3 Hz".
fn read_after_bracket(edit input: Scanner, amount: ExactAmount) -> Reading {
  claim if succeeds {
    last read_exponent returned exponent and result.amount == amount.shifted(exponent else 0)
  }

  claim if succeeds { last read_unit returned unit and result.unit == unit }

  exponent = read_exponent(edit input) else 0
  unit = read_unit(edit input)
  judge.check_is_no_grating(unit)
  Reading { amount: amount.shifted(exponent), unit }
}

fn read_terms(edit input: Scanner, is_bracketed: Bool) -> Reading {
  claim if succeeds { has_read_no_doubtful_dash() }
  claim if succeeds { has_read_no_doubtful_pair() }
  claim if succeeds and result.amount is :uncertain(_, _) { has_read_no_power_on_value_alone() }
  claim if succeeds and result.amount is :uncertain(_, _) and not is_bracketed {
    has_read_no_doubtful_share()
  }

  // A number that stands alone is kept as it is, and two make a range or a measurement.
  claim if succeeds {
    match read_term.calls.map(call => call.result) {
      [some(term)] => (last read_after_bracket returned found and found == result)
        or (result.amount == :single(term.number) and result.unit == term.unit)
      [some(first), some(second)] =>
        is_range_of(result, first, second) or is_measurement_of(result, first, second)
      else => false
    }
  }

  claim before read_after_bracket(_, amount) {
    last read_term returned term
      and last read_last_digits returned some(uncertainty)
      and term.unit.factors.size == 0
      and is_uncertain(amount, term.number, uncertainty)
  }

  first = read_term(edit input)
  if not first.has_unit() and read_last_digits(edit input, first.number) is some(uncertainty) {
    return read_after_bracket(edit input, judge.uncertain(first.number, uncertainty))
  }

  if eat_one_of(edit input, ["±", "+/-", "+-", `\pm`]) {
    return judge.measurement(first, read_term(edit input), is_bracketed)
  }

  // The second dash of "-20--10" may be a minus, or half of LaTeX's range sign.
  if is_next(input, "--") { fail Problem.two_dashes }
  if read_range_sign(edit input) is some(sign) {
    return judge.range(first, sign, read_term(edit input))
  }

  Reading { amount: :single(first.number), unit: first.unit }
}

fn read_term(edit input: Scanner) -> Term {
  _ = input.skip_to_token()
  number_start = input.offset()
  number = read_number(edit input)
  unit_start = input.offset()
  unit = read_unit(edit input)
  judge.check_is_no_grating(unit)
  Term {
    number,
    unit,
    typed_number: input.text[number_start..unit_start],
    typed_unit: input.text[unit_start..input.offset()],
  }
}

pub fn read_range_sign(edit input: Scanner) -> RangeSign? {
  if eat_one_of(edit input, ["to", "...", "..", "…"]) { return :to_or_dots }
  if input.eat("-") {
    return if input.eat(" ") { :dash_then_space } else { :bare_dash }
  }

  // The hyphen in "5 -0.1 mm" looks like a minus, and may be a tolerance on one side.
  if eat_after_spaces(edit input, "- ") { :spaced_dash } else { none }
}

spec fn has_read_no_doubtful_pair() -> Bool {
  after read_term returned first {
    every read_term returned second { not is_doubtful_pair(first, second) }
  }
}

spec fn has_read_no_power_on_value_alone() -> Bool {
  after read_term returned first {
    every read_term returned second { not is_power_on_value_alone(first, second) }
  }
}

spec fn has_read_no_doubtful_dash() -> Bool {
  every read_range_sign returned found {
    if found is some(sign) {
      after read_term returned first {
        every read_term returned second { not is_doubtful_dash(first, sign, second) }
      }
    }
  }
}

spec fn has_read_no_doubtful_share() -> Bool {
  after read_term returned first {
    every read_term returned second { not is_doubtful_share(first, second) }
  }
}

spec fn has_read_no_grating() -> Bool {
  every read_unit returned unit { not is_grating(unit) }
}
