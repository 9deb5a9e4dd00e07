// Reads a style file, whose lines choose units for a whole note.
import scan { Scanner }
import ./comparison
import ./number { Number }
import ./number_reader { read_number }
import ./problem { Problem }
import ./reader { read_range_sign }
import ./spelling
import ./unit_choice { Limits, Rule }
import ./unit_reader { read_lone_unit }

// Lines count from 1.
pub data BadLine { line: Int, problem: Problem }

// Returns a rule for each line that isn't blank or a comment, in order.
pub fn read(text: Str) -> List<Rule> {
  var rules = List<Rule>()
  for index, line in text.lines() {
    normalized = spelling.normalize(line)
    typed = normalized.trim()
    if typed.is_empty() or typed.starts_with("#") { continue }
    rule = read_rule(typed) catch problem { fail BadLine { line: index + 1, problem } }
    rules.push(rule)
  }

  rules
}

fn read_rule(typed: Str) -> Rule {
  var input = scan.new(typed)
  limits = if starts_limits(typed) { read_limits(edit input) } else { none }
  Rule { limits, unit: read_lone_unit(input.rest) else fail Problem.no_rule }
}

// The 1 of "1/cm" is part of the unit.
fn starts_limits(typed: Str) -> Bool {
  typed.get(0) is some('0'..='9' | '.' | '+' | '-') and not typed.starts_with("1/")
}

fn read_limits(edit input: Scanner) -> Limits {
  low = read_limit(edit input)
  if read_range_sign(edit input) is none { fail Problem.no_rule }
  high = read_limit(edit input)
  if comparison.is_at_most(high, low) { fail Problem.limits_out_of_order }

  Limits { low, high }
}

fn read_limit(edit input: Scanner) -> Number {
  _ = input.skip_to_token()
  start = input.offset()
  limit = read_number(edit input)
  has_sign_or_power = input.text_since(start).bytes.any(byte => byte is not '0'..='9' | '.' | ' ')
  if has_sign_or_power { fail Problem.sign_or_power_on_limit }

  limit
}
