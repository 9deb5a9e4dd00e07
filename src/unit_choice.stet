// Puts a quantity in the unit that its author chose.
import ./number { Number }
import ./prefix_choice { is_plain_number }
import ./problem { Problem }
import ./quantity { Quantity, has_same_bases, is_same_quantity }
import ./unit { Unit }

// One line of a style file.
pub data Rule { unit: Unit }

pub fn by_arrow(quantity: Quantity, chosen: Unit) -> Quantity {
  claim succeeds == (quantity.unit.factors.size > 0 and is_fit(chosen, quantity.unit))
  claim if succeeds { result.unit == chosen and has_same_digits(result, quantity) }

  if quantity.unit.is_empty() { fail Problem.no_unit_before_arrow }
  if misfit(chosen, quantity.unit) is some(problem) { fail problem }
  in_unit(quantity, chosen)
}

// Returns none if no rule covers the quantity.
pub fn by_style(quantity: Quantity, rules: [Rule]) -> Quantity? {
  claim (result is none) == (first_covering(rules, quantity) is none)
  claim if result is some(shown) and first_covering(rules, quantity) is some(at) {
    shown.unit == rules[at].unit and has_same_digits(shown, quantity)
  }

  rule = try rules.first_where(rule => rule.covers(quantity))
  in_unit(quantity, rule.unit)
}

fn Rule.covers(self, quantity: Quantity) -> Bool {
  claim result == is_covered(quantity, self)

  misfit(@unit, quantity.unit) is none
}

// Why the chosen unit doesn't fit, if it doesn't.
fn misfit(chosen: Unit, typed: Unit) -> Problem? {
  claim (result is none) == is_fit(chosen, typed)

  if not chosen.is_like(typed) { return :different_units }

  // −140 dBc/Hz is −110 dBc/kHz, so moving the decimal point would be wrong.
  if typed.is_level() and chosen != typed { :prefix_on_level } else { none }
}

fn in_unit(quantity: Quantity, chosen: Unit) -> Quantity {
  require chosen.is_like(quantity.unit)
  claim result.unit == chosen and has_same_digits(result, quantity)

  converted = quantity.with_unit(chosen)
  if converted.amount is :single(value) and value.is_zero() and not is_plain_number(value) {
    return Quantity { ..converted, amount: :single(Number { ..value, place: 0 }) }
  }

  converted
}

pub spec fn first_covering(rules: [Rule], quantity: Quantity) -> Int? {
  rules.find_where(rule => is_covered(quantity, rule))
}

spec fn is_covered(quantity: Quantity, rule: Rule) -> Bool { is_fit(rule.unit, quantity.unit) }

pub spec fn is_fit(chosen: Unit, typed: Unit) -> Bool {
  if typed.is_level() { chosen == typed } else { has_same_bases(chosen, typed) }
}

// They have the same value and significant digits. A lone zero has none, wherever it ends.
pub spec fn has_same_digits(a: Quantity, b: Quantity) -> Bool {
  is_same_quantity(a, b) or (has_same_bases(a.unit, b.unit) and is_lone_zero(a) and is_lone_zero(b))
}

spec fn is_lone_zero(quantity: Quantity) -> Bool {
  quantity.amount is :single(value) and value.digits.size == 0
}
