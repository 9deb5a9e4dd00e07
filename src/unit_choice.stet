// Puts a quantity in the unit that its author chose.
import ./comparison { is_at_most, is_worth_at_most }
import ./number { Number }
import ./prefix_choice { is_plain, is_plain_number }
import ./problem { Problem }
import ./quantity { Amount, Quantity, has_same_bases, is_same_number, is_same_quantity, scale_of }
import ./unit { Unit }

// One line of a style file.
pub data Rule { limits: Limits?, unit: Unit }

// They're inclusive, and in the rule's unit.
pub data Limits { low: Number, high: Number }

pub fn by_arrow(quantity: Quantity, chosen: Unit) -> Quantity {
  claim succeeds == (quantity.unit.factors.size > 0 and is_fit(chosen, quantity.unit))
  claim if succeeds { result.unit == chosen and has_same_digits(result, quantity) }

  if quantity.unit.is_empty() { fail Problem.no_unit_before_arrow }
  if misfit(chosen, quantity.unit) is some(problem) { fail problem }
  in_unit(quantity, chosen)
}

// Returns none if no rule covers the quantity.
pub fn by_style(quantity: Quantity, rules: [Rule]) -> Quantity? {
  claim (result is none) == (first_covering(rules, quantity) is none)
  claim if result is some(shown) and first_covering(rules, quantity) is some(at) {
    shown.unit == rules[at].unit and has_same_digits(shown, quantity)
  }

  rule = try rules.first_where(rule => rule.covers(quantity))
  in_unit(quantity, rule.unit)
}

fn Rule.covers(self, quantity: Quantity) -> Bool {
  claim result == is_covered(quantity, self)

  if misfit(@unit, quantity.unit) is not none { return false }
  limits = @limits else return true
  limits.cover(quantity.with_unit(@unit).amount)
}

// Whether it's within the limits, and would be written with no power of ten.
fn Limits.cover(self, amount: Amount) -> Bool {
  match amount {
    :single(value) => @contain(value) and needs_no_power(value)
    :range(from, to) => [from, to].all(end => @contain(end) and needs_no_power(end))
    :uncertain(measurement) => @contain(measurement.value) and is_plain(amount)
  }
}

fn Limits.contain(self, number: Number) -> Bool {
  is_at_most(@low, number) and is_at_most(number, @high)
}

// A zero never takes one in a chosen unit. Otherwise "0 mm" could be covered where "0 m" isn't.
fn needs_no_power(number: Number) -> Bool { number.is_zero() or is_plain_number(number) }

// Why the chosen unit doesn't fit, if it doesn't.
fn misfit(chosen: Unit, typed: Unit) -> Problem? {
  claim (result is none) == is_fit(chosen, typed)

  if not chosen.is_like(typed) { return :different_units }

  // −140 dBc/Hz is −110 dBc/kHz, so moving the decimal point would be wrong.
  if typed.is_level() and chosen != typed { :prefix_on_level } else { none }
}

fn in_unit(quantity: Quantity, chosen: Unit) -> Quantity {
  require chosen.is_like(quantity.unit)
  claim result.unit == chosen and has_same_digits(result, quantity)

  converted = quantity.with_unit(chosen)
  if converted.amount is :single(value) and value.is_zero() and not is_plain_number(value) {
    return Quantity { ..converted, amount: :single(Number { ..value, place: 0 }) }
  }

  converted
}

pub spec fn first_covering(rules: [Rule], quantity: Quantity) -> Int? {
  rules.find_where(rule => is_covered(quantity, rule))
}

spec fn is_covered(quantity: Quantity, rule: Rule) -> Bool {
  if not is_fit(rule.unit, quantity.unit) { return false }
  limits = rule.limits else return true

  shift = scale_of(quantity.unit) - scale_of(rule.unit)
  match quantity.amount {
    :single(value) => is_number_covered(value, shift, limits)
    :range(from, to) =>
      is_number_covered(from, shift, limits) and is_number_covered(to, shift, limits)
    :uncertain(measurement) => {
      value = measurement.value
      width = max(value.digits.size, measurement.uncertainty.digits.size)
      lies_within(value, shift, limits) and has_no_power(width, value.place + shift)
    }
  }
}

// The rule's unit moves the number's last digit up by `shift` places.
spec fn is_number_covered(number: Number, shift: Int, limits: Limits) -> Bool {
  lies_within(number, shift, limits)
    and (number.digits.size == 0 or has_no_power(number.digits.size, number.place + shift))
}

spec fn lies_within(number: Number, shift: Int, limits: Limits) -> Bool {
  is_worth_at_most(limits.low.digits, limits.low.place, number.digits, number.place + shift)
    and is_worth_at_most(number.digits, number.place + shift, limits.high.digits, limits.high.place)
}

// So many digits that end at this place need no added zeros, and come to at least 0.0001.
spec fn has_no_power(width: Int, place: Int) -> Bool { place <= 0 and place + width - 1 >= -4 }

pub spec fn is_fit(chosen: Unit, typed: Unit) -> Bool {
  if typed.is_level() { chosen == typed } else { has_same_bases(chosen, typed) }
}

// They have the same value and significant digits. A lone zero has none, wherever it ends.
pub spec fn has_same_digits(a: Quantity, b: Quantity) -> Bool {
  is_same_quantity(a, b) or (has_same_bases(a.unit, b.unit) and is_lone_zero(a) and is_lone_zero(b))
}

spec fn is_lone_zero(quantity: Quantity) -> Bool {
  quantity.amount is :single(value) and value.digits.size == 0
}

// Given the same value and digits, the typed prefixes never decide which rule covers a quantity.
pub proof fn prefixes_never_decide(rules: [Rule], a: Quantity, b: Quantity) {
  require has_same_bases(a.unit, b.unit) and are_typed_alike(a, b)
  claim a.unit.is_level()
    or b.unit.is_level()
    or first_covering(rules, a) == first_covering(rules, b)
}

// Their numbers have the same values and digits. A zero has no digits, wherever it ends.
spec fn are_typed_alike(a: Quantity, b: Quantity) -> Bool {
  match (a.amount, b.amount) {
    (:single(x), :single(y)) => is_alike(x, a.unit, y, b.unit)
    (:range(x_from, x_to), :range(y_from, y_to)) =>
      is_alike(x_from, a.unit, y_from, b.unit) and is_alike(x_to, a.unit, y_to, b.unit)
    else => is_same_quantity(a, b)
  }
}

spec fn is_alike(a: Number, a_unit: Unit, b: Number, b_unit: Unit) -> Bool {
  is_same_number(a, a_unit, b, b_unit) or (a.digits.size == 0 and b.digits.size == 0)
}
