// One number of a mark and the unit that's typed right after it, and how two are put in one unit.
import ./number { Number }
import ./quantity { has_same_bases, is_same_number }
import ./unit { Unit }

// The typed text is kept, since how something is spelled may decide a flag.
pub data Term { number: Number, unit: Unit, typed_number: Str, typed_unit: Str }

pub type Notation =
  | no_power    // 1500
  | bare_power  // 10^3
  | scientific  // 1.5e3 or 1.5 x 10^3

const decimal_characters = ascii_set("0123456789+-. ")

pub fn Term.has_unit(self) -> Bool { not @unit.is_empty() }

// Any other character counts as a power of ten, so a new way to type one can't be missed.
pub fn Term.notation(self) -> Notation {
  claim (result == :no_power)
    == every byte in @typed_number.bytes { byte is '0'..='9' | '+' | '-' | '.' | ' ' }
  claim (result == :bare_power)
    == (@typed_number.starts_with("10^")
      or @typed_number.starts_with("+10^")
      or @typed_number.starts_with("-10^"))

  if @typed_number.skip(0, decimal_characters) == @typed_number.size { return :no_power }
  if ["10^", "+10^", "-10^"].any(start => @typed_number.starts_with(start)) {
    :bare_power
  } else {
    :scientific
  }
}

// Returns both numbers in one unit. If only one of them has a unit, it's for both.
pub fn in_one_unit(first: Term, second: Term) -> (Number, Number, Unit) {
  proved require can_share_a_unit(first, second)
  claim is_kept(first, result.0, result.2) and is_kept(second, result.1, result.2)
  claim result.2 == shared_unit(first, second)

  if not first.has_unit() { return (first.number, second.number, second.unit) }
  if not second.has_unit() { return (first.number, second.number, first.unit) }
  (first.number, second.number.shifted(second.unit.scale() - first.unit.scale()), first.unit)
}

pub spec fn can_share_a_unit(first: Term, second: Term) -> Bool {
  first.unit.factors.size == 0
    or second.unit.factors.size == 0
    or (has_same_bases(first.unit, second.unit) and not is_level_in_two_units(first, second))
}

pub spec fn is_level_in_two_units(first: Term, second: Term) -> Bool {
  first.unit.is_level() and has_same_bases(first.unit, second.unit) and first.unit != second.unit
}

pub spec fn shared_unit(first: Term, second: Term) -> Unit {
  if first.unit.factors.size == 0 { second.unit } else { first.unit }
}

pub spec fn is_kept(term: Term, number: Number, unit: Unit) -> Bool {
  if term.unit.factors.size == 0 { return number == term.number }

  // A level would be another one if its prefixes changed.
  has_same_bases(unit, term.unit)
    and (unit == term.unit or not unit.is_level())
    and is_same_number(number, unit, term.number, term.unit)
}
