// What a printed quantity says to someone who reads it. Only claims use this.
import ./number { Number }
import ./numerals { decimals_in, has_digits_of, is_numeral_for, raised }
import ./quantity { Quantity }
import ./rounding { Measurement }
import ./unit { Factor, Unit }

// The text has the quantity's numbers, each with its own significant digits, and its unit.
pub spec fn shows(text: [u8], quantity: Quantity) -> Bool {
  unit = spelled_unit(quantity.unit)
  match quantity.amount {
    :single(value) => any number: Text {
      text == number.bytes + unit and shows_number(number.bytes, value)
    }
    :range(from, to) => shows_range(text, from, to, unit)
    :uncertain(measurement) => shows_measurement(text, measurement, unit)
  }
}

pub spec fn shows_number(text: [u8], number: Number) -> Bool {
  is_numeral_for(text, 0, number) or any numeral: Text, exponent: Int {
    text == numeral.bytes + times_ten_to(exponent)
      and is_numeral_for(numeral.bytes, exponent, number)
  }
}

// Both ends have the same unit. They only share it across a dash, which has no power of ten by it.
pub spec fn shows_range(text: [u8], from: Number, to: Number, unit: [u8]) -> Bool {
  any first: Text, second: Text {
    shows_end(first.bytes, from)
      and shows_end(second.bytes, to)
      and (text == first.bytes + unit + " to ".bytes + second.bytes + unit
        or (text == first.bytes + "–".bytes + second.bytes + unit
          and has_digits_of(first.bytes, from)
          and has_digits_of(second.bytes, to)))
  }
}

// An end that's zero needn't show its last place.
pub spec fn shows_end(text: [u8], end: Number) -> Bool {
  shows_number(text, end) or (end.digits.size == 0 and has_digits_of(text, end))
}

// Brackets may only be left out if nothing follows them.
pub spec fn shows_measurement(text: [u8], measurement: Measurement, unit: [u8]) -> Bool {
  (unit.size == 0 and shows_pair(text, 0, measurement)) or any pair: Text, exponent: Int {
    shows_pair(pair.bytes, exponent, measurement)
      and (text == "(".bytes + pair.bytes + ")".bytes + times_ten_to(exponent) + unit
        or (exponent == 0 and text == "(".bytes + pair.bytes + ")".bytes + unit))
  }
}

// The value and its uncertainty have as many decimals as each other.
pub spec fn shows_pair(text: [u8], exponent: Int, measurement: Measurement) -> Bool {
  any value: Text, uncertainty: Text {
    text == value.bytes + "\u{a0}±\u{a0}".bytes + uncertainty.bytes
      and is_numeral_for(value.bytes, exponent, measurement.value)
      and is_numeral_for(uncertainty.bytes, exponent, measurement.uncertainty)
      and decimals_in(value.bytes) == decimals_in(uncertainty.bytes)
  }
}

pub spec fn times_ten_to(exponent: Int) -> [u8] { "\u{a0}×\u{a0}10".bytes + raised(exponent) }

// With the space that goes before it.
pub spec fn spelled_unit(unit: Unit) -> [u8] {
  first = unit.factors.first() else return []
  space = if first.base == :degree { [] } else { "\u{a0}".bytes }
  above = unit.factors.filter(factor => factor.power > 0)
  below = unit.factors.filter(factor => factor.power < 0)
  if above.size == 0 or below.size == 0 { return space + spelled_product(unit.factors, 1) }

  divisor = spelled_product(below, -1)
  bracketed = if below.size == 1 { divisor } else { "(".bytes + divisor + ")".bytes }
  space + spelled_product(above, 1) + "/".bytes + bracketed
}

// Below a slash, `sign` is -1.
pub spec fn spelled_product(factors: [Factor], sign: Int) -> [u8] {
  factors.map(factor => spelled_factor(factor, sign)).join("·")
}

pub spec fn spelled_factor(factor: Factor, sign: Int) -> [u8] {
  power = sign * factor.power
  factor.prefix.symbol.bytes
    + factor.base.symbol.bytes
    + if power == 1 { [] } else { raised(power) }
}
