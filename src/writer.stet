// Writes a quantity in the house style, once its digits and its unit are settled.
import ./number { Number }
import ./prefix_choice { is_plain, is_plain_number }
import ./printed
import ./quantity { Quantity }
import ./rounding { Measurement }
import ./superscripts
import ./unit { Factor, Unit }

// A no-break space, which keeps a quantity on one line.
const space = "\u{a0}"

pub fn write(quantity: Quantity) -> Text {
  claim printed.shows(result.bytes, quantity)

  unit = unit_suffix(quantity.unit)
  match quantity.amount {
    :single(value) => number_text(value) + unit
    :range(from, to) => range_text(from, to, unit)
    :uncertain(measurement) => measurement_text(measurement, unit)
  }
}

// The two numbers share any power of ten, so they still end at the same decimal place.
fn measurement_text(measurement: Measurement, unit: Str) -> Text {
  claim printed.shows_measurement(result.bytes, measurement, unit.bytes)

  if is_plain(:uncertain(measurement)) {
    return if unit.is_empty() { pair_text(measurement) } else { "({pair_text(measurement)}){unit}" }
  }

  exponent = measurement.wider().magnitude()
  pair = pair_text(measurement.shifted(-exponent))
  prove printed.shows_pair(pair.bytes, exponent, measurement)
  "({pair}){times_ten(exponent)}{unit}"
}

fn pair_text(measurement: Measurement) -> Text {
  claim printed.shows_pair(result.bytes, 0, measurement)

  "{measurement.value.decimal_text()}{space}±{space}{measurement.uncertainty.decimal_text()}"
}

fn range_text(from: Number, to: Number, unit: Str) -> Text {
  claim printed.shows_range(result.bytes, from, to, unit.bytes)

  if [from, to].any(end => not end.is_zero() and not is_plain_number(end)) {
    return wide_range_text(from, to, unit)
  }

  // A dash is hard to tell from a minus.
  if from.is_negative or to.is_negative {
    "{from.decimal_text()}{unit} to {to.decimal_text()}{unit}"
  } else {
    "{from.decimal_text()}–{to.decimal_text()}{unit}"
  }
}

// Both ends get a power of ten, so that neither seems to share the other's.
fn wide_range_text(from: Number, to: Number, unit: Str) -> Text {
  claim printed.shows_range(result.bytes, from, to, unit.bytes)

  "{wide_end_text(from)}{unit} to {wide_end_text(to)}{unit}"
}

fn wide_end_text(end: Number) -> Text {
  claim printed.shows_end(result.bytes, end)

  if end.is_zero() { "0" } else { scientific_text(end) }
}

fn number_text(number: Number) -> Text {
  claim printed.shows_number(result.bytes, number)

  if is_plain_number(number) { number.decimal_text() } else { scientific_text(number) }
}

fn scientific_text(number: Number) -> Text {
  claim printed.shows_number(result.bytes, number)

  exponent = number.magnitude()
  number.shifted(-exponent).decimal_text() + times_ten(exponent)
}

fn times_ten(exponent: Int) -> Text {
  claim result.bytes == printed.times_ten_to(exponent)

  "{space}×{space}10{superscripts.write(exponent)}"
}

// The unit, with the space that goes before it. A degree of angle has none.
fn unit_suffix(unit: Unit) -> Text {
  claim result.bytes == printed.spelled_unit(unit)

  first = unit.factors.first() else return ""
  if first.base == :degree { unit_text(unit) } else { space + unit_text(unit) }
}

// There's at most one slash, as in ps/(nm·km), and none in a unit such as cm⁻¹.
fn unit_text(unit: Unit) -> Text {
  above = unit.factors.filter(factor => factor.power > 0)
  below = unit.factors.filter(factor => factor.power < 0)
  if above.is_empty() or below.is_empty() { return product_text(unit.factors) }

  divisor = product_text(below.map(factor => Factor { ..factor, power: -factor.power }))
  product_text(above) + if below.size == 1 { "/{divisor}" } else { "/({divisor})" }
}

fn product_text(factors: [Factor]) -> Text {
  claim result.bytes == printed.spelled_product(factors, 1)

  factors.map(factor_text).join("·")
}

fn factor_text(factor: Factor) -> Text {
  claim result.bytes == printed.spelled_factor(factor, 1)

  power = if factor.power == 1 { "" } else { superscripts.write(factor.power) }
  "{factor.prefix.symbol}{factor.base.symbol}{power}"
}
