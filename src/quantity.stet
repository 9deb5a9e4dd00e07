// What a mark holds once it's rounded, and how its prefix is changed.
import ./number { Number }
import ./rounding { Measurement }
import ./unit { Prefix, Unit }

pub type Amount = single(Number) | range(Number, Number) | uncertain(Measurement)

// There's only one unit, so both ends of a range share it.
pub data Quantity { amount: Amount, unit: Unit }

pub fn Amount.shifted(self, places: Int) -> Amount {
  match self {
    :single(value) => :single(value.shifted(places))
    :range(from, to) => :range(from.shifted(places), to.shifted(places))
    :uncertain(measurement) => :uncertain(measurement.shifted(places))
  }
}

// The same quantity, with another prefix on the first factor of its unit.
pub fn Quantity.with_prefix(self, prefix: Prefix) -> Quantity {
  require not @unit.is_empty()
  claim is_same_quantity(result, self)
  claim result.unit.factors[0].prefix == prefix
  claim result.unit.factors[1..] == @unit.factors[1..]

  var unit = @unit
  unit.factors[0].prefix = prefix
  @with_unit(unit)
}

// The same quantity, in a unit that differs from its own in prefixes alone.
pub fn Quantity.with_unit(self, take unit: Unit) -> Quantity {
  proved require has_same_bases(unit, @unit)
  claim result.unit == old unit and is_same_quantity(result, self)

  Quantity { amount: @amount.shifted(@unit.scale() - unit.scale()), unit }
}

// The two differ only in their prefixes, and in where that puts the decimal point.
pub spec fn is_same_quantity(a: Quantity, b: Quantity) -> Bool {
  has_same_bases(a.unit, b.unit) and match (a.amount, b.amount) {
    (:single(x), :single(y)) => is_same_number(x, a.unit, y, b.unit)
    (:range(x_from, x_to), :range(y_from, y_to)) => {
      is_same_number(x_from, a.unit, y_from, b.unit) and is_same_number(x_to, a.unit, y_to, b.unit)
    }
    (:uncertain(x), :uncertain(y)) => {
      is_same_number(x.value, a.unit, y.value, b.unit)
        and is_same_number(x.uncertainty, a.unit, y.uncertainty, b.unit)
    }
    else => false
  }
}

// The same sign and significant digits, and the last digit is worth the same in both.
pub spec fn is_same_number(a: Number, a_unit: Unit, b: Number, b_unit: Unit) -> Bool {
  a.is_negative == b.is_negative
    and a.digits == b.digits
    and unprefixed_place(a, a_unit) == unprefixed_place(b, b_unit)
}

spec fn unprefixed_place(number: Number, unit: Unit) -> Int { number.place + scale_of(unit) }

pub spec fn scale_of(unit: Unit) -> Int {
  unit.factors.sum(factor => factor.prefix.exponent * factor.power)
}

pub spec fn has_same_bases(a: Unit, b: Unit) -> Bool {
  a.factors.size == b.factors.size and every at in 0..a.factors.size {
    a.factors[at].base == b.factors[at].base and a.factors[at].power == b.factors[at].power
  }
}

// The significant digits of its longest number.
pub spec fn most_digits(amount: Amount) -> Int {
  match amount {
    :single(value) => value.digits.size
    :range(from, to) => max(from.digits.size, to.digits.size)
    :uncertain(measurement) =>
      max(measurement.value.digits.size, measurement.uncertainty.digits.size)
  }
}
