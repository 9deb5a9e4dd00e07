// What a mark holds, and how its prefix is changed.
import ./number { Number }
import ./rounding { Measurement }
import ./unit { Prefix, Unit }

pub type Amount = single(Number) | range(Number, Number) | uncertain(Measurement)

// There's only one unit, so both ends of a range share it.
pub data Quantity { amount: Amount, unit: Unit }

pub fn Amount.shifted(self, places: Int) -> Amount {
  match self {
    :single(value) => :single(value.shifted(places))
    :range(from, to) => :range(from.shifted(places), to.shifted(places))
    :uncertain(measurement) => :uncertain(measurement.shifted(places))
  }
}

// The same quantity, with another prefix on the first factor of its unit.
pub fn Quantity.with_prefix(self, prefix: Prefix) -> Quantity {
  require not @unit.is_empty()

  var unit = @unit
  unit.factors[0].prefix = prefix
  Quantity { amount: @amount.shifted(@unit.scale() - unit.scale()), unit }
}
