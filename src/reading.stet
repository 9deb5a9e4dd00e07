// What a mark holds before anything is rounded, and the one step that rounds it.
import ./number { Number }
import ./quantity { Amount, Quantity }
import ./rounding { Measurement, Uncertainty, is_rounding_of }
import ./unit { Unit }

pub type ExactAmount = single(Number) | range(Number, Number) | uncertain(Number, Uncertainty)

pub data Reading { amount: ExactAmount, unit: Unit }

pub fn ExactAmount.shifted(self, places: Int) -> ExactAmount {
  match self {
    :single(value) => :single(value.shifted(places))
    :range(from, to) => :range(from.shifted(places), to.shifted(places))
    :uncertain(value, uncertainty) => :uncertain(value.shifted(places), uncertainty.shifted(places))
  }
}

pub fn Reading.rounded(take self) -> Quantity {
  claim is_rounded_from(result, old self)

  Reading { amount: exact, unit } = take self
  amount: Amount = match take exact {
    :single(value) => :single(value)
    :range(from, to) => :range(trim_zero(from, to), trim_zero(to, from))
    :uncertain(value, uncertainty) => :uncertain(Measurement(value, uncertainty))
  }

  Quantity { amount, unit }
}

// A zero has no significant digits to keep, so it shows no more decimals than the range's other
// end. Otherwise "0 Hz to 80 MHz" would start at 0.000000.
fn trim_zero(end: Number, other_end: Number) -> Number {
  if end.is_zero() { Number { ..end, place: max(end.place, other_end.place) } } else { end }
}

spec fn is_rounded_from(quantity: Quantity, reading: Reading) -> Bool {
  quantity.unit == reading.unit and match (quantity.amount, reading.amount) {
    (:single(shown), :single(value)) => shown == value
    (:range(shown_from, shown_to), :range(from, to)) =>
      is_end_for(shown_from, from) and is_end_for(shown_to, to)
    (:uncertain(shown), :uncertain(value, uncertainty)) => is_rounding_of(shown, value, uncertainty)
    else => false
  }
}

// An end that's zero may lose decimals.
spec fn is_end_for(shown: Number, end: Number) -> Bool {
  if end.digits.size == 0 { shown.digits.size == 0 } else { shown == end }
}
