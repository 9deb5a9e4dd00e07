// What a mark holds before anything is rounded, and the one step that rounds it.
import ./comparison { is_equal }
import ./number { Number }
import ./quantity { Amount, Quantity }
import ./rounding { Cap, Measurement, Uncertainty, capped, is_rounding_of }
import ./unit { Unit }

pub type ExactAmount = single(Number) | range(Number, Number) | uncertain(Number, Uncertainty)

pub data Reading { amount: ExactAmount, unit: Unit }

pub fn ExactAmount.shifted(self, places: Int) -> ExactAmount {
  match self {
    :single(value) => :single(value.shifted(places))
    :range(from, to) => :range(from.shifted(places), to.shifted(places))
    :uncertain(value, uncertainty) => :uncertain(value.shifted(places), uncertainty.shifted(places))
  }
}

pub fn Reading.rounded(take self, cap: Cap?) -> Quantity {
  claim if cap is none { is_rounded_from(result, old self) }

  Reading { amount, unit } = take self
  Quantity { amount: if cap is some(most) { amount.capped(most) } else { amount.in_full() }, unit }
}

fn ExactAmount.in_full(take self) -> Amount {
  match take self {
    :single(value) => :single(value)
    :range(from, to) => range_of(from, to)
    :uncertain(value, uncertainty) => :uncertain(Measurement(value, uncertainty))
  }
}

fn ExactAmount.capped(self, cap: Cap) -> Amount {
  match self {
    :single(value) => :single(capped(value, cap))
    :range(from, to) => capped_range(from, to, cap)
    :uncertain(value, uncertainty) => :uncertain(Measurement.capped(value, uncertainty, cap))
  }
}

fn capped_range(from: Number, to: Number, cap: Cap) -> Amount {
  (short_from, short_to) = (capped(from, cap), capped(to, cap))
  would_meet = is_equal(short_from, short_to) and not is_equal(from, to)
  if would_meet { range_of(from, to) } else { range_of(short_from, short_to) }
}

fn range_of(from: Number, to: Number) -> Amount { :range(trim_zero(from, to), trim_zero(to, from)) }

// A zero has no significant digits to keep, so it shows no more decimals than the range's other
// end. Otherwise "0 Hz to 80 MHz" would start at 0.000000.
fn trim_zero(end: Number, other_end: Number) -> Number {
  if end.is_zero() { Number { ..end, place: max(end.place, other_end.place) } } else { end }
}

spec fn is_rounded_from(quantity: Quantity, reading: Reading) -> Bool {
  quantity.unit == reading.unit and match (quantity.amount, reading.amount) {
    (:single(shown), :single(value)) => shown == value
    (:range(shown_from, shown_to), :range(from, to)) =>
      is_end_for(shown_from, from) and is_end_for(shown_to, to)
    (:uncertain(shown), :uncertain(value, uncertainty)) => is_rounding_of(shown, value, uncertainty)
    else => false
  }
}

// An end that's zero may lose decimals.
spec fn is_end_for(shown: Number, end: Number) -> Bool {
  if end.digits.size == 0 { shown.digits.size == 0 } else { shown == end }
}
