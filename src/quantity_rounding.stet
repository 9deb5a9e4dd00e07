// The one step that rounds what a mark holds, with or without the cap that --digits sets.
import ./comparison { has_same_value, is_equal }
import ./number { Number }
import ./quantity { Amount, Quantity }
import ./reading { ExactAmount, Reading }
import ./rounding { Cap, Measurement, capped, is_capped, is_capping_of, is_rounding_of }

pub fn rounded(take reading: Reading, cap: Cap?) -> Quantity {
  claim result.unit == old reading.unit
  claim if cap is some(most) {
    is_capped_from(result.amount, old reading.amount, most)
  } else {
    is_in_full(result.amount, old reading.amount)
  }

  Reading { amount, unit } = take reading
  Quantity {
    amount: if cap is some(most) { with_cap(amount, most) } else { without_cap(amount) },
    unit,
  }
}

fn without_cap(take amount: ExactAmount) -> Amount {
  claim is_in_full(result, old amount)

  match take amount {
    :single(value) => :single(value)
    :range(from, to) => range_of(from, to)
    :uncertain(value, uncertainty) => :uncertain(Measurement(value, uncertainty))
  }
}

fn with_cap(amount: ExactAmount, cap: Cap) -> Amount {
  claim is_capped_from(result, amount, cap)

  match amount {
    :single(value) => :single(capped(value, cap))
    :range(from, to) => capped_range(from, to, cap)
    :uncertain(value, uncertainty) => :uncertain(Measurement.capped(value, uncertainty, cap))
  }
}

fn capped_range(from: Number, to: Number, cap: Cap) -> Amount {
  claim is_capped_range(result, from, to, cap)

  // Two different ends are never printed as one number.
  claim if result is :range(shown_from, shown_to) and has_same_value(shown_from, shown_to) {
    has_same_value(from, to)
  }

  (short_from, short_to) = (capped(from, cap), capped(to, cap))
  would_meet = is_equal(short_from, short_to) and not is_equal(from, to)
  if would_meet { range_of(from, to) } else { range_of(short_from, short_to) }
}

fn range_of(from: Number, to: Number) -> Amount { :range(trim_zero(from, to), trim_zero(to, from)) }

// A zero has no significant digits to keep, so it shows no more decimals than the range's other
// end. Otherwise "0 Hz to 80 MHz" would start at 0.000000.
fn trim_zero(end: Number, other_end: Number) -> Number {
  if end.is_zero() { Number { ..end, place: max(end.place, other_end.place) } } else { end }
}

spec fn is_in_full(shown: Amount, exact: ExactAmount) -> Bool {
  match exact {
    :single(value) => shown == :single(value)
    :range(from, to) => has_ends(shown, from, to)
    :uncertain(value, uncertainty) =>
      shown is :uncertain(measurement) and is_rounding_of(measurement, value, uncertainty)
  }
}

spec fn is_capped_from(shown: Amount, exact: ExactAmount, cap: Int) -> Bool {
  match exact {
    :single(value) => shown is :single(number) and is_capped(number, value, cap)
    :range(from, to) => is_capped_range(shown, from, to, cap)
    :uncertain(value, uncertainty) => shown is :uncertain(measurement)
      and any in_full: Measurement {
        is_rounding_of(in_full, value, uncertainty)
          and is_capping_of(measurement, in_full, value, uncertainty, cap)
      }
  }
}

spec fn is_capped_range(shown: Amount, from: Number, to: Number, cap: Int) -> Bool {
  any short_from: Number, short_to: Number {
    is_capped(short_from, from, cap)
      and is_capped(short_to, to, cap)
      and if has_same_value(short_from, short_to) and not has_same_value(from, to) {
        has_ends(shown, from, to)
      } else {
        has_ends(shown, short_from, short_to)
      }
  }
}

spec fn has_ends(shown: Amount, from: Number, to: Number) -> Bool {
  shown is :range(shown_from, shown_to)
    and is_end_for(shown_from, from)
    and is_end_for(shown_to, to)
}

// An end that's zero may lose decimals.
spec fn is_end_for(shown: Number, end: Number) -> Bool {
  if end.digits.size == 0 { shown.digits.size == 0 } else { shown == end }
}
