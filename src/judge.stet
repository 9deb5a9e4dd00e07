// Decides what the parts of a mark mean, or else which flag it gets.
//
// The reader asks as soon as it has each part. So a fault within either of two numbers is flagged
// first, then what's wrong with the pair, and then anything that follows it. Text that can't be
// parsed, such as two dashes side by side, is flagged by the reader that meets it.
import ./number { Number }
import ./problem { Problem }
import ./reading { ExactAmount, Reading }
import ./term { Term, can_share_a_unit, in_one_unit, is_kept, is_level_in_two_units, shared_unit }
import ./tolerance
import ./unit { Factor, Unit }
import ./unit_reader { starts_spaced_ratio }

pub type RangeSign =
  | to_or_dots       // 1 to 2 or 1..2
  | bare_dash        // 1-2
  | dash_then_space  // 1- 2
  | spaced_dash      // 1 - 2

// Of the flags that fit a range, the first here wins.
pub fn range(first: Term, sign: RangeSign, second: Term) -> Reading {
  claim if succeeds { is_range_of(result, first, second) }

  spec has_doubtful_dash = is_doubtful_dash(first, sign, second)
  spec is_pasted = is_pasted_power(first, sign, second)
  claim ((fails :dash_after_power) or (fails :dash_after_unit)) == has_doubtful_dash
  claim (fails :doubtful_power_of_ten) == (is_doubtful_pair(first, second) and not is_pasted)
  claim (fails :level_in_two_units) == is_level_in_two_units(first, second)
  claim fails
    == (has_doubtful_dash
      or is_pasted
      or is_doubtful_pair(first, second)
      or not can_share_a_unit(first, second))

  if dash_may_join_powers(first, sign, second) { fail Problem.dash_after_power }
  if dash_may_belong_to_unit(first, sign, second) { fail Problem.dash_after_unit }
  if may_be_pasted_power(first, sign, second) { fail Problem.pasted_power }
  if second_power_may_be_for_both(first, second) { fail Problem.doubtful_power_of_ten }
  check_units_agree(first, second)

  (from, to, unit) = in_one_unit(first, second)
  Reading { amount: :range(from, to), unit }
}

// Of the flags that fit a value and its uncertainty, the first here wins.
pub fn measurement(first: Term, second: Term, is_bracketed: Bool) -> Reading {
  claim if succeeds { is_measurement_of(result, first, second) }

  spec may_be_share = not is_bracketed
    and (is_doubtful_share(first, second)
      or (first.unit.factors.size == 0 and starts_spaced_ratio(second.typed_unit)))
  claim ((fails :unit_after_ratio) or (fails :doubtful_share)) == may_be_share
  claim (fails :power_on_value_alone)
    == (is_power_on_value_alone(first, second) and not may_be_share)
  claim (fails :doubtful_power_of_ten) == (is_doubtful_pair(first, second) and not may_be_share)
  claim (fails :level_in_two_units) == is_level_in_two_units(first, second)
  claim if fails :different_units { not can_share_a_unit(first, second) }

  // Brackets show that a unit is for both numbers.
  if not is_bracketed {
    if may_be_share_then_unit(first, second) { fail Problem.unit_after_ratio }
    if may_be_share_of_pure_number(first, second) { fail Problem.doubtful_share }
  }

  if first_power_may_be_for_both(first, second) { fail Problem.power_on_value_alone }
  if second_power_may_be_for_both(first, second) { fail Problem.doubtful_power_of_ten }

  if tolerance.share_exponent(first.unit, second.unit) is some(exponent) {
    share = tolerance.share_of(first.number, second.number.shifted(exponent))
    return Reading { amount: uncertain(first.number, share), unit: first.unit }
  }

  check_units_agree(first, second)
  (value, uncertainty, unit) = in_one_unit(first, second)
  Reading { amount: uncertain(value, uncertainty), unit }
}

// An uncertainty of zero has no digit to round to.
pub fn uncertain(value: Number, uncertainty: Number) -> ExactAmount {
  claim succeeds == (uncertainty.digits.size > 0 and not uncertainty.is_negative)
  claim if succeeds { is_uncertain(result, value, uncertainty) }

  if uncertainty.is_zero() or uncertainty.is_negative { fail Problem.bad_uncertainty }
  :uncertain(value, uncertainty)
}

// Digits alone have nothing to typeset, and may be the link [[1]](url) or the code x[[2]].
pub fn check_is_more_than_digits(typed: Str) {
  if typed.bytes.all(byte => byte.is_digit()) {
    fail if typed.is_empty() { Problem.no_number } else { Problem.only_digits }
  }
}

// An arrow or a style may choose g/mm or L/mm, but on a number they may be grooves or lines.
pub fn check_is_no_grating(unit: Unit) {
  claim fails == is_grating(unit)

  [above, below] = unit.factors else return
  may_be_count = above.base is :gram | :litre and above.prefix == :unprefixed and above.power == 1
  if may_be_count and below == Factor { prefix: :milli, base: :metre, power: -1 } {
    fail Problem.grating
  }
}

fn check_units_agree(first: Term, second: Term) {
  claim succeeds == can_share_a_unit(first, second)
  claim (fails :level_in_two_units) == is_level_in_two_units(first, second)

  if not each_has_a_unit(first, second) { return }
  if not first.unit.is_like(second.unit) { fail Problem.different_units }

  // −110 dBc/kHz is −140 dBc/Hz, so moving the decimal point would be wrong.
  if first.unit.is_level() and first.unit != second.unit { fail Problem.level_in_two_units }
}

// The 15 of "10^14-15" may be a power too.
fn dash_may_join_powers(first: Term, sign: RangeSign, second: Term) -> Bool {
  sign != :to_or_dots
    and not each_has_a_unit(first, second)
    and first.notation() != :no_power
    and second.notation() == :no_power
}

// In "3 pW Hz-0.5" it may start the unit's power, and in "25.4 mm-0.1" a tolerance.
fn dash_may_belong_to_unit(first: Term, sign: RangeSign, second: Term) -> Bool {
  sign is :bare_dash | :dash_then_space and first.has_unit() and not second.has_unit()
}

// 10⁻⁶ is pasted from a PDF as "10−6".
fn may_be_pasted_power(first: Term, sign: RangeSign, second: Term) -> Bool {
  is_ten_and_dash = first.typed_number == "10" and not first.has_unit() and sign == :bare_dash
  is_ten_and_dash and second.typed_number.bytes is ['1'..='9']
}

// As in "1.5e-3 ± 0.2 J".
fn first_power_may_be_for_both(first: Term, second: Term) -> Bool {
  not each_has_a_unit(first, second)
    and first.notation() == :scientific
    and second.notation() == :no_power
}

// As in "2-3e14 W". A zero is the same either way.
fn second_power_may_be_for_both(first: Term, second: Term) -> Bool {
  not first.has_unit()
    and not first.number.is_zero()
    and second.notation() == :scientific
    and first.notation() == :no_power
}

// "100 ± 2 % cm-1" may be 2 % of 100 cm⁻¹.
fn may_be_share_then_unit(first: Term, second: Term) -> Bool {
  not first.has_unit() and starts_spaced_ratio(second.typed_unit)
}

// "50 ± 2 %" is too common to refuse, but "1.45 ± 2 %" is unlikely to be percentage points.
fn may_be_share_of_pure_number(first: Term, second: Term) -> Bool {
  not first.has_unit()
    and not first.number.is_zero()
    and second.unit.is_ratio()
    and tolerance.swamps(second.number, first.number)
}

// That shows that each number is a whole quantity, which shares nothing with the other.
fn each_has_a_unit(first: Term, second: Term) -> Bool { first.has_unit() and second.has_unit() }

// The rest is for claims. It states the rules afresh, so that a slip above can't change both.

// The first would be another number if the second's power of ten were for it too, and has no unit
// or power of its own to show that it isn't.
pub spec fn is_doubtful_pair(first: Term, second: Term) -> Bool {
  second.notation() == :scientific
    and first.number.digits.size > 0
    and first.unit.factors.size == 0
    and first.notation() == :no_power
}

// Only a unit on each number shows that the second doesn't share the first's power of ten.
pub spec fn is_power_on_value_alone(first: Term, second: Term) -> Bool {
  first.notation() == :scientific
    and second.notation() == :no_power
    and not (first.unit.factors.size > 0 and second.unit.factors.size > 0)
}

// Only a unit on each end shows that the dash joins two quantities.
pub spec fn is_doubtful_dash(first: Term, sign: RangeSign, second: Term) -> Bool {
  follows_power =
    sign != :to_or_dots and first.notation() != :no_power and second.notation() == :no_power
  touches_unit = sign is :bare_dash | :dash_then_space and first.unit.factors.size > 0
  (follows_power or touches_unit)
    and not (first.unit.factors.size > 0 and second.unit.factors.size > 0)
}

// It's typed as "10-1" to "10-9", with nothing else between the numbers.
spec fn is_pasted_power(first: Term, sign: RangeSign, second: Term) -> Bool {
  first.typed_number == "10"
    and first.unit.factors.size == 0
    and sign == :bare_dash
    and second.typed_number.size == 1
    and '1' <= second.typed_number[0] <= '9'
}

// As percentage points, the second would be all of the first or more.
pub spec fn is_doubtful_share(first: Term, second: Term) -> Bool {
  first.unit.factors.size == 0
    and second.unit.factors is [Factor { base: :percent | :ppm | :ppb, power: 1, .. }]
    and first.number.digits.size > 0
    and tolerance.is_no_larger(first.number, second.number)
}

pub spec fn is_grating(unit: Unit) -> Bool {
  unit.factors is [
    Factor { prefix: :unprefixed, base: :gram | :litre, power: 1 },
    Factor { prefix: :milli, base: :metre, power: -1 },
  ]
}

pub spec fn is_range_of(reading: Reading, first: Term, second: Term) -> Bool {
  reading.unit == shared_unit(first, second)
    and reading.amount is :range(from, to)
    and is_kept(first, from, reading.unit)
    and is_kept(second, to, reading.unit)
}

// The second is a share of the first, or else both are put in one unit.
pub spec fn is_measurement_of(reading: Reading, first: Term, second: Term) -> Bool {
  reading.unit == shared_unit(first, second) and any value: Number, uncertainty: Number {
    is_uncertain(reading.amount, value, uncertainty)
      and is_kept(first, value, reading.unit)
      and if tolerance.share_exponent(first.unit, second.unit) is some(exponent) {
        tolerance.is_share(uncertainty, value, second.number.shifted(exponent))
      } else {
        is_kept(second, uncertainty, reading.unit)
      }
  }
}

pub spec fn is_uncertain(amount: ExactAmount, value: Number, uncertainty: Number) -> Bool {
  amount is :uncertain(first, second) and first == value and second == uncertainty
}
