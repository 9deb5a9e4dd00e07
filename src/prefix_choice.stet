// Picks the prefix that makes a quantity easiest to read.
import ./number { Number }
import ./quantity { Amount, Quantity, is_same_quantity }
import ./unit { Base, Prefix, Unit }

// Only the first factor's prefix changes. The rest are conventions, as in J/cm² and cm⁻¹.
pub fn with_best_prefix(quantity: Quantity) -> Quantity {
  claim is_same_quantity(result, quantity)
  claim keeps_other_prefixes(result.unit, quantity.unit)

  first = quantity.unit.factors.first() else return quantity
  if first.power < 0 or not first.base.takes_prefix() { return quantity }

  choices = house_prefixes(first.base).map(prefix => quantity.with_prefix(prefix))
  plain_choices = choices.filter(choice => is_plain(choice.amount))
  best = plain_choices.min_by(choice => deciding_numbers(choice.amount).sum(awkwardness))

  // If no prefix helps, it will be written with a power of ten, in the SI's own unit.
  best else quantity.with_prefix(if first.base == :gram { :kilo } else { :unprefixed })
}

// Only the first unit's prefix may differ, and only if it takes one. A prefix on any other could
// make it another unit, as an m would make "in" "min".
pub spec fn keeps_other_prefixes(shown: Unit, typed: Unit) -> Bool {
  every at, factor in typed.factors {
    shown.factors.get(at) == factor or (at == 0 and factor.power > 0 and factor.base.takes_prefix())
  }
}

// What the house style prints with no power of ten is called plain, however it was typed.
pub fn is_plain(amount: Amount) -> Bool { deciding_numbers(amount).all(is_plain_number) }

// It needs no zeros that would pass for significant digits, and it's at least 0.0001.
pub fn is_plain_number(number: Number) -> Bool { number.place <= 0 and number.magnitude() >= -4 }

// The first of these wins a tie. So centi comes last, and 25 mm doesn't become 2.5 cm.
fn house_prefixes(base: Base) -> List<Prefix> {
  var prefixes = Prefix.all.filter(prefix => {
    prefix.exponent % 3 == 0 and base.smallest.exponent <= prefix.exponent <= base.largest.exponent
  })

  if base == :metre { prefixes.push(:centi) }

  prefixes
}

// The numbers that the prefix has to suit.
fn deciding_numbers(amount: Amount) -> List<Number> {
  match amount {
    :single(value) => [value]
    :range(from, to) if from.is_zero() => [to]
    :range(from, to) if to.is_zero() => [from]
    :range(from, to) => [from, to]
    :uncertain(measurement) => [measurement.wider()]
  }
}

// By how many places a number misses the span from 1 to 999.
fn awkwardness(number: Number) -> Int {
  magnitude = number.magnitude()
  if magnitude < 0 { -magnitude } else { max(magnitude - 2, 0) }
}
