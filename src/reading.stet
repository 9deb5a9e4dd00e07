// What the reader finds in a mark, before anything is rounded.
import ./number { Number }
import ./rounding { Uncertainty }
import ./unit { Unit }

pub type ExactAmount = single(Number) | range(Number, Number) | uncertain(Number, Uncertainty)

pub data Reading { amount: ExactAmount, unit: Unit }

pub fn ExactAmount.shifted(self, places: Int) -> ExactAmount {
  match self {
    :single(value) => :single(value.shifted(places))
    :range(from, to) => :range(from.shifted(places), to.shifted(places))
    :uncertain(value, uncertainty) => :uncertain(value.shifted(places), uncertainty.shifted(places))
  }
}
