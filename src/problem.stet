// Why a mark couldn't be read.

pub type Problem = no_number | comma | exponent_too_large

pub fn Problem.message(self) -> Text {
  match self {
    :no_number => "expected a number"
    :comma => "a comma could be a decimal point or a thousands separator"
    :exponent_too_large => "a power of ten has to be from -999 to 999"
  }
}
