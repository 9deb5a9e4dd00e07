// Why a mark, or a line of a style file, couldn't be read.

pub type Problem =
  | unclosed_mark
  | only_digits
  | no_number
  | comma
  | exponent_too_large
  | no_unit
  | unknown_unit(Text)
  | bad_power
  | doubtful_hyphen
  | dash_after_unit
  | two_dashes
  | unclosed_bracket
  | product_after_slash
  | doubtful_product(Text)
  | stray_prefix(Text, Text)  // The symbols of the prefix and the unit.
  | unit_after_ratio
  | unit_after_degree
  | grating
  | unit_in_brackets
  | different_units
  | level_in_two_units
  | doubtful_power_of_ten
  | power_on_value_alone
  | dash_after_power
  | pasted_power
  | doubtful_share
  | bad_uncertainty
  | no_unit_before_arrow
  | no_unit_after_arrow
  | prefix_on_level
  | no_rule
  | sign_or_power_on_limit
  | limits_out_of_order
  | unexpected(Text)

pub fn Problem.message(self) -> Text {
  match self {
    :unclosed_mark => "this mark is never closed"
    :only_digits => "digits alone may be a citation or code, so type a whole number without a mark"
    :no_number => "expected a number"
    :comma => "a comma could be a decimal point or a thousands separator"
    :exponent_too_large => "a power of ten has to be from -999 to 999"
    :no_unit => "expected a unit"
    :unknown_unit(word) => "unknown unit \"{word}\""
    :bad_power => "a unit's power has to be a whole number from -9 to 9, and not 0"
    :doubtful_hyphen => "end with a power as in J/cm2 or J cm-2, or type a range with \"to\""
    :dash_after_unit => "type a range with \"to\", a tolerance with +- or a power as in cm^-1, "
      + "and keep a fractional power outside the mark"
    :two_dashes => "type a range with one dash or \"to\", as in 400-700 nm or -20 to -10 degC"
    :unclosed_bracket => "expected a closing bracket"
    :product_after_slash => "several units after a slash need brackets, as in J/(kg K)"
    :doubtful_product(word) => "if \"{word}\" is a unit of its own here, join it on with a *"
    :stray_prefix(prefix, unit) =>
      "type {prefix}{unit}, or {prefix}*{unit} if \"{prefix}\" is a unit of its own here"
    :unit_after_ratio => "type a tolerance last, as in 100 mJ +- 2%, or a product with a *"
    :unit_after_degree => "type a temperature as 300 K or 25 degC, or a product with a *"
    :grating => "type a grating as 1200 mm-1, or a mass or volume as 1200 kg/m or 1200 kL/m"
    :unit_in_brackets => "the unit goes after the closing bracket"
    :different_units => "the two units differ by more than their prefixes"
    :level_in_two_units =>
      "a level in decibels doesn't scale with its prefixes, so give both numbers the same ones"
    :doubtful_power_of_ten => "if the power of ten is for both numbers, put them in brackets"
    :power_on_value_alone =>
      "type a shared power of ten as (1.5 +- 0.2)e-3, or give both a unit or both a power"
    :dash_after_power =>
      "give each end its power of ten, as in 10^14-10^15, or join them with \"to\""
    :pasted_power => "type a power of ten as 10^-6, or a range as 10 to 6"
    :doubtful_share =>
      "type a share as a number, as in 1.45 +- 0.03, or use brackets, as in (1 +- 2) %"
    :bad_uncertainty => "an uncertainty has to be above zero"
    :no_unit_before_arrow => "the quantity before the arrow has no unit"
    :no_unit_after_arrow => "expected one unit after the arrow, and nothing else"
    :prefix_on_level => "a level in decibels can't change its prefixes"
    :no_rule => "expected one unit, or two limits and then one unit, as in 200-3000 nm"
    :sign_or_power_on_limit => "a limit can't have a sign or a power of ten"
    :limits_out_of_order => "the first limit has to be smaller than the second"
    :unexpected(text) => "didn't expect \"{text}\""
  }
}
