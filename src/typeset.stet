// The whole path of one quantity, from how it's typed to how it's printed.
import ./arrow
import ./prefix_choice
import ./printed
import ./quantity { Quantity, is_same_quantity, most_digits }
import ./quantity_rounding { rounded }
import ./reader
import ./rounding { Cap }
import ./unit { Unit }
import ./unit_choice { Rule, first_covering, has_same_digits, is_fit }
import ./writer

pub fn typeset(typed: Str, rules: [Rule] = [], cap: Cap? = none) -> Text {
  spec parts = arrow.cut(typed)

  // What's before an arrow is flagged as if it were the whole mark.
  claim if reader.read(parts.0) fails problem { fails problem }

  // With no arrow, whatever is read is rounded, and printed with those values and significant
  // digits. The first rule that covers it chooses its unit.
  claim if parts.1 is none and reader.read(typed) returns reading {
    quantity = rounded(reading, cap)
    succeeds
      and if first_covering(rules, quantity) is some(at) {
        shows_in(result.bytes, quantity, rules[at].unit)
      } else {
        shows_in_house_unit(result.bytes, quantity)
      }
  }

  // With one, it's printed in just that unit if that fits, and is flagged if not.
  claim if parts.1 is some(after) and arrow.unit_after(after) fails _ { fails }
  claim if parts.1 is some(after) and reader.read(parts.0) returns reading {
    quantity = rounded(reading, cap)
    if arrow.unit_after(after) returns chosen {
      succeeds == (quantity.unit.factors.size > 0 and is_fit(chosen, quantity.unit))
        and if succeeds { shows_in(result.bytes, quantity, chosen) }
    }
  }

  (before_arrow, after_arrow) = arrow.cut(typed)
  quantity = rounded(reader.read(before_arrow), cap)
  if after_arrow is some(after) {
    return writer.write(unit_choice.by_arrow(quantity, arrow.unit_after(after)))
  }

  writer.write(unit_choice.by_style(quantity, rules) else prefix_choice.with_best_prefix(quantity))
}

spec fn shows_in_house_unit(text: [u8], quantity: Quantity) -> Bool {
  any shown: Quantity {
    is_same_quantity(shown, quantity)
      and prefix_choice.keeps_other_prefixes(shown.unit, quantity.unit)
      and printed.shows(text, shown)
  }
}

spec fn shows_in(text: [u8], quantity: Quantity, chosen: Unit) -> Bool {
  any shown: Quantity {
    shown.unit == chosen and has_same_digits(shown, quantity) and printed.shows(text, shown)
  }
}

pub proof fn a_style_changes_no_flag(typed: Str, one: [Rule], other: [Rule], cap: Cap?) {
  claim if typeset(typed, one, cap) returns _ { not (typeset(typed, other, cap) fails _) }
}

pub proof fn a_cap_changes_no_flag(typed: Str, rules: [Rule], one: Cap?, other: Cap?) {
  claim if typeset(typed, rules, one) returns _ { not (typeset(typed, rules, other) fails _) }
}

pub proof fn a_cap_changes_nothing_within_it(typed: Str, rules: [Rule], cap: Cap) {
  claim if typeset(typed, rules) returns in_full and typeset(typed, rules, cap) returns text {
    if reader.read(arrow.cut(typed).0) returns reading and rounded(reading, none) returns quantity {
      text == in_full or most_digits(quantity.amount) > cap
    }
  }
}
