// The whole path of one quantity, from how it's typed to how it's printed.
import ./prefix_choice
import ./printed
import ./quantity { Quantity, is_same_quantity }
import ./reader
import ./style

pub fn typeset(typed: Str) -> Text {
  // Whatever is read is printed, with the same values and significant digits.
  claim if reader.read(typed) returns quantity {
    succeeds and any shown: Quantity {
      is_same_quantity(shown, quantity)
        and prefix_choice.keeps_other_prefixes(shown.unit, quantity.unit)
        and printed.shows(result.bytes, shown)
    }
  }

  claim if reader.read(typed) fails problem { fails problem }

  style.write(prefix_choice.with_best_prefix(reader.read(typed)))
}
