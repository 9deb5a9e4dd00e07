// The whole path of one quantity, from how it's typed to how it's printed.
import ./prefix_choice
import ./reader
import ./style

pub fn typeset(typed: Str) -> Text {
  style.write(prefix_choice.with_best_prefix(reader.read(typed)))
}
