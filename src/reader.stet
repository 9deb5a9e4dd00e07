// Reads what's typed between a pair of marks.
import scan
import ./number_reader { read_number }
import ./problem { Problem }
import ./quantity { Quantity }
import ./spelling
import ./unit_reader { read_unit }

pub fn read(typed: Str) -> Quantity {
  text = spelling.normalize(typed)
  var input = scan.new(text.trim())
  value = read_number(edit input)
  unit = read_unit(edit input)
  if not input.is_at_end() {
    fail Problem.unexpected(input.rest.trim_start().first_chars(1))
  }

  Quantity { amount: :single(value), unit }
}
