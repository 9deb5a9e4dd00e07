import ./helpers { shown }
import ./spelling

// Returns the number written out, and the text that's left.
fn read(typed: Str) -> (Text, Text) {
  text = spelling.normalize(typed)
  var input = scan.new(text)
  number = read_number(edit input)
  (number.decimal_text(), copy input.rest)
}

test "a number can be typed in many ways" {
  typed = each(
    "0.0150",
    ".0150",
    "+00.0150",
    "1.50e-2",
    "150E-4",
    "1.50 x 10^-2",
    "1.50×10⁻²",
    "1.50*10**-2",
    "1.50 · 10^(-2)",
    `1.50X10^{-2}`,
    "0.000150e+2",
  )
  expect read(typed) == ("0.0150", "")
}

test "signs, bare powers of ten and groups of three" {
  expect read("−5.") == ("−5", "")
  expect read("-10^-3") == ("−0.001", "")
  expect read("12 500 000.5") == ("12500000.5", "")
}

test "what only looks like part of the number is left" {
  expect read("5eV") == ("5", "eV")
  expect read("5e-3eV") == ("0.005", "eV")
  expect read("5..6") == ("5", "..6")
  expect read("5 x 10 mm") == ("5", " x 10 mm")
  expect read("12 50") == ("12", " 50")
  expect read("12 5000") == ("12", " 5000")
  expect read("1200 500") == ("1200", " 500")
}

test "what isn't a number is refused" {
  expect read(each("", ".", "-", "+-5", "e5", "five")) fails :no_number
  expect read(each("1,500", "1,5", "1.500,5")) fails :comma
  expect read(each("1e1000", "1e-1000", "10^99999999999999999999")) fails :exponent_too_large
  expect read("1e-999").0.size == 1001
}

test "the limit on a power of ten is on what's typed, and not on what's written" {
  expect shown("12e999") == "1.2 × 10¹⁰⁰⁰"
}

test "decimal text reads back as the same number" (
  is_negative: Bool,
  digits: [Digit],
  decimals: u8,
) {
  number = Number(is_negative, digits, -Int(decimals))
  text = spelling.normalize(number.decimal_text())
  var input = scan.new(text)
  expect read_number(edit input) == number and input.is_at_end()
}
