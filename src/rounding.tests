import scan
import ./number_reader

fn number_of(typed: Str) -> Number {
  var input = scan.new(typed)
  number_reader.read_number(edit input)
}

fn rounded(value: Str, uncertainty: Str) -> Text {
  measurement = Measurement(number_of(value), number_of(uncertainty))
  "{measurement.value.decimal_text()} {measurement.uncertainty.decimal_text()}"
}

test "the uncertainty keeps at most two digits, and the value ends with it" {
  expect rounded("1.23456", "0.01234") == "1.235 0.012"
  expect rounded("1.23456", "0.1") == "1.2 0.1"
  expect rounded("1.23456", "0.10") == "1.23 0.10"
  expect rounded("5", "0.02") == "5.00 0.02"
  expect rounded("0", "0.02") == "0.00 0.02"
}

test "ties go to the even digit, even where binary would miss them" {
  expect rounded("2.675", "0.01") == "2.68 0.01"
  expect rounded("2.665", "0.01") == "2.66 0.01"
  expect rounded("2.66500000000000000000000001", "0.01") == "2.67 0.01"
  expect rounded("-2.675", "0.125") == "−2.68 0.12"
  expect rounded("0.5", "1") == "0 1"
}

test "carries" {
  expect rounded("9.996", "0.01") == "10.00 0.01"
  expect rounded("0.06", "0.1") == "0.1 0.1"

  // The value is rounded once. By way of 1.235, it would become 1.24.
  expect rounded("1.2349", "0.0996") == "1.23 0.10"
}

test "a value that's lost in its uncertainty is zero, with no sign" {
  expect rounded("-0.009", "0.1") == "0.0 0.1"
}

test "rounding agrees with integer arithmetic" {
  for whole in 0..=2100 {
    for count in 1..=5 {
      nearest = whole.mul_div(1, 10.pow(count), :half_even) else panic("it's small")
      expect round_to(number_of("{whole}e-{count}"), 0) == number_of("{nearest}")
    }
  }
}
