import ./typeset { typeset }

// With ordinary spaces, so that the cases are easy to read.
fn shown(typed: Str, cap: Cap? = 3) -> Text { typeset(typed, [], cap).replace("\u{a0}", " ") }

test "a value with more digits than the cap is rounded to it" {
  expect shown("0.123456789 J/cm2") == "123 mJ/cm²"
  expect shown("-12.3456 degC") == "−12.3 °C"
  expect shown("12345.6") == "1.23 × 10⁴"
  expect shown("1500 fs", 2) == "1.5 ps"
  expect shown("1234.5 fs", 2) == "1.2 ps"
}

test "a tie goes to the even digit" {
  expect shown("1.245 W") == "1.24 W"
  expect shown("1.255 W") == "1.26 W"
  expect shown("1.24501 W") == "1.25 W"
}

test "a carry adds no digit, and may change the prefix" {
  expect shown("9.996 W") == "10.0 W"
  expect shown("999.6 mJ") == "1.00 J"
  expect shown("9.994 W") == "9.99 W"
}

test "only significant digits count, and none is added" {
  expect shown("1.5 W") == "1.5 W"
  expect shown("0.00120 W") == "1.20 mW"
  expect shown("0.0000 dB") == "0.0000 dB"
}

test "each end of a range is capped on its own" {
  expect shown("10.456-20.5 ns") == "10.5–20.5 ns"
  expect shown("1.23456 ns to 123.456 ns") == "1.23–123 ns"
  expect shown("-5.678..40 degC") == "−5.68 °C to 40 °C"
  expect shown("799.4-800.4 nm") == "799–800 nm"
}

test "neither end is capped if two different ends would be equal" {
  expect shown("799.6-800.4 nm") == "799.6–800.4 nm"
  expect shown("800 to 799.6 nm") == "800–799.6 nm"
  expect shown("999.6 mJ to 1 J") == "0.9996–1 J"
  expect shown("-1.2341 to -1.2342 V") == "−1.2341 V to −1.2342 V"
}

test "ends that were equal already, or that differ in sign, are capped" {
  expect shown("1.2345-1.23450") == "1.23–1.23"
  expect shown("-1.2341 to 1.2342 V") == "−1.23 V to 1.23 V"
}

test "a zero end shows no more decimals than the capped one" {
  expect shown("0.00000-1.23456 V") == "0.00–1.23 V"
  expect shown("80.12345 MHz to 0 Hz") == "80.1–0.0 MHz"
}
