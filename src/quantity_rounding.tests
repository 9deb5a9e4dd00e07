import ./helpers { shown }

test "with no cap, a value is rounded only to match its uncertainty" {
  expect shown("2.675 +- 0.01 W") == "(2.68 ± 0.01) W"
  expect shown("2.665 +- 0.01 W") == "(2.66 ± 0.01) W"
  expect shown("1.2349 +- 0.0996 W") == "(1.23 ± 0.10) W"
}

// The cap that --digits sets

test "a value with more digits than the cap is rounded to it" {
  expect shown("0.123456789 J/cm2", cap: 3) == "123 mJ/cm²"
  expect shown("-12.3456 degC", cap: 3) == "−12.3 °C"
  expect shown("12345.6", cap: 3) == "1.23 × 10⁴"
  expect shown("1500 fs", cap: 2) == "1.5 ps"
  expect shown("1234.5 fs", cap: 2) == "1.2 ps"
}

test "a tie goes to the even digit" {
  expect shown("1.245 W", cap: 3) == "1.24 W"
  expect shown("1.255 W", cap: 3) == "1.26 W"
  expect shown("1.24501 W", cap: 3) == "1.25 W"
}

test "a carry adds no digit, and may change the prefix" {
  expect shown("9.996 W", cap: 3) == "10.0 W"
  expect shown("999.6 mJ", cap: 3) == "1.00 J"
  expect shown("9.994 W", cap: 3) == "9.99 W"
}

test "only significant digits count, and none is added" {
  expect shown("1.5 W", cap: 3) == "1.5 W"
  expect shown("0.00120 W", cap: 3) == "1.20 mW"
  expect shown("0.0000 dB", cap: 3) == "0.0000 dB"
}

test "each end of a range is capped on its own" {
  expect shown("10.456-20.5 ns", cap: 3) == "10.5–20.5 ns"
  expect shown("1.23456 ns to 123.456 ns", cap: 3) == "1.23–123 ns"
  expect shown("-5.678..40 degC", cap: 3) == "−5.68 °C to 40 °C"
  expect shown("799.4-800.4 nm", cap: 3) == "799–800 nm"
}

test "neither end is capped if two different ends would be equal" {
  expect shown("799.6-800.4 nm", cap: 3) == "799.6–800.4 nm"
  expect shown("800 to 799.6 nm", cap: 3) == "800–799.6 nm"
  expect shown("999.6 mJ to 1 J", cap: 3) == "0.9996–1 J"
  expect shown("-1.2341 to -1.2342 V", cap: 3) == "−1.2341 V to −1.2342 V"
}

test "ends that were equal already, or that differ in sign, are capped" {
  expect shown("1.2345-1.23450", cap: 3) == "1.23–1.23"
  expect shown("-1.2341 to 1.2342 V", cap: 3) == "−1.23 V to 1.23 V"
}

test "a zero end shows no more decimals than the capped one" {
  expect shown("0.00000-1.23456 V", cap: 3) == "0.00–1.23 V"
  expect shown("80.12345 MHz to 0 Hz", cap: 3) == "80.1–0.0 MHz"
}

test "an uncertainty is shortened to match its capped value" {
  expect shown("12.345 +- 0.678 mJ", cap: 3) == "(12.3 ± 0.7) mJ"
  expect shown("1.234(56) W", cap: 3) == "(1.23 ± 0.06) W"
  expect shown("25.678 mJ +- 2%", cap: 3) == "(25.7 ± 0.5) mJ"
  expect shown("-12.345 +- 0.96 mV", cap: 3) == "(−12.3 ± 1.0) mV"
  expect shown("5.46 +- 0.27 W", cap: 2) == "(5.5 ± 0.3) W"
}

test "it's the digits that a value would print with that count, and not those that were typed" {
  expect shown("123.456 +- 12.345 mJ", cap: 3) == "(123 ± 12) mJ"
  expect shown("12.3456 +- 12.345 mJ", cap: 3) == "(12 ± 12) mJ"
  expect shown("5 +- 0.012", cap: 3) == "5.00 ± 0.01"
  expect shown("0 +- 0.00012", cap: 3) == "0.00000 ± 0.00012"
}

test "a carry in the value moves the uncertainty's last place too" {
  expect shown("9.996 +- 0.26 W", cap: 3) == "(10.0 ± 0.3) W"
  expect shown("9.9996 +- 0.0749 W", cap: 3) == "(10.0 ± 0.1) W"
}

test "a value and its uncertainty are each rounded once, from what was typed" {
  // By way of 12.35 ± 0.75, they would become 12.4 ± 0.8.
  expect shown("12.3496 +- 0.749 mJ", cap: 3) == "(12.3 ± 0.7) mJ"
  expect shown("(1.23496 +- 0.0749)e-2 J", cap: 3) == "(12.3 ± 0.7) mJ"

  // By way of 0.50, this uncertainty would vanish.
  expect shown("123.456 +- 0.501", cap: 3) == "123 ± 1"

  // 2 % of 12.5 would be a tie, and go to 0.2.
  expect shown("12.54 mJ +- 2%", cap: 3) == "(12.5 ± 0.3) mJ"
}

test "a value isn't capped if its uncertainty would vanish" {
  typed = each("1064.23 +- 0.12 nm", "123.4 +- 0.5", "80 MHz +- 10 ppm", "9.996 +- 0.026 W")
  expect shown(typed, cap: 3) == shown(typed)
  expect shown("1064.23456 +- 0.123 nm -> nm", cap: 3) == "(1064.23 ± 0.12) nm"
}
