import ./helpers { shown }
import ./typeset { typeset }

test "a quantity stays on one line, and a degree of angle has no space" {
  expect typeset("5e3 dB") == "5\u{a0}×\u{a0}10³\u{a0}dB"
  expect shown("45 deg") == "45°"
  expect shown("45°-90°") == "45–90°"
  expect shown("25degC") == "25 °C"
}

test "a range keeps its direction" { expect shown("20 to 10 ns") == "20–10 ns" }

test "a range with a minus or a power of ten is spelled out" {
  expect shown(each("-5-5 V", "-5 to +5 V")) == "−5 V to 5 V"
  expect shown("10 fs to 10 ns") == "1.0 × 10⁻¹⁴ s to 1.0 × 10⁻⁸ s"
  expect shown("1 to 10^6") == "1 × 10⁰ to 1 × 10⁶"
}

test "a value and its uncertainty share any power of ten" {
  expect shown("5012 ± 100 K") == "(5.01 ± 0.10) × 10³ K"
  expect shown("3 ± 4000 dB") == "(0.0 ± 4.0) × 10³ dB"
  expect shown("-1.5e-9 ± 2e-10") == "(−1.5 ± 0.2) × 10⁻⁹"
}

test "a pure number needs no brackets" {
  expect shown(each("1.3 +- 0.05", `1.3 \pm 0.05`)) == "1.30 ± 0.05"
}
