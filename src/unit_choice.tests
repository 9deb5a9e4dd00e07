import ./style_file
import ./typeset { typeset }

// With ordinary spaces, so that the cases are easy to read.
fn shown(typed: Str, style: Str) -> Text {
  typeset(typed, style_file.read(style)).replace("\u{a0}", " ")
}

test "a line that's a unit covers every quantity that it fits" {
  style = "W/cm2\nJ/cm2\nmbar"
  expect shown("0.1 PW/cm2", style) == "1 × 10¹⁴ W/cm²"
  expect shown("1.20 mJ/mm2", style) == "0.120 J/cm²"
  expect shown("1e-9 bar", style) == "1 × 10⁻⁶ mbar"
  expect shown("0 bar", style) == "0 mbar"
}

test "a quantity that no line covers gets the house style's prefix" {
  style = "W/cm2\ndBc/kHz"
  expect shown("1500 W", style) == "1.500 kW"
  expect shown("-140 dBc/Hz", style) == "−140 dBc/Hz"
  expect shown("1.5", style) == "1.5"
}

test "the first line that covers a quantity chooses, and an arrow outranks it" {
  expect shown("1.030 um", "fs\nnm\nmm") == "1030 nm"
  expect shown("1030 nm -> um", "nm") == "1.030 µm"
  expect typeset("1030 nm -> fs", style_file.read("nm")) fails :different_units
}
