import ./helpers { shown }
import ./style_file
import ./typeset { typeset }

test "a line that's a unit covers every quantity that it fits" {
  style = "W/cm2\nJ/cm2\nmbar"
  expect shown("0.1 PW/cm2", style) == "1 × 10¹⁴ W/cm²"
  expect shown("1.20 mJ/mm2", style) == "0.120 J/cm²"
  expect shown("1e-9 bar", style) == "1 × 10⁻⁶ mbar"
  expect shown("0 bar", style) == "0 mbar"
}

test "a quantity that no line covers gets the house style's prefix" {
  style = "W/cm2\ndBc/kHz"
  expect shown("1500 W", style) == "1.500 kW"
  expect shown("-140 dBc/Hz", style) == "−140 dBc/Hz"
  expect shown("1.5", style) == "1.5"
}

test "the first line that covers a quantity chooses, and an arrow outranks it" {
  expect shown("1.030 um", "fs\nnm\nmm") == "1030 nm"
  expect shown("1030 nm -> um", "nm") == "1.030 µm"
  expect typeset("1030 nm -> fs", style_file.read("nm")) fails :different_units
}

test "limits are inclusive and exact, and ignore a quantity's sign" {
  style = "200-3000 nm"
  expect shown("3.000e-6 m", style) == "3000 nm"
  expect shown("3000.1 nm", style) == "3.0001 µm"
  expect shown("3000.00000000000000000001 nm", style) == "3.00000000000000000000001 µm"
  expect shown("-1.500 um", style) == "−1500 nm"
  expect shown("1.000 um", "1000.0-3000 nm") == "1000 nm"
  expect shown("999.9 nm", "1-3 um") == "999.9 nm"
}

test "both ends of a range have to lie within the limits" {
  style = "200-3000 nm"
  expect shown("1.150-2.600 um", style) == "1150–2600 nm"
  expect shown("1150-5000 nm", style) == "1.150–5.000 µm"
  expect shown("5000-1150 nm", style) == "5.000–1.150 µm"
  expect shown("0-1150 nm", style) == "0.000–1.150 µm"
  expect shown("-1150 to 1150 nm", style) == "−1150 nm to 1150 nm"
}

test "with an uncertainty, only the rounded value has to lie within the limits" {
  expect shown("3000.4 +- 12 nm", "200-3000 nm") == "(3000 ± 12) nm"
  expect shown("3000.6 +- 12 nm", "200-3000 nm") == "(3.001 ± 0.012) µm"
}

test "limits don't cover a quantity that would take a power of ten" {
  style = "0-3000 nm"
  expect shown("1.550 um", style) == "1550 nm"
  expect shown("1.55 um", style) == "1.55 µm"
  expect shown("1.06 +- 0.05 um", style) == "(1.06 ± 0.05) µm"
  expect shown("1.150-2.6 um", style) == "1.150–2.6 µm"
  expect shown("0.1 pm", style) == "0.0001 nm"
  expect shown("0.09 pm", style) == "0.09 pm"
}

test "limits from 0 cover a zero, whatever its prefix" {
  (style, unit) = ("0-10 mm\nkm", each("fm", "mm", "m", "km"))
  expect shown("0 {unit}", style) == "0 mm"
  expect shown("0 {unit} to 5 mm", style) == "0–5 mm"
  expect shown("0-0 {unit}", style).ends_with(" mm")
  expect shown("0 {unit}", "1-10 mm\num").ends_with(" µm")
}
