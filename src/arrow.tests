import ./helpers { shown }
import ./typeset { typeset }

test "an arrow can be typed in two ways, with or without spaces" {
  sign = each(" -> ", "->", " → ", "→", "\u{a0}->\n  ")
  expect shown("1.064 um{sign}nm{each("", " ")}") == "1064 nm"
  expect shown("1500 m-1{sign}{each("cm-1", "cm⁻¹", "1/cm", "/cm")}") == "15.00 cm⁻¹"
}

test "a range and an uncertainty take the chosen unit too" {
  expect shown("1064.2 +- 0.1 nm->nm") == "(1064.2 ± 0.1) nm"
  expect shown("1150 nm to 2.600 um → nanometres") == "1150–2600 nm"
  expect shown("1.064 um +- 1% -> nm") == "(1064 ± 11) nm"
  expect shown("-0.50 to 0.50 ps -> ps") == "−0.50 ps to 0.50 ps"
}

test "any prefix may change, even to one that the house style never picks" {
  expect shown("12.0 mJ/mm2 -> {each("J cm-2", "J/cm²", "cm^-2 joules")}") == "1.20 J/cm²"
  expect shown("3600 s -> ks") == "3.600 ks"
  expect shown("0.20 dB/km -> dB/m") == "0.00020 dB/m"
  expect shown("17 ps/nm/km -> fs/(nm m)") == "17 fs/(nm·m)"
}

test "a number that needs a power of ten keeps the chosen unit" {
  expect shown("0.5 mJ -> uJ") == "5 × 10² µJ"
  expect shown("1e-6 mbar -> mbar") == "1 × 10⁻⁶ mbar"
  expect shown("2.8e-23 m2 -> cm2") == "2.8 × 10⁻¹⁹ cm²"
  expect shown("(2-3)e14 W/cm2 -> W/cm2") == "2 × 10¹⁴ W/cm² to 3 × 10¹⁴ W/cm²"
  expect shown("1.06 +- 0.05 um -> nm") == "(1.06 ± 0.05) × 10³ nm"
}

test "in a chosen unit, a lone zero never takes a power of ten" {
  expect shown(each("0 m -> mm", "0.0 nm -> mm", "-0.00000 mm -> mm")) == "0 mm"
  expect shown("0.0 mm -> mm") == "0.0 mm"
  expect shown("0.0000 mm -> mm") == "0.0000 mm"
  expect shown("0 m to 5 mm -> mm") == "0–5 mm"
  expect shown("0 +- 50 uV -> V") == "(0.0 ± 5.0) × 10⁻⁵ V"
  expect shown("0e3 dB") == "0 × 10³ dB"
}

test "a unit that differs in more than its prefixes doesn't fit" {
  typed = each("800 nm -> THz", "800 nm -> Å", "5 mm2 -> mm", "5 % -> ppm", "2 mm mrad -> mrad mm")
  expect typeset(typed) fails :different_units
  expect typeset("1.5 -> nm") fails :no_unit_before_arrow
}

test "a level in decibels fits only its own prefixes" {
  expect shown("-140 dBc/Hz -> dBc/Hz") == "−140 dBc/Hz"
  expect shown("-30 dBm/nm -> dBm nm-1") == "−30 dBm/nm"
  typed = each("-140 dBc/Hz -> dBc/kHz", "-30 dBm/nm -> dBm/um", "-150 dB/Hz -> dB/MHz")
  expect typeset(typed) fails :prefix_on_level
}

test "just one unit follows the arrow" {
  typed = each("800 nm ->", "10 ns -> 20 ns", "800 nm {each("->", "→")} um {each("->", "→")} nm")
  expect typeset(typed) fails :no_unit_after_arrow
  expect typeset(each("8 nm -> nm.", "8 nm -> nm to um", "8 nm -> 1")) fails :no_unit_after_arrow
  expect typeset("800 nm -> furlongs") fails Problem.unknown_unit("furlongs")
  expect typeset("5 J/cm2 -> J/cm-2 ") fails :doubtful_hyphen
  expect typeset("5 W -> m W") fails Problem.doubtful_product("m")
}

test "what's before the arrow is flagged as if it were the whole mark" {
  expect typeset("2-3e14 W/cm2 -> W/cm2") fails :doubtful_power_of_ten
  expect typeset("5 J/cm-2 -> J/cm2") fails :doubtful_hyphen
  expect typeset("12->nm") fails :only_digits
  expect typeset("-> nm") fails :no_number
  expect typeset("800 nm –> um") fails Problem.unexpected("-")
}
