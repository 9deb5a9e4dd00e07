import ./helpers { shown }

test "the prefix puts the number between 1 and 999" {
  expect shown(each("1500 fs", "1.500ps", "1.500e-12 s", "0.001500 nanoseconds")) == "1.500 ps"
  expect shown("0.000035 ns") == "35 fs"
  expect shown("0.250 mJ") == "250 µJ"
  expect shown("999 W") == "999 W"
  expect shown("1000 W") == "1.000 kW"
  expect shown("12 500 W") == "12.500 kW"
  expect shown("-0.0120 V") == "−12.0 mV"
}

test "a prefix that would add zeros is passed over" {
  expect shown(each("0.5 mJ", "5e2 uJ", "0.0005 J")) == "0.5 mJ"
  expect shown("0.50 mJ") == "0.50 mJ"
  expect shown("8e7 Hz") == "0.08 GHz"
}

test "a squared or cubed unit moves the point two or three times as far" {
  expect shown("2500000 um^2") == "2.500000 mm²"
  expect shown("2.5e-6 m2") == "2.5 mm²"
  expect shown("0.000025 mm2") == "25 µm²"
  expect shown("4e-9 m^3") == "4 mm³"
  expect shown(each("50000 fs^2", "0.050000 ps^2")) == "50000 fs²"
}

test "centimetres are used only where they read better" {
  expect shown("2.5 cm") == "25 mm"
  expect shown("10 cm") == "10 cm"
  expect shown("1500 mm2") == "15.00 cm²"
}

test "only the first factor's prefix changes" {
  expect shown("0.120 J cm-2") == "120 mJ/cm²"
  expect shown("2.5e9 W/cm2") == "2.5 GW/cm²"
  expect shown("17000 fs/nm/km") == "17.000 ps/(nm·km)"
  expect shown("0.35 mm mrad") == "0.35 mm·mrad"
  expect shown("3000 1/cm") == "3000 cm⁻¹"
}

test "where no prefix helps, there's a power of ten" {
  expect shown("10^18 W/cm2") == "1 × 10¹⁸ W/cm²"
  expect shown("5.0 ks") == "5.0 × 10³ s"
  expect shown("5000 s") == "5000 s"
  expect shown("8 Mg") == "8 × 10³ kg"
  expect shown("0.0001") == "0.0001"
  expect shown("0.000012 %") == "1.2 × 10⁻⁵ %"
}

test "zero keeps its last place" {
  expect shown("0 fs") == "0 fs"
  expect shown("-0.0 mJ") == "0.0 mJ"
  expect shown("0.000 J") == "0 mJ"
}

test "both ends of a range share one unit, and keep their digits" {
  expect shown(each("500 fs to 2 ps", "500 fs…2 ps")) == "0.500–2 ps"
  expect shown("0.800 um to 1100 nm") == "800–1100 nm"
  expect shown("1 kHz-80 MHz") == "0.001–80 MHz"
  expect shown("500000 um2 to 2.0 mm2") == "0.500000–2.0 mm²"
  expect shown("100 mJ/cm2 to 0.020 J/mm2") == "0.100–2.0 J/cm²"
  expect shown("1000 cm-1-2000 cm-1") == "1000–2000 cm⁻¹"
}

test "a zero end doesn't choose the prefix" {
  expect shown("0 Hz to 80 MHz") == "0–80 MHz"
  expect shown("0.005 to 0 J") == "5–0 mJ"
  expect shown("0.0-5.0 V") == "0.0–5.0 V"
  expect shown("0 to 5 x 10^3 s") == "0 s to 5 × 10³ s"
  expect shown("0-0 mJ") == "0–0 mJ"
  expect shown("-.0 Ms^2 to -0 s^2") == "0–0 s²"
}

test "the prefix is chosen after rounding" {
  expect shown("999.96 ± 0.3 fs") == "(1.0000 ± 0.0003) ps"
  expect shown("123456 ± 1234 fs") == "(123.5 ± 1.2) ps"
  expect shown("853 ± 120 fs") == "(0.85 ± 0.12) ps"
  expect shown("80 MHz ± 1 Hz") == "(80.000000 ± 0.000001) MHz"
  expect shown("0.000001 ± 0.005 V") == "(0 ± 5) mV"
  expect shown("2.5 mm2 ± 30000 um2") == "(2.500 ± 0.030) mm²"
}
