import ./helpers { shown_or_refused }

expect normalize("−5\u{a0}\u{3bc}m\n–\t3") == "-5 µm - 3"
expect normalize("2×10⁻¹² W·cm**2") == `2*10^{-12} W*cm^2`
expect normalize("10³5 m²") == `10^{3}5 m^{2}`
expect normalize("10⁺⁴ \u{2126}⋅\u{212b}") == "10^\{+4} \u{3a9}*\u{c5}"
expect normalize("1—2\u{2010}3\u{2011}4") == "1-2-3-4"

test "a dash that isn't known gets no doubtful mark past its flag" {
  dash = each("\u{2012}", "\u{2015}", "\u{fe63}", "\u{ff0d}", "\u{ad}", "⁻")
  for typed in ["400--700 nm", "1200 g mm-1", "10^14-15 W", "10-6 mbar", "3 pW Hz-0.5", "1 ns-25"] {
    expect (typed, shown_or_refused(typed.replace("-", dash))) == (typed, "refused")
  }
}
