expect normalize("−5\u{a0}\u{3bc}m\n–\t3") == "-5 µm - 3"
expect normalize("2×10⁻¹² W·cm**2") == `2*10^{-12} W*cm^2`
expect normalize("10³5 m²") == `10^{3}5 m^{2}`
expect normalize("10⁺⁴ \u{2126}⋅\u{212b}") == "10^\{+4} \u{3a9}*\u{c5}"
expect normalize("1—2\u{2010}3\u{2011}4") == "1-2-3-4"
