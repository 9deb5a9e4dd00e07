expect normalize("−5\u{a0}\u{3bc}m\n–\t3") == "-5 µm - 3"
expect normalize("2×10⁻¹² W·cm**2") == `2*10^{-12} W*cm^2`
expect normalize("10³5 m²") == `10^{3}5 m^{2}`
