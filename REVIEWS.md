# Reviews

## 2027-01-07, at 8f4696c

### What I tried
- About 280 marks by hand: the edges of each rule, hyphens, zeros, levels, words after a unit, and text from LaTeX, PDFs, Markdown and code.
- 150,000 random values, ranges, uncertainties and tolerances in m, m² and m³, many of them ties or carries, with and without arrows and caps. Each matched exact decimal arithmetic.
- 600,000 jumbled marks, with and without a style and a cap. None panicked, and the flags never differed.
- Odd values of `--digits`, other line ends and encodings, files cut short, a link, a folder, and closed input and output.
- Notes of up to 20 MB, and marks with 200,000 units. None took over 2 s.

### Bugs, worst first
1. **A range typed with two hyphens gets a negative end, with no flag.**
   - Input: `echo '[[400--700 nm]] [[20--25 degC]]' | tmp/main`
   - Right answer: 400–700 nm and 20–25 °C, or else a flag on each. `--` is how a range is typed in LaTeX and in much Markdown, and marks already take LaTeX's `\pm` and `^{2}`. README.md says that a mark that could mean two things is flagged. (`-20--10 degC`, where both ends are negative, is read rightly.)
   - It printed `400 nm to −700 nm` and `20 °C to −25 °C`, and exited with 0.
2. **Some wrapped marks are flagged if the note has Windows line ends, or the next line is indented.**
   - Input: `printf '[[3000\r\n1/cm]] [[12\r\n500 W]] [[12\n  500 W]]\n' | tmp/main`
   - Right answer: 3000 cm⁻¹, 12.500 kW and 12.500 kW, as it prints with a bare `\n`. NOTES.md says that a mark may wrap across lines.
   - It flagged all three. The flags quote marks that would be read, as in `[[12 500 W]]: didn't expect "5"`, so they don't show what to change.
3. **A range is flagged if a unit and a hyphen come before a number such as `2 500`.**
   - Input: `echo '[[200 nm-2 500 nm]]' | tmp/main`
   - Right answer: 200–2500 nm. NOTES.md allows groups of three, the mark has no other meaning, and `200 nm-12 500 nm` and `200 nm to 2 500 nm` are read.
   - It flagged the mark with `didn't expect "5"`.

### For the owner to decide
Each of these follows the rules as they're written, and has no flag, but could put a wrong quantity in a note.

| Typed | Printed | What was likely meant |
|-|-|-|
| `[[10−6 mbar]]` or `[[10-19 cm2]]` | 10–6 mbar, 10–19 cm² | A power of ten, pasted from a PDF |
| `[[10^14-15 W/cm2]]` | 1 × 10¹⁴ W/cm² to 1.5 × 10¹ W/cm² | 10¹⁴ to 10¹⁵ |
| `[[2e14-3 W/cm2]]` | 2 × 10¹⁴ W/cm² to 3 × 10⁰ W/cm² | One power for both ends |
| `[[25.4 mm-0.1]]` or `[[25.4 − 0.1 mm]]` | 25.4–0.1 mm | A tolerance on one side, as in `25.4 -0.1 mm`, which is flagged |
| `[[1500 cm- 1]]`, or a line break after the hyphen | 1500–1 cm | 1500 cm⁻¹ |
| `[[1.45 +- 0.5%]]` or `[[10 +- 2%]]` | (1.4 ± 0.5) %, (10 ± 2) % | A share of an index or a gain (README.md names this) |
| `[[100 +- 2 % /cm2]]` | (100 ± 2) %/cm² | 2 % of 100 cm⁻² (NOTES.md names this) |
| `[[3V3]]` or `[[0 V-5]]` | 3 V³, 0 V⁻⁵ | 3.3 V and 0–5 V (README.md names these) |
| `[[5 J/cm^-2]]` or `[[5 J/cm⁻²]]` | 5 J·cm² | 5 J/cm², as in `5 J/cm-2`, which is flagged |
| `[[14 W/mK]]`, under the style line `W/K` | 1.4 × 10⁴ W/K | 14 W/(m·K) |
| `[[60 dB uV -> dB mV]]` | 0.060 dB·mV | A level, which is 0 dBmV |
| `[[0.3 nm deg K-1]]` | 0.3 nm·°/K | 0.3 nm/K |
| `[[2 bar N2]]` or `[[10 mm L]]` | 2 bar·N², 10 mm·L | Nitrogen, and a length |
| The link `[[1-3]](url)`, or the code `[[1.0]]` | 1–3(url), 1.0 | No mark at all |
| `\\[[1500 fs]]`, after LaTeX's line break | As typed | A mark |
| `[[99.99 %]]`, with `--digits 3` | 100 % | A mirror that still isn't perfect |

NOTES.md's open question still stands: `--digits 3` leaves `[[1064.23 +- 0.12 nm]]` at six digits, with no flag.

## 2027-01-07, second review, at 1e6aa8f

The code hasn't changed since the review above, so its three bugs are still there.

### What I tried
- About 190 marks by hand, mostly on units: fractional powers, names in place of symbols, the shorthand of optics and of drawings, and zeros from a spreadsheet.
- 300,000 marks built from a known quantity, with up to three units in a random mix of spellings, as values, ranges, uncertainties and arrows. Each that was read printed as its plainest spelling does, apart from `deg F`, which is rightly °F. Bug 3 came from those that were flagged. The release build and tmp/main agreed on all of them.
- 250,000 printed quantities, put back between marks. Each was read, and printed the same again.
- Repeated options, odd file names, a style or note from a pipe, input that arrives in pieces, and slow or non-blocking readers of the output and of 200,000 flags. No text or flag was lost. A note of 300 MB took 6 s.

### Bugs, worst first
1. **A unit with a negative fractional power is printed as a range, with no flag.**
   - Input: `echo '[[3 pW Hz-0.5]] [[10 J cm-2 ns-0.5]]' | tmp/main`
   - Right answer: a flag on each, as for `3 pW Hz^-0.5`, `3 pW Hz-1/2` and `3 pW/Hz0.5`. These are a detector's noise per √Hz and a damage threshold per √ns, typed in the same way as `W cm-2`. NOTES.md says that a unit's power is a whole number, and README.md that a mark that could mean two things is flagged. (`1 ns-2.5 ns`, with a unit on each end, is read rightly.)
   - It printed `3–0.5 pW·Hz` and `10–0.5 J·ns/cm²`, and exited with 0.
2. **A stray space after the prefix m isn't flagged if the unit is spelled out.**
   - Input: `echo '[[1500 m Joules]] [[5 m Watts]]' | tmp/main`
   - Right answer: a flag on each. NOTES.md says that `5 m W` is flagged since it could mean two things, and README.md that names work too. `1500 m J`, `5 m sec` and `5 m Ohms` are all flagged.
   - It took the m for metres, printed `1.500 km·J` and `5 m·W`, and exited with 0.
3. **A mark is flagged if `deg C-1` follows a power that's typed with a hyphen.**
   - Input: `echo '[[1.4 W m-1 deg C-1]]' | tmp/main`
   - Right answer: 1.4 W/(m·°C). NOTES.md says that the `-1` of `m-1` is a power unless a unit with a positive power follows, and this one's is negative. `1.4 W m-1 degC-1` and `1.4 W deg C-1 m-1` are read.
   - It flagged the mark with `the two units differ by more than their prefixes`, though it has only one unit. The same goes for `° C`, `deg F` and `degrees Celsius`.

### For the owner to decide
Each of these follows the rules as they're written, and has no flag.

| Typed | Printed | What was likely meant |
|-|-|-|
| `[[1200 g/mm]]` or `[[1200 l/mm]]` | 1.200 kg/mm, 1200 L/mm | A grating's grooves or lines per millimetre |
| `[[1500 g]]`, `[[6328 A]]` or `[[100 krad]]` | 1.500 kg, 6.328 kA, 1.00 × 10⁵ rad | A shock rating, ångströms, and a radiation dose |
| `[[4.7 K Ohm]]` | 4.7 K·Ω | 4.7 kΩ |
| `[[10 ns PW]]` or `[[25.4 mm h7]]` | 10 ns·PW, 25.4 mm·h⁷ | A pulse width, and a shaft's tolerance class |
| `[[40 dB uV to 20 dB mV]]` | 4.0 × 10¹ dB·µV to 2.0 × 10⁴ dB·µV | Levels with different prefixes, which the ticket wants flagged |
| `[[400....700 nm]]`, with a dot too many | 400–0.700 nm | 400–700 nm |
| `[[0.000000 %]]`, from a spreadsheet | 0 × 10⁻⁶ % | 0 % |
| `[[1064.9-1065.1 nm]]`, with `--digits 3` | 1.06–1.07 µm | A band that's 0.2 nm wide, and not 10 nm |

- A style is dropped with no warning in two cases. Of two `--style` options, only the last counts. And a style file whose lines end in a bare carriage return is one line, so all of it is ignored if it starts with a comment.
- `[[100 ppm +- 10%]]` is flagged, though `[[100 ppm/K +- 10%]]` is read. That's safe, but NOTES.md doesn't list it among the tolerances that aren't a share.
