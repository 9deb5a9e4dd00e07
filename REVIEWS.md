# Reviews

## 2027-01-07, at 8f4696c

### What I tried
- About 280 marks by hand: the edges of each rule, hyphens, zeros, levels, words after a unit, and text from LaTeX, PDFs, Markdown and code.
- 150,000 random values, ranges, uncertainties and tolerances in m, m² and m³, many of them ties or carries, with and without arrows and caps. Each matched exact decimal arithmetic.
- 600,000 jumbled marks, with and without a style and a cap. None panicked, and the flags never differed.
- Odd values of `--digits`, other line ends and encodings, files cut short, a link, a folder, and closed input and output.
- Notes of up to 20 MB, and marks with 200,000 units. None took over 2 s.

### Bugs, worst first
1. **A range typed with two hyphens gets a negative end, with no flag.**
   - Input: `echo '[[400--700 nm]] [[20--25 degC]]' | tmp/main`
   - Right answer: 400–700 nm and 20–25 °C, or else a flag on each. `--` is how a range is typed in LaTeX and in much Markdown, and marks already take LaTeX's `\pm` and `^{2}`. README.md says that a mark that could mean two things is flagged. (`-20--10 degC`, where both ends are negative, is read rightly.)
   - It printed `400 nm to −700 nm` and `20 °C to −25 °C`, and exited with 0.
2. **Some wrapped marks are flagged if the note has Windows line ends, or the next line is indented.**
   - Input: `printf '[[3000\r\n1/cm]] [[12\r\n500 W]] [[12\n  500 W]]\n' | tmp/main`
   - Right answer: 3000 cm⁻¹, 12.500 kW and 12.500 kW, as it prints with a bare `\n`. NOTES.md says that a mark may wrap across lines.
   - It flagged all three. The flags quote marks that would be read, as in `[[12 500 W]]: didn't expect "5"`, so they don't show what to change.
3. **A range is flagged if a unit and a hyphen come before a number such as `2 500`.**
   - Input: `echo '[[200 nm-2 500 nm]]' | tmp/main`
   - Right answer: 200–2500 nm. NOTES.md allows groups of three, the mark has no other meaning, and `200 nm-12 500 nm` and `200 nm to 2 500 nm` are read.
   - It flagged the mark with `didn't expect "5"`.

### For the owner to decide
Each of these follows the rules as they're written, and has no flag, but could put a wrong quantity in a note.

| Typed | Printed | What was likely meant |
|-|-|-|
| `[[10−6 mbar]]` or `[[10-19 cm2]]` | 10–6 mbar, 10–19 cm² | A power of ten, pasted from a PDF |
| `[[10^14-15 W/cm2]]` | 1 × 10¹⁴ W/cm² to 1.5 × 10¹ W/cm² | 10¹⁴ to 10¹⁵ |
| `[[2e14-3 W/cm2]]` | 2 × 10¹⁴ W/cm² to 3 × 10⁰ W/cm² | One power for both ends |
| `[[25.4 mm-0.1]]` or `[[25.4 − 0.1 mm]]` | 25.4–0.1 mm | A tolerance on one side, as in `25.4 -0.1 mm`, which is flagged |
| `[[1500 cm- 1]]`, or a line break after the hyphen | 1500–1 cm | 1500 cm⁻¹ |
| `[[1.45 +- 0.5%]]` or `[[10 +- 2%]]` | (1.4 ± 0.5) %, (10 ± 2) % | A share of an index or a gain (README.md names this) |
| `[[100 +- 2 % /cm2]]` | (100 ± 2) %/cm² | 2 % of 100 cm⁻² (NOTES.md names this) |
| `[[3V3]]` or `[[0 V-5]]` | 3 V³, 0 V⁻⁵ | 3.3 V and 0–5 V (README.md names these) |
| `[[5 J/cm^-2]]` or `[[5 J/cm⁻²]]` | 5 J·cm² | 5 J/cm², as in `5 J/cm-2`, which is flagged |
| `[[14 W/mK]]`, under the style line `W/K` | 1.4 × 10⁴ W/K | 14 W/(m·K) |
| `[[60 dB uV -> dB mV]]` | 0.060 dB·mV | A level, which is 0 dBmV |
| `[[0.3 nm deg K-1]]` | 0.3 nm·°/K | 0.3 nm/K |
| `[[2 bar N2]]` or `[[10 mm L]]` | 2 bar·N², 10 mm·L | Nitrogen, and a length |
| The link `[[1-3]](url)`, or the code `[[1.0]]` | 1–3(url), 1.0 | No mark at all |
| `\\[[1500 fs]]`, after LaTeX's line break | As typed | A mark |
| `[[99.99 %]]`, with `--digits 3` | 100 % | A mirror that still isn't perfect |

NOTES.md's open question still stands: `--digits 3` leaves `[[1064.23 +- 0.12 nm]]` at six digits, with no flag.
