# measures

Typesets the quantities in an application note. Put each one between `[[` and `]]`. The command picks a readable prefix, rounds a value to match its uncertainty, and prints the note in the house style.

Build it with `stet release -o out/measures`, and then:

    $ echo 'Pulses of [[1500fs]] at [[0.1234 +- 0.012 J/cm2]].' | out/measures
    Pulses of 1.500 ps at (123 ± 12) mJ/cm².

`out/measures FILE` reads a file instead. The note has to be UTF-8. A mark that can't be read, or could mean two things, stays as typed and is flagged on standard error:

    $ echo 'Up to [[1,500 W]].' | out/measures
    Up to [[1,500 W]].
    <stdin>:1:7: [[1,500 W]]: a comma could be a decimal point or a thousands separator

It exits with 0 if every mark was read, 1 if any was flagged, 2 if the note or the command line couldn't be read, and 3 if the output couldn't be written.

## What a mark can hold

| Kind | Typed | Printed |
|-|-|-|
| A value | `[[0.000035 ns]]` | 35 fs |
| | `[[2.5 x 10^-6 m^2]]` | 2.5 mm² |
| | `[[1e18 W cm-2]]` | 1 × 10¹⁸ W/cm² |
| | `[[0.80 microns]]` | 0.80 µm |
| | `[[17 ps/nm/km]]` | 17 ps/(nm·km) |
| A range | `[[10-20ns]]` | 10–20 ns |
| | `[[500 fs to 2 ps]]` | 0.500–2 ps |
| | `[[-5..40 degC]]` | −5 °C to 40 °C |
| With an uncertainty | `[[123456 +/- 1234 fs]]` | (123.5 ± 1.2) ps |
| | `[[1.234 mJ ± 56 uJ]]` | (1.234 ± 0.056) mJ |
| | `[[1.234(56)e-3 J]]` | (1.234 ± 0.056) mJ |
| | `[[75 mJ ± 2%]]` | (75.0 ± 1.5) mJ |
| | `[[1.3 +- 0.05]]` | 1.30 ± 0.05 |

These units take any SI prefix: s, m, g, J, eV, W, Hz, V, A, Ω, F, T, K, N, Pa, bar, Torr, L, mol, rad and sr. These take none: °, °C, °F, min, h, in, Å, dB, dBm, dBc, %, ppm and ppb. Symbols are case-sensitive. Names such as `femtoseconds` work too. Keep signs such as `<` and `~` outside the mark.

NOTES.md has the finer rules of the house style, and the questions that are still open.

## Marks that could mean two things

**A power of ten that's typed once.** A range or an uncertainty is flagged if its first number isn't zero and has neither a unit nor a power of ten of its own, and its second has a power of ten. That holds for `e`, `E` and `x 10^`, inside brackets, and with no unit at all. Put the power after brackets, or give the first number its own power or unit.

| Flagged | If the power is for both | If it's for the second only |
|-|-|-|
| `[[2-3e14 W/cm2]]` | `[[(2-3)e14 W/cm2]]` or `[[2e14-3e14 W/cm2]]` | `[[2 W/cm2 to 3e14 W/cm2]]` |
| `[[1.5 +- 0.2e-3 J]]` | `[[(1.5 +- 0.2)e-3 J]]` or `[[1.5(2)e-3 J]]` | `[[1.5 J +- 0.2e-3 J]]` |
| `[[1 to 5 x 10^3]]` | `[[(1 to 5) x 10^3]]` | `[[1e0 to 5 x 10^3]]` |

`[[0 to 5e3 Hz]]` is read, and so is `[[1 to 10^3 Hz]]`, where the power has no digits in front of it.

**A unit after a percent or a degree.** A mark is flagged wherever %, ppm, ppb or a degree of angle, in any spelling, is followed by a space and then a unit whose power is typed as positive or not at all.

| Flagged | Type instead |
|-|-|
| `[[100 +- 2% mJ]]` | `[[100 mJ +- 2%]]` |
| `[[300 deg K]]` | `[[300 K]]` |
| `[[1.4 W/(m deg K)]]` | `[[1.4 W/(m K)]]` |
| `[[20 ppm m]]` | `[[20 ppm*m]]`, if it really is a product |

`[[25 deg C]]`, `[[10 ppm K-1]]` and `[[0.5 %/K]]` are read.

## What's proved, and what's tested

Proved, for every input:
- Choosing a prefix keeps each number's sign, significant digits and value, whatever the unit's power. So does putting two numbers that were typed with different prefixes into one unit. Both take the table of prefixes as given.
- A value and its uncertainty end at the same decimal place. Each is the nearest number at that place, with a tie going to the even digit. The uncertainty is never zero. It has two significant digits, or one if it had only one.
- The note is cut into prose and marks with nothing lost, and is put back together in order. Prose and unreadable marks are unchanged, and there's one flag for each unreadable mark.

A range holds just one unit, so its ends can't differ in it.

Only tested: finding where marks start and end, reading numbers and units, which marks could mean two things, the table of prefixes, which prefix reads best, working out a percentage, writing a quantity as text, and a flag's position. Besides the examples, test/rules.py checks what the built program prints for 30,000 random quantities against exact arithmetic, and that it flags those with a doubtful power of ten. test/large.py runs notes of several megabytes.
