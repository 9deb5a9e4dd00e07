# measures

Typesets the quantities in an application note. Put each one between `[[` and `]]`. The command picks a readable prefix, rounds a value to match its uncertainty, and prints the note in the house style.

Build it with `stet release -o out/measures`, and then:

    $ echo 'Pulses of [[1500fs]] at [[0.1234 +- 0.012 J/cm2]].' | out/measures
    Pulses of 1.500 ps at (123 ± 12) mJ/cm².

`out/measures FILE` reads a file instead. The note has to be UTF-8. A mark that can't be read, or could mean two things, stays as typed and is flagged on standard error:

    $ echo 'Up to [[1,500 W]].' | out/measures
    Up to [[1,500 W]].
    <stdin>:1:7: [[1,500 W]]: a comma could be a decimal point or a thousands separator

It exits with 0 if every mark was read, 1 if any was flagged, 2 if the note, the style or the command line couldn't be read, and 3 if the output couldn't be written.

## What a mark can hold

| Kind | Typed | Printed |
|-|-|-|
| A value | `[[0.000035 ns]]` | 35 fs |
| | `[[2.5 x 10^-6 m^2]]` | 2.5 mm² |
| | `[[1e18 W cm-2]]` | 1 × 10¹⁸ W/cm² |
| | `[[0.80 microns]]` | 0.80 µm |
| | `[[17 ps/nm/km]]` | 17 ps/(nm·km) |
| A range | `[[10-20ns]]` | 10–20 ns |
| | `[[500 fs to 2 ps]]` | 0.500–2 ps |
| | `[[-5..40 degC]]` | −5 °C to 40 °C |
| With an uncertainty | `[[123456 +/- 1234 fs]]` | (123.5 ± 1.2) ps |
| | `[[1.234 mJ ± 56 uJ]]` | (1.234 ± 0.056) mJ |
| | `[[1.234(56)e-3 J]]` | (1.234 ± 0.056) mJ |
| | `[[75 mJ ± 2%]]` | (75.0 ± 1.5) mJ |
| | `[[1.3 +- 0.05]]` | 1.30 ± 0.05 |

These units take any SI prefix: s, m, g, J, eV, W, Hz, V, A, Ω, F, T, K, N, Pa, bar, Torr, L, mol, rad and sr. These take none: °, °C, °F, min, h, in, Å, dB, dBm, dBc, %, ppm and ppb. Symbols are case-sensitive. Names such as `femtoseconds` work too. Keep signs such as `<` and `~` outside the mark.

NOTES.md has the finer rules of the house style.

## Choosing the unit

**With an arrow.** End a mark with `->` or `→` and a unit, typed in any way that a mark allows.

| Typed | Printed |
|-|-|
| `[[1.064 um -> nm]]` | 1064 nm |
| `[[12.0 mJ/mm2 -> J/cm2]]` | 1.20 J/cm² |
| `[[1500 m-1 → cm-1]]` | 15.00 cm⁻¹ |
| `[[0.5 mJ -> uJ]]` | 5 × 10² µJ |

The unit has to *fit*: it may differ from the quantity's in any of its prefixes, and in nothing else. A level in decibels, such as dBc/Hz or dBm/nm, fits only its own prefixes, but dB/km is no level. The mark is flagged if the unit doesn't fit, the quantity has no unit, or anything but one unit follows the arrow.

Choosing a unit doesn't change your value or its significant digits. So a number that would need added zeros, or is below 0.0001, takes a power of ten and keeps the unit.

**With a style file.** `out/measures --style house.txt note.txt` chooses units for a whole note. A laser company's house.txt might be:

    # Wavelengths
    200-3000 nm

    # Intensities
    1 to 999 GW/cm2
    W/cm2

    # Fluence, vacuum and cross-sections
    J/cm2
    mbar
    cm2

| Typed | With that style | With none |
|-|-|-|
| `[[1.030 um]]` | 1030 nm | 1.030 µm |
| `[[1.55 um]]` | 1.55 µm | 1.55 µm |
| `[[5e9 W/cm2]]` | 5 GW/cm² | 5 GW/cm² |
| `[[1e14 W/cm2]]` | 1 × 10¹⁴ W/cm² | 0.1 PW/cm² |
| `[[1e-6 mbar]]` | 1 × 10⁻⁶ mbar | 1 × 10⁻⁹ bar |
| `[[2.8e-19 cm2]]` | 2.8 × 10⁻¹⁹ cm² | 28 pm² |

The file is UTF-8. Blank lines and lines that start with `#` are ignored, and every other line is one of these:
- **A unit.** It covers every quantity that it fits.
- **Limits and then one unit.** The limits are two numbers with no sign or power of ten, the smaller first, joined as a range is. The line covers a quantity that it fits, that lies within the limits, and that would print in that unit with no power of ten. That's why `1.55 um` isn't covered above, though `1.550 um` is.

The limits are inclusive, and a quantity's sign is ignored. Both ends of a range have to lie within them. With an uncertainty, only the value counts, after rounding.

The first line that covers a quantity chooses its unit, and an arrow outranks the style. If no line covers it, the command picks the prefix. If the style can't be read, or has a line of any other form, nothing is printed, and the first such line is reported as `house.txt:4:` and the reason.

## Capping the digits

`--digits N` rounds numbers that were pasted from a spreadsheet or a meter. N is a whole number from 2 to 15, and any other prints nothing and exits with 2.

    $ echo 'A fluence of [[0.123456789 J/cm2]].' | out/measures --digits 3
    A fluence of 123 mJ/cm².

| Typed | With `--digits 3` | Why |
|-|-|-|
| `[[1.245 W]]` | 1.24 W | A value with more than N significant digits is rounded to N, and a tie goes to the even digit |
| `[[9.996 W]]` | 10.0 W | A carry adds no digit |
| `[[1.5 W]]` | 1.5 W | What has N digits or fewer prints as it does with no cap |
| `[[10.456-20.5 ns]]` | 10.5–20.5 ns | Each end of a range is capped on its own |
| `[[799.6-800.4 nm]]` | 799.6–800.4 nm | Neither is, if that would make two different ends equal |
| `[[12.345 +- 0.678 mJ]]` | (12.3 ± 0.7) mJ | A value that would print with more than N digits is capped, and its uncertainty is shortened to match |
| `[[123.42 +- 0.12 mJ]]` | (123.42 ± 0.12) mJ | It isn't capped, or flagged, if its uncertainty would round to zero |

Each number is rounded once, from what you typed. The prefix, the arrow and the style then work on the rounded numbers. So `[[1064 nm]]` prints as 1.06 µm, even under the line `200-3000 nm`, and `[[1.064 um -> nm]]` as 1.06 × 10³ nm.

## Marks that could mean two things

**A power of ten that's typed once.** A range or an uncertainty is flagged if its first number isn't zero and has neither a unit nor a power of ten of its own, and its second has a power of ten. That holds for `e`, `E` and `x 10^`, inside brackets, and with no unit at all. Put the power after brackets, or give the first number its own power or unit.

| Flagged | If the power is for both | If it's for the second only |
|-|-|-|
| `[[2-3e14 W/cm2]]` | `[[(2-3)e14 W/cm2]]` or `[[2e14-3e14 W/cm2]]` | `[[2 W/cm2 to 3e14 W/cm2]]` |
| `[[1.5 +- 0.2e-3 J]]` | `[[(1.5 +- 0.2)e-3 J]]` or `[[1.5(2)e-3 J]]` | `[[1.5 J +- 0.2e-3 J]]` |
| `[[1 to 5 x 10^3]]` | `[[(1 to 5) x 10^3]]` | `[[1e0 to 5 x 10^3]]` |

`[[0 to 5e3 Hz]]` is read, and so is `[[1 to 10^3 Hz]]`, where the power has no digits in front of it.

**A power of ten on the value alone.** An uncertainty is also flagged if its first number has a power of ten with digits in front of it and its second has no power of ten, unless each has its own unit. That too holds for every spelling, inside brackets, and with no unit at all.

| Flagged | Type instead |
|-|-|
| `[[1.5e-3 +- 0.2 J]]` or `[[1.5e-3 J +- 0.2]]` | `[[(1.5 +- 0.2)e-3 J]]` or `[[1.5(2)e-3 J]]`, if the power is for both |
| `[[1.5e3 +- 20 W]]` | `[[1.5e3 W +- 20 W]]`, if it's for the value only |
| `[[1.5e3 +- 2]]` | `[[1.5e3 +- 2e0]]`, if it's for the value only |

`[[1.5e3 W +- 2%]]` and `[[10^3 +- 20 W]]` are read. So is the range `[[1e-3 to 5 J]]`, where the power is for the first end alone.

**A percentage on a pure number.** An uncertainty with no brackets is flagged if its only unit is the second number's %, ppm or ppb, and the first isn't zero and, ignoring its sign, is no larger than the second. They're compared before rounding.

| Flagged | If it's a share of the value | If both are percentages |
|-|-|-|
| `[[1.45 +- 2%]]` | `[[1.45 +- 0.03]]` | `[[(1.45 +- 2) %]]` or `[[1.45 % +- 2 %]]` |

`[[99.5 +- 0.2%]]` and `[[50 ± 2 %]]` are percentage points. So a gain of `[[10 +- 2%]]` is still read as (10 ± 2) %, with no flag. Type it as `[[10 +- 0.2]]`.

**A unit after a percent or a degree.** A mark is flagged wherever %, ppm, ppb or a degree of angle, in any spelling, is followed by a space and then a unit whose power is typed as positive or not at all. In an uncertainty with no brackets and no unit on its first number, a negative power is flagged too, if the second number's unit starts with the %, ppm or ppb.

| Flagged | Type instead |
|-|-|
| `[[100 +- 2% mJ]]` | `[[100 mJ +- 2%]]` |
| `[[100 +- 2% cm-1]]` | `[[100 cm-1 +- 2%]]` |
| `[[10 +- 2 ppm K-1]]` | `[[10 +- 2 ppm/K]]` or `[[(10 +- 2) ppm K-1]]` |
| `[[300 deg K]]` | `[[300 K]]` |
| `[[1.4 W/(m deg K)]]` | `[[1.4 W/(m K)]]` |
| `[[20 ppm m]]` | `[[20 ppm*m]]`, if it really is a product |

`[[25 deg C]]`, `[[10 ppm K-1]]` and `[[0.5 %/K]]` are read.

**Two dashes.** A range is flagged if two dashes stand side by side between its ends, since the second may be a minus. Like the next four rules, that holds for every kind of dash, inside brackets, and before an arrow.

| Flagged | Type instead |
|-|-|
| `[[400--700 nm]]` | `[[400-700 nm]]` |
| `[[-20--10 degC]]` | `[[-20 to 10 degC]]`, or else `[[-20 to -10 degC]]` or `[[-20 - -10 degC]]` |

**A grating.** A quantity is flagged if the whole unit of either number is grams or litres per millimetre, however that's spelled. `g/m`, `mg/mm` and `g/mm2` are read, and an arrow or a style may still choose g/mm.

| Flagged | If it's grooves or lines | If it's a mass or a volume |
|-|-|-|
| `[[1200 g/mm]]` | `[[1200 mm-1]]`, or no mark | `[[1200 kg/m -> g/mm]]` |
| `[[600 l/mm]]` | `[[600 mm-1]]`, or no mark | `[[600 kL/m -> L/mm]]` |

**A power of ten that looks like a range.** A range that's joined by a dash is flagged in two cases:
- Its first number has a power of ten and its second has none, with or without spaces around the dash, unless each has its own unit.
- Its numbers are just `10` and one digit from 1 to 9, with no sign, and nothing but the dash between them.

| Flagged | If it's a power | If it's the range as typed |
|-|-|-|
| `[[10^14-15 W/cm2]]` | `[[10^14-10^15 W/cm2]]` | `[[10^14 to 15 W/cm2]]` |
| `[[10−6 mbar]]` | `[[10^-6 mbar]]` | `[[10 to 6 mbar]]` |

`[[1e3 Hz-5 kHz]]`, `[[-10-5 V]]` and `[[10-20 ns]]` are read.

**A dash right after a unit.** A range is flagged if its dash touches the first end's unit and the second end has no unit. `[[1500 cm-1]]`, `[[1 ns-2.5 ns]]` and `[[1 ns - 25]]` are read.

| Flagged | Type instead |
|-|-|
| `[[1 ns-25]]` | `[[1 ns to 25]]` or `[[1-25 ns]]` |
| `[[25.4 mm-0.1]]` | `[[25.35 +- 0.05 mm]]` or `[[25.3-25.4 mm]]` |
| `[[1500 cm-1]]`, with a line break after the hyphen | The same on one line |
| `[[3 pW Hz-0.5]]` | `[[3 pW]]/√Hz`, since a mark can't hold a fractional power |

**A stray space after a prefix.** The symbols m, h and T are both prefixes and units. Wherever one is flagged before a space and a unit's symbol, it's flagged before that unit's name too. `[[5 N metres]]` and `[[1.4 W/(m kelvin)]]` are read.

| Flagged | If it's a prefix | If it's a unit |
|-|-|-|
| `[[1500 m J]]` or `[[1500 m Joules]]` | `[[1500 mJ]]` or `[[1500 millijoules]]` | `[[1500 m*Joules]]` |

**Digits alone.** A mark that holds nothing but the digits 0 to 9 is flagged wherever it stands, so the Markdown link `[[1]](url)` and the code `x[[2]]` stay as typed. Type a whole number without a mark. `[[ 12 ]]`, `[[-5]]` and `[[12.0]]` are read.

**Some others.**

| Flagged | Why | Type instead |
|-|-|-|
| `[[500 mJ/cm-2]]` | The `-2` may be a power or the end of a range | `[[500 mJ/cm2]]` or `[[500 mJ cm-2]]` |
| `[[10 ppm/K +- 2 ppm]]` | The tolerance may be 2 ppm/K or a share of the value | `[[10 +- 2 ppm/K]]` |
| `[[-140 dBc/Hz +- 2%]]` | It may be 2 % of the level or of the power | `[[-140 +- 3 dBc/Hz]]` |
| `[[-140 dBc/Hz to -110 dBc/kHz]]` or `[[-30 dBm/nm +- 1 dBm/pm]]` | A level in decibels doesn't scale with its prefixes | Both numbers in one unit, as in `[[-30 +- 1 dBm/nm]]` |
| `[[50 nm PV]]` | PV may be petavolts or "peak to valley" | `[[50 nm]] PV` |

**Some that aren't flagged.** Nothing tells these from a mark that's meant as it's read.

| Typed | Read as | Printed | You may have meant |
|-|-|-|-|
| `[[10-19 cm2]]` | A range | 10–19 cm² | `[[10^-19 cm2]]` |
| `[[25.4 - 0.1 mm]]` | A range | 25.4–0.1 mm | `[[25.3-25.4 mm]]` |
| `[[6328 A]]` | Amperes | 6.328 kA | `[[6328 Å]]` or `[[6328 angstroms]]` |
| `[[3V3]]` | A unit's power | 3 V³ | `[[3.3 V]]` |
| `[[0 V-5]]` | A unit's power | 0 V⁻⁵ | `[[0-5 V]]` |

## What's proved, and what's tested

The proofs start from the numbers and units that the program picks out of a mark. That it picks out what you typed is only tested.

Proved, for every input on which the program doesn't panic or run forever:
- **The note.** Every mark is found. Each one that can be read is replaced by its typeset text, and all else is unchanged and in order. Each unreadable mark gets one flag, with its line and column.
- **The command.** Once it has read the note, and unless its output fails, it prints just the typeset note, writes a line for each flag, and exits with 1 if there are any and 0 if not. If the style can't be read, it prints nothing and exits with 2.
- **Your numbers, before rounding.** In a mark with no round brackets on its numbers, each keeps its sign, significant digits and value, even if two were typed with different prefixes. A share such as 2 % is multiplied out exactly. With no cap, only a value with an uncertainty is then rounded.
- **Rounding.** A value and its uncertainty end at the same decimal place. Each is the nearest number at that place, with a tie going to the even digit. The uncertainty is never zero. With no cap, it has two significant digits, or one if it had only one.
- **A cap.** Each number that `--digits N` shortens is rounded once, to the nearest, and a capped value has exactly N significant digits. A longer value is left uncapped only where two different ends of a range would be equal, or its uncertainty would round to zero. A quantity whose numbers print with N significant digits or fewer without a cap prints just the same with one.
- **Prefixes and printing.** Once a quantity is rounded, it's printed with the same sign, significant digits and value, whichever prefixes change and whatever their powers. A zero stays zero, but may lose decimals. A value and its uncertainty are printed with as many decimals as each other, and both ends of a range with the same unit.
- **The unit.** A quantity with an arrow is printed in exactly the arrow's unit if that fits, and is flagged if not. One with no arrow is printed in exactly the unit of the first line of the style that covers it. Otherwise, only the first prefix above the slash can change, and a unit that takes no prefix never gets one.
- **Which line covers a quantity.** A line's limits are compared exactly. Given the same value and digits, the prefixes that you typed never decide the line, decibel levels aside.
- **Flags.** Neither a style nor a cap changes which marks are flagged. These always stay as typed, and are flagged:
  - Two numbers such as `2-3e14 W`. The first isn't zero and has no unit or power of ten, and the second has digits and then a power of ten.
  - An uncertainty such as `1.5e-3 +- 0.2 J`. The value has digits and then a power of ten, the uncertainty has no power, and they don't each have a unit.
  - An uncertainty such as `1.45 +- 2%`, with no brackets. Its only unit is the second number's %, ppm or ppb, and the first isn't zero and, ignoring its sign, is no larger than the second.
  - A range such as `10^14-15 W/cm2`. It's joined by a dash, the first number has a power of ten, the second has none, and they don't each have a unit.
  - A range such as `25.4 mm-0.1`. Its dash touches the first end's unit, and the second end has no unit.
  - A quantity with a number in g/mm or L/mm.
  - A level whose two numbers have different prefixes, such as `-140 dBc/Hz to -110 dBc/kHz`.
  - A mark that holds nothing but the digits 0 to 9.

Only tested:
- Reading each number, sign, unit and power of ten, in all their spellings, telling a range from an uncertainty, which sign joins a range and whether it touches the first end, and that no part of a mark is ignored.
- Numbers with round brackets, as in `(2-3)e14` and `1.234(56)e-3`: that both are kept, and that a power of ten after the brackets is for both. Their rounding and printing are proved.
- Reading the unit after an arrow and the lines of a style, opening the file that you name, refusing a bad line or a bad `--digits`, and the wording of each message.
- The tables of prefixes and units, which units are levels, which tolerances are a share of the value, and what %, ppm and ppb stand for.
- That the other marks under "Marks that could mean two things" are flagged, such as `400--700 nm`, `10-6 mbar` and `1500 m Joules`, with any kind of dash, and that clear marks aren't. REVIEWS.md lists some marks that were misread or needlessly flagged, and those that no rule above covers still are.
- Which prefix reads best, how many decimals a range's zero end shows, and when a power of ten or "to" is written.
- That no note makes the program panic or hang. A few things are checked as it runs, such as that arithmetic doesn't overflow and that a whole number isn't written with zeros that it doesn't have, and it would panic if one failed.

Besides the examples, test/rules.py gives the built program about 70,000 random values, ranges, uncertainties and tolerances, in every unit but the degree of angle. It checks their digits against exact arithmetic, their prefixes against NOTES.md, and that the doubtful ones are flagged. It does the same for about 50,000 more with arrows and random styles, and about 45,000 under caps from 2 to 15. test/large.py runs notes and styles of several megabytes.
