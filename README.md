# measures

`measures` is a command for engineers who write application notes. You put each quantity in your text between `[[` and `]]`, which makes it a *mark*. The command picks a readable prefix, rounds a value to match its uncertainty, and prints the note in the house style. All else in the note is unchanged.

## Running it

Build it with `stet release -o out/measures`. Then give it a note in UTF-8, on standard input or as in `out/measures note.txt`.

    $ echo 'Pulses of [[1500fs]] at [[0.1234 +- 0.012 J/cm2]].' | out/measures
    Pulses of 1.500 ps at (123 ± 12) mJ/cm².

A mark that can't be read, or could mean two things, stays as you typed it. It's *flagged* on standard error, with its line and column.

    $ echo 'Up to [[1,500 W]].' | out/measures
    Up to [[1,500 W]].
    <stdin>:1:7: [[1,500 W]]: a comma could be a decimal point or a thousands separator

The command exits with 0 if every mark was read, and with 1 if any was flagged. It exits with 2 if it couldn't read the note, the style or the command line, and with 3 if it couldn't write the output.

## What a mark can hold

| Kind | Typed | Printed |
|-|-|-|
| A value | `[[0.000035 ns]]` | 35 fs |
| | `[[2.5 x 10^-6 m^2]]` | 2.5 mm² |
| | `[[1e18 W cm-2]]` | 1 × 10¹⁸ W/cm² |
| | `[[17 ps/nm/km]]` | 17 ps/(nm·km) |
| A range | `[[10-20ns]]` | 10–20 ns |
| | `[[500 fs to 2 ps]]` | 0.500–2 ps |
| | `[[-5..40 degC]]` | −5 °C to 40 °C |
| With an uncertainty | `[[123456 +/- 1234 fs]]` | (123.5 ± 1.2) ps |
| | `[[1.234 mJ ± 56 uJ]]` | (1.234 ± 0.056) mJ |
| | `[[1.234(56)e-3 J]]` | (1.234 ± 0.056) mJ |
| | `[[75 mJ ± 2%]]` | (75.0 ± 1.5) mJ |
| | `[[1.3 +- 0.05]]` | 1.30 ± 0.05 |

Changing a prefix keeps your significant digits. An uncertainty is rounded to at most two, and its value ends at the same place. A tie goes to the even digit.

These units take any SI prefix: s, m, g, J, eV, W, Hz, V, A, Ω, F, T, K, N, Pa, bar, Torr, L, mol, rad and sr. These take none: °, °C, °F, min, h, in, Å, dB, dBm, dBc, %, ppm and ppb. Symbols are case-sensitive, and names such as `femtoseconds` and `microns` work too. Keep signs such as `<` and `~` outside the mark.

NOTES.md has the finer rules.

## Choosing the unit

To choose the unit of one quantity, end its mark with an arrow, `->` or `→`, and then one unit.

| Typed | Printed |
|-|-|
| `[[1.064 um -> nm]]` | 1064 nm |
| `[[12.0 mJ/mm2 -> J/cm2]]` | 1.20 J/cm² |
| `[[0.5 mJ -> uJ]]` | 5 × 10² µJ |

The unit has to *fit*, or the mark is flagged. It fits if it differs from the quantity's own unit in prefixes alone, but a level in decibels, such as dBc/Hz, fits only its own prefixes. A number that would need added zeros, or is below 0.0001, takes a power of ten.

To choose units for a whole note, write a style file, and run `out/measures --style house.txt note.txt`.

    # Wavelengths
    200-3000 nm

    # Intensities
    1 to 999 GW/cm2
    W/cm2

| Typed | With that style | With none |
|-|-|-|
| `[[1.030 um]]` | 1030 nm | 1.030 µm |
| `[[1.55 um]]` | 1.55 µm | 1.55 µm |
| `[[5e9 W/cm2]]` | 5 GW/cm² | 5 GW/cm² |
| `[[1e14 W/cm2]]` | 1 × 10¹⁴ W/cm² | 0.1 PW/cm² |

The first line that *covers* a quantity chooses its unit, unless the mark has an arrow. If no line does, the command picks the prefix.
- A line that's just a unit covers every quantity that it fits.
- A line with limits covers one that it fits, that lies within the limits, and that would print with no power of ten. That's why `1.55 um` isn't covered above, though `1.550 um` is.
- Blank lines and lines that start with `#` are ignored. At a line of any other form, the command prints no note, and reports the line's number and the reason.

## Capping the digits

`--digits N` rounds numbers that were pasted from a spreadsheet or a meter. N is a whole number from 2 to 15.

    $ echo 'A fluence of [[0.123456789 J/cm2]].' | out/measures --digits 3
    A fluence of 123 mJ/cm².

| Typed | With `--digits 3` | Why |
|-|-|-|
| `[[1.245 W]]` | 1.24 W | A value with more than N significant digits is rounded to N. |
| `[[9.996 W]]` | 10.0 W | A carry adds no digit. |
| `[[10.456-20.5 ns]]` | 10.5–20.5 ns | Each end of a range is capped on its own. |
| `[[799.6-800.4 nm]]` | 799.6–800.4 nm | Neither is, if that would make two different ends equal. |
| `[[12.345 +- 0.678 mJ]]` | (12.3 ± 0.7) mJ | A value that would print with more than N digits is capped, and its uncertainty is shortened to match. |
| `[[123.42 +- 0.12 mJ]]` | (123.42 ± 0.12) mJ | It isn't capped, or flagged, if its uncertainty would round to zero. |

The prefix, the arrow and the style then work on the rounded numbers. So `[[1064 nm]]` prints as 1.06 µm, even under the line `200-3000 nm`.

## Marks that could mean two things

These are flagged, and most of their flags say how to retype them.

### Powers of ten

| Flagged | When | Type instead |
|-|-|-|
| `[[2-3e14 W]]` or `[[1.5 +- 0.2e-3 J]]` | The second number has digits and then a power of ten. The first isn't zero, and has no unit or power. | `[[(2-3)e14 W]]` or `[[2 W to 3e14 W]]` |
| `[[1.5e-3 +- 0.2 J]]` | The value has digits and then a power of ten, its uncertainty has no power, and they don't each have a unit. | `[[(1.5 +- 0.2)e-3 J]]` or `[[1.5e-3 J +- 0.2 J]]` |
| `[[10^14-15 W]]` | A dash joins the range, only its first end has a power of ten, and they don't each have a unit. | `[[10^14-10^15 W]]` or `[[10^14 to 15 W]]` |
| `[[10−6 mbar]]` | The numbers are just `10` and a digit from 1 to 9, with only a dash between them. | `[[10^-6 mbar]]` or `[[10 to 6 mbar]]` |

### Dashes

| Flagged | When | Type instead |
|-|-|-|
| `[[400--700 nm]]` | Two dashes stand side by side, so the second may be a minus. | `[[400-700 nm]]` or `[[400 to -700 nm]]` |
| `[[1 ns-25]]`, `[[25.4 mm-0.1]]` or `[[3 pW Hz-0.5]]` | A range's dash touches the first end's unit, and the second end has no unit. | `[[1-25 ns]]`, `[[25.35 +- 0.05 mm]]` or `[[3 pW]]/√Hz` |
| `[[500 mJ/cm-2]]` | The mark ends below a slash with a dash and a digit, which may be a power or a range. | `[[500 mJ/cm2]]` |

### Percentages

What's said here of % holds for ppm and ppb too.

| Flagged | When | Type instead |
|-|-|-|
| `[[1.45 +- 2%]]` | There are no brackets, and the only unit is the uncertainty's %. The value isn't zero and, ignoring its sign, is no larger than the uncertainty. | `[[1.45 +- 0.03]]` or `[[(1.45 +- 2) %]]` |
| `[[100 +- 2% mJ]]` | A space comes between % and a unit whose power isn't negative. | `[[100 mJ +- 2%]]`, or a product such as `[[20 ppm*m]]` |
| `[[10 +- 2 ppm K-1]]` | There are no brackets, the value has no unit, and the uncertainty's starts with %, a space and any unit. | `[[10 +- 2 ppm/K]]` or `[[10 K-1 +- 2 ppm]]` |
| `[[10 ppm/K +- 2 ppm]]` | The tolerance may be in the value's unit, or a share of the value. | `[[10 +- 2 ppm/K]]` |

### Levels in decibels

| Flagged | When | Type instead |
|-|-|-|
| `[[-30 dBm/nm +- 1 dBm/pm]]` | The two numbers have different prefixes, with which a level doesn't scale. | `[[-30 +- 1 dBm/nm]]` |
| `[[-140 dBc/Hz +- 2%]]` | The tolerance may be a share of the level or of the power. | `[[-140 +- 3 dBc/Hz]]` |

### Units

| Flagged | When | Type instead |
|-|-|-|
| `[[1500 m J]]` or `[[1500 m Joules]]` | A space follows an m, h or T that may be a prefix of the next unit. | `[[1500 mJ]]` or `[[1500 m*J]]` |
| `[[300 deg K]]` | A space comes between a degree of angle and a unit whose power isn't negative. `[[25 deg C]]` is read. | `[[300 K]]` |
| `[[50 nm PV]]` or `[[5 mJ min]]` | A word after the unit may be English. | `[[50 nm]] PV` |
| `[[1200 g/mm]]` or `[[600 l/mm]]` | Either number's whole unit is grams or litres per millimetre, which may be a grating's grooves or lines. | `[[1200 mm-1]]` or `[[1200 kg/m -> g/mm]]` |

### Digits alone

A mark that holds nothing but the digits 0 to 9 is flagged, so the Markdown link `[[1]](url)` and the code `x[[2]]` stay as typed. Type a whole number without a mark.

## Known limits

These are read with no flag, though you may have meant something else.

| Typed | Printed | You may have meant |
|-|-|-|
| `[[10-19 cm2]]` | 10–19 cm² | `[[10^-19 cm2]]` |
| `[[25.4 - 0.1 mm]]` | 25.4–0.1 mm | `[[25.3-25.4 mm]]` |
| `[[10 +- 2%]]` | (10 ± 2) % | `[[10 +- 0.2]]` |
| `[[6328 A]]` | 6.328 kA | `[[6328 Å]]` |
| `[[4.7 K Ohm]]` | 4.7 K·Ω | `[[4.7 kOhm]]` |
| `[[3V3]]` | 3 V³ | `[[3.3 V]]` |
| `[[0 V-5]]` | 0 V⁻⁵ | `[[0-5 V]]` |
| `[[5 J/cm^-2]]` | 5 J·cm² | `[[5 J/cm2]]` |
| `[[60 dB uV -> dB mV]]` | 0.060 dB·mV | A level of 0 dBmV |
| `[[1-3]](url)` | 1–3(url) | A link, and no mark |

These are flagged needlessly:
- `[[200 nm-2 500 nm]]`, which you can type as `[[200 nm to 2 500 nm]]`.
- `[[1.4 W m-1 deg C-1]]`, which you can type as `[[1.4 W m-1 degC-1]]`.
- A mark that wraps inside `12 500` or before `1/cm`, at a Windows line end or an indent.

A style whose lines end in a bare carriage return is taken as one line.

## What's proved, and what's only tested

The proofs start from the numbers and units that the program picks out of a mark. That it picks out what you typed is only tested.

These are proved, for every input on which the program doesn't panic or run forever:
- **The note.** Every mark is found. Each one that can be read is replaced by its typeset text, and all else is unchanged and in order. Each unreadable mark gets one flag, with its line and column.
- **The command.** Once it has read the note, and unless its output fails, it prints just the typeset note, writes a line for each flag, and exits with 1 if there are any and 0 if not. If the style can't be read, it prints nothing and exits with 2.
- **Your numbers, before rounding.** In a mark with no round brackets on its numbers, each keeps its sign, significant digits and value, even if two were typed with different prefixes. A share such as 2 % is multiplied out exactly. With no cap, only a value with an uncertainty is then rounded.
- **Rounding.** A value and its uncertainty end at the same decimal place. Each is the nearest number at that place, with a tie going to the even digit. The uncertainty is never zero. With no cap, it has two significant digits, or one if it had only one.
- **A cap.** Each number that `--digits N` shortens is rounded once, to the nearest, and a capped value has exactly N significant digits. A longer value is left uncapped only in the two cases above. A quantity whose numbers print with N significant digits or fewer without a cap prints just the same with one.
- **Prefixes and printing.** Once a quantity is rounded, it's printed with the same sign, significant digits and value, whichever prefixes change and whatever their powers. A zero stays zero, but may lose decimals. A value and its uncertainty are printed with as many decimals as each other, and both ends of a range with the same unit.
- **The unit.** A quantity with an arrow is printed in exactly the arrow's unit if that fits, and is flagged if not. One with no arrow is printed in exactly the unit of the first line of the style that covers it. Otherwise, only the first prefix above the slash can change, and a unit that takes no prefix never gets one.
- **Which line covers a quantity.** A line's limits are compared exactly. Given the same value and digits, the prefixes that you typed never decide the line, decibel levels aside.
- **Flags.** Neither a style nor a cap changes which marks are flagged. A mark of digits alone is always flagged. So is every mark that meets the condition given above for `2-3e14 W`, `1.5e-3 +- 0.2 J`, `10^14-15 W`, `1 ns-25`, `1.45 +- 2%`, `-30 dBm/nm +- 1 dBm/pm` or `1200 g/mm`.

These are only tested:
- The program reads each number, sign, unit and power of ten in all its spellings, and ignores no part of a mark. It tells a range from an uncertainty, and sees which sign joins a range and whether that touches the first end.
- Both numbers are kept in `(2-3)e14` and `1.234(56)e-3`, and a power of ten after the brackets is for both. Their rounding and printing are proved.
- The unit after an arrow, the lines of a style and the file that you name are read rightly, and a bad line or a bad `--digits` is refused.
- The tables are right about prefixes, units, levels, which tolerances are a share, and what %, ppm and ppb stand for.
- The other marks that could mean two things are flagged, each flag has the right wording, and clear marks aren't flagged, apart from the known limits.
- The prefix is the one that reads best, and a power of ten, a "to" or a zero's decimals appear where the house style wants them.
- No note makes the program panic or hang. A few things are checked as it runs, such as that arithmetic doesn't overflow, and it would panic if one failed.

## Changing the program

Run `stet prove --thorough` and then `stet test --thorough --scripts` before a change lands.

note.stet finds the marks, and typeset.stet takes each one through these steps. All are in src/.

| Step | Where it is |
|-|-|
| Parse the mark | arrow.stet, reader.stet, number_reader.stet and unit_reader.stet |
| Decide what its parts mean, or which flag wins | judge.stet |
| Round it, with any cap | quantity_rounding.stet |
| Choose its unit | unit_choice.stet for an arrow or a style, and otherwise prefix_choice.stet |
| Write it in the house style | writer.stet |

A rule's tests are in the .tests file beside the module that has the rule. The flags' wording is in problem.stet, and is tested in main.tests. test/rules.py checks well over 100,000 random marks against exact arithmetic, and test/large.py runs notes and styles of several megabytes.
