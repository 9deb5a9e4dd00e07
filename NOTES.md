# Notes

## Rules that must always hold
1. Changing a prefix never changes my value or its significant digits, whether the program or I chose the unit, whichever prefixes change and whatever their powers.
2. A value and its uncertainty end at the same decimal place.
3. Each number is rounded once, from what I typed, to the nearest number at its place. Rounding never makes my uncertainty vanish.
4. Both ends of a range share one unit.
5. A mark that can't be read stays as I typed it, and I'm told where it is.
6. Nothing outside the marks changes.
7. A power of ten that could be meant for one number or for both is never guessed at, however it's typed, and whichever side of the ± it's on.
8. A quantity that I give a unit, by arrow or by style, is printed in exactly that unit, or else stays as typed and is flagged.
9. Given the same value and digits, the prefixes that I typed never decide which line of the style covers a quantity, decibel levels aside.
10. A style never changes which marks are flagged.
11. A quantity whose numbers print with N digits or fewer without a cap prints just the same under `--digits N`.
12. Spelling never gets a mark past these flags: two dashes, a grating, a power of ten that looks like a range, a dash right after a unit, and a stray prefix. Which kind of dash I type never decides them, and nor does spelling out the unit after a stray prefix.

## Other rules
Marks
- A mark may wrap across lines, and its quantity is then printed on one. It has to close before the next one opens.
- Of three or more opening brackets, the last two open the mark, as in `[[[5 nm]]]`. The first `]]` closes it.
- `\[[` opens no mark, and is printed as it is, with its backslash.

Numbers
- Digits before the point may be in groups of three, as in `12 500`. There's no limit on digits.
- A typed power of ten is from −999 to 999, so that a short mark can't call for endless zeros. It belongs to its own number, unless it follows brackets.
- README.md's flags for powers of ten and dashes also hold inside brackets and with no unit at all. Those that need digits in front of a power leave `1 to 10^3 Hz` and `10^3 ± 20 W` to be read.
- A dash is a hyphen of any of three kinds (-, U+2010, U+2011), a minus sign, an en dash or an em dash. Any other, such as a figure dash, is flagged wherever it is.

Units
- If only one of two numbers has a unit, it's for both. If both have one, they may differ only in their prefixes.
- A unit's power is a whole number from −9 to 9, and not 0.
- A dash and one digit right after a unit are a power, as in `cm-1`, unless a unit with a positive power follows, as in `1 ns-2 ns`. It's flagged if a full stop then ends the mark, as in `5 cm-1.`, or if the mark wraps after the dash.
- `J/kg K` and a bare `C` are flagged, since each could mean two things.
- After a unit and a space, the words that may be English are min, in, as, am, and one in capitals whose prefix is too large for the house style, as in `35 fs TL`.
- A %, ppm, ppb or degree is joined to the next unit by a slash or a `*`, even after a space, as in `10 ± 2 ppm /K`. A space alone will do if it has a power typed on it, as in `5 deg2 s`.
- Two words that spell one unit without their space are flagged, as in `5 dB m`.
- A space isn't flagged for such a split, a stray prefix or an English word if it's below a slash, as in `W/(m K)`, or the second word has a negative power. A power other than 1 on the first word also rules out a split and a stray prefix, as in `5 m2 K`.
- `dBm/nm`, `dBc/Hz` and `dB/Hz` are levels, but `dB/km` and `°C/W` aren't.

Uncertainties
- An uncertainty that's zero or negative is flagged, and so is one that's different on each side, such as `5 -0.1 mm`.
- A tolerance in %, ppm or ppb is a share of the value as it was typed, before any cap. `50 % ± 2 %` is percentage points, and so is `50 ± 2 %`, whose numbers are compared before rounding. A share of °C or °F is flagged, as one of a level is.
- `10 ppm/K ± 500 ppb` is flagged as `10 ppm/K ± 2 ppm` is. A coarser ratio is a share, as in `10 ppm/K ± 5 %`.
- A share drops the zeros that it has beyond the value's last place. So 2 % of `100` is `2`, and 2 % of `100.0` is `2.0`.

Digits
- Every digit that's typed is significant, from the first that isn't zero. So `0.00120` has three, a zero has none, and `0.5 mJ` stays `0.5 mJ`, since `500 µJ` would claim two more.
- A value with fewer decimals than its uncertainty gains zeros, as in `5.00 ± 0.02`. They count towards a cap, so `5 ± 0.012` is capped at three as `5.00 ± 0.01`.
- A cap compares the ends of a range by sign and value, and not by how they're typed. So at three digits `999.6 mJ to 1 J` isn't capped, and `1.2345-1.23450` is.

Arrows and styles
- A mark is cut at its first `->` or `→`. What's before that is read or flagged as if it were the whole mark. Another dash, as in `–>`, makes no arrow.
- A chosen unit fits only if its parts are in the same order on each side of the slash, so `mrad mm` doesn't fit `mm mrad`.
- A chosen unit is read as one in a mark is, so `m J` and `m joules` are refused. But it may be g/mm or L/mm.
- In a chosen unit, a lone zero that would take a power of ten prints as 0, so `0 m -> mm` is `0 mm`. So limits that start at 0 cover a zero, however it's typed.
- A style's limits are two numbers with no sign or power of ten, the smaller first, joined as a range is. `(200-3000) nm` and `200 nm-3000 nm` are refused, and so is a comment at the end of a line.
- The limits are inclusive, and a quantity's sign is ignored. Both ends of a range have to lie within them. With an uncertainty, only the value counts, after rounding.
- Spaces of any kind around a line of a style are ignored, and so are Windows line ends and a byte-order mark. A style that isn't UTF-8 can't be read, even if only a comment is at fault.

Prefixes, where no unit is chosen
- Only the first unit above the slash changes its prefix, so `/cm²` and `cm⁻¹` stay. If two numbers each have a unit, the other prefixes are the first's.
- Of the prefixes that add no zeros, the one that brings the number nearest to the span from 1 to 999 wins, whichever was typed, and the smaller one in a tie. Both ends of a range count, unless one is zero. Of a value and its uncertainty, the larger counts.
- Prefixes go in steps of a thousand, and each unit has its own span of them, in src/unit.stet. So there are no kiloseconds. Centimetres are used where they read better than any other, as in `10 cm`.
- If every prefix would add zeros or leave the number below 0.0001, it's written with a power of ten and no prefix, or in kilograms.

Writing
- Spaces in a quantity are no-break spaces, apart from those around "to". A degree of angle has none. A plus sign is dropped, and so is the minus of a zero.
- A range keeps its direction. If it has a minus or a power of ten, it's written with "to", and the unit is repeated. An end that's zero shows no more decimals than the other end, after any cap.
- What's printed may be flagged if it's marked again. `10 to 6 mbar` prints as 10–6 mbar, and `1200 mg/mm` as 1.200 g/mm.
