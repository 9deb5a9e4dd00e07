#!/usr/bin/env python3
"""Gives the built program random quantities, and checks what it prints in exact fractions.

This is written from the rules in NOTES.md and README.md, and shares nothing with the program.
Each mark is drawn with its answer, as a Readable or a Flagged. main() at the end lists the steps.
"""
import os
import random
import re
import subprocess
import tempfile
from collections import namedtuple
from dataclasses import dataclass, replace
from decimal import ROUND_HALF_EVEN, Context, Decimal, getcontext
from fractions import Fraction

getcontext().prec = 200
rng = random.Random(1)

PREFIXES = {
    "q": -30, "r": -27, "y": -24, "z": -21, "a": -18, "f": -15, "p": -12, "n": -9, "µ": -6,
    "m": -3, "c": -2, "d": -1, "": 0, "da": 1, "h": 2, "k": 3, "M": 6, "G": 9, "T": 12, "P": 15,
    "E": 18, "Z": 21, "Y": 24, "R": 27, "Q": 30,
}
COMMON_PREFIXES = ["f", "p", "n", "µ", "m", "c", "", "k", "M"]

# The smallest and the largest prefix that the house style puts on each unit.
SPANS = {
    "s": ("a", ""), "m": ("p", "k"), "g": ("p", "k"), "J": ("a", "G"), "eV": ("µ", "T"),
    "W": ("f", "P"), "Hz": ("m", "P"), "V": ("p", "T"), "A": ("f", "M"), "Ω": ("µ", "G"),
    "F": ("f", ""), "T": ("p", ""), "K": ("n", ""), "N": ("p", "M"), "Pa": ("n", "G"),
    "bar": ("m", ""), "Torr": ("m", ""), "L": ("p", ""), "mol": ("p", ""), "rad": ("n", ""),
    "sr": ("µ", ""),
}
UNPREFIXED = ["°C", "°F", "min", "h", "in", "Å", "dB", "dBm", "dBc", "%", "ppm", "ppb"]
NO_SHARES = ["°C", "°F", "dB", "dBm", "dBc", "%", "ppm", "ppb"]
SHAPES = [
    [("s", 1)], [("s", 2)], [("m", 1)], [("m", 2)], [("m", 3)], [("m", -1)], [("g", 1)],
    [("Hz", 1)], [("J", 1), ("m", -2)], [("m", 2), ("W", -1)], [("m", 1), ("rad", 1)],
    [("s", 1), ("m", -1), ("K", -1)], [("dB", 1), ("m", -1)], [],
]
SOLE_UNITS = [[(base, 1)] for base in [*SPANS, *UNPREFIXED]]
RATIO_UNITS = [[(base, 1)] for base in ["%", "ppm", "ppb"]]
LEVELS = [[("dBc", 1), ("Hz", -1)], [("dBm", 1), ("m", -1)], [("dB", 1), ("Hz", -1)]]
LOWERED = str.maketrans("⁰¹²³⁴⁵⁶⁷⁸⁹⁻−\u00a0", "0123456789-- ")
RAISED = str.maketrans("0123456789-", "⁰¹²³⁴⁵⁶⁷⁸⁹⁻")
RANGE_SIGNS = [" to ", "-", " – ", " .. "]
DASHES = ["-", " – "]
PLUS_MINUS_SIGNS = [" +/- ", "+-", " ± ", r" \pm "]
RATIOS = {"%": -2, " %": -2, " percent": -2, "ppm": -6, " ppm": -6, " ppb": -9}
POWER_ON_SECOND = "if the power of ten is for both numbers, put them in brackets"
POWER_ON_VALUE = "type a shared power of ten as (1.5 +- 0.2)e-3, or give both a unit or both a power"
TWO_DASHES = 'type a range with one dash or "to", as in 400-700 nm or -20 to -10 degC'
DASH_AFTER_POWER = 'give each end its power of ten, as in 10^14-10^15, or join them with "to"'
PASTED_POWER = "type a power of ten as 10^-6, or a range as 10 to 6"
DOUBTFUL_SHARE = "type a share as a number, as in 1.45 +- 0.03, or use brackets, as in (1 +- 2) %"
ONLY_DIGITS = "digits alone may be a citation or code, so type a whole number without a mark"
NO_UNCERTAINTY = "an uncertainty has to be above zero"
MISFIT = "the two units differ by more than their prefixes"
LEVEL_MISFIT = "a level in decibels can't change its prefixes"
LEVEL_IN_TWO_UNITS = "doesn't scale with its prefixes, so give both numbers the same ones"
NOTHING_TO_FIT = "the quantity before the arrow has no unit"
ARROWS = [" -> ", "->", " → ", "→"]
NUMBER = r"(-?\d+(?:\.\d+)?)"
POWER = r"(?: × 10(-?\d+))?"

# A factor is a prefix, a base and a power. The scale is the power of ten that the prefixes come to.
Unit = namedtuple("Unit", "text factors scale")

# A number as it's typed, what it's worth, and which of the three forms it has.
Number = namedtuple("Number", "text value form")
NO_POWER, BARE_POWER, SCIENTIFIC = "1500", "10^3", "1.5e3"

# A style's line as it's typed, its two limits or None, and its unit.
StyleLine = namedtuple("StyleLine", "text limits unit")

SINGLE, RANGE, UNCERTAIN = "single", "range", "uncertain"


@dataclass(frozen=True)
class Readable:
    """A mark that has to be read. Its numbers are what they're worth with no prefixes."""

    typed: str
    kind: str
    unit: Unit
    numbers: list
    chosen: Unit = None  # The unit that an arrow or a style chooses.


@dataclass(frozen=True)
class Flagged:
    """A mark that has to stay as typed, and how its flag's message ends."""

    typed: str
    message: str


# Typing the parts of a mark


def type_number(is_uncertainty=False):
    sign = "" if is_uncertainty else rng.choice(["", "", "-"])
    power = rng.randint(-12, 12)
    if rng.random() < 0.05:
        return Number(f"{sign}10{type_raised(power)}", Decimal(f"{sign}1e{power}"), BARE_POWER)

    digits = type_digits()
    if is_uncertainty and int(digits) == 0:
        digits += "1"
    point = rng.randint(0, len(digits))
    number = f"{sign}{digits[:point]}.{digits[point:]}".rstrip(".")
    if rng.random() < 0.7:
        return Number(number, Decimal(number), NO_POWER)

    return Number(number + type_power(power), Decimal(number).scaleb(power), SCIENTIFIC)


def type_digits():
    return "".join(rng.choices("005991234678", k=rng.choice([1, 1, 2, 3, 4, 6, 30])))


def type_power(power):
    times = rng.choice([" x ", "X", "*", " × ", "·"])
    return rng.choice([f"e{power}", f"E{power:+}", f"{times}10{type_raised(power)}"])


def type_shared_power():
    """Returns what follows a closing bracket, which may be nothing, and its power of ten."""
    power = rng.randint(-12, 12)
    return rng.choice([("", 0), (type_power(power), power)])


def type_raised(power):
    return rng.choice([f"^{power}", f"^({power})", f"**{power}", str(power).translate(RAISED)])


def unit_of(text, factors):
    return Unit(text, factors, sum(PREFIXES[prefix] * power for prefix, _, power in factors))


def shape_of(unit):
    return [(base, power) for _, base, power in unit.factors]


def type_unit(shape):
    factors = []
    for base, power in shape:
        prefix = rng.choice(COMMON_PREFIXES if rng.random() < 0.9 else list(PREFIXES))
        factors.append((prefix if base in SPANS else "", base, power))
    return unit_of("*".join(f"{prefix}{base}^{power}" for prefix, base, power in factors), factors)


# Checking what's printed


def printed_unit(text, typed_unit):
    above, _, below = (text or "").strip().partition("/")
    words = [(word, 1) for word in above.split("·") if word]
    words += [(word, -1) for word in below.strip("()").split("·") if word]
    assert len(words) == len(typed_unit.factors)
    factors = []
    for (word, sign), (_, base, power) in zip(words, typed_unit.factors):
        prefix, printed_power = re.fullmatch(rf"(\w*?){base}(-?\d)?", word).groups()
        assert sign * int(printed_power or 1) == power
        factors.append((prefix, base, power))
    return unit_of(text, factors)


def printed_number(digits, power, unit):
    return Decimal(digits).scaleb(int(power or 0) + unit.scale)


def place(number):
    return number.as_tuple().exponent


def assert_same(printed, typed):
    assert Fraction(printed) == Fraction(typed)
    assert printed.as_tuple().digits == typed.as_tuple().digits


def house_prefixes(base):
    """Returns them in the order in which they win a tie."""
    smallest, largest = (PREFIXES[prefix] for prefix in SPANS[base])
    prefixes = [p for p in PREFIXES if PREFIXES[p] in range(smallest, largest + 1, 3)]
    return prefixes + ["c"] if base == "m" else prefixes


def can_be_plain(numbers, unit):
    """Whether in this unit they need no added zeros, and none is below 0.0001."""
    return all(place(n) <= unit.scale and n.adjusted() - unit.scale >= -4 for n in numbers)


def places_missed(numbers, unit):
    """How far they are from the span from 1 to 999, in this unit."""
    firsts = [number.adjusted() - unit.scale for number in numbers]
    return sum(min(abs(first - wanted) for wanted in [0, 1, 2]) for first in firsts)


def best_unit(typed_unit, numbers):
    if not typed_unit.factors:
        return typed_unit
    (_, base, power), *rest = typed_unit.factors
    if power < 0 or base not in SPANS:
        return typed_unit

    units = [unit_of(None, [(prefix, base, power), *rest]) for prefix in house_prefixes(base)]
    return min(
        (unit for unit in units if can_be_plain(numbers, unit)),
        key=lambda unit: places_missed(numbers, unit),
        default=unit_of(None, [("k" if base == "g" else "", base, power), *rest]),
    )


def check_prefix(unit, power, case, deciding_numbers):
    best = case.chosen or best_unit(case.unit, deciding_numbers)
    assert unit.factors == best.factors, f"expected {best.factors}"
    assert (power is None) == can_be_plain(deciding_numbers, best)


def check_single(line, case):
    [value], chosen = case.numbers, case.chosen
    digits, power, unit = re.fullmatch(rf"{NUMBER}{POWER}(?: (\S+))?", line).groups()
    unit = printed_unit(unit, case.unit)
    printed = printed_number(digits, power, unit)
    assert_same(printed, value)
    if chosen and value == 0 and not can_be_plain([value], chosen):
        assert (digits, power, unit.factors) == ("0", None, chosen.factors)
        return

    assert place(printed) == place(value)
    check_prefix(unit, power, case, [value])


def check_range(line, case):
    start, end = case.numbers
    if " to " in line:
        # The \3 is the first end's unit again.
        pattern = rf"{NUMBER}{POWER}( \S+|) to {NUMBER}{POWER}\3"
        low, low_power, unit, high, high_power = re.fullmatch(pattern, line).groups()
    else:
        low, high, unit = re.fullmatch(rf"{NUMBER}–{NUMBER}( \S+|)", line).groups()
        low_power = high_power = None
    unit = printed_unit(unit, case.unit)
    assert_same(printed_number(low, low_power, unit), start)
    assert_same(printed_number(high, high_power, unit), end)

    power = low_power or high_power
    assert (" to " in line) == (start < 0 or end < 0 or power is not None)
    for this, other in [(low, high), (high, low)]:
        assert Decimal(this) != 0 or place(Decimal(this)) >= place(Decimal(other))

    # A zero has no say in the prefix, so with two of them no prefix is wrong.
    if start != 0 or end != 0 or case.chosen:
        ends = [number for number in [start, end] if number != 0]
        check_prefix(unit, power, case, ends)


def rounded(value, uncertainty):
    uncertainty = Context(prec=2, rounding=ROUND_HALF_EVEN).plus(uncertainty)
    return value.quantize(uncertainty, ROUND_HALF_EVEN), uncertainty


def check_uncertain(line, case):
    pattern = rf"\(?{NUMBER} ± {NUMBER}\)?{POWER}(?: (\S+))?"
    *numbers, power, unit = re.fullmatch(pattern, line).groups()
    unit = printed_unit(unit, case.unit)
    printed_value, printed_uncertainty = (printed_number(n, power, unit) for n in numbers)
    assert place(printed_value) == place(printed_uncertainty)

    value, uncertainty = rounded(*case.numbers)
    assert_same(printed_uncertainty, uncertainty)
    assert_same(printed_value, value)
    check_prefix(unit, power, case, [max(abs(printed_value), printed_uncertainty)])


CHECKS = {SINGLE: check_single, RANGE: check_range, UNCERTAIN: check_uncertain}


# Drawing marks. Each draw_ function returns a Readable or a Flagged.


def draw_single(shape):
    number = type_number()
    unit = type_unit(shape)
    typed = f"{number.text} {unit.text}" if shape else number.text + rng.choice(["", " "])
    if re.fullmatch("[0-9]+", typed):
        return Flagged(typed, ONLY_DIGITS)
    return Readable(typed, SINGLE, unit, [number.value.scaleb(unit.scale)])


@dataclass(frozen=True)
class Pair:
    """A range or an uncertainty as it's typed. A number that has no unit of its own has None."""

    typed: str
    kind: str
    first: Number
    sign: str
    second: Number
    first_unit: Unit = None
    second_unit: Unit = None  # With brackets, it's the unit after them.
    is_bracketed: bool = False
    shared_power: int = 0


def type_pair(shape):
    kind = rng.choice([RANGE, UNCERTAIN])
    first, second = type_number(), type_number(is_uncertainty=kind == UNCERTAIN)
    sign = rng.choice(RANGE_SIGNS if kind == RANGE else PLUS_MINUS_SIGNS)
    unit = type_unit(shape)
    parts = kind, first, sign, second
    if shape and rng.random() < 0.6:
        first_unit = type_unit(shape)
        typed = f"{first.text} {first_unit.text}{sign}{second.text} {unit.text}"
        return Pair(typed, *parts, first_unit=first_unit, second_unit=unit)
    if shape and kind == UNCERTAIN and rng.random() < 0.2:
        return Pair(f"{first.text} {unit.text}{sign}{second.text}", *parts, first_unit=unit)

    numbers = first.text + sign + second.text
    if rng.random() < 0.6:
        shared, power = type_shared_power()
        typed = f"({numbers}){shared} {unit.text}"
        return Pair(typed, *parts, second_unit=unit, is_bracketed=True, shared_power=power)
    return Pair(f"{numbers} {unit.text}", *parts, second_unit=unit)


def has_two_dashes(pair):
    return pair.kind == RANGE and "--" in pair.sign + pair.second.text


def is_level_in_two_units(pair):
    if not (pair.first_unit and pair.second_unit):
        return False
    is_level = shape_of(pair.first_unit) in LEVELS
    return is_level and pair.first_unit.factors != pair.second_unit.factors


def may_be_share(pair):
    if pair.kind != UNCERTAIN or pair.first_unit or pair.is_bracketed:
        return False
    is_ratio = shape_of(pair.second_unit) in RATIO_UNITS
    return is_ratio and 0 < abs(pair.first.value) <= pair.second.value


def has_dash_after_power(pair):
    has_one_power = pair.first.form != NO_POWER and pair.second.form == NO_POWER
    return pair.sign in DASHES and has_one_power and not (pair.first_unit and pair.second_unit)


def is_pasted_power(pair):
    numbers = pair.first.text + pair.sign + pair.second.text
    return not pair.first_unit and re.fullmatch("10-[1-9]", numbers)


def has_power_on_second_alone(pair):
    has_one_power = pair.first.form == NO_POWER and pair.second.form == SCIENTIFIC
    return has_one_power and not pair.first_unit and pair.first.value != 0


def has_power_on_value_alone(pair):
    has_one_power = pair.first.form == SCIENTIFIC and pair.second.form == NO_POWER
    return pair.kind == UNCERTAIN and has_one_power and not (pair.first_unit and pair.second_unit)


# The first that fits a pair gives its flag.
PAIR_FLAGS = [
    (has_two_dashes, TWO_DASHES),
    (may_be_share, DOUBTFUL_SHARE),
    (has_dash_after_power, DASH_AFTER_POWER),
    (is_pasted_power, PASTED_POWER),
    (has_power_on_second_alone, POWER_ON_SECOND),
    (has_power_on_value_alone, POWER_ON_VALUE),
    (is_level_in_two_units, LEVEL_IN_TWO_UNITS),
]


def judge_pair(pair):
    for fits, message in PAIR_FLAGS:
        if fits(pair):
            return Flagged(pair.typed, message)

    # A unit that's typed once is for both numbers.
    first_unit = pair.first_unit or pair.second_unit
    second_unit = pair.second_unit or pair.first_unit
    first = pair.first.value.scaleb(first_unit.scale + pair.shared_power)
    second = pair.second.value.scaleb(second_unit.scale + pair.shared_power)
    return Readable(pair.typed, pair.kind, first_unit, [first, second])


def draw_pair(shape):
    return judge_pair(type_pair(shape))


def draw_last_digits(shape):
    """As in 1.234(56)e-3 J."""
    number = type_number()
    digits = type_digits()
    shared, power = type_shared_power()
    unit = type_unit(shape)
    typed = f"{number.text}({digits}){shared} {unit.text}"
    if int(digits) == 0:
        return Flagged(typed, NO_UNCERTAINTY)

    value = number.value.scaleb(power + unit.scale)
    return Readable(typed, UNCERTAIN, unit, [value, Decimal(digits).scaleb(place(value))])


def draw_tolerance(shape):
    """As in 75 mJ ± 2 %. A percentage isn't a share of a pure number, a ratio or a level."""
    if not shape or shape in LEVELS + [[(base, 1)] for base in NO_SHARES]:
        shape = [("J", 1)]
    number = type_number()
    unit = type_unit(shape)
    share = type_number(is_uncertainty=True)
    ratio = rng.choice(list(RATIOS))
    typed = f"{number.text} {unit.text}{rng.choice(PLUS_MINUS_SIGNS)}{share.text}{ratio}"
    if number.value == 0:
        return Flagged(typed, NO_UNCERTAINTY)

    # The product drops the zeros that it has beyond the value's last place.
    value = number.value.scaleb(unit.scale)
    exact = abs(value) * share.value.scaleb(RATIOS[ratio])
    last_place = max(place(exact), min(place(exact.normalize()), place(value)))
    return Readable(typed, UNCERTAIN, unit, [value, exact.quantize(Decimal(1).scaleb(last_place))])


def draw_points():
    """As in 50 ± 2 %. The numbers are often equal, or differ only in a digit that's rounded off."""
    first, value, form = type_number()
    if form != NO_POWER or value == 0:
        return draw_points()
    step = Decimal(1).scaleb(place(value) - rng.randint(1, 4))
    other = rng.choice([abs(value), abs(value).normalize(), abs(value) + step * rng.randint(-1, 1)])
    second = f"{other:f}"
    ratio = rng.choice(list(RATIOS))
    typed = f"{first}{rng.choice(PLUS_MINUS_SIGNS)}{second}{ratio}"
    if abs(value) <= other:
        return Flagged(typed, DOUBTFUL_SHARE)

    unit = type_unit([(ratio.strip().replace("percent", "%"), 1)])
    return Readable(typed, UNCERTAIN, unit, [value, Decimal(second)])


def draw_close_pair(shape):
    """The ends are equal or nearly so, or the uncertainty is near the value's last digits."""
    unit = type_unit(shape)
    value = Decimal(f"{rng.choice('+-')}{rng.choice('19')}.{type_digits()}")
    step = Decimal(f"{rng.choice('459')}.{type_digits()}").scaleb(-rng.randint(1, 16))
    if rng.random() < 0.5:
        kind, sign, other = UNCERTAIN, "±", step
    else:
        kind, sign, other = RANGE, "to", value + step * rng.randint(-1, 1)
    numbers = [value.scaleb(unit.scale), other.scaleb(unit.scale)]
    return Readable(f"({value:f} {sign} {other:f}) {unit.text}", kind, unit, numbers)


# How many marks of each kind are checked with no options.
DRAWS = {draw_single: 11_000, draw_pair: 25_000, draw_last_digits: 6_000, draw_tolerance: 8_000}


def draw_some(count, shapes):
    return [rng.choice([*DRAWS])(shape) for shape in rng.choices(shapes, k=count)]


def readable(cases):
    return [case for case in cases if isinstance(case, Readable)]


# What a cap, an arrow or a style does to a case


def digit_count(number):
    return len(number.as_tuple().digits)


def capped_numbers(cap, kind, numbers):
    to_cap = Context(prec=cap, rounding=ROUND_HALF_EVEN).plus
    if kind != UNCERTAIN:
        short = [to_cap(number) for number in numbers]
        return short if len(set(short)) == len(set(numbers)) else numbers

    value, uncertainty = numbers
    if digit_count(rounded(value, uncertainty)[0]) <= cap:
        return numbers
    value = to_cap(value)
    value = value.quantize(Decimal(1).scaleb(value.adjusted() + 1 - cap))
    uncertainty = uncertainty.quantize(value, ROUND_HALF_EVEN)
    return [value, uncertainty] if uncertainty != 0 else numbers


def with_cap(case, cap):
    """The cap comes before any choice of unit, so the checks take its numbers as the typed ones."""
    if isinstance(case, Flagged):
        return case
    return replace(case, numbers=capped_numbers(cap, case.kind, case.numbers))


def misfit(chosen, unit):
    """Returns the flag's message, or None if the chosen unit fits."""
    if not unit.factors:
        return NOTHING_TO_FIT
    if shape_of(chosen) != shape_of(unit):
        return MISFIT
    if shape_of(unit) in LEVELS and chosen.factors != unit.factors:
        return LEVEL_MISFIT
    return None


def with_arrow(case):
    """Ends a drawn mark with an arrow, and a unit that usually fits."""
    is_flagged = isinstance(case, Flagged)
    shape = shape_of(case.unit) if not is_flagged and rng.random() < 0.9 else []
    chosen = type_unit(shape or rng.choice(SOLE_UNITS + LEVELS))

    # A space before the arrow would be read as part of a mark of digits alone.
    arrow = "->" if is_flagged and case.message == ONLY_DIGITS else rng.choice(ARROWS)
    typed = case.typed + arrow + chosen.text
    if is_flagged:
        return replace(case, typed=typed)
    if message := misfit(chosen, case.unit):
        return Flagged(typed, message)
    return replace(case, typed=typed, chosen=chosen)


def limited_numbers(case):
    """Returns those that have to lie within a line's limits, and those that have to be plain."""
    if case.kind == UNCERTAIN:
        value, uncertainty = rounded(*case.numbers)
        return [abs(value)], [max(abs(value), uncertainty)]
    return [abs(n) for n in case.numbers], [n for n in case.numbers if n != 0]


def covers(line, case):
    if isinstance(case, Flagged) or misfit(line.unit, case.unit):
        return False
    if not line.limits:
        return True
    low, high = (limit.scaleb(line.unit.scale) for limit in line.limits)
    within, plain = limited_numbers(case)
    return all(low <= number <= high for number in within) and can_be_plain(plain, line.unit)


def type_style_line(cases):
    """One of its limits is at or near a number of one of the cases."""
    case = rng.choice([case for case in readable(cases) if case.unit.factors])
    unit = case.unit if rng.random() < 0.5 else type_unit(shape_of(case.unit))
    if rng.random() < 0.05:
        return StyleLine(unit.text, None, unit)

    within, _ = limited_numbers(case)
    near = rng.choice(within).scaleb(-unit.scale)
    limit = abs(near + Decimal(rng.choice([-1, 0, 0, 1])).scaleb(place(near) - 2))
    low, high = sorted([limit, limit * rng.choice([0, Decimal("0.01"), 1000])])
    if low == high:
        high += 10
    return StyleLine(f"{low:f}{rng.choice(RANGE_SIGNS)}{high:f} {unit.text}", (low, high), unit)


# Running the program


def run_on(quantities, options=()):
    note = "".join(f"[[{quantity}]]\n" for quantity in quantities)
    command = [os.environ["PROGRAM"], *options]
    run = subprocess.run(command, input=note.encode(), capture_output=True)
    lines = run.stdout.decode().splitlines()
    assert len(lines) == len(quantities)
    return run.returncode, lines, run.stderr.decode().splitlines()


def typeset(quantities, options=()):
    code, lines, flags = run_on(quantities, options)
    assert code == 0, flags[:10]
    return lines


def check_flagged(cases, options):
    code, lines, flags = run_on([case.typed for case in cases], options)
    for case, line in zip(cases, lines):
        assert line == f"[[{case.typed}]]", f"[[{case.typed}]] became {line}, though {case.message}"
    assert code == 1 and len(flags) == len(cases)
    for line_number, (flag, case) in enumerate(zip(flags, cases), 1):
        assert flag.startswith(f"<stdin>:{line_number}:1: ") and flag.endswith(case.message), flag


def check_cases(cases, options=()):
    """Returns what the readable ones print."""
    check_flagged([case for case in cases if isinstance(case, Flagged)], options)
    lines = typeset([case.typed for case in readable(cases)], options)
    for case, line in zip(readable(cases), lines):
        try:
            CHECKS[case.kind](line.translate(LOWERED), case)
        except Exception:
            print(f"[[{case.typed}]] became {line}")
            raise
    return lines


def check_cap(cap):
    """Returns how many quantities it changed."""
    cases = draw_some(1_500, SHAPES + LEVELS)
    cases += [draw_close_pair(rng.choice(SHAPES)) for _ in range(1_000)]
    lines = check_cases([with_cap(case, cap) for case in cases], ["--digits", str(cap)])
    in_full = typeset([case.typed for case in readable(cases)])
    changed = [(full, line) for full, line in zip(in_full, lines) if full != line]
    for full, line in changed:
        assert most_digits(line) <= cap < most_digits(full), f"at {cap}, {full} became {line}"
    return len(changed)


def most_digits(line):
    numbers = re.findall(r"[0-9.]+", line.replace("×\u00a010", ""))
    return max(digit_count(Decimal(number)) for number in numbers)


def check_style(shapes, cap=None):
    """Returns how many quantities a line with limits covered."""
    cases, options = draw_some(400, shapes), []
    if cap:
        cases, options = [with_cap(case, cap) for case in cases], ["--digits", str(cap)]
    style = [type_style_line(cases) for _ in range(12)]
    styled, covered = [with_arrow(case) for case in cases[:50]], 0
    for case in cases:
        if line := next((line for line in style if covers(line, case)), None):
            case = replace(case, chosen=line.unit)
            covered += line.limits is not None
        styled.append(case)

    with tempfile.NamedTemporaryFile("w", encoding="utf-8") as file:
        print(*(line.text for line in style), sep="\n", file=file, flush=True)
        check_cases(styled, ["--style", file.name, *options])
    return covered


# The steps of the run


def check_with_no_options():
    """Returns what the readable marks print."""
    cases = [draw(rng.choice(SHAPES)) for draw, count in DRAWS.items() for _ in range(count)]
    cases += [draw(shape) for draw in DRAWS for shape in SOLE_UNITS for _ in range(150)]
    cases += [draw_points() for _ in range(3_000)]
    return check_cases(cases)


def check_marking_again_changes_nothing(lines):
    # Digits alone are flagged, so they're marked again with a space, and 10–6 with "to".
    retyped = [re.sub("^[0-9]+$", r" \g<0>", line) for line in lines]
    marked_again = typeset([re.sub("^10–(?=[1-9](?![0-9.]))", "10 to ", line) for line in retyped])
    for line, again in zip(lines, marked_again):
        assert again == line, f"marked again, {line} becomes {again}"


def check_arrows():
    check_cases([with_arrow(case) for case in draw_some(20_000, SHAPES + LEVELS + SOLE_UNITS)])


def check_styles():
    covered = sum(check_style([shape, rng.choice(SHAPES)]) for shape in (SHAPES + LEVELS) * 4)
    assert covered > 2_000, f"limits covered only {covered} quantities, which is too few"


def check_caps():
    for cap in range(2, 16):
        changed = check_cap(cap)
        assert changed > 100, f"a cap of {cap} changed only {changed} quantities, which is too few"


def check_styles_under_caps():
    covered = 0
    for shape in SHAPES * 2:
        covered += check_style([shape, rng.choice(SHAPES)], cap=rng.randint(2, 5))
    assert covered > 500, f"limits covered only {covered} capped quantities, which is too few"


def main():
    lines = check_with_no_options()
    check_marking_again_changes_nothing(lines)
    check_arrows()
    check_styles()
    check_caps()
    check_styles_under_caps()


if __name__ == "__main__":
    main()
