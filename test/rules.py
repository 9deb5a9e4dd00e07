#!/usr/bin/env python3
"""Gives the built program random quantities, and checks what it prints in exact fractions.

This is written from the rules in NOTES.md and README.md, and shares nothing with the program.
"""
import os
import random
import re
import subprocess
import tempfile
from collections import namedtuple
from decimal import ROUND_HALF_EVEN, Context, Decimal, getcontext
from fractions import Fraction

getcontext().prec = 200
rng = random.Random(1)

PREFIXES = {
    "q": -30, "r": -27, "y": -24, "z": -21, "a": -18, "f": -15, "p": -12, "n": -9, "µ": -6,
    "m": -3, "c": -2, "d": -1, "": 0, "da": 1, "h": 2, "k": 3, "M": 6, "G": 9, "T": 12, "P": 15,
    "E": 18, "Z": 21, "Y": 24, "R": 27, "Q": 30,
}
COMMON_PREFIXES = ["f", "p", "n", "µ", "m", "c", "", "k", "M"]

# The smallest and the largest prefix that the house style puts on each unit.
SPANS = {
    "s": ("a", ""), "m": ("p", "k"), "g": ("p", "k"), "J": ("a", "G"), "eV": ("µ", "T"),
    "W": ("f", "P"), "Hz": ("m", "P"), "V": ("p", "T"), "A": ("f", "M"), "Ω": ("µ", "G"),
    "F": ("f", ""), "T": ("p", ""), "K": ("n", ""), "N": ("p", "M"), "Pa": ("n", "G"),
    "bar": ("m", ""), "Torr": ("m", ""), "L": ("p", ""), "mol": ("p", ""), "rad": ("n", ""),
    "sr": ("µ", ""),
}
UNPREFIXED = ["°C", "°F", "min", "h", "in", "Å", "dB", "dBm", "dBc", "%", "ppm", "ppb"]
NO_SHARES = ["°C", "°F", "dB", "dBm", "dBc", "%", "ppm", "ppb"]
SHAPES = [
    [("s", 1)], [("s", 2)], [("m", 1)], [("m", 2)], [("m", 3)], [("m", -1)], [("g", 1)],
    [("Hz", 1)], [("J", 1), ("m", -2)], [("m", 2), ("W", -1)], [("m", 1), ("rad", 1)],
    [("s", 1), ("m", -1), ("K", -1)], [("dB", 1), ("m", -1)], [],
]
SOLE_UNITS = [[(base, 1)] for base in [*SPANS, *UNPREFIXED]]
RATIO_UNITS = [[(base, 1)] for base in ["%", "ppm", "ppb"]]
LEVELS = [[("dBc", 1), ("Hz", -1)], [("dBm", 1), ("m", -1)], [("dB", 1), ("Hz", -1)]]
LOWERED = str.maketrans("⁰¹²³⁴⁵⁶⁷⁸⁹⁻−\u00a0", "0123456789-- ")
RAISED = str.maketrans("0123456789-", "⁰¹²³⁴⁵⁶⁷⁸⁹⁻")
RANGE_SIGNS = [" to ", "-", " – ", " .. "]
DASHES = ["-", " – "]
PLUS_MINUS_SIGNS = [" +/- ", "+-", " ± ", r" \pm "]
RATIOS = {"%": -2, " %": -2, " percent": -2, "ppm": -6, " ppm": -6, " ppb": -9}
DOUBTFUL = "if the power of ten is for both numbers, put them in brackets"
POWER_ON_VALUE = "type a shared power of ten as (1.5 +- 0.2)e-3, or give both a unit or both a power"
TWO_DASHES = 'type a range with one dash or "to", as in 400-700 nm or -20 to -10 degC'
DASH_AFTER_POWER = 'give each end its power of ten, as in 10^14-10^15, or join them with "to"'
PASTED_POWER = "type a power of ten as 10^-6, or a range as 10 to 6"
DOUBTFUL_SHARE = "type a share as a number, as in 1.45 +- 0.03, or use brackets, as in (1 +- 2) %"
ONLY_DIGITS = "digits alone may be a citation or code, so type a whole number without a mark"
NO_UNCERTAINTY = "an uncertainty has to be above zero"
MISFIT = "the two units differ by more than their prefixes"
LEVEL_MISFIT = "a level in decibels can't change its prefixes"
LEVEL_IN_TWO_UNITS = "doesn't scale with its prefixes, so give both numbers the same ones"
NOTHING_TO_FIT = "the quantity before the arrow has no unit"
ARROWS = [" -> ", "->", " → ", "→"]
NUMBER = r"(-?\d+(?:\.\d+)?)"
POWER = r"(?: × 10(-?\d+))?"

# A factor is a prefix, a base and a power. The scale is the power of ten that the prefixes come to.
Unit = namedtuple("Unit", "text factors scale")


def type_number(is_uncertainty=False):
    """Returns a number as typed, its value, and its form."""
    sign = "" if is_uncertainty else rng.choice(["", "", "-"])
    power = rng.randint(-12, 12)
    if rng.random() < 0.05:
        return f"{sign}10{type_raised(power)}", Decimal(f"{sign}1e{power}"), "bare power"

    digits = type_digits()
    if is_uncertainty and int(digits) == 0:
        digits += "1"
    point = rng.randint(0, len(digits))
    number = f"{sign}{digits[:point]}.{digits[point:]}".rstrip(".")
    if rng.random() < 0.7:
        return number, Decimal(number), "plain"

    return number + type_power(power), Decimal(number).scaleb(power), "digits and power"


def type_digits():
    return "".join(rng.choices("005991234678", k=rng.choice([1, 1, 2, 3, 4, 6, 30])))


def type_power(power):
    times = rng.choice([" x ", "X", "*", " × ", "·"])
    return rng.choice([f"e{power}", f"E{power:+}", f"{times}10{type_raised(power)}"])


def type_shared_power():
    """Returns what follows a closing bracket, which may be nothing, and its power of ten."""
    power = rng.randint(-12, 12)
    return rng.choice([("", 0), (type_power(power), power)])


def type_raised(power):
    return rng.choice([f"^{power}", f"^({power})", f"**{power}", str(power).translate(RAISED)])


def unit_of(text, factors):
    return Unit(text, factors, sum(PREFIXES[prefix] * power for prefix, _, power in factors))


def type_unit(shape):
    factors = []
    for base, power in shape:
        prefix = rng.choice(COMMON_PREFIXES if rng.random() < 0.9 else list(PREFIXES))
        factors.append((prefix if base in SPANS else "", base, power))
    return unit_of("*".join(f"{prefix}{base}^{power}" for prefix, base, power in factors), factors)


def printed_unit(text, typed_unit):
    above, _, below = (text or "").strip().partition("/")
    words = [(word, 1) for word in above.split("·") if word]
    words += [(word, -1) for word in below.strip("()").split("·") if word]
    assert len(words) == len(typed_unit.factors)
    factors = []
    for (word, sign), (_, base, power) in zip(words, typed_unit.factors):
        prefix, printed_power = re.fullmatch(rf"(\w*?){base}(-?\d)?", word).groups()
        assert sign * int(printed_power or 1) == power
        factors.append((prefix, base, power))
    return unit_of(text, factors)


def printed_number(digits, power, unit):
    return Decimal(digits).scaleb(int(power or 0) + unit.scale)


def place(number):
    return number.as_tuple().exponent


def assert_same(printed, typed):
    assert Fraction(printed) == Fraction(typed)
    assert printed.as_tuple().digits == typed.as_tuple().digits


def house_prefixes(base):
    """Returns them in the order in which they win a tie."""
    smallest, largest = (PREFIXES[prefix] for prefix in SPANS[base])
    prefixes = [p for p in PREFIXES if PREFIXES[p] in range(smallest, largest + 1, 3)]
    return prefixes + ["c"] if base == "m" else prefixes


def can_be_plain(numbers, unit):
    """Whether in this unit they need no added zeros, and none is below 0.0001."""
    return all(place(n) <= unit.scale and n.adjusted() - unit.scale >= -4 for n in numbers)


def places_missed(numbers, unit):
    """How far they are from the span from 1 to 999, in this unit."""
    firsts = [number.adjusted() - unit.scale for number in numbers]
    return sum(min(abs(first - wanted) for wanted in [0, 1, 2]) for first in firsts)


def best_unit(typed_unit, numbers):
    if not typed_unit.factors:
        return typed_unit
    (_, base, power), *rest = typed_unit.factors
    if power < 0 or base not in SPANS:
        return typed_unit

    units = [unit_of(None, [(prefix, base, power), *rest]) for prefix in house_prefixes(base)]
    return min(
        (unit for unit in units if can_be_plain(numbers, unit)),
        key=lambda unit: places_missed(numbers, unit),
        default=unit_of(None, [("k" if base == "g" else "", base, power), *rest]),
    )


def check_prefix(unit, power, typed_unit, deciding_numbers, chosen):
    best = chosen or best_unit(typed_unit, deciding_numbers)
    assert unit.factors == best.factors, f"expected {best.factors}"
    assert (power is None) == can_be_plain(deciding_numbers, best)


def check_single(line, typed_unit, value, chosen=None):
    digits, power, unit = re.fullmatch(rf"{NUMBER}{POWER}(?: (\S+))?", line).groups()
    unit = printed_unit(unit, typed_unit)
    printed = printed_number(digits, power, unit)
    assert_same(printed, value)
    if chosen and value == 0 and not can_be_plain([value], chosen):
        assert (digits, power, unit.factors) == ("0", None, chosen.factors)
        return

    assert place(printed) == place(value)
    check_prefix(unit, power, typed_unit, [value], chosen)


def check_range(line, typed_unit, start, end, chosen=None):
    if " to " in line:
        # The \3 is the first end's unit again.
        pattern = rf"{NUMBER}{POWER}( \S+|) to {NUMBER}{POWER}\3"
        low, low_power, unit, high, high_power = re.fullmatch(pattern, line).groups()
    else:
        low, high, unit = re.fullmatch(rf"{NUMBER}–{NUMBER}( \S+|)", line).groups()
        low_power = high_power = None
    unit = printed_unit(unit, typed_unit)
    assert_same(printed_number(low, low_power, unit), start)
    assert_same(printed_number(high, high_power, unit), end)

    power = low_power or high_power
    assert (" to " in line) == (start < 0 or end < 0 or power is not None)
    for this, other in [(low, high), (high, low)]:
        assert Decimal(this) != 0 or place(Decimal(this)) >= place(Decimal(other))

    # A zero has no say in the prefix, so with two of them no prefix is wrong.
    if start != 0 or end != 0 or chosen:
        ends = [number for number in [start, end] if number != 0]
        check_prefix(unit, power, typed_unit, ends, chosen)


def rounded(value, uncertainty):
    uncertainty = Context(prec=2, rounding=ROUND_HALF_EVEN).plus(uncertainty)
    return value.quantize(uncertainty, ROUND_HALF_EVEN), uncertainty


def check_uncertain(line, typed_unit, value, uncertainty, chosen=None):
    pattern = rf"\(?{NUMBER} ± {NUMBER}\)?{POWER}(?: (\S+))?"
    *numbers, power, unit = re.fullmatch(pattern, line).groups()
    unit = printed_unit(unit, typed_unit)
    printed_value, printed_uncertainty = (printed_number(n, power, unit) for n in numbers)
    assert place(printed_value) == place(printed_uncertainty)

    value, uncertainty = rounded(value, uncertainty)
    assert_same(printed_uncertainty, uncertainty)
    assert_same(printed_value, value)
    check_prefix(unit, power, typed_unit, [max(abs(printed_value), printed_uncertainty)], chosen)


# Each of these returns a quantity as typed, its check and the facts for it. One that has to be
# flagged has no check, and its facts are the flag's message.
def draw_single(shape):
    number, value, _ = type_number()
    unit = type_unit(shape)
    typed = f"{number} {unit.text}" if shape else number + rng.choice(["", " "])
    if re.fullmatch("[0-9]+", typed):
        return typed, None, ONLY_DIGITS
    return typed, check_single, (unit, value.scaleb(unit.scale))


def draw_pair(shape):
    check = rng.choice([check_range, check_uncertain])
    first, value, first_form = type_number()
    second, other, second_form = type_number(is_uncertainty=check is check_uncertain)
    sign = rng.choice(RANGE_SIGNS if check is check_range else PLUS_MINUS_SIGNS)
    unit = type_unit(shape)
    has_two_dashes = check is check_range and "--" in sign + second
    is_power_on_value = (
        check is check_uncertain and first_form == "digits and power" and second_form == "plain"
    )
    if shape and rng.random() < 0.6:
        first_unit = type_unit(shape)
        typed = f"{first} {first_unit.text}{sign}{second} {unit.text}"
        if has_two_dashes:
            return typed, None, TWO_DASHES
        if shape in LEVELS and first_unit.factors != unit.factors:
            return typed, None, LEVEL_IN_TWO_UNITS
        return typed, check, (first_unit, value.scaleb(first_unit.scale), other.scaleb(unit.scale))

    # The second number takes the first's unit.
    if shape and check is check_uncertain and rng.random() < 0.2:
        typed = f"{first} {unit.text}{sign}{second}"
        if is_power_on_value:
            return typed, None, POWER_ON_VALUE
        return typed, check, (unit, value.scaleb(unit.scale), other.scaleb(unit.scale))

    # The first number takes the second's unit, so it may be meant to take its power of ten too.
    typed, scale = f"{first}{sign}{second} {unit.text}", unit.scale
    if rng.random() < 0.6:
        shared, power = type_shared_power()
        typed = f"({first}{sign}{second}){shared} {unit.text}"
        scale += power
    elif check is check_uncertain and shape in RATIO_UNITS and 0 < abs(value) <= other:
        return typed, None, DOUBTFUL_SHARE
    if has_two_dashes:
        return typed, None, TWO_DASHES
    if check is check_range and sign in DASHES and first_form != "plain" and second_form == "plain":
        return typed, None, DASH_AFTER_POWER
    if re.fullmatch("10-[1-9]", first + sign + second):
        return typed, None, PASTED_POWER
    if value != 0 and first_form == "plain" and second_form == "digits and power":
        return typed, None, DOUBTFUL
    if is_power_on_value:
        return typed, None, POWER_ON_VALUE
    return typed, check, (unit, value.scaleb(scale), other.scaleb(scale))


def draw_last_digits(shape):
    """As in 1.234(56)e-3 J."""
    number, value, _ = type_number()
    digits = type_digits()
    shared, power = type_shared_power()
    unit = type_unit(shape)
    typed = f"{number}({digits}){shared} {unit.text}"
    if int(digits) == 0:
        return typed, None, NO_UNCERTAINTY

    value = value.scaleb(power + unit.scale)
    return typed, check_uncertain, (unit, value, Decimal(digits).scaleb(place(value)))


def draw_tolerance(shape):
    """As in 75 mJ ± 2 %. A percentage isn't a share of a pure number, a ratio or a level."""
    if not shape or shape in LEVELS + [[(base, 1)] for base in NO_SHARES]:
        shape = [("J", 1)]
    number, value, _ = type_number()
    unit = type_unit(shape)
    tolerance, share, _ = type_number(is_uncertainty=True)
    ratio = rng.choice(list(RATIOS))
    typed = f"{number} {unit.text}{rng.choice(PLUS_MINUS_SIGNS)}{tolerance}{ratio}"
    if value == 0:
        return typed, None, NO_UNCERTAINTY

    # The product drops the zeros that it has beyond the value's last place.
    value = value.scaleb(unit.scale)
    exact = abs(value) * share.scaleb(RATIOS[ratio])
    last_place = max(place(exact), min(place(exact.normalize()), place(value)))
    return typed, check_uncertain, (unit, value, exact.quantize(Decimal(1).scaleb(last_place)))


def draw_points():
    """As in 50 ± 2 %. The numbers are often equal, or differ only in a digit that's rounded off."""
    first, value, first_form = type_number()
    if first_form != "plain" or value == 0:
        return draw_points()
    step = Decimal(1).scaleb(place(value) - rng.randint(1, 4))
    other = rng.choice([abs(value), abs(value).normalize(), abs(value) + step * rng.randint(-1, 1)])
    second = f"{other:f}"
    ratio = rng.choice(list(RATIOS))
    typed = f"{first}{rng.choice(PLUS_MINUS_SIGNS)}{second}{ratio}"
    if abs(value) <= other:
        return typed, None, DOUBTFUL_SHARE

    unit = type_unit([(ratio.strip().replace("percent", "%"), 1)])
    return typed, check_uncertain, (unit, value, Decimal(second))


def draw_close_pair(shape):
    """The ends are equal or nearly so, or the uncertainty is near the value's last digits."""
    unit = type_unit(shape)
    value = Decimal(f"{rng.choice('+-')}{rng.choice('19')}.{type_digits()}")
    step = Decimal(f"{rng.choice('459')}.{type_digits()}").scaleb(-rng.randint(1, 16))
    if rng.random() < 0.5:
        check, sign, other = check_uncertain, "±", step
    else:
        check, sign, other = check_range, "to", value + step * rng.randint(-1, 1)
    facts = (unit, value.scaleb(unit.scale), other.scaleb(unit.scale))
    return f"({value:f} {sign} {other:f}) {unit.text}", check, facts


def digit_count(number):
    return len(number.as_tuple().digits)


def capped_numbers(cap, check, numbers):
    to_cap = Context(prec=cap, rounding=ROUND_HALF_EVEN).plus
    if check is not check_uncertain:
        short = [to_cap(number) for number in numbers]
        return short if len(set(short)) == len(set(numbers)) else numbers

    value, uncertainty = numbers
    if digit_count(rounded(value, uncertainty)[0]) <= cap:
        return numbers
    value = to_cap(value)
    value = value.quantize(Decimal(1).scaleb(value.adjusted() + 1 - cap))
    uncertainty = uncertainty.quantize(value, ROUND_HALF_EVEN)
    return [value, uncertainty] if uncertainty != 0 else numbers


def with_cap(cap, typed, check, facts):
    """The cap comes before any choice of unit, so the checks take its numbers as the typed ones."""
    if not check:
        return typed, None, facts
    unit, *numbers = facts
    return typed, check, (unit, *capped_numbers(cap, check, numbers))


def shape_of(unit):
    return [(base, power) for _, base, power in unit.factors]


def misfit(chosen, unit):
    """Returns the flag's message, or None if the chosen unit fits."""
    if not unit.factors:
        return NOTHING_TO_FIT
    if shape_of(chosen) != shape_of(unit):
        return MISFIT
    if shape_of(unit) in LEVELS and chosen.factors != unit.factors:
        return LEVEL_MISFIT
    return None


def with_arrow(typed, check, facts):
    """Ends a drawn quantity with an arrow, and a unit that usually fits."""
    shape = shape_of(facts[0]) if check and rng.random() < 0.9 else []
    chosen = type_unit(shape or rng.choice(SOLE_UNITS + LEVELS))

    # A space before the arrow would be read as part of a mark of digits alone.
    arrow = "->" if facts == ONLY_DIGITS else rng.choice(ARROWS)
    typed += arrow + chosen.text
    if not check:
        return typed, None, facts
    if message := misfit(chosen, facts[0]):
        return typed, None, message
    return typed, check, (*facts, chosen)


def limited_numbers(check, facts):
    """Returns those that have to lie within a line's limits, and those that have to be plain."""
    _, *numbers = facts
    if check is check_uncertain:
        value, uncertainty = rounded(*numbers)
        return [abs(value)], [max(abs(value), uncertainty)]
    return [abs(number) for number in numbers], [number for number in numbers if number != 0]


def covers(limits, chosen, check, facts):
    if misfit(chosen, facts[0]):
        return False
    if not limits:
        return True
    low, high = (limit.scaleb(chosen.scale) for limit in limits)
    within, plain = limited_numbers(check, facts)
    return all(low <= number <= high for number in within) and can_be_plain(plain, chosen)


def draw_line(cases):
    """Returns a style's line as typed, its limits and its unit. A limit is at or by a quantity."""
    _, check, facts = rng.choice([case for case in cases if case[2][0].factors])
    unit = facts[0] if rng.random() < 0.5 else type_unit(shape_of(facts[0]))
    if rng.random() < 0.05:
        return unit.text, None, unit

    near = rng.choice(limited_numbers(check, facts)[0]).scaleb(-unit.scale)
    limit = abs(near + Decimal(rng.choice([-1, 0, 0, 1])).scaleb(place(near) - 2))
    low, high = sorted([limit, limit * rng.choice([0, Decimal("0.01"), 1000])])
    if low == high:
        high += 10
    return f"{low:f}{rng.choice(RANGE_SIGNS)}{high:f} {unit.text}", (low, high), unit


def run_on(quantities, options=()):
    note = "".join(f"[[{quantity}]]\n" for quantity in quantities)
    command = [os.environ["PROGRAM"], *options]
    run = subprocess.run(command, input=note.encode(), capture_output=True)
    lines = run.stdout.decode().splitlines()
    assert len(lines) == len(quantities)
    return run.returncode, lines, run.stderr.decode().splitlines()


def typeset(quantities, options=()):
    code, lines, flags = run_on(quantities, options)
    assert code == 0, flags[:10]
    return lines


def check_flagged(cases, options=()):
    code, lines, flags = run_on([typed for typed, _ in cases], options)
    for (typed, message), line in zip(cases, lines):
        assert line == f"[[{typed}]]", f"[[{typed}]] became {line}, though {message}"
    assert code == 1 and len(flags) == len(cases)
    for line_number, (flag, (_, message)) in enumerate(zip(flags, cases), 1):
        assert flag.startswith(f"<stdin>:{line_number}:1: ") and flag.endswith(message), flag


def check_drawn(drawn, options=()):
    check_flagged([(typed, message) for typed, check, message in drawn if not check], options)
    cases = [case for case in drawn if case[1]]
    lines = typeset([typed for typed, _, _ in cases], options)
    for (typed, check, facts), line in zip(cases, lines):
        try:
            check(line.translate(LOWERED), *facts)
        except Exception:
            print(f"[[{typed}]] became {line}")
            raise
    return lines


def draw_some(count, shapes):
    return [rng.choice([*DRAWS])(shape) for shape in rng.choices(shapes, k=count)]


def check_cap(cap):
    """Returns how many quantities it changed."""
    drawn = draw_some(1_500, SHAPES + LEVELS)
    drawn += [draw_close_pair(rng.choice(SHAPES)) for _ in range(1_000)]
    lines = check_drawn([with_cap(cap, *case) for case in drawn], ["--digits", str(cap)])
    in_full = typeset([typed for typed, check, _ in drawn if check])
    changed = [(full, line) for full, line in zip(in_full, lines) if full != line]
    for full, line in changed:
        assert most_digits(line) <= cap < most_digits(full), f"at {cap}, {full} became {line}"
    return len(changed)


def most_digits(line):
    numbers = re.findall(r"[0-9.]+", line.replace("×\u00a010", ""))
    return max(digit_count(Decimal(number)) for number in numbers)


def check_style(shapes, cap=None):
    """Returns how many quantities a line with limits covered."""
    drawn, options = draw_some(400, shapes), []
    if cap:
        drawn, options = [with_cap(cap, *case) for case in drawn], ["--digits", str(cap)]
    style = [draw_line([case for case in drawn if case[1]]) for _ in range(12)]
    styled, covered = [with_arrow(*case) for case in drawn[:50]], 0
    for typed, check, facts in drawn:
        covering = [line for line in style if check and covers(*line[1:], check, facts)]
        if covering:
            _, limits, chosen = covering[0]
            facts = (*facts, chosen)
            covered += limits is not None
        styled.append((typed, check, facts))

    with tempfile.NamedTemporaryFile("w", encoding="utf-8") as file:
        print(*(typed for typed, _, _ in style), sep="\n", file=file, flush=True)
        check_drawn(styled, ["--style", file.name, *options])
    return covered


DRAWS = {draw_single: 11_000, draw_pair: 25_000, draw_last_digits: 6_000, draw_tolerance: 8_000}
drawn = [draw(rng.choice(SHAPES)) for draw, count in DRAWS.items() for _ in range(count)]
drawn += [draw(shape) for draw in DRAWS for shape in SOLE_UNITS for _ in range(150)]
drawn += [draw_points() for _ in range(3_000)]
lines = check_drawn(drawn)

# Digits alone are flagged, so they're marked again with a space, and 10–6 with "to".
retyped = [re.sub("^[0-9]+$", r" \g<0>", line) for line in lines]
marked_again = typeset([re.sub("^10–(?=[1-9](?![0-9.]))", "10 to ", line) for line in retyped])
for line, again in zip(lines, marked_again):
    assert again == line, f"marked again, {line} becomes {again}"

check_drawn([with_arrow(*case) for case in draw_some(20_000, SHAPES + LEVELS + SOLE_UNITS)])
covered = sum(check_style([shape, rng.choice(SHAPES)]) for shape in (SHAPES + LEVELS) * 4)
assert covered > 2_000, f"limits covered only {covered} quantities, which is too few to test them"

for cap in range(2, 16):
    changed = check_cap(cap)
    assert changed > 100, f"a cap of {cap} changed only {changed} quantities, which is too few"
covered = sum(check_style([shape, rng.choice(SHAPES)], rng.randint(2, 5)) for shape in SHAPES * 2)
assert covered > 500, f"limits covered only {covered} capped quantities, which is too few"
