#!/usr/bin/env python3
"""Gives the built program random quantities, and checks what it prints in exact fractions.

This is written from the rules in NOTES.md, and shares nothing with the program.
"""
import os
import random
import re
import subprocess
from decimal import ROUND_HALF_EVEN, Context, Decimal, getcontext
from fractions import Fraction

getcontext().prec = 200
rng = random.Random(1)

PREFIXES = {
    "q": -30, "r": -27, "y": -24, "z": -21, "a": -18, "f": -15, "p": -12, "n": -9, "µ": -6,
    "m": -3, "c": -2, "d": -1, "": 0, "da": 1, "h": 2, "k": 3, "M": 6, "G": 9, "T": 12, "P": 15,
    "E": 18, "Z": 21, "Y": 24, "R": 27, "Q": 30,
}
COMMON_PREFIXES = ["f", "p", "n", "µ", "m", "c", "", "k", "M"]
SHAPES = [
    [("s", 1)], [("s", 2)], [("m", 1)], [("m", 2)], [("m", 3)], [("m", -1)], [("g", 1)],
    [("Hz", 1)], [("J", 1), ("m", -2)], [("m", 2), ("W", -1)], [("m", 1), ("rad", 1)],
    [("s", 1), ("m", -1), ("K", -1)], [],
]
LOWERED = str.maketrans("⁰¹²³⁴⁵⁶⁷⁸⁹⁻−\u00a0", "0123456789-- ")
RAISED = str.maketrans("0123456789-", "⁰¹²³⁴⁵⁶⁷⁸⁹⁻")
RANGE_SIGNS = [" to ", "-", " – ", " .. "]
PLUS_MINUS_SIGNS = [" +/- ", "+-", " ± ", r" \pm "]
RATIOS = {"%": -2, " %": -2, " percent": -2, "ppm": -6, " ppm": -6, " ppb": -9}
DOUBTFUL = "if the power of ten is for both numbers, put them in brackets"
NO_UNCERTAINTY = "an uncertainty has to be above zero"
NUMBER = r"(-?\d+(?:\.\d+)?)"
POWER = r"(?: × 10(-?\d+))?"


def type_number(is_uncertainty=False):
    """Returns a number as typed, its value, and its form."""
    sign = "" if is_uncertainty else rng.choice(["", "", "-"])
    power = rng.randint(-12, 12)
    if rng.random() < 0.05:
        return f"{sign}10{type_raised(power)}", Decimal(f"{sign}1e{power}"), "bare power"

    digits = type_digits()
    if is_uncertainty and int(digits) == 0:
        digits += "1"
    point = rng.randint(0, len(digits))
    number = f"{sign}{digits[:point]}.{digits[point:]}".rstrip(".")
    if rng.random() < 0.7:
        return number, Decimal(number), "plain"

    return number + type_power(power), Decimal(number).scaleb(power), "digits and power"


def type_digits():
    return "".join(rng.choices("005991234678", k=rng.choice([1, 1, 2, 3, 4, 6, 30])))


def type_power(power):
    times = rng.choice([" x ", "X", "*", " × ", "·"])
    return rng.choice([f"e{power}", f"E{power:+}", f"{times}10{type_raised(power)}"])


def type_shared_power():
    """Returns what follows a closing bracket, which may be nothing, and its power of ten."""
    power = rng.randint(-12, 12)
    return rng.choice([("", 0), (type_power(power), power)])


def type_raised(power):
    return rng.choice([f"^{power}", f"^({power})", f"**{power}", str(power).translate(RAISED)])


def type_unit(shape):
    """Returns a unit as typed, and the power of ten that its prefixes come to."""
    factors, scale = [], 0
    for base, power in shape:
        prefix = rng.choice(COMMON_PREFIXES if rng.random() < 0.9 else list(PREFIXES))
        factors.append(f"{prefix}{base}^{power}")
        scale += PREFIXES[prefix] * power
    return "*".join(factors), scale


def printed_scale(unit, shape):
    above, _, below = (unit or "").partition("/")
    factors = [(f, 1) for f in above.split("·") if f]
    factors += [(f, -1) for f in below.strip("()").split("·") if f]
    assert len(factors) == len(shape)
    scale = 0
    for (factor, sign), (base, power) in zip(factors, shape):
        prefix, printed_power = re.fullmatch(rf"(\w*?){base}(-?\d)?", factor).groups()
        assert sign * int(printed_power or 1) == power
        scale += PREFIXES[prefix] * power
    return scale


def printed_number(digits, power, unit, shape):
    return Decimal(digits).scaleb(int(power or 0) + printed_scale(unit, shape))


def place(number):
    return number.as_tuple().exponent


def assert_same(printed, typed):
    assert Fraction(printed) == Fraction(typed)
    assert printed.as_tuple().digits == typed.as_tuple().digits


def check_single(line, shape, value):
    printed = printed_number(*re.fullmatch(rf"{NUMBER}{POWER}(?: (\S+))?", line).groups(), shape)
    assert_same(printed, value)
    assert place(printed) == place(value)


def check_range(line, shape, start, end):
    if " to " in line:
        # The \3 is the first end's unit again.
        pattern = rf"{NUMBER}{POWER}( \S+|) to {NUMBER}{POWER}\3"
        low, low_power, unit, high, high_power = re.fullmatch(pattern, line).groups()
    else:
        low, high, unit = re.fullmatch(rf"{NUMBER}–{NUMBER}( \S+|)", line).groups()
        low_power = high_power = None
    assert_same(printed_number(low, low_power, unit.strip(), shape), start)
    assert_same(printed_number(high, high_power, unit.strip(), shape), end)


def check_uncertain(line, shape, value, uncertainty):
    pattern = rf"\(?{NUMBER} ± {NUMBER}\)?{POWER}(?: (\S+))?"
    *numbers, power, unit = re.fullmatch(pattern, line).groups()
    printed_value, printed_uncertainty = (printed_number(n, power, unit, shape) for n in numbers)
    assert place(printed_value) == place(printed_uncertainty)

    expected = Context(prec=2, rounding=ROUND_HALF_EVEN).plus(uncertainty)
    assert_same(printed_uncertainty, expected)
    assert_same(printed_value, value.quantize(expected, ROUND_HALF_EVEN))


# Each of these returns a quantity as typed, its check and the facts for it. One that has to be
# flagged has no check, and its facts are the flag's message.
def draw_single(shape):
    number, value, _ = type_number()
    unit, scale = type_unit(shape)
    return f"{number} {unit}", check_single, (shape, value.scaleb(scale))


def draw_pair(shape):
    check = rng.choice([check_range, check_uncertain])
    first, value, first_form = type_number()
    second, other, second_form = type_number(is_uncertainty=check is check_uncertain)
    sign = rng.choice(RANGE_SIGNS if check is check_range else PLUS_MINUS_SIGNS)
    unit, scale = type_unit(shape)
    if shape and rng.random() < 0.6:
        first_unit, first_scale = type_unit(shape)
        typed = f"{first} {first_unit}{sign}{second} {unit}"
        return typed, check, (shape, value.scaleb(first_scale), other.scaleb(scale))

    # The first number takes the second's unit, so it may be meant to take its power of ten too.
    typed = f"{first}{sign}{second} {unit}"
    if rng.random() < 0.6:
        shared, power = type_shared_power()
        typed = f"({first}{sign}{second}){shared} {unit}"
        scale += power
    if value != 0 and first_form == "plain" and second_form == "digits and power":
        return typed, None, DOUBTFUL
    return typed, check, (shape, value.scaleb(scale), other.scaleb(scale))


def draw_last_digits(shape):
    """As in 1.234(56)e-3 J."""
    number, value, _ = type_number()
    digits = type_digits()
    shared, power = type_shared_power()
    unit, scale = type_unit(shape)
    typed = f"{number}({digits}){shared} {unit}"
    if int(digits) == 0:
        return typed, None, NO_UNCERTAINTY

    value = value.scaleb(power + scale)
    return typed, check_uncertain, (shape, value, Decimal(digits).scaleb(place(value)))


def draw_tolerance(shape):
    """As in 75 mJ ± 2 %. It needs a unit, since 75 ± 2 % is in percentage points."""
    shape = shape or [("J", 1)]
    number, value, _ = type_number()
    unit, scale = type_unit(shape)
    tolerance, share, _ = type_number(is_uncertainty=True)
    ratio = rng.choice(list(RATIOS))
    typed = f"{number} {unit}{rng.choice(PLUS_MINUS_SIGNS)}{tolerance}{ratio}"
    if value == 0:
        return typed, None, NO_UNCERTAINTY

    # The product drops the zeros that it has beyond the value's last place.
    value = value.scaleb(scale)
    exact = abs(value) * share.scaleb(RATIOS[ratio])
    last_place = max(place(exact), min(place(exact.normalize()), place(value)))
    return typed, check_uncertain, (shape, value, exact.quantize(Decimal(1).scaleb(last_place)))


def run_on(quantities):
    note = "".join(f"[[{quantity}]]\n" for quantity in quantities)
    run = subprocess.run([os.environ["PROGRAM"]], input=note.encode(), capture_output=True)
    lines = run.stdout.decode().splitlines()
    assert len(lines) == len(quantities)
    return run.returncode, lines, run.stderr.decode().splitlines()


def typeset(quantities):
    code, lines, flags = run_on(quantities)
    assert code == 0, flags[:10]
    return lines


def check_flagged(cases):
    code, lines, flags = run_on([typed for typed, _ in cases])
    for (typed, message), line in zip(cases, lines):
        assert line == f"[[{typed}]]", f"[[{typed}]] became {line}, though {message}"
    assert code == 1 and len(flags) == len(cases)
    for line_number, (flag, (_, message)) in enumerate(zip(flags, cases), 1):
        assert flag.startswith(f"<stdin>:{line_number}:1: ") and flag.endswith(message), flag


DRAWS = {draw_single: 11_000, draw_pair: 25_000, draw_last_digits: 6_000, draw_tolerance: 8_000}
drawn = [draw(rng.choice(SHAPES)) for draw, count in DRAWS.items() for _ in range(count)]
check_flagged([(typed, message) for typed, check, message in drawn if not check])

cases = [(typed, check, facts) for typed, check, facts in drawn if check]
lines = typeset([typed for typed, _, _ in cases])
for (typed, check, facts), line, again in zip(cases, lines, typeset(lines)):
    try:
        check(line.translate(LOWERED), *facts)
        assert again == line, f"marked again, it becomes {again}"
    except Exception:
        print(f"[[{typed}]] became {line}")
        raise
