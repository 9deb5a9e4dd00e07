#!/usr/bin/env python3
"""Runs the built program on notes far larger than any real one. A quadratic step would time out."""
import os
import subprocess
import tempfile

MILLION = 1_000_000


def check(note, expected, flags=0, style=None, digits=None):
    with tempfile.NamedTemporaryFile("w", encoding="utf-8") as file:
        print(style or "", file=file, flush=True)
        command = [os.environ["PROGRAM"], *(["--style", file.name] if style else [])]
        command += ["--digits", str(digits)] if digits else []
        run = subprocess.run(command, input=note.encode(), capture_output=True, timeout=60)
    assert run.returncode == (1 if flags else 0), (note[:40], run.returncode, run.stderr[-300:])
    assert run.stdout.decode().replace("\u00a0", " ") == expected, note[:40]
    assert run.stderr.count(b"\n") == flags, note[:40]


def check_stays_as_typed(note, flags=1):
    check(note, note, flags=flags)


def many_marks_are_typeset():
    check(
        "Pulses of [[1500 fs]] at [[0.1234 +- 0.012 J/cm2]].\n" * 100_000,
        "Pulses of 1.500 ps at (123 ± 12) mJ/cm².\n" * 100_000,
    )
    check("[[1.064 um -> nm]]\n" * 100_000, "1064 nm\n" * 100_000)
    check("[[0.123456789 J/cm2]]\n" * 100_000, "123 mJ/cm²\n" * 100_000, digits=3)


def many_marks_are_flagged():
    """Finding a flag's line and column mustn't start again from the top of the note."""
    marks = "[[400--700 nm]] [[1200 g/mm]] [[10^14-15 W]] [[10−6 Pa]] [[1 ns-25]] [[5 m Watts]]\n"
    check_stays_as_typed(marks * 30_000, flags=180_000)


def unclosed_marks_are_flagged():
    """The search for a mark's end has to stop where the next one opens."""
    check_stays_as_typed("[[é " * 200_000, flags=200_000)
    check_stays_as_typed("[" * MILLION)


def long_numbers_keep_their_digits():
    check(f"[[1500.{'7' * MILLION} fs]]", f"1.500{'7' * MILLION} ps")
    check(f"[[1.064{'7' * MILLION} um ->{' ' * MILLION}nm]]", f"1064.{'7' * MILLION} nm")


def long_numbers_are_rounded():
    """A carry runs through every digit, and a tie is decided by the last one."""
    check(f"[[0.{'9' * MILLION} ± 0.01 J]]", "(1.00 ± 0.01) J")
    check(f"[[0.{'9' * MILLION} J]]", "1.00 J", digits=3)
    check(f"[[1.245{'0' * MILLION}1 ± 0.025{'0' * MILLION}1 W]]", "(1.25 ± 0.03) W", digits=3)


def a_share_of_a_long_number_is_multiplied_out():
    check(f"[[1.{'0' * MILLION} J ± 2 %]]", "(1.000 ± 0.020) J")


def long_numbers_are_compared_to_their_last_digits():
    """That decides a percentage's flag, whether a range is capped, and what a style covers."""
    check(f"[[1.{'0' * MILLION}1 ± 1.{'0' * MILLION} %]]", "(1.0 ± 1.0) %")
    check_stays_as_typed(f"[[1 ± 1.{'0' * MILLION} %]]")
    check(f"[[1-1.{'0' * MILLION}1 W]]", f"1–1.{'0' * MILLION}1 W", digits=15)
    style = f"200-3000.{'0' * MILLION} nm"
    check(f"[[3.{'0' * MILLION}1 um]]", f"3.{'0' * MILLION}1 µm", style=style)


def the_widest_powers_of_ten_are_written_out():
    for digits in [None, 2]:
        check("[[1e999 ± 1e-999]]", f"1{'0' * 999}.{'0' * 999} ± 0.{'0' * 998}1", digits=digits)


def long_units_are_read():
    check(f"[[1{' ' * MILLION}J{'*s' * 100_000}]]", f"1 J{'·s' * 100_000}")
    check(f"[[1 J{' kelvin' * 100_000}]]", f"1 J{'·K' * 100_000}")
    check(f"[[1 J{'*s' * 100_000} -> J{'*ms' * 100_000}]]", f"1 × 10³⁰⁰⁰⁰⁰ J{'·ms' * 100_000}")


def long_marks_are_flagged():
    """They have digits alone, many arrows, many dashes, and a dash after a unit."""
    check_stays_as_typed(f"[[{'7' * MILLION}]]")
    check_stays_as_typed(f"[[1 m{' -> m' * MILLION}]]")
    check_stays_as_typed(f"[[1{' ' * MILLION}{'-' * MILLION}2]]")
    check_stays_as_typed(f"[[1 J{' s' * 100_000}-{'7' * MILLION}]]")


def a_style_is_searched_to_its_last_line():
    many_lines = "".join(f"{low}-{low + 1} nm\n" for low in range(100_000))
    check("[[99.999 um]]", "99999 nm", style=many_lines)
    style = "1-2 nm\n" * 20 + "200-3000 nm"
    check("[[1.030 um]]\n" * 100_000, "1030 nm\n" * 100_000, style=style)


if __name__ == "__main__":
    many_marks_are_typeset()
    many_marks_are_flagged()
    unclosed_marks_are_flagged()
    long_numbers_keep_their_digits()
    long_numbers_are_rounded()
    a_share_of_a_long_number_is_multiplied_out()
    long_numbers_are_compared_to_their_last_digits()
    the_widest_powers_of_ten_are_written_out()
    long_units_are_read()
    long_marks_are_flagged()
    a_style_is_searched_to_its_last_line()
