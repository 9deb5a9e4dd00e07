#!/usr/bin/env python3
"""Runs the built program on notes far larger than any real one. A quadratic step would time out."""
import os
import subprocess

MILLION = 1_000_000


def check(note, expected, flags=0):
    run = subprocess.run(
        [os.environ["PROGRAM"]], input=note.encode(), capture_output=True, timeout=60
    )
    assert run.returncode == (1 if flags else 0), (note[:40], run.returncode, run.stderr[-300:])
    assert run.stdout.decode().replace("\u00a0", " ") == expected, note[:40]
    assert run.stderr.count(b"\n") == flags, note[:40]


check(
    "Pulses of [[1500 fs]] at [[0.1234 +- 0.012 J/cm2]].\n" * 100_000,
    "Pulses of 1.500 ps at (123 ± 12) mJ/cm².\n" * 100_000,
)
check("[[é " * 200_000, "[[é " * 200_000, flags=200_000)
check("[" * MILLION, "[" * MILLION, flags=1)
check(f"[[0.{'9' * MILLION} ± 0.01 J]]", "(1.00 ± 0.01) J")
check(f"[[1500.{'7' * MILLION} fs]]", f"1.500{'7' * MILLION} ps")
check(f"[[1.{'0' * MILLION} J ± 2 %]]", "(1.000 ± 0.020) J")
check(f"[[1.{'0' * MILLION}1 ± 1.{'0' * MILLION} %]]", "(1.0 ± 1.0) %")
for flagged in [f"[[1 ± 1.{'0' * MILLION} %]]", f"[[{'7' * MILLION}]]"]:
    check(flagged, flagged, flags=1)
check(f"[[1{' ' * MILLION}J{'*s' * 100_000}]]", f"1 J{'·s' * 100_000}")
check("[[1e999 ± 1e-999]]", f"1{'0' * 999}.{'0' * 999} ± 0.{'0' * 998}1")
