#!/usr/bin/env python3
"""Times a mix of sweeps and hunts: bench/load.py PROGRAM REPORTS [GROUP...]

Each report is written to the folder REPORTS, so that two builds can be compared with `diff -r`.
"""
import os
import subprocess
import sys
import time

REWRITES = [
    ("(x + y) + z", "x + (y + z)"),
    ("(x + y) + z", "z + (y + x)"),
    ("(x - y) - z", "x - (y + z)"),
    ("(x + y) - y", "x"),
    ("x + x + x + x", "4 * x"),
    ("(x + 1) + 2", "x + 3"),
    ("x - y", "-(y - x)"),
    ("(x * y) * z", "x * (y * z)"),
    ("x * x * x * x", "(x * x) * (x * x)"),
    ("x * 2", "x + x"),
    ("x * y + x * z", "x * (y + z)"),
    ("x * x - y * y", "(x + y) * (x - y)"),
    ("x * 3 + x * 5", "x * 8"),
    ("(x + y) / 2", "x / 2 + y / 2"),
    ("x * x + 2 * x * y + y * y", "(x + y) * (x + y)"),
    ("2 * x * x * x + 3 * x * x + 5 * x + 7", "((2 * x + 3) * x + 5) * x + 7"),
    ("x * y + z", "fma(x, y, z)"),
    ("x * x + y * y", "fma(x, x, y * y)"),
    ("x + z * (y - x)", "fma(z, y, fma(-z, x, x))"),
    ("((2 * x + 3) * x + 5) * x + 7", "fma(fma(fma(2, x, 3), x, 5), x, 7)"),
    ("x * x + y * y + z * z", "fma(z, z, fma(y, y, x * x))"),
    ("x / 3", "x * (1 / 3)"),
    ("x / 2", "x * 0.5"),
    ("x / y", "x * (1 / y)"),
    ("x / z + y / z", "(x + y) * (1 / z)"),
    ("x / y / z", "x / (y * z)"),
    ("sqrt(x * x)", "abs(x)"),
    ("sqrt(x) * sqrt(y)", "sqrt(x * y)"),
    ("x / sqrt(x)", "sqrt(x)"),
    ("x / sqrt(x * x + y * y + z * z)", "x * (1 / sqrt(x * x + y * y + z * z))"),
]


def with_options(options, *pairs):
    return [[*pair, *options.split()] for pair in pairs]


# The first group is quick default runs. Each of the others is a long search, of a pair that agrees and
# then two that often differ.
GROUPS = {
    "defaults": with_options("", *REWRITES),
    "binary32": with_options(
        "--format binary32 --exhaust 32",
        ("x * 2", "x + x"),
        ("x / 3", "x * (1 / 3)"),
        ("x / sqrt(x)", "sqrt(x)"),
    ),
    "binary16": with_options(
        "--format binary16 --exhaust 32",
        ("x * y + x", "x + y * x"),
        ("x / y", "x * (1 / y)"),
        ("x * x - y * y", "(x + y) * (x - y)"),
    ),
    "e4m5": with_options(
        "--format e4m5 --exhaust 30",
        ("(x + y) + z", "z + (y + x)"),
        ("x * y + x * z", "x * (y + z)"),
        ("x * y + z", "fma(x, y, z)"),
    ),
    "draws": with_options(
        "--format binary32 --format binary64 --draws 50000000",
        ("(x + y) + z", "z + (y + x)"),
        ("x * y + z", "fma(x, y, z)"),
        ("x / y", "x * (1 / y)"),
    ),
}


def run(command, report_path):
    """Returns the seconds that a command took, and its peak memory in MB."""
    # A child that Python forks counts Python's memory as its own, so GNU time does the measuring.
    timed = ["/usr/bin/time", "-qf", "%M", *command]
    start = time.monotonic()
    with open(report_path, "w") as report:
        child = subprocess.run(timed, stdout=report, stderr=subprocess.PIPE)
    assert child.returncode in (0, 1), child
    return time.monotonic() - start, int(child.stderr) / 1024


def main():
    program, folder, *chosen = sys.argv[1:]
    os.makedirs(folder, exist_ok=True)
    for name in chosen or GROUPS:
        runs = [
            run([program, *arguments], f"{folder}/{name}-{i}")
            for i, arguments in enumerate(GROUPS[name])
        ]
        times = [seconds for seconds, _ in runs]
        each = " ".join(f"{seconds:.2f}" for seconds in times)
        print(f"{name:9} {sum(times):7.2f} s {max(peak for _, peak in runs):5.1f} MB  ({each})")


main()
