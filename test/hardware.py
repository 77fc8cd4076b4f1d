#!/usr/bin/env python3
"""Checks the built program's reports against the processor, by way of a C compiler.

Every binary32 and binary64 counterexample is run as C, from the decimals that were printed, and has
to give the printed bits and flags on both sides. The exception is one whose report warns that it
rests on the sign of a computed NaN, which is the processor's choice.
"""
import os
import platform
import re
import shutil
import subprocess
import sys

# Each pair comes with the kinds of difference that binary64 is known to have, rounding to nearest.
VALUE, ZERO, FLAGS = "value", "sign of zero", "flags"
REWRITES = [
    ("(x + y) + z", "x + (y + z)", {VALUE, FLAGS}),
    ("x * y + z", "fma(x, y, z)", {VALUE, ZERO, FLAGS}),
    ("x * y + x * z", "x * (y + z)", {VALUE, ZERO, FLAGS}),
    ("x / y", "x * (1 / y)", {VALUE, FLAGS}),
    ("(x + y) / 2", "x / 2 + y / 2", {VALUE, ZERO, FLAGS}),
    ("sqrt(x * x)", "fabs(x)", {VALUE, FLAGS}),
    ("sqrt(x) * sqrt(y)", "sqrt(x * y)", {VALUE, FLAGS}),
    ("x - y", "-(y - x)", {ZERO}),
    ("x / 10", "x * 0.1", {VALUE, FLAGS}),
    ("x * 1", "x", {FLAGS}),
    ("x / 2", "x * 0.5", set()),
    # These depend on when a result counts as tiny, and on what fma does with a quiet NaN.
    ("2.225073858507202e-308 * 0.9999999999999998", "0", {VALUE, FLAGS}),
    ("fma(x, inf, nan)", "x * inf + nan", {FLAGS}),
    ("x * copysign(1, x)", "fabs(x)", {FLAGS}),
    ("x * copysign(1, y)", "copysign(x, y)", {VALUE, ZERO, FLAGS}),
    ("copysign(0, x / 3)", "copysign(0, x + 0)", {ZERO, FLAGS}),
    # This one's values only differ by the sign of a computed NaN, and on x86 they don't.
    ("copysign(1, x * 1)", "copysign(1, x)", set()),
]
ROUNDINGS = {"nearest": "TONEAREST", "zero": "TOWARDZERO", "up": "UPWARD", "down": "DOWNWARD"}
C_TYPES = {"binary32": ("float", "f", "uint32_t"), "binary64": ("double", "", "uint64_t")}

PRELUDE = r"""
#include <fenv.h>
#include <stdint.h>
#include <stdio.h>
#include <string.h>
#include <tgmath.h>

static int failures;

#define CHECK(type, word, formula, is_nan, bits, flags, label) { \
  feclearexcept(FE_ALL_EXCEPT); \
  volatile type result = formula; \
  int raised = fetestexcept(FE_ALL_EXCEPT); \
  union { type value; word pattern; } actual = { result }; \
  if (raised != (flags) || (is_nan ? !isnan(actual.value) : actual.pattern != bits)) { \
    printf("%s: got %a with flags %#x\n", label, (double)actual.value, raised); \
    failures++; \
  } \
}
"""
C_FLAGS = {
    "no flags": "0",
    "invalid": "FE_INVALID",
    "divide-by-zero": "FE_DIVBYZERO",
    "overflow": "FE_OVERFLOW",
    "underflow": "FE_UNDERFLOW",
    "inexact": "FE_INEXACT",
}


def counterexamples(left, right, rounding):
    """Returns the kind, the format and the labeled rows of each counterexample with no warning."""
    options = ["--format", "binary32", "--format", "binary64", "--rounding", rounding]
    effort = ["--exhaust", "18", "--draws", "20000"]
    command = [os.environ["PROGRAM"], left, right, *options, *effort]
    run = subprocess.run(command, capture_output=True, text=True)
    examples = []
    found = re.findall(r"Different (.*) in (\w+):\n((?:  .*\n)+)(This copies)?", run.stdout)
    for kind, name, body, warning in found:
        rows = [re.split(r"  +", line.strip()) for line in body.splitlines()]
        if warning:
            assert "copysign" in left + right, run
        else:
            examples.append((kind, name, {row[0]: row[1:] for row in rows}))
    assert run.returncode == int(bool(found)), run
    return examples


def c_number(text, suffix):
    if text.endswith("snan"):
        return text.replace("snan", f'__builtin_nans{suffix}("")')
    if text.endswith(("nan", "inf")):
        return text.replace("nan", "NAN").replace("inf", "INFINITY")
    return (text if re.search("[.e]", text) else text + ".0") + suffix


def c_block(left, right, rounding, name, rows):
    c_type, suffix, word = C_TYPES[name]

    # Constants are volatile too, so that the compiler can't fold anything.
    values = {label: row[0] for label, row in rows.items() if label in ("x", "y", "z")}

    def hoist(match):
        variable = f"constant{len(values)}"
        values[variable] = match[0]
        return variable

    checks = []
    for side, formula in (("left formula", left), ("right formula", right)):
        decimal, _, bits, flags = rows[side]
        source = re.sub(r"[\d.]+(e-\d+)?|inf|nan", hoist, formula)
        c_flags = " | ".join(C_FLAGS[flag] for flag in flags.split(", "))
        label = f"{formula} in {name}, rounding {rounding}, should be {decimal}, {flags}"
        is_nan = int("nan" in decimal)
        checks.append(f'CHECK({c_type}, {word}, {source}, {is_nan}, {bits}u, {c_flags}, "{label}")')

    declarations = [
        f"static volatile {c_type} {variable} = {c_number(text, suffix)};"
        for variable, text in values.items()
    ]
    return "\n".join(["{", *declarations, f"fesetround(FE_{ROUNDINGS[rounding]});", *checks, "}"])


def main():
    if platform.machine() != "x86_64" or not shutil.which("cc"):
        with open(os.environ["SKIP_FILE"], "w") as file:
            file.write("this needs an x86-64 processor and a C compiler")
        return 0

    blocks = []
    for left, right, known_kinds in REWRITES:
        for rounding in ROUNDINGS:
            examples = counterexamples(left, right, rounding)
            blocks += [c_block(left, right, rounding, name, rows) for _, name, rows in examples]
            kinds = {kind for kind, name, _ in examples if name == "binary64"}
            assert rounding != "nearest" or kinds == known_kinds, (left, right, kinds)

    with open("check.c", "w") as file:
        file.write("\n".join([PRELUDE, "int main(void) {", *blocks, "return failures > 0;", "}"]))
    options = ["-O0", "-w", "-ffp-contract=off"]
    subprocess.run(["cc", *options, "check.c", "-o", "check", "-lm"], check=True)
    print(f"checking {len(blocks)} counterexamples")
    return subprocess.run(["./check"]).returncode


sys.exit(main())
