# floatcheck

floatcheck tells you whether a compiler's rearrangement of a floating-point formula can change its
result. You give it the formula both ways. It tries every input in tiny formats, stretches the inputs
that fail up to binary32 and binary64, and prints the simplest counterexamples that it finds.

It reports three kinds of difference separately:
- The **sign of zero** differs if one result is +0 and the other is -0.
- The **value** differs if the results' bits differ in any other way. Any two NaNs count as the same.
- The **flags** differ if the formulas raise different exceptions, such as overflow or inexact.

## Running it
Build it with `stet build -o tmp/floatcheck`. This asks whether a division can become a multiplication,
in binary64 and in e4m3, a tiny format with 4 bits of exponent and 3 of fraction:

    $ tmp/floatcheck 'x / y' 'x * (1 / y)' --format e4m3 --format binary64
    Rounding to nearest, ties to even. Any two NaNs count as the same result.

    format    inputs tried                value               sign of zero  flags
    e4m3      all 65,536                  differs for 10,628  same          differs for 13,852
    binary64  1,000,000 draws from 2^128  differs             none found    differs

    "none found" isn't agreement: only some of that format's inputs were tried.

    Different value in e4m3:
      x              5.0    0x1.4p+2  0x4a
      y              3.0    0x1.8p+1  0x44
      left formula   1.625  0x1.ap+0  0x3d  inexact
      right formula  1.75   0x1.cp+0  0x3e  inexact

    Different value in binary64:
      x              5.0                 0x1.4p+2              0x4014000000000000
      y              3.0                 0x1.8p+1              0x4008000000000000
      left formula   1.6666666666666667  0x1.aaaaaaaaaaaabp+0  0x3ffaaaaaaaaaaaab  inexact
      right formula  1.6666666666666665  0x1.aaaaaaaaaaaaap+0  0x3ffaaaaaaaaaaaaa  inexact

    Different flags in e4m3:
      x              0.0  0.0  0x00
      y              0.0  0.0  0x00
      left formula   nan  nan  0x7c  invalid
      right formula  nan  nan  0x7c  invalid, divide-by-zero

    Different flags in binary64:
      x              0.0  0.0  0x0000000000000000
      y              0.0  0.0  0x0000000000000000
      left formula   nan  nan  0x7ff8000000000000  invalid
      right formula  nan  nan  0x7ff8000000000000  invalid, divide-by-zero

Each number is given in decimal, as a hex float and as its bits. A format is *swept* if every input is
tried, and only then can it read "same". A larger one is *sampled* by random draws, so the best that it can
read is "none found". If a format can't hold one of your constants, its row says so, as in `(rounds 0.1)`,
since that may be the only reason for a difference.

The exit code is 0 if no difference was found, 1 if one was, 2 for a mistake on the command line, and 3 if
the report couldn't be written. A closed pipe, as with `| head`, ends it quietly with 141.

| Option | What it does |
|-|-|
| `--format NAME` | Reports on just this format, and can be repeated. It's `binary16`, `bfloat16`, `binary32`, `binary64` or `eXmY`, with 2 to 11 bits of exponent and 1 to 52 of fraction. |
| `--range NAME=LOW:HIGH` | Limits an input to these values, and can be repeated. |
| `--rounding NAME` | Rounds to `nearest` (the default), `zero`, `up` or `down`. |
| `--exhaust BITS` | Sweeps a format if it has at most 2^BITS combinations of inputs in range. It's 24 by default, and each bit more doubles the time. Above 24, it only applies to the formats that are reported. |
| `--draws N` | Sets the size of a sample, which is a million by default. |

On four cores with AVX-512, a default run takes a fraction of a second, and a sweep of a small formula
on 2^32 inputs takes a second or two. Each needs about 5 MB.

### Formulas
Write a formula as in C, with `+ - * /`, parentheses, `abs(a)` or `fabs(a)`, `copysign(a, b)`, `sqrt(a)`,
`fma(a, b, c)`, and numbers such as `3`, `1e-9`, `0x1p-53`, `inf`, `INFINITY` and `nan`. Any other name,
even `PI`, is an input, and the two formulas can have three between them. Everything after `--` is a
formula, and `-h` only asks for help if it's the sole argument. These are refused, since they would be
misread:
- The operators `++` and `--`, though `x - -y` and `x+-y` are fine.
- A name that begins with `M_`, `FLT_`, `DBL_`, `LDBL_` or `HUGE_VAL`, and `snan` in any mix of cases.
- The type names `float`, `double`, `int`, `long`, `short`, `char`, `signed` and `unsigned`.

### Ranges
To ask about your own data, say what it holds:

    $ tmp/floatcheck 'x * 1' x --range x=1:100 --format binary16
    Rounding to nearest, ties to even. Any two NaNs count as the same result.
    x is limited to 1:100.

    format    inputs tried        value          sign of zero   flags
    binary16  all 6,721 in range  same in range  same in range  same in range

"same in range" says nothing of the other inputs. An end is a number or `inf`, with an optional sign, and
both ends are included. Several ranges for one input add together, and a value in more than one counts
once. A range without `NAME=` applies to every input that has none of its own, and an input with no range
takes every bit pattern. Constants and results are never limited.

No range holds a NaN, and one that includes 0 holds both zeros. To leave out infinities, write
`--range -1e999:1e999`. To leave out zeros, write `--range -inf:-1e-999 --range 1e-999:inf`.

A format with no value in range for some input reads `none in range`. It's a mistake if every format
would, or if a range can't be read, names no input or holds no binary64 value.

### What a sample always tries
Besides its draws, a sample tries two sets of inputs, which aren't counted under "inputs tried":
- If there's exactly one input, it tries every *short* value in range. That's a whole number from 0 to
  255 times a power of two, with either sign.
- If every input is limited, it tries every combination of *ends*, which are the lowest and highest values
  that the format holds of each range.

## Limits
- A sample can miss a difference at a longer value or with more inputs, and it can miss a simpler example.
  In binary64, it misses that `x - 24 * 60 * 60` and `-(24 * 60 * 60 - x)` give different zeros at 86400.
  When rounding down, it misses that `x + x + x + x + x` and `5 * x` raise different flags at
  `0x1.999999999999ap+1021`.
- Every number is a float of the format being tried, so `1 / 2` is 0.5 and `-0` is -0.0. The report says so
  if a formula divides an integer by an integer, or negates an integer that's zero, as `-(1 - 1)` does. It
  says nothing of the other ways in which C differs. C works out a float times `0.1` in double, its `010`
  is eight, and its `0 * -1` isn't -0.0, nor is its `1 - 1` when rounding down.
- Other macros and type names aren't recognized, so `(real)-x` is an input named `real`, minus `x`.
- A range's ends are never rounded, so `0:0.1` leaves out binary32's 0.1, which is slightly larger.
- Every format is laid out as in IEEE 754, so `e4m3` has infinities, unlike the machine-learning format.
- Where IEEE 754 leaves a choice, your processor may not make the one in NOTES.md. A computed NaN is always
  positive here, and often negative on x86. So formulas that copy its sign, as `copysign(1, 0 / 0)` does,
  can be "same" here and differ there, or the other way around. The report marks each example that uses
  such a sign, and lists each swept format in which any input in range does. To avoid that, give ranges
  that rule out the NaN.
- A sweep with ranges takes four to ten times as long for each input, or ten to twenty seconds for 2^32.
  The ends can take three seconds with 100 ranges on each of three inputs. binary64's half a million short
  values take about eight seconds for a formula with 2,000 operations.

## How far to trust it
A counterexample is proved to be real. A "same" is proved to come from trying every input, but that each
try gave the right answer is only proved for some formats of up to 8 bits, with no ranges. Elsewhere, as
in binary16 and binary32, a "same" or a count also rests on tests.

The proofs begin once the command line has been read, and end before the report is worded. They're about
runs that finish, and don't rule out a crash. In them, "IEEE 754" means src/ieee.stet, and "simpler" is by
the program's own measure.

**These things are proved.**
- A counterexample's inputs are values of its format. Its results and flags are what IEEE 754 gives for
  your formulas and rounding mode, and they differ in the way that it names.
- The *plain arithmetic*, which works out the counterexamples one value at a time, gives IEEE 754's bits
  and flags for every operation, operand, format and rounding mode. Its `copysign` changes only the sign,
  and raises no flag of its own.
- The plain arithmetic tells the three kinds apart as described above. If an example also shows a second
  kind, its format has an example of that kind that's at least as simple.
- You get results for just the formats that you asked for, and `--exhaust` decides which of those are
  swept. No other format is swept if it has more than 2^24 combinations in range.
- You're told "same" only after a sweep with no input limited, and "same in range" only after a sweep that
  had inputs in range. A sweep counts each combination in range once, and no others.
- The counts are true, and "same" means that no input differs, if no input is limited, the format has at
  most 8 bits, and the formulas have more inputs than any one of their operations takes. That covers
  `(x + y) + z` in every format that's swept by default, but not `x / y` against `x * (1 / y)`, or any
  formula with `fma`.
- With one input, if a short value in range shows a kind of difference, a sampled format says "differs"
  for that kind, with an example that's at least as simple. If every input is limited, the same goes for a
  combination of ends. The examples from short values and ends are in range.
- No range holds a NaN, or one zero without the other. A format reads `none in range` just if it has no
  combination of inputs in range.

**The fast arithmetic is only partly proved.** Sweeps and draws work on many inputs at once. In the proved
case above, they look results up in tables that the plain arithmetic has filled. Where they don't use
tables, they compute with vector instructions, and two steps of that are proved:
- Two results are sorted into the right kinds, given the right notes on which are NaNs and whether any is
  zero. Those notes are only tested.
- The last rounding of a nonzero, finite result follows IEEE 754 with `--rounding zero`, `up` or `down`,
  and in formats with over 9 bits of exponent or 24 of fraction.

**These things are checked on every run,** which stops with exit code 101 if a check fails.
- Each counterexample from a sweep or a draw is in range, and differs in the plain arithmetic too.
- A sweep runs a few inputs again in the plain arithmetic, which catches a common fault but not a rare one.
- A sweep with no ranges has counted as many cases as the format has, and any difference that a sweep
  counted has an example.
- The fast arithmetic never reads a result that it has overwritten, or takes a NaN as a bound.

**These things are only tested.**
- src/ieee.stet is the real standard. The plain arithmetic is compared with a model in exact fractions, and
  with the processor. test/hardware.py also runs the counterexamples of 17 rewrites as C, except those that
  use a computed NaN's sign.
- The rest of the fast arithmetic agrees with the plain one. That's tried on every operand of tiny formats,
  awkward operands of the others, and each step of generated formulas. slow/every_operand.stet tries every
  operation on up to 24 bits of operands in every format and mode, and on up to 32 bits in binary16,
  bfloat16 and binary32 when rounding to nearest.
- The draws, the stretching, the simplifying and a sweep's choice of examples agree with versions that take
  one input at a time. The draws are in range, and are spread over the ranges.
- The program's measure of "simpler" is the one in NOTES.md, and a short value or an end only replaces an
  example if it's simpler.
- Rounding a range's ends inward, as the proofs do, leaves just the values between the exact ends.
- An `--exhaust` above 24 gives the same report as 24, if it sweeps no more of the formats reported.
- The command line is read correctly, and the report, its numbers and the exit code are right. That
  includes the line on C's integers and the warnings about a computed NaN's sign.
