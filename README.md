# floatcheck

Tests whether two floating-point formulas give identical bits, so that you can tell whether a
compiler's rearrangement can change a result. It tries every input in tiny software floats,
stretches the bit patterns that fail up to binary32 and binary64, and prints the simplest
counterexamples that it finds.

    stet build -o tmp/floatcheck
    tmp/floatcheck '(x + y) + z' 'x + (y + z)'
    tmp/floatcheck 'x * y + z' 'fma(x, y, z)' --rounding down
    tmp/floatcheck 'x / 3' 'x * (1 / 3)' --format binary32 --exhaust 32

On four cores with AVX-512, the first two take a fraction of a second, and the last, which tries all
2^32 inputs, takes under two. Each needs about 5 MB or less. A report begins like this:

    $ tmp/floatcheck 'x / y' 'x * (1 / y)' --format e4m3 --format binary64
    Rounding to nearest, ties to even. Any two NaNs count as the same result.

    format    inputs tried                value               sign of zero  flags
    e4m3      all 65,536                  differs for 10,628  same          differs for 13,852
    binary64  1,000,000 draws from 2^128  differs             none found    differs

    "none found" isn't agreement: only some of that format's inputs were tried.

    Different value in e4m3:
      x              5.0    0x1.4p+2  0x4a
      y              3.0    0x1.8p+1  0x44
      left formula   1.625  0x1.ap+0  0x3d  inexact
      right formula  1.75   0x1.cp+0  0x3e  inexact

    Different value in binary64:
      x              5.0                 0x1.4p+2              0x4014000000000000
      y              3.0                 0x1.8p+1              0x4008000000000000
      left formula   1.6666666666666667  0x1.aaaaaaaaaaaabp+0  0x3ffaaaaaaaaaaaab  inexact
      right formula  1.6666666666666665  0x1.aaaaaaaaaaaaap+0  0x3ffaaaaaaaaaaaaa  inexact

Each number is given in decimal, as a hex float and as its bits. The exit code is 0 if no difference
was found, 1 if one was, 2 for a mistake on the command line, and 3 if the report couldn't be written.
A closed pipe, as with `| head`, ends it quietly with 141.

## Formulas and options
A formula is written as in C, with `+ - * /`, parentheses, `abs(a)` or `fabs(a)`,
`copysign(a, b)`, `sqrt(a)`, `fma(a, b, c)`, and numbers such as `3`, `0.1`, `1e-9`, `0x1p-53`, `inf`
or `INFINITY`, and `nan`. These are refused, since they would be misread:
- `++` and `--`. Signs that are apart or unlike, as in `x - -y` and `x+-y`, are fine.
- A name that begins with `M_`, `FLT_`, `DBL_`, `LDBL_` or `HUGE_VAL`, in capitals. Write its value as
  a number, or rename the input.
- The name `snan`, in any mix of cases, which the report prints as a value.
- The names `float`, `double`, `int`, `long`, `short`, `char`, `signed` and `unsigned`, spelled just so,
  since casts aren't supported. `Float` and `doubled` are inputs.

Other macros and other type names aren't recognized, so `(real)-x` is an input named `real`, minus `x`.
Any other name, such as `PI`, is an input too, and the two formulas can have three between them. `-h` only
asks for help if it's the sole argument, and is otherwise a formula, like `-x`. Everything after `--` is a
formula.

Every number is read as a float of the format being tried. If either formula divides an integer by an
integer, or negates an integer that's zero, the report says so after its lines on rounding and ranges:

    Every number is a float here, unlike in C: 1 / 2 is 0.5, and -0 is -0.0.

An *integer* is a decimal or hex number with no point or exponent, or anything made of integers alone by
signs, parentheses and `+ - * /`. So `(1 + 2) / -3`, `0x1e / 2`, `-(0)` and `-(1 - 1)` get the line, while
`x * 1 / 2`, `1e0 / 2` and `x - 0` don't. It changes no verdict or exit code. C can differ in other ways,
which get no line: it works out a float times `0.1` in double, its `010` is eight, and its `0 * -1`
isn't -0.0, nor is its `1 - 1` when rounding down.

| Option | What it does |
|-|-|
| `--format NAME` | Reports on just this format, and can be repeated. It's `binary16`, `bfloat16`, `binary32`, `binary64` or `eXmY`, with 2 to 11 bits of exponent and 1 to 52 of fraction. |
| `--range NAME=LOW:HIGH` | Limits an input to the values from LOW to HIGH, and can be repeated. See [Ranges](#ranges). |
| `--rounding NAME` | `nearest` (the default), `zero`, `up` or `down`. |
| `--exhaust BITS` | Tries every input of a format if it has at most 2^BITS combinations of inputs in range. It's 24 by default, and each bit more doubles the time. Above 24, it only applies to the formats that are reported. |
| `--draws N` | How many inputs to try in each larger format. It's a million by default. |

Every format is laid out as in IEEE 754, so `e4m3` has infinities, unlike the machine-learning format
of that name. Where a format can't hold one of your constants, its row says so, as in `(rounds 0.1)`,
since that may be the only reason that the formulas differ there.

`copysign(a, b)` gives the magnitude of `a` with the sign of `b`, even if `b` is a zero or a NaN. But
IEEE 754 leaves open the sign of a NaN that an operation computes, as in `copysign(1, 0 / 0)`. Here it's
always positive, while on x86 it's often negative. An example that uses such a sign says so on a line
below it. A count or a "same" can rest on one too. So a line after the table lists each exhausted format
in which some input in range uses such a sign, whether or not that input shows a difference:

    A computed NaN's sign is copied, so "same" and counts may not hold on your processor: e4m3, binary16.

To avoid that, give ranges in which `b` is never a computed NaN.

## Ranges
To ask whether a rewrite can change the results for your data, say what that data holds:

    $ tmp/floatcheck 'x / sqrt(x)' 'sqrt(x)' --range x=1:100 --format e4m3 --format binary64
    Rounding to nearest, ties to even. Any two NaNs count as the same result.
    x is limited to 1:100.

    format    inputs tried              value           sign of zero   flags
    e4m3      all 53 in range           differs for 26  same in range  same in range
    binary64  1,000,000 draws in range  differs         none found     none found

- An end is a number as in a formula, or `inf`, with an optional sign. Both ends are included. They're
  compared exactly, and never rounded, so `0:0.1` leaves out binary32's 0.1, which is slightly larger.
- Several ranges for one input add together, and a value in more than one counts once.
- A range without `NAME=` applies to every input that has none of its own. An input with no range takes
  every bit pattern. Constants and results are never limited.
- A range that includes 0 holds both zeros. No range holds a NaN, so any range leaves those out.

| To leave out | Write |
|-|-|
| just NaNs | `--range -inf:inf` |
| infinities, and NaNs | `--range -1e999:1e999` |
| zeros, and NaNs | `--range -inf:-1e-999 --range 1e-999:inf` |
| all three | `--range -1e999:-1e-999 --range 1e-999:1e999` |

"same in range" means that every input in range was tried, and says nothing of the others. Even
binary64 is exhausted if few enough of its inputs are in range. A format that has no value in range
for some input reads `none in range`. It's a mistake, with exit code 2, if every format would, or if a
range can't be read, names no input or holds no binary64 value.

If every input is limited, a format that isn't exhausted is also tried on every combination of *ends*:
the lowest and highest value that it holds of each range. These count as short values do, below.

A default run with ranges takes a fraction of a second. But the combinations of ends multiply, so
with 100 ranges on each of three inputs it can take three seconds. With ranges, exhausting a format
takes four to ten times as long for each input, or ten to twenty seconds for 2^32.

## Short values
A value is *short* if it's a whole number from 0 to 255 times a power of two, with either sign. Zeros
and subnormals count. When the formulas have exactly one input between them, a format that isn't
exhausted is also tried on every short value that it holds in range, in any rounding mode and
whatever `--draws` says. If one of those shows a kind of difference, the table says "differs" for that
kind, and its example is at least as simple as every one that shows it.

These tries aren't counted under "inputs tried", and never turn "none found" into "same". A
difference that only shows at longer values, or with more inputs, can still be missed.

binary64 has about half a million short values. They add a few hundredths of a second to a run, or
about eight seconds for a formula with 2,000 operations.

## How far to trust it
A format is either *swept*, which means that every input in range is tried, or *sampled*. Both work on
*rows* of up to 1,024 inputs at once, whose results are looked up in tables or computed with vector
instructions. A second, *plain* arithmetic takes one value at a time, in integers. It fills the tables,
tries the short values and the ends, and runs the counterexamples that are printed.

In short, a counterexample is proved to be real. A count or a "same" is only proved for some formats of
up to 8 bits, with no ranges. Elsewhere, as in binary16 and binary32, it also rests on tests.

These limits apply to all the proofs:
- "IEEE 754" means src/ieee.stet, which says in whole numbers of any size what each operation should
  give. Where the standard leaves a choice, it makes the one in NOTES.md, and your processor may not.
  So formulas that pass a computed NaN's sign to `copysign` can be "same" here and differ on x86, or
  the other way around. The report warns of that.
- They begin once the options, formulas and ranges have been read, and end before the report is worded.
- They're about runs that finish, and don't rule out a crash.
- "Simpler" is by the program's own measure. That it's the one in NOTES.md is only tested.

**Proved**
- The plain arithmetic gives IEEE 754's bits and flags, for every operation, operand, format and
  rounding mode. It also tells NaNs, infinities and zeros apart as IEEE 754 does.
- In the plain arithmetic, `copysign` gives its first operand with the second's sign and nothing else
  changed, and raises no flag of its own.
- A counterexample's inputs are values of its format. Its two results and their flags are what
  IEEE 754 gives for your formulas, in that format and your rounding mode, and they differ in the
  way that it names.
- Two results with different bits count as exactly one of "value" and "sign of zero", unless both
  are NaNs. "Sign of zero" is +0 against -0 and nothing else. Flags are compared by themselves.
- If an example also shows a second kind of difference, its format has an example of that kind too,
  which is at least as simple.
- You get results for just the formats that you asked for. Each is swept if it has at most 2^BITS
  combinations of inputs in range, by `--exhaust BITS`, and sampled if it has more.
- A format that you didn't ask for is never swept if it has more than 2^24 combinations in range.
- You're told "same" only if the format was swept with no input limited, and "same in range" only if it
  was swept and has inputs in range.
- A sweep counts each combination in range once, and no others. That its rows give the right answer for
  each is only proved in the next case.
- The counts are the true ones, and "same" means that no input differs, if no input is limited, the format
  has at most 8 bits, and the formulas have more inputs than any one of their operations takes. Such a
  sweep uses tables. That covers `(x + y) + z` in every format that's swept by default, but not
  `x / y` against `x * (1 / y)`, or any formula with `fma`.
- With one input, if a short value in range shows a kind of difference, a sampled format says "differs"
  for that kind. Its example is at least as simple as that value.

**Proved of runs with ranges.** Here a value is in a range if it's from LOW, rounded up by IEEE 754, to
HIGH, rounded down. That this is the same as comparing it with the exact ends is only tested.
- No range holds a NaN, or one zero without the other.
- A format reads `none in range` just if it has no combination of inputs in range.
- If every input is limited, and a combination of ends shows a kind of difference, a sampled format says
  "differs" for that kind. Its example is at least as simple as that combination.
- The examples that come from short values and ends are in range. The others are checked on every run.

**Proved in part:** rows that are computed, which are used whenever tables aren't.
- They sort two results into the three kinds as above. That assumes that a row knows which of its
  results are NaNs, and is right when it says that none is zero, which is only tested.
- There are two ways to compute. One serves `--rounding zero`, `up` and `down`, and formats with over
  9 bits of exponent or 24 of fraction. Its last step, which rounds a nonzero, finite result into the
  format, is proved to follow IEEE 754. The steps before it, its zeros and special values, and the
  gathering of its flags are only tested.
- The other way's arithmetic, rounding, NaNs' signs, and bounds on a row's magnitudes are only tested.

**Checked on every run,** which stops with exit code 101 if a check fails
- Each counterexample that a search proposes for the report is run again in the plain arithmetic.
- Each of those is in range, so no input outside your ranges is shown or makes a verdict "differs".
- No bound on a row's magnitudes is a NaN.
- A sweep runs a few inputs again in the plain arithmetic: one from each of its first rows, and then
  about one for every 500 rows. That catches a common fault, but not a rare one.
- A sweep with no ranges has counted as many cases as the format has. A difference that any sweep
  counted has an example.
- No step reads a row that another step has since taken over.

**Only tested**
- That src/ieee.stet is the real standard. The plain arithmetic is compared with a separate model in
  exact fractions, and binary64's results with the processor's.
- Computed rows, against the plain arithmetic: every operand of tiny formats, awkward operands of
  the others, each step of generated formulas, and whether each row's bounds are true.
  slow/every_operand.stet tries every operand of every format and mode, where an operation's
  operands have up to 24 bits together. When rounding to nearest, it goes up to 32 bits in binary16,
  bfloat16 and binary32.
- The draws, stretching and simplifying, and a sweep's choice of the simplest example, against
  versions that take one input at a time.
- That every draw is in range, and that the draws are spread over the ranges.
- That an `--exhaust` above 24 gives the same report as 24, if it sweeps no more of the formats reported.
- That a short value only replaces an example if it's simpler. Ends go through the same step.
- Reading options, ranges, formulas and constants, printing the report and its numbers, and the exit code.
  test/hardware.py compiles the binary32 and binary64 counterexamples of 17 rewrites as C, and checks
  their bits and flags on the processor, unless they use the sign of a computed NaN.
- Which examples and formats are said to use such a sign. For a tiny format that isn't listed, a test gives
  each computed NaN a random sign, and checks that no input's verdict changes.
- Which formulas get the line on C's integers.

In a format that isn't exhausted, the search can miss a rare difference or a simpler example. When
rounding down, `x + x + x + x + x` and `5 * x` differ in their flags at `0x1.999999999999ap+1021`. The
search finds that input's counterpart in binary32, but says "none found" for binary64's flags.
It also misses that `x - 24 * 60 * 60` and `-(24 * 60 * 60 - x)` give different zeros at 86400, which
isn't a short value.
