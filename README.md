# floatcheck

Tests whether two floating-point formulas give identical bits, so that you can tell whether a
compiler's rearrangement can change a result. It tries every input in tiny software floats,
stretches the bit patterns that fail up to binary32 and binary64, and prints the simplest
counterexamples that it finds.

    stet build -o tmp/floatcheck
    tmp/floatcheck '(x + y) + z' 'x + (y + z)'
    tmp/floatcheck 'x * y + z' 'fma(x, y, z)' --rounding down
    tmp/floatcheck 'x / 3' 'x * (1 / 3)' --format binary32 --exhaust 32

On four cores with AVX-512, the first two take a fraction of a second, and the last, which tries all
2^32 inputs, takes under two. Each needs about 5 MB or less. A report begins like this:

    $ tmp/floatcheck 'x / y' 'x * (1 / y)' --format e4m3 --format binary64
    Rounding to nearest, ties to even. Any two NaNs count as the same result.

    format    inputs tried                value               sign of zero  flags
    e4m3      all 65,536                  differs for 10,628  same          differs for 13,852
    binary64  1,000,000 draws from 2^128  differs             none found    differs

    "none found" isn't agreement: only some of that format's inputs were tried.

    Different value in e4m3:
      x              5.0    0x1.4p+2  0x4a
      y              3.0    0x1.8p+1  0x44
      left formula   1.625  0x1.ap+0  0x3d  inexact
      right formula  1.75   0x1.cp+0  0x3e  inexact

    Different value in binary64:
      x              5.0                 0x1.4p+2              0x4014000000000000
      y              3.0                 0x1.8p+1              0x4008000000000000
      left formula   1.6666666666666667  0x1.aaaaaaaaaaaabp+0  0x3ffaaaaaaaaaaaab  inexact
      right formula  1.6666666666666665  0x1.aaaaaaaaaaaaap+0  0x3ffaaaaaaaaaaaaa  inexact

Each number is given in decimal, as a hex float and as its bits. The exit code is 0 if no difference
was found, 1 if one was, 2 for a mistake on the command line, and 3 if the report couldn't be written.

## Formulas and options
A formula is written as in C, with `+ - * /`, parentheses, `abs(a)` or `fabs(a)`, `sqrt(a)`,
`fma(a, b, c)`, and numbers such as `3`, `0.1`, `1e-9`, `0x1p-53`, `inf` and `nan`. Any other name is
an input, and the two formulas can have three between them.

| Option | What it does |
|-|-|
| `--format NAME` | Reports on just this format, and can be repeated. It's `binary16`, `bfloat16`, `binary32`, `binary64` or `eXmY`, with 2 to 11 bits of exponent and 1 to 52 of fraction. |
| `--rounding NAME` | `nearest` (the default), `zero`, `up` or `down`. |
| `--exhaust BITS` | Tries every input of a format if the inputs have at most this many bits together. It's 24 by default, and each bit more doubles the time. |
| `--draws N` | How many inputs to try in each larger format. It's a million by default. |

Every format is laid out as in IEEE 754, so `e4m3` has infinities, unlike the machine-learning format
of that name. Where a format can't hold one of your constants, its row says so, as in `(rounds 0.1)`,
since that may be the only reason that the formulas differ there.

## How far to trust it
The searches work on up to 1,024 inputs at once, with operation tables or vector instructions. A
second, plain arithmetic takes one value at a time, in integers, and runs the counterexamples that
are printed.

**Proved,** of the plain arithmetic and its counterexamples
- Two results with different bits count as exactly one of "value" and "sign of zero", unless both
  are NaNs. "Sign of zero" is +0 against -0 and nothing else. Flags are compared by themselves.
  Which bit patterns are NaNs is only tested.
- Dropping a significand's low bits gives the nearest value with ties to even, or the next one toward
  or away from zero, as asked. The rest of rounding is only tested.

**Checked on every run**
- Each counterexample is run again in the plain arithmetic before it's printed. That arithmetic is
  only tested, apart from the step above.
- "same" is only printed after a sweep has counted as many cases as the format has, and none of them
  differed. That the sweep visits each case once, and misses no difference, is only tested.

**Only tested**
- The plain arithmetic and its flags, against a model in exact fractions, in all four rounding modes:
  every input of three tiny formats, and awkward inputs of the others. binary64's results are also
  compared with the processor's.
- The searches' arithmetic, with its own rounding and its own sorting of differences into kinds,
  against the plain one. The counts in a report, and "same", rest on this.
- The sweep, the draws, stretching and simplifying, against versions that take one input at a time.
- Reading formulas and printing numbers. test/hardware.py compiles the binary32 and binary64
  counterexamples of 13 rewrites as C, and checks their bits and flags on the processor.

In a format that isn't exhausted, the search can miss a rare difference or a simpler example.
