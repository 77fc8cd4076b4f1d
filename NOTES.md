# Notes

## Rules that must always hold
1. Every counterexample that I'm shown really gives different results in the format named. A search may
   hold values in the processor's floats, but each counterexample is confirmed in integers alone.
2. I'm told "same" only if every input of that format was tried, and "same in range" only if the format
   has inputs in range, and every one was tried. If that rests on tests, README.md says so.
3. A difference in value, one in the sign of zero and one in the flags are never mixed up, and one
   never hides another.
4. Each operation gives the result and the flags that IEEE 754 asks for, at every width. So `copysign`
   never changes a number's magnitude, and raises no flag of its own.
5. My formulas are run as I wrote them: nothing is regrouped, fused or folded. The C names and operators
   that README.md lists are read as C reads them or refused, and never given another meaning, except
   that every number is a float. I'm told so if a formula divides an integer by an integer, or negates
   an integer that's zero.
6. A number that's printed reads back as exactly the value that was used.
7. A difference is never reported as "none found" if there's one input and a short value in range shows
   it, or if every input is limited and a combination of ends shows it.
8. No input outside my ranges is ever shown or counted, or decides a verdict or the exit code.
9. I'm never shown a "same" or a count that rests on a computed NaN's sign without being told.

## Other rules
Arithmetic:
- Where IEEE 754 allows a choice, the flags are x86's: a result is tiny if it's still below the normal
  range after rounding, and `fma(0, inf, nan)` with a quiet NaN raises nothing. Arm differs on both.
- A formula's flags are all those that any of its operations raises.
- Negation, `abs` and `copysign` treat a NaN's sign like any other. They raise no flags, even for a
  signaling NaN, which stays signaling. The constant `nan` is positive.
- A constant is rounded once, to nearest, whatever `--rounding` says, and raises no flags. An
  operation on constants, such as `1 / 3`, is run like any other, and does raise them.
- An input with no range takes signaling NaNs too, so `x * 1` differs from `x` in its flags. A format
  with one fraction bit has none. A NaN's payload only shows in its bits.
- An input uses a computed NaN's sign if that's copied to a number which is then computed with, or is a
  formula's result. So `abs(copysign(1, 0 / 0))` and `copysign(nan, 0 / 0)` get no warning.

The command line:
- Suffixes such as `f` are refused. `inf`, `infinity` and `nan` can be in any mix of cases.
- The names of C's macros and types are only refused as README.md spells them, so `m_x`, `Float` and
  `doubled` are inputs.
- An integer is a decimal or hex number with no point or exponent, or anything made of integers alone by
  signs, parentheses and `+ - * /`. So `(1 + 2) / -3` gets the line on C's integers, while `x * 1 / 2`,
  `1e0 / 2` and `abs(1) / 2` don't. Whether one is zero goes by its exact value, however large its parts
  are. The line comes after those on rounding and ranges, and changes no verdict or exit code.
- A `++` or `--` is reported ahead of any other mistake in the same formula.
- A range has no spaces, and each end has at most one sign. A range that limits no input, because
  each has its own or there are none, is still checked for mistakes.
- `--exhaust` is at most 59, a formula's parentheses, calls and signs nest at most 999 deep, and a
  constant's exponent has to fit in 32 bits. There's no limit on the number of ranges.

The search and the report:
- Without `--format`, the formats are e2m1, e3m2, e3m4, e4m3, e5m2, e5m6, binary16, bfloat16,
  binary32 and binary64. Each kind of difference then gets an example in the narrowest format that
  has one, and in the two widest.
- With `--format`, each format named gets its examples, and only those formats decide the exit code.
  The narrower default formats are still searched, within the ranges, for patterns to stretch.
- The simplest inputs have the fewest digits when they're written out in binary with no exponent.
  Ties go to fewer set bits, then whole numbers, then fewer minus signs. Infinities come after all
  finite values, then quiet NaNs, then signaling ones.
- Inputs that a search keeps count for every kind of difference that they show, so the same inputs
  can be printed under two kinds.
- A short value or a combination of ends isn't simplified further, or stretched to wider formats.
- Each range has its own ends, even if it overlaps another. An end that's zero is tried with both signs.
- The list of formats that use a computed NaN's sign comes after the table. An input puts its format on
  that list even if it shows no difference.
- A row that reads `none in range` still says which constants its format rounds.
- The same command always prints the same report. Draws can repeat an input.
