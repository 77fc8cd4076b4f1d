# Reviews

## 2027-01-09, at e1a20f4
**No bug found.**

### What I tried
- About 26,700 random rewrites, against a separate model in binary128 and exact fractions. They used
  every operation and rounding mode, formats from e2m1 to binary64, and ranges. I compared the counts
  (sweeps of up to 2^25 inputs), each example's bits, flags and printed numbers, a sweep's simplest
  example, the short values, the ends and the exit code. All matched, as did 16,600 more on a build
  with `--no-avx512`.
- About 50 likely compiler rewrites in each rounding mode, for differences that narrower formats show
  and binary32 or binary64 misses. There was just the one that README.md names (2, below).
- Odd formulas, numbers and ranges; nesting 999 and 1,000 deep; a constant of 120,000 digits; a sum of
  60,000 terms; 100 ranges on each of three inputs; and all 520 formats at once. The slowest took 8 s.
- One core against four, which gave the same reports, and a full or closed output, which gave exit code 3.

Don't use valgrind 3.19 to try the AVX2 code. Its fused operations give some zeros the wrong sign, even
in C, and the tool then panics or miscounts. Those commands are right when they're run natively.

### For the owner to decide
README.md or NOTES.md allows each of these, but they could hurt a user. The worst is first.

1. **A "same" that's false on x86, with no warning.**
   `'copysign(1, x / x)' 'copysign(1, abs(x / x))' --format binary32 --exhaust 32` says "same" for all
   three kinds, and exits with 0. In C on x86, x = 0 gives -1 on the left and 1 on the right. This is
   NOTES.md's open question. Should a "same" at least get the warning that an example does?
2. **A difference that isn't stretched to binary64.** `'x + x + x + x + x' '5 * x' --rounding down` finds
   different flags in e5m6, binary16, bfloat16 and binary32, but says "none found" for binary64, where
   `0x1.999999999999ap+1021` shows them. It also says "none found" with `up` and `zero`. Is that good enough?
3. **Minutes spent on a format that wasn't asked for.**
   `'x / y' 'x * (1 / y)' --format binary64 --range 1:1.03 --exhaust 36` takes two minutes, and prints
   nothing until then. Without `--exhaust`, the same report takes 0.06 s. binary64 is sampled either way,
   but 36 bits are enough to sweep binary32, which is only searched for patterns. Should `--exhaust` apply
   just to the formats that are reported?
4. **A cast before a sign is read as an input.** `'(double)-x' '-x'` reports different values, since
   it's read as an input named `double`, minus x. The example does list `double` as an input. Should C's
   type names be refused, as its macros are?
5. **The formula `-h` exits with 0.** `-h '0 - h'` prints the help, which a script would take for "no
   difference found". With `--` before the formulas, the sign of zero differs.

## 2027-01-09, at 856cd46
**No bug found.** This review looked where the one above didn't: large sweeps, and what sampling misses.

### What I tried
- Six rewrites on all 2^32 inputs of binary32, in three rounding modes, against C on the processor.
  All 18 counts matched.
- A million generated pairs of formulas, 24 rows each, and 240,000 more with `--no-avx512`. A caller of
  my own compared every step of the computed rows with the plain arithmetic. It leaned toward 19 to 24
  bits of fraction, where quotients and roots take shortcuts. Nothing differed. It did catch a fault that
  I planted in a copy's bounds.
- About 1,000 likely rewrites, with and without ranges, sweeping many of those that said "none found".
  Sampling missed four differences, each at 32 inputs or fewer. About 9,300 more in binary32 and binary64,
  against small whole numbers and other round values. One missed a difference there.
- Malformed numbers and ends, the largest exponents, formulas that look like options, text that isn't
  UTF-8, 20,000 ranges on one input, and 1,000 on each of two. None panicked or was slow.
- 500 commands run twice, with 0 to 99,999 draws and the ranges in reverse order. The reports were the same.

### For the owner to decide
README.md or NOTES.md allows each of these, but they could hurt a user. The worst is first. The five
above are still open.

1. **A "same" that's false for the C that was pasted.** README.md says that a formula is written as in C,
   but every number is a float of the format being tried. With `--format binary32 --exhaust 32`, each
   pair here is "same" for all three kinds, with exit code 0. Only NOTES.md says that `1/2` is 0.5.
   Should README.md say so too, or should the report warn?
   - `'x * (1 / 2)' 'x / 2'`. C divides the integers, so at x = 9 it gives 0 and 4.5.
   - `'x + -0' 'x + -0.0'`. C's `-0` is the integer 0, so at x = -0.0 it gives 0.0 and -0.0.
   - `'x * 0.1' 'x * 0.100000001490116119384765625'`, which stands for `x * 0.1f`. C works the left one in
     double, so at x = 9 it gives the floats `0x1.ccccccp-1` and `0x1.cccccep-1`. The row does say
     `(rounds 0.1)`.
2. **A plain difference is missed when a constant is written as a product.**
   `'x - 24 * 60 * 60' '-(24 * 60 * 60 - x)' --format binary64` says "none found" for all three kinds, and
   exits with 0. At x = 86400 the left is 0.0 and the right is -0.0, and with `86400` written out, that's
   found. binary32 misses it too. binary64 also misses it with `2 * 3.141592653589793` or `sqrt(2)`, and in
   `'x - y - 273.15' '-(273.15 - (x - y))' --format binary64 --range 1:1000`, at x = 274.15 and y = 1.
   Should the search try the values at which a sum cancels?
3. **A range can leave out the very number that ends it.**
   `'x - 0.1' '-(0.1 - x)' --format binary32 --range 0.05:0.1` says "same in range", and exits with 0. Data
   that's clamped to `0.1f` holds the one input that differs, which is just above the exact end. Should
   the report say when a format's nearest value to an end is out of range?
