# Reviews

## 2027-01-09, at e1a20f4
**No bug found.**

### What I tried
- About 26,700 random rewrites, against a separate model in binary128 and exact fractions. They used
  every operation and rounding mode, formats from e2m1 to binary64, and ranges. I compared the counts
  (sweeps of up to 2^25 inputs), each example's bits, flags and printed numbers, a sweep's simplest
  example, the short values, the ends and the exit code. All matched, as did 16,600 more on a build
  with `--no-avx512`.
- About 50 likely compiler rewrites in each rounding mode, for differences that narrower formats show
  and binary32 or binary64 misses. There was just the one that README.md names (2, below).
- Odd formulas, numbers and ranges; nesting 999 and 1,000 deep; a constant of 120,000 digits; a sum of
  60,000 terms; 100 ranges on each of three inputs; and all 520 formats at once. The slowest took 8 s.
- One core against four, which gave the same reports, and a full or closed output, which gave exit code 3.

Don't use valgrind 3.19 to try the AVX2 code. Its fused operations give some zeros the wrong sign, even
in C, and the tool then panics or miscounts. Those commands are right when they're run natively.

### For the owner to decide
README.md or NOTES.md allows each of these, but they could hurt a user. The worst is first.

1. **A "same" that's false on x86, with no warning.**
   `'copysign(1, x / x)' 'copysign(1, abs(x / x))' --format binary32 --exhaust 32` says "same" for all
   three kinds, and exits with 0. In C on x86, x = 0 gives -1 on the left and 1 on the right. This is
   NOTES.md's open question. Should a "same" at least get the warning that an example does?
2. **A difference that isn't stretched to binary64.** `'x + x + x + x + x' '5 * x' --rounding down` finds
   different flags in e5m6, binary16, bfloat16 and binary32, but says "none found" for binary64, where
   `0x1.999999999999ap+1021` shows them. It also says "none found" with `up` and `zero`. Is that good enough?
3. **Minutes spent on a format that wasn't asked for.**
   `'x / y' 'x * (1 / y)' --format binary64 --range 1:1.03 --exhaust 36` takes two minutes, and prints
   nothing until then. Without `--exhaust`, the same report takes 0.06 s. binary64 is sampled either way,
   but 36 bits are enough to sweep binary32, which is only searched for patterns. Should `--exhaust` apply
   just to the formats that are reported?
4. **A cast before a sign is read as an input.** `'(double)-x' '-x'` reports different values, since
   it's read as an input named `double`, minus x. The example does list `double` as an input. Should C's
   type names be refused, as its macros are?
5. **The formula `-h` exits with 0.** `-h '0 - h'` prints the help, which a script would take for "no
   difference found". With `--` before the formulas, the sign of zero differs.
