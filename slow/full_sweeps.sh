#!/bin/sh
# Tries all 2^32 inputs of binary32 and binary16: PROGRAM=tmp/floatcheck slow/full_sweeps.sh
# It takes seconds with what `stet build` makes, but minutes with a test build.
# The counts were made by the plain arithmetic, one input at a time.
set -eu

"$PROGRAM" 'x / sqrt(x)' 'sqrt(x)' --format binary32 --exhaust 32 |
  grep -x 'binary32  *all 4,294,967,296  *differs for 1,069,532,522  *same  *differs for 3'

"$PROGRAM" 'x / y' 'x * (1 / y)' --format binary16 --exhaust 32 |
  grep -x 'binary16  *all 4,294,967,296  *differs for 883,943,176  *same  *differs for 281,461,536'

# This count is 686 too high if a row's bounds don't allow for rounding.
"$PROGRAM" '(x + y) * 3' 'x * 3 + y * 3' --format binary16 --exhaust 32 |
  grep 'binary16  *all 4,294,967,296  *differs for 940,439,026 '

# These are the same here, but not on x86.
"$PROGRAM" 'copysign(1, x / x)' 'copysign(1, abs(x / x))' --format binary32 --format binary64 \
  --exhaust 32 | grep -x "A computed NaN's sign is copied, .*: binary32\."
