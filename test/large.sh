#!/bin/sh
# Runs the built program on large jobs: billions of inputs, and a formula with 2,000 operations.
set -eu

"$PROGRAM" '(x + y) + z' 'z + (y + x)' --format e4m5 --exhaust 30 > out
grep -qx 'e4m5  *all 1,073,741,824  *same  *same  *same' out

# Only one of the 2^28 inputs differs, and it's in the middle of the range.
code=0
"$PROGRAM" 'x + 0' 'x * 1' --format e8m19 --exhaust 28 > out || code=$?
[ "$code" = 1 ]
grep -qx 'e8m19  *all 268,435,456  *same  *differs for 1  *same' out

# These counts were made by the integer arithmetic, one input at a time.
code=0
"$PROGRAM" 'x / sqrt(x)' 'sqrt(x)' --format binary32 --exhaust 32 > out || code=$?
[ "$code" = 1 ]
grep -qx 'binary32  *all 4,294,967,296  *differs for 1,069,532,522  *same  *differs for 3' out

code=0
"$PROGRAM" 'x / y' 'x * (1 / y)' --format binary16 --exhaust 32 > out || code=$?
[ "$code" = 1 ]
grep -qx 'binary16 .*  differs for 883,943,176  *same  *differs for 281,461,536' out

long=x
for _ in $(seq 2000); do long="$long + 1"; done
code=0
"$PROGRAM" "$long" 'x + 2000' --format binary64 --draws 1000 > out || code=$?
[ "$code" = 1 ]
grep -qx 'Different value in binary64:' out
