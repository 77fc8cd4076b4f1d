#!/bin/sh
# Runs the built program on large jobs: a billion inputs, and a formula with 2,000 operations.
set -eu

"$PROGRAM" '(x + y) + z' 'z + (y + x)' --format e4m5 --exhaust 30 > out
grep -qx 'e4m5  *all 1,073,741,824  *same  *same  *same' out

# Only one of the 2^28 inputs differs, and it's in the middle of the range.
code=0
"$PROGRAM" 'x + 0' 'x * 1' --format e8m19 --exhaust 28 > out || code=$?
[ "$code" = 1 ]
grep -qx 'e8m19  *all 268,435,456  *same  *differs for 1  *same' out

long=x
for _ in $(seq 2000); do long="$long + 1"; done
code=0
"$PROGRAM" "$long" 'x + 2000' --format binary64 --draws 1000 > out || code=$?
[ "$code" = 1 ]
grep -qx 'Different value in binary64:' out

# None of a million draws differs in its flags, but one does once it has been simplified.
code=0
"$PROGRAM" '((2 * x + 3) * x + 5) * x + 7' 'fma(fma(fma(2, x, 3), x, 5), x, 7)' \
  --format binary64 > out || code=$?
[ "$code" = 1 ]
grep -qx 'Different flags in binary64:' out

# Only one of the 2^28 combinations in range differs, though the inputs have 128 bits. It's a zero,
# in the middle of a range.
code=0
"$PROGRAM" 'x * y + 0' 'x * y' --range x=-0x7ffffffp-1074:0x7ffffffp-1074 --range y=1:1 \
  --format binary64 --exhaust 28 > out || code=$?
[ "$code" = 1 ]
grep -qx 'binary64  *all 268,435,456 in range  *same in range  *differs for 1  *same in range' out

# Fifty ranges have a million combinations of ends, and only the very last overflows.
ranges='--range 1e307:6e307'
for i in $(seq 49); do ranges="$ranges --range $i.1:$i.2"; done
code=0
"$PROGRAM" '(x + y + z) * 0' '(x + y + z * 0.5) * 0' $ranges --format binary64 --draws 0 > out ||
  code=$?
[ "$code" = 1 ]
grep -qx 'binary64  *0 draws in range  *differs  .*' out

# Of 67 million inputs in range, only x = 3 copies the sign of a computed NaN, and nothing differs.
"$PROGRAM" 'copysign(1, (x - 3) / (x - 3))' 'copysign(1, abs((x - 3) / (x - 3)))' --range 1:255 \
  --format binary32 --exhaust 26 > out
grep -qx "A computed NaN's sign is copied, .*: binary32\." out
