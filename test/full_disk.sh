#!/bin/sh
# A report that can't be written mustn't exit as if the formulas agreed.
set -eu

[ -w /dev/full ] || { echo "this needs /dev/full" > "$SKIP_FILE"; exit 0; }
code=0
"$PROGRAM" x x --format e4m3 > /dev/full 2> err || code=$?
[ "$code" = 3 ]
grep -q 'the report is incomplete' err
