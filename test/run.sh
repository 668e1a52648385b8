#!/bin/sh
# Runs the built program, $PROGRAM, with its Python, on the example in README.md.
set -eu
example="$(dirname "$0")/../examples/nairobi.csv"

"$PROGRAM" "$example" --depot -1.2864,36.8172 --limit 250000 --start 50000 > out
grep -q 'Gikomba' out

code=0
"$PROGRAM" missing.csv --depot 0,36 --limit 5 2> err || code=$?
test "$code" = 2
grep -q 'no such file or folder' err
