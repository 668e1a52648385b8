#!/bin/sh
# Runs the built program, $PROGRAM, with its Python, on the examples in README.md.
set -eu
example="$(dirname "$0")/../examples/nairobi.csv"

"$PROGRAM" "$example" --depot -1.2864,36.8172 --limit 250000 --start 50000 > out
grep -q 'Gikomba' out
grep -Eq '^Old plan +12 +91.2 +0 +1,000 +500 +250,000$' out
grep -Eq '^New plan +12 +65.2 +0 +1,000 +20,000 +250,000$' out

"$PROGRAM" "$example" --depot -1.2864,36.8172 --limit 250000 --start 50000 --shift 08:00-12:00 > out
grep -Eq '^Githurai +73,500  out of reach$' out
grep -Eq '^Old plan +6 +37.4 +239,500 +265,000 +500 +225,500 +11:48$' out
grep -Eq '^New plan +9 +46.6 +73,500 +302,500 +22,000 +250,000 +11:54$' out

"$PROGRAM" "$example" --depot -1.2864,36.8172 --limit 250000 --start 50000 --round 1000 > out
grep -Eq '^ +7  Pipeline +49,000 +196,000$' out
grep -Eq '^Old plan +12 +91.2 +0 +0 +0 +249,000$' out
grep -Eq '^New plan +12 +65.2 +0 +0 +20,000 +249,000$' out

code=0
"$PROGRAM" missing.csv --depot 0,36 --limit 5 2> err || code=$?
test "$code" = 2
grep -q 'no such file or folder' err

# Only some systems have a device that's always full.
if [ -c /dev/full ]; then
  code=0
  "$PROGRAM" "$example" --depot -1.2864,36.8172 --limit 5 > /dev/full 2> err || code=$?
  test "$code" = 3
  grep -q 'the output is incomplete' err
fi
