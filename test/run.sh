#!/bin/sh
# Runs the built program, $PROGRAM, with its C routine. It runs in an empty folder.
set -eu
example=$(dirname "$0")/../example

"$PROGRAM" "$example" --factor 8 > out
diff "$example/report.txt" out

"$PROGRAM" "$example" --factor 8 --plan 2026-11-20 > out
{ cat "$example/report.txt"; echo; cat "$example/plan.txt"; } | diff - out

cp -R "$example" overlapping
echo 'bolts,aircraft,2026-05-05,2026-05-05 09:00' >> overlapping/stays.csv
code=0
"$PROGRAM" overlapping --factor 8 > out 2> err || code=$?
test "$code" = 1
test ! -s out
grep -qF 'stays.csv, line 18: bolts: the stay overlaps the one on line 13' err

# A warning that can't be written changes neither the report nor the exit code.
cp -R "$example" unended
printf %s "$(cat "$example/rates.csv")" > unended/rates.csv
"$PROGRAM" unended --factor 8 > out 2> err
grep -qF 'rates.csv has no final line ending' err
if [ -w /dev/full ]; then
  "$PROGRAM" unended --factor 8 > out 2> /dev/full
  diff "$example/report.txt" out
fi

# A report that can't be written mustn't pass for a finished one.
if [ -w /dev/full ]; then
  code=0
  "$PROGRAM" "$example" --factor 8 > /dev/full 2> err || code=$?
  test "$code" = 3
  grep -qF 'cooling: the output is incomplete' err
fi
