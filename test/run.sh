#!/bin/sh
# Tests the output and exit codes of the built program, $PROGRAM. It runs in an empty folder.
set -eu
example=$(dirname "$0")/../examples/dairy.farm

"$PROGRAM" "$example" > out
grep -qx 'Passing: 3 of 7 paddocks.' out
test "$(grep -c 'behind open switch flood-gate' out)" = 2

# The visit that README.md shows.
cat "$example" "$(dirname "$example")/visit.readings" | "$PROGRAM" - > out
grep -q '^crossing to ford .*  0\.889  ok   creek, old-line$' out

code=0
{ cat "$example"; echo 'switch tie trig totara open'; } | "$PROGRAM" - > out 2> err || code=$?
test "$code" = 1
test ! -s out
grep -q 'energizers main and solar are joined' err

# Output that can't be written isn't a success.
if [ -w /dev/full ]; then
  code=0
  "$PROGRAM" "$example" > /dev/full 2> err || code=$?
  test "$code" = 3
  grep -q 'the output is incomplete' err
fi
