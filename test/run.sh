#!/bin/sh
# Tries the built program, $PROGRAM, on the example, a missing file and a full disk.
set -eu
project=$(dirname "$0")/..

"$PROGRAM" "$project/examples/platform.json" > out
grep -q 'Valve settings' out

code=0
"$PROGRAM" missing 2> err || code=$?
test "$code" = 2
grep -q 'no such file or folder' err

# An operator has to be told if the tables were cut short.
if [ -w /dev/full ]; then
  code=0
  "$PROGRAM" "$project/examples/platform.json" > /dev/full 2> err || code=$?
  test "$code" = 3
  grep -q 'the output is incomplete' err
fi
