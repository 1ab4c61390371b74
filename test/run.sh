#!/bin/sh
# Tries the built program, $PROGRAM, on the example and on a missing file.
set -eu
project=$(dirname "$0")/..

"$PROGRAM" "$project/examples/platform.json" > out
grep -q 'Valve settings' out

code=0
"$PROGRAM" missing 2> err || code=$?
test "$code" = 2
grep -q 'no such file or folder' err
