#!/bin/sh
# Runs the built program, $PROGRAM, on real files. It starts in an empty folder.
set -eu

test "$(echo '{"rooms": [], "bookings": []}' | "$PROGRAM")" = '0 rooms, 0 bookings'

code=0
"$PROGRAM" missing.json 2> err || code=$?
test "$code" = 2
grep -q 'no such file or folder' err
