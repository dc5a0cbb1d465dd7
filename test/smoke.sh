#!/bin/sh
# Runs the built program, $PROGRAM, on real files. It starts in an empty folder.
set -eu
cp "$(dirname "$0")"/../examples/* .

"$PROGRAM" office.json > out
diff report.txt out

code=0
"$PROGRAM" missing.json 2> err || code=$?
test "$code" = 2
grep -q 'no such file or folder' err
