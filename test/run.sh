#!/bin/sh
# Runs the built program, $PROGRAM, on real files. It starts in an empty folder.
set -eu
cp "$(dirname "$0")"/../examples/* .

"$PROGRAM" office.json > out
diff report.txt out

code=0
"$PROGRAM" missing.json 2> err || code=$?
test "$code" = 2
grep -q 'no such file or folder' err

# Two weekly series that never end, so that each room's diary has over 400,000 meetings.
times='"start": "2027-01-01T09:00", "end": "2027-01-01T10:00"'
forever='"repeat": {"every": "week", "until": "9999-12-31"}'
timeout 60 "$PROGRAM" > out <<END
{"rooms": [{"name": "Hall", "seats": 30}, {"name": "Nook", "seats": 4}], "bookings": [
  {"id": "few", "organizer": "ann", "attendees": 3, "one_room": true, $times, $forever},
  {"id": "many", "organizer": "bo", "attendees": 30, $times, $forever}]}
END
grep -q 'first fit placed 416,012 and the reshuffle places 832,024' out
