#!/bin/sh
# Runs the built program, $PROGRAM, on real files. It starts in an empty folder.
set -eu
cp "$(dirname "$0")"/../examples/* .

"$PROGRAM" office.json > out
diff report.txt out

code=0
"$PROGRAM" missing.json 2> err || code=$?
test "$code" = 2
grep -q 'no such file or folder' err

# Weekly series of the greatest length, two for each of 416 minutes of the day, so that each room's
# diary has over 400,000 meetings.
clock() { printf '2027-01-01T%02d:%02d' $(($1 / 60)) $(($1 % 60)); }
longest='"repeat": {"every": "week", "count": 1000}'
comma=
for n in $(seq 416); do
  times="\"start\": \"$(clock "$n")\", \"end\": \"$(clock $((n + 1)))\""
  cat <<END
$comma{"id": "few$n", "organizer": "ann", "attendees": 3, "one_room": true, $times, $longest},
{"id": "many$n", "organizer": "bo", "attendees": 30, $times, $longest}
END
  comma=,
done > bookings
cat > full.json <<END
{"rooms": [{"name": "Hall", "seats": 30}, {"name": "Nook", "seats": 4}],
 "bookings": [$(cat bookings)]}
END
timeout 60 "$PROGRAM" full.json > out
grep -q 'first fit placed 416,000 and the reshuffle places 832,000' out

timeout 60 "$PROGRAM" --json full.json > told.json
timeout 60 "$PROGRAM" --from told.json full.json > out
grep -q '832,000 had a room and the reshuffle places 832,000' out
grep -q 'Organizers to tell: 0' out

# The first 120 one-room series have started by 02:00, and keep the hall on all of their dates.
# Of the meetings that they keep out, 119 are over.
timeout 60 "$PROGRAM" --now "$(clock 120)" full.json > out
grep -q 'first fit placed 416,000 and the reshuffle places 712,000' out
test "$(grep -c "can't be spared" out)" = 119881
grep -qx 'Over, with no room: 119' out
