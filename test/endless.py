#!/usr/bin/env python3
# The built program, $PROGRAM, has to refuse a series that's too long without expanding it, however
# it repeats, however far off its end is, and however many there are.
import program

MAX_SECONDS = 10  # Each run takes a few hundredths of a second.

PATTERNS = [
    {"every": "month"},
    {"every": "month", "interval": 12},
    {"every": "week", "interval": 3},
    {"every": "week", "weekdays": ["mon", "tue", "wed", "thu", "fri"]},
    {"every": "day"},
]
ENDS = [{"until": "9999-12-31"}, {"count": 1001}, {"count": 2_000_000}, {"count": 2**63 - 1}]


def booking(number, repeat):
    times = {"start": "2028-02-29T09:00", "end": "2028-02-29T10:00"}
    return {"id": f"b{number}", "organizer": "ann", "attendees": 4, "repeat": repeat, **times}


for copies in (1, 100):
    for repeat in ({**pattern, **end} for pattern in PATTERNS for end in ENDS):
        bookings = [booking(number, repeat) for number in range(copies)]
        office = {"rooms": [{"name": "Ash", "seats": 12}], "bookings": bookings}
        run = program.run(office, timeout=MAX_SECONDS)
        assert (run.returncode, run.stdout) == (2, ""), repeat
        assert "booking b0 has more than 1,000 meetings" in run.stderr, (repeat, run.stderr)
