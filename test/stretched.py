#!/usr/bin/env python3
# Only the order of starts and ends matters. So when an office's hours are stretched to centuries,
# the built program, $PROGRAM, has to give the same rooms, in about the same time.
import random
from datetime import datetime, timedelta

import program

MAX_SECONDS = 20  # Each run takes a few hundredths of a second.


def office(seed, hour):
    rng = random.Random(seed)

    def time(hours):
        return (datetime(1, 1, 1) + hours * hour).isoformat(timespec="minutes")

    def booking(number):
        start = rng.randrange(90)
        return {
            "id": f"b{number}",
            "organizer": "ann",
            "attendees": rng.randint(1, 8),
            "start": time(start),
            "end": time(rng.randint(start + 1, 99)),
        }

    return {
        "rooms": [{"name": f"r{number}", "seats": rng.randint(2, 8)} for number in range(8)],
        "bookings": [booking(number) for number in range(300)],
    }


def rooms_given(office):
    meetings = program.report(office, timeout=MAX_SECONDS)["meetings"]
    fields = ("booking", "old_room", "room", "obstacle")
    return [[meeting[field] for field in fields] for meeting in meetings]


for seed in range(20):
    expected = rooms_given(office(seed, timedelta(hours=1)))
    for hour in (timedelta(minutes=1), timedelta(days=1), timedelta(days=36_500)):
        assert rooms_given(office(seed, hour)) == expected, (seed, hour)
