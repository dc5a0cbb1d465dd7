#!/usr/bin/env python3
# Runs the built program, $PROGRAM, on a year of an overbooked office: 50 rooms, 100,000 meetings.
import json
import os
import random
import re
import subprocess
from datetime import datetime, timedelta

rng = random.Random(1)


def equipment(chance):
    return [item for item in ("screen", "video") if rng.random() < chance]


def make_room(number):
    seats = rng.choice([4, 4, 4, 6, 6, 8, 8, 12, 20, 40])
    return {"name": f"r{number}", "seats": seats, "equipment": equipment(0.6)}


def make_booking(number):
    is_series = rng.random() < 0.1
    start = datetime(2027, 1, 4, 8) + timedelta(
        weeks=rng.randrange(4 if is_series else 52),
        days=rng.randrange(5),
        minutes=30 * rng.randrange(18),
    )
    end = start + timedelta(minutes=rng.choice([30, 30, 60, 60, 90, 120]))
    booking = {
        "id": f"b{number}",
        "organizer": f"o{rng.randrange(500)}",
        "attendees": rng.choice([2, 2, 3, 3, 3, 4, 4, 5, 6, 6, 8, 10, 15, 30]),
        "equipment": equipment(0.25),
        "start": start.isoformat(timespec="minutes"),
        "end": end.isoformat(timespec="minutes"),
    }
    if is_series:
        booking["repeat"] = {"every": "week", "until": "2027-12-31"}
        booking["one_room"] = rng.random() < 0.5
    return booking


office = {
    "rooms": [make_room(number) for number in range(50)],
    "bookings": [make_booking(number) for number in range(18_000)],
}
report = subprocess.check_output(
    [os.environ["PROGRAM"]], input=json.dumps(office), text=True, timeout=120
)
summary = report.splitlines()[0]
total, before, after = (int(n.replace(",", "")) for n in re.findall(r"\d[\d,]*", summary))
assert total > 100_000 and after - before > 5_000, summary
