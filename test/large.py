#!/usr/bin/env python3
# Runs the built program, $PROGRAM, on a year of an overbooked office: 50 rooms, 100,000 meetings.
# Then checks each rule on the JSON that it printed, and that the report for people says the same.
import json
import os
import random
import re
import subprocess
from collections import defaultdict
from datetime import datetime, timedelta

rng = random.Random(1)


def equipment(chance):
    return [item for item in ("screen", "video") if rng.random() < chance]


def make_room(number):
    seats = rng.choice([4, 4, 4, 6, 6, 8, 8, 12, 20, 40])
    return {"name": f"r{number}", "seats": seats, "equipment": equipment(0.6)}


def make_booking(number):
    is_series = rng.random() < 0.1
    start = datetime(2027, 1, 4, 8) + timedelta(
        weeks=rng.randrange(4 if is_series else 52),
        days=rng.randrange(5),
        minutes=30 * rng.randrange(18),
    )
    end = start + timedelta(minutes=rng.choice([30, 30, 60, 60, 90, 120]))
    booking = {
        "id": f"b{number}",
        "organizer": f"o{rng.randrange(500)}",
        "attendees": rng.choice([2, 2, 3, 3, 3, 4, 4, 5, 6, 6, 8, 10, 15, 30]),
        "equipment": equipment(0.25),
        "start": start.isoformat(timespec="minutes"),
        "end": end.isoformat(timespec="minutes"),
    }
    if is_series:
        booking["repeat"] = {"every": "week", "until": "2027-12-31"}
        booking["one_room"] = rng.random() < 0.5
    return booking


office = {
    "rooms": [make_room(number) for number in range(50)],
    "bookings": [make_booking(number) for number in range(18_000)],
}


def run(*options):
    command = [os.environ["PROGRAM"], *options]
    return subprocess.check_output(command, input=json.dumps(office), text=True, timeout=120)


report = json.loads(run("--json"))
meetings = report["meetings"]
assert len(meetings) > 100_000 and len(report["gained"]) > 5_000


def grouped(entries, field):
    groups = defaultdict(list)
    for entry in entries:
        groups[entry[field]].append(entry)
    return groups


def booked_times(booking):
    start, end = (datetime.fromisoformat(booking[field]) for field in ("start", "end"))
    weeks = (datetime(2028, 1, 1) - start).days // 7 + 1 if "repeat" in booking else 1
    return [
        tuple((time + timedelta(weeks=week)).isoformat(timespec="minutes") for time in (start, end))
        for week in range(weeks)
    ]


rooms = {room["name"]: room for room in office["rooms"]}
dates_of = grouped(meetings, "booking")
for field in ("old_room", "room"):
    for name, held in grouped(meetings, field).items():
        assert name is None or all(a["end"] <= b["start"] for a, b in zip(held, held[1:])), name

    for booking in office["bookings"]:
        dates = dates_of[booking["id"]]
        assert [(date["start"], date["end"]) for date in dates] == booked_times(booking), booking
        names = {date[field] for date in dates}
        assert len(names) == 1 or not booking.get("one_room"), booking
        for room in (rooms[name] for name in names if name):
            assert room["seats"] >= booking["attendees"], booking
            assert set(room["equipment"]) >= set(booking["equipment"]), booking

assert all(meeting["room"] for meeting in meetings if meeting["old_room"])
assert report["gained"] == [m for m in meetings if m["room"] and not m["old_room"]]
moved = [m for m in meetings if m["old_room"] not in (None, m["room"])]
assert {n["organizer"]: n["moved"] for n in report["notices"]} == grouped(moved, "organizer")

REASONS = {
    "no_suitable_room": "no room has its seats and equipment",
    "no_space": "the rooms that suit it can't be spared",
    "no_chain_found": "no chain of moves was found within the bounds",
}


def row(meeting, *details):
    when = f"{meeting['start'].replace('T', ' ')}-{meeting['end'][-5:]}"
    return [when, meeting["booking"], *details]


def cells(section):
    return [re.split("  +", line.strip()) for line in section.splitlines()[1:]]


_, gains, notices, waits = run().split("\n\n")
assert cells(gains) == [row(m, m["organizer"], m["room"]) for m in report["gained"]]
assert cells(notices) == [
    line
    for organizer, moves in sorted(grouped(moved, "organizer").items())
    for line in [[organizer]] + [row(m, f"{m['old_room']} -> {m['room']}") for m in moves]
]
assert cells(waits) == [
    row(m, m["organizer"], REASONS[m["obstacle"]]) for m in meetings if not m["room"]
]
