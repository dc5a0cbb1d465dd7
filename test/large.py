#!/usr/bin/env python3
# Runs the built program, $PROGRAM, on a year of an overbooked office: 50 rooms, 100,000 meetings.
# Then checks each rule on the JSON that it printed, and that the report for people says the same.
# It does that again for the next day, from the first day's JSON, after many changes, both with and
# without a time in the middle of the year.
import json
import random
import re
from collections import defaultdict
from datetime import datetime, timedelta

import program

rng = random.Random(1)


def equipment(chance):
    return [item for item in ("screen", "video") if rng.random() < chance]


def make_room(number):
    seats = rng.choice([4, 4, 4, 6, 6, 8, 8, 12, 20, 40])
    return {"name": f"r{number}", "seats": seats, "equipment": equipment(0.6)}


def make_booking(number):
    is_series = rng.random() < 0.1
    start = datetime(2027, 1, 4, 8) + timedelta(
        weeks=rng.randrange(4 if is_series else 52),
        days=rng.randrange(5),
        minutes=30 * rng.randrange(18),
    )
    end = start + timedelta(minutes=rng.choice([30, 30, 60, 60, 90, 120]))
    booking = {
        "id": f"b{number}",
        "organizer": f"o{rng.randrange(500)}",
        "attendees": rng.choice([2, 2, 3, 3, 3, 4, 4, 5, 6, 6, 8, 10, 15, 30]),
        "equipment": equipment(0.25),
        "start": start.isoformat(timespec="minutes"),
        "end": end.isoformat(timespec="minutes"),
    }
    if is_series:
        booking["repeat"] = {"every": "week", "until": "2027-12-31"}
        booking["one_room"] = rng.random() < 0.5
    return booking


office = {
    "rooms": [make_room(number) for number in range(50)],
    "bookings": [make_booking(number) for number in range(18_000)],
}


def run(*options):
    return program.printed(office, *options)


def grouped(entries, field):
    groups = defaultdict(list)
    for entry in entries:
        groups[entry[field]].append(entry)
    return groups


def booked_times(booking):
    start, end = (datetime.fromisoformat(booking[field]) for field in ("start", "end"))
    weeks = (datetime(2028, 1, 1) - start).days // 7 + 1 if "repeat" in booking else 1
    return [
        tuple((time + timedelta(weeks=week)).isoformat(timespec="minutes") for time in (start, end))
        for week in range(weeks)
    ]


def suits(room, booking):
    has_equipment = set(room["equipment"]) >= set(booking["equipment"])
    return has_equipment and room["seats"] >= booking["attendees"]


def check_schedule(meetings, field, now=""):
    rooms = {room["name"]: room for room in office["rooms"]}
    dates_of = grouped(meetings, "booking")
    for name, held in grouped(meetings, field).items():
        assert name is None or all(a["end"] <= b["start"] for a, b in zip(held, held[1:])), name

    for booking in office["bookings"]:
        dates = dates_of[booking["id"]]
        assert [(date["start"], date["end"]) for date in dates] == booked_times(booking), booking
        names = {date[field] for date in dates if date[field] or date["end"] > now}
        assert len(names) <= 1 or not booking.get("one_room"), booking
        assert all(suits(rooms[name], booking) for name in names if name), booking


REASONS = {
    "no_suitable_room": "no room has its seats and equipment",
    "no_space": "the rooms that suit it can't be spared",
    "no_chain_found": "no chain of moves was found within the bounds",
}


def row(meeting, *details):
    when = f"{meeting['start'].replace('T', ' ')}-{meeting['end'][-5:]}"
    return [when, meeting["booking"], *details]


def cells(section):
    return [re.split("  +", line.strip()) for line in section.splitlines()[1:]]


def check_reports(report, text, now=""):
    meetings = report["meetings"]
    assert report["gained"] == [m for m in meetings if m["room"] and not m["old_room"]]
    moved = [m for m in meetings if m["old_room"] not in (None, m["room"]) and m["end"] > now]
    assert {n["organizer"]: n["moved"] for n in report["notices"]} == grouped(moved, "organizer")

    over = [m for m in meetings if m["end"] <= now and not m["room"]]
    assert over == [m for m in meetings if m["obstacle"] == "over"]

    _, gains, notices, waits, *ending = text.split("\n\n")
    assert ending == ([f"Over, with no room: {len(over):,}\n"] if now else [])
    assert cells(gains) == [row(m, m["organizer"], m["room"]) for m in report["gained"]]
    assert cells(notices) == [
        line
        for organizer, moves in sorted(grouped(moved, "organizer").items())
        for line in [[organizer]]
        + [row(m, f"{m['old_room']} -> {m['room'] or 'no room'}") for m in moves]
    ]
    assert cells(waits) == [
        row(m, m["organizer"], REASONS[m["obstacle"]])
        for m in meetings
        if not m["room"] and m["end"] > now
    ]


printed = run("--json")
report = json.loads(printed)
meetings = report["meetings"]
assert len(meetings) > 100_000 and len(report["gained"]) > 5_000
check_schedule(meetings, "old_room")
check_schedule(meetings, "room")
assert all(meeting["room"] for meeting in meetings if meeting["old_room"])
check_reports(report, run())

# The next day, a room has closed, and bookings have been canceled, made, enlarged and lengthened.
start = program.announce(printed)
entries = {(m["booking"], m["start"][:10]): m for m in meetings}
del office["rooms"][0]
office["bookings"][:500] = [make_booking(number) for number in range(18_000, 18_500)]
for booking in office["bookings"][500:1000]:
    booking["attendees"] += 2
for booking in office["bookings"][1000:1500]:
    later = datetime.fromisoformat(booking["end"]) + timedelta(minutes=30)
    booking["end"] = later.isoformat(timespec="minutes")


def rerun(now=""):
    options = start + (["--now", now] if now else [])
    report = json.loads(run("--json", *options))
    check_schedule(report["meetings"], "room", now)
    check_reports(report, run(*options), now)
    return report["meetings"]


rooms = {room["name"]: room for room in office["rooms"]}
bookings = {booking["id"]: booking for booking in office["bookings"]}
now = "2027-07-01T09:15"
untimed, timed = rerun(), rerun(now)
for meetings in (untimed, timed):
    for meeting in meetings:
        entry = entries.get((meeting["booking"], meeting["start"][:10]), {"room": None})
        assert meeting["old_room"] == entry["room"], meeting
        is_within = entry["room"] in rooms and meeting["end"] <= entry["end"]
        if is_within and suits(rooms[entry["room"]], bookings[entry["booking"]]):
            assert meeting["room"], meeting
            if meetings is timed and meeting["start"] <= now:
                assert meeting["room"] == entry["room"], meeting
        elif meetings is timed and meeting["end"] <= now:
            assert meeting["room"] is None, meeting
