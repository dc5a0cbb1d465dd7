#!/usr/bin/env python3
# Runs the built program, $PROGRAM, on a year of an overbooked office: 50 rooms, 100,000 meetings.
# Then checks each rule on the JSON that it printed, and that the report for people says the same.
# It does that again for the next day, from the first day's JSON, after many changes, both with and
# without a time in the middle of the year.
#
# Times are compared as text, so a `now` of "" is before every meeting.
import json
import re
from collections import defaultdict
from datetime import datetime, timedelta

import program
from offices import mixed_year

REASONS = {
    "no_suitable_room": "no room has its seats and equipment",
    "no_space": "the rooms that suit it can't be spared",
    "no_chain_found": "no chain of moves was found within the bounds",
}


def grouped(entries, field):
    groups = defaultdict(list)
    for entry in entries:
        groups[entry[field]].append(entry)
    return groups


def booked_times(booking):
    start, end = (datetime.fromisoformat(booking[field]) for field in ("start", "end"))
    weeks = (datetime(2028, 1, 1) - start).days // 7 + 1 if "repeat" in booking else 1
    return [
        tuple((time + timedelta(weeks=week)).isoformat(timespec="minutes") for time in (start, end))
        for week in range(weeks)
    ]


def suits(room, booking):
    has_equipment = set(room["equipment"]) >= set(booking["equipment"])
    return has_equipment and room["seats"] >= booking["attendees"]


def check_schedule(office, meetings, field, now=""):
    rooms = {room["name"]: room for room in office["rooms"]}
    dates_of = grouped(meetings, "booking")
    for name, held in grouped(meetings, field).items():
        assert name is None or all(a["end"] <= b["start"] for a, b in zip(held, held[1:])), name

    for booking in office["bookings"]:
        dates = dates_of[booking["id"]]
        assert [(date["start"], date["end"]) for date in dates] == booked_times(booking), booking
        names = {date[field] for date in dates if date[field] or date["end"] > now}
        assert len(names) <= 1 or not booking.get("one_room"), booking
        assert all(suits(rooms[name], booking) for name in names if name), booking


def row(meeting, *details):
    when = f"{meeting['start'].replace('T', ' ')}-{meeting['end'][-5:]}"
    return [when, meeting["booking"], *details]


def cells(section):
    return [re.split("  +", line.strip()) for line in section.splitlines()[1:]]


def check_reports(report, text, now=""):
    meetings = report["meetings"]
    assert report["gained"] == [m for m in meetings if m["room"] and not m["old_room"]]
    moved = [m for m in meetings if m["old_room"] not in (None, m["room"]) and m["end"] > now]
    assert {n["organizer"]: n["moved"] for n in report["notices"]} == grouped(moved, "organizer")

    over = [m for m in meetings if m["end"] <= now and not m["room"]]
    assert over == [m for m in meetings if m["obstacle"] == "over"]

    _, gains, notices, waits, *ending = text.split("\n\n")
    assert ending == ([f"Over, with no room: {len(over):,}\n"] if now else [])
    assert cells(gains) == [row(m, m["organizer"], m["room"]) for m in report["gained"]]
    assert cells(notices) == [
        line
        for organizer, moves in sorted(grouped(moved, "organizer").items())
        for line in [[organizer]]
        + [row(m, f"{m['old_room']} -> {m['room'] or 'no room'}") for m in moves]
    ]
    assert cells(waits) == [
        row(m, m["organizer"], REASONS[m["obstacle"]])
        for m in meetings
        if not m["room"] and m["end"] > now
    ]


# Returns the JSON that was printed.
def check_first_day(office):
    printed = program.printed(office, "--json")
    report = json.loads(printed)
    meetings = report["meetings"]
    assert len(meetings) > 100_000 and len(report["gained"]) > 5_000
    check_schedule(office, meetings, "old_room")
    check_schedule(office, meetings, "room")
    assert all(meeting["room"] for meeting in meetings if meeting["old_room"])
    check_reports(report, program.printed(office))
    return printed


def check_next_day(office, announced, now=""):
    options = program.announce(announced) + (["--now", now] if now else [])
    report = program.report(office, *options)
    check_schedule(office, report["meetings"], "room", now)
    check_reports(report, program.printed(office, *options), now)
    check_kept_rooms(office, report["meetings"], json.loads(announced)["meetings"], now)


def check_kept_rooms(office, meetings, announced, now):
    rooms = {room["name"]: room for room in office["rooms"]}
    bookings = {booking["id"]: booking for booking in office["bookings"]}
    entries = {(entry["booking"], entry["start"][:10]): entry for entry in announced}
    for meeting in meetings:
        entry = entries.get((meeting["booking"], meeting["start"][:10]), {"room": None})
        assert meeting["old_room"] == entry["room"], meeting
        is_within = entry["room"] in rooms and meeting["end"] <= entry["end"]
        if is_within and suits(rooms[entry["room"]], bookings[entry["booking"]]):
            assert meeting["room"], meeting
            if meeting["start"] <= now:
                assert meeting["room"] == entry["room"], meeting
        elif meeting["end"] <= now:
            assert meeting["room"] is None, meeting


def main():
    first_day, next_day = mixed_year()
    announced = check_first_day(first_day)
    check_next_day(next_day, announced)
    check_next_day(next_day, announced, "2027-07-01T09:15")


main()
