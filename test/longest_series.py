#!/usr/bin/env python3
# Runs the built program on 832,000 meetings, in weekly series of the greatest length. There are two
# for each of 416 minutes of the day, so that each room's diary has over 400,000 meetings.
import program

MAX_SECONDS = 60


def clock(minute):
    return f"2027-01-01T{minute // 60:02}:{minute % 60:02}"


def pair_of_series(minute):
    repeat = {"every": "week", "count": 1000}
    times = {"start": clock(minute), "end": clock(minute + 1), "repeat": repeat}
    return [
        {"id": f"few{minute}", "organizer": "ann", "attendees": 3, "one_room": True, **times},
        {"id": f"many{minute}", "organizer": "bo", "attendees": 30, **times},
    ]


OFFICE = {
    "rooms": [{"name": "Hall", "seats": 30}, {"name": "Nook", "seats": 4}],
    "bookings": [booking for minute in range(1, 417) for booking in pair_of_series(minute)],
}


def printed(*options):
    return program.printed(OFFICE, *options, timeout=MAX_SECONDS)


assert "first fit placed 416,000 and the reshuffle places 832,000" in printed()

rerun = printed(*program.announce(printed("--json")))
assert "832,000 had a room and the reshuffle places 832,000" in rerun
assert "Organizers to tell: 0" in rerun

# The first 120 one-room series have started by 02:00, and keep the hall on all of their dates.
# Of the meetings that they keep out, 119 are over.
timed = printed("--now", clock(120))
assert "first fit placed 416,000 and the reshuffle places 712,000" in timed
assert timed.count("can't be spared") == 119_881
assert "Over, with no room: 119" in timed.splitlines()
