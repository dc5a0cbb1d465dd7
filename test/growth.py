#!/usr/bin/env python3
# Draws overbooked offices, and enlarges each in a way that gives the built program, $PROGRAM, no more
# to decide. So it mustn't take much longer.
import random
import time
from datetime import datetime, timedelta

import program


def draw_rooms(rng, count):
    seats = [4, 4, 6, 6, 8, 8, 12, 20, 40]
    return [
        {"name": f"r{n}", "seats": rng.choice(seats), "equipment": draw_equipment(rng, 0.6)}
        for n in range(count)
    ]


def draw_equipment(rng, chance):
    return [item for item in ("screen", "video") if rng.random() < chance]


# `step` is the minutes between the times at which it may start.
def draw_booking(rng, number, day, step):
    start = datetime(2027, 1, 4, 8) + timedelta(days=day, minutes=rng.randrange(0, 9 * 60, step))
    end = start + timedelta(minutes=rng.choice([30, 30, 60, 60, 90, 120]))
    return {
        "id": f"b{number}",
        "organizer": "ann",
        "attendees": rng.choice([2, 3, 3, 4, 4, 5, 6, 6, 8, 10, 15]),
        "equipment": draw_equipment(rng, 0.2),
        "start": start.isoformat(timespec="minutes"),
        "end": end.isoformat(timespec="minutes"),
    }


def seconds(rooms, bookings, *options):
    began = time.monotonic()
    program.printed({"rooms": rooms, "bookings": bookings}, "--json", *options)
    return time.monotonic() - began


# A ratio gets a few turns, since other scripts run at the same time.
def expect_below(limit, measure_ratio, name):
    assert any(measure_ratio() < limit for _ in range(3)), f"{name} take {limit} times as long"


# Single meetings wait in the first days, behind one-room series that go on for a week or a year.
# The search makes the same tries in both, on series that are 52 times as long.
def check_longer_series(seed, step):
    rng = random.Random(seed)
    rooms = draw_rooms(rng, rng.randint(15, 30))

    def lasting(days, bookings):
        return [{**b, "one_room": True, "repeat": {"every": "day", "count": days}} for b in bookings]

    drawn = [draw_booking(rng, n, 0, step) for n in range(6 * len(rooms))]
    meetings = program.report({"rooms": rooms, "bookings": drawn})["meetings"]
    placed = {meeting["booking"] for meeting in meetings if meeting["old_room"]}
    series = [booking for booking in drawn if booking["id"] in placed]
    singles = [draw_booking(rng, 1000 + n, n % 7, step) for n in range(28 * len(rooms))]
    week, year = lasting(7, series) + singles, lasting(365, series) + singles

    def measure_ratio():
        without_search = seconds(rooms, year, "--max-tries", "0")
        return seconds(rooms, year) / (without_search + seconds(rooms, week))

    expect_below(10, measure_ratio, f"with seed {seed}, longer series")


# The same number of meetings crowd 50 rooms for 40 days, or 1,000 rooms for two. Nobody may move,
# so each only has to find a free room, or learn that there's none.
def check_more_rooms(seed, step):
    rng = random.Random(seed)

    def office(rooms, days):
        bookings = [draw_booking(rng, n, rng.randrange(days), step) for n in range(20_000)]
        return draw_rooms(rng, rooms), bookings, "--max-chain", "0"

    few, many = office(50, 40), office(1_000, 2)
    expect_below(10, lambda: seconds(*many) / seconds(*few), f"with seed {seed}, more rooms")


for seed, step in enumerate([5, 15, 30, 60]):
    check_longer_series(seed, step)
    check_more_rooms(seed, step)
