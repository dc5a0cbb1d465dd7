#!/usr/bin/env python3
# Draws overbooked offices, and enlarges each in a way that gives the built program, $PROGRAM, no more
# to decide. So it mustn't take much longer.
import random
import time
from datetime import timedelta

import program
from offices import MONDAY, draw_booking, draw_rooms


# `step` is the minutes between the times at which it may start.
def draw_on_day(rng, number, day, step):
    start = MONDAY + timedelta(days=day, minutes=rng.randrange(0, 9 * 60, step))
    return draw_booking(rng, number, start, "ann")


def seconds(rooms, bookings, *options):
    began = time.monotonic()
    program.printed({"rooms": rooms, "bookings": bookings}, "--json", *options)
    return time.monotonic() - began


# A ratio gets a few turns, since other scripts run at the same time.
def expect_below(limit, measure_ratio, name):
    assert any(measure_ratio() < limit for _ in range(3)), f"{name} take {limit} times as long"


# Single meetings wait in the first days, behind one-room series that go on for a week or a year.
# The search makes the same tries in both, on series that are 52 times as long.
def check_longer_series(seed, step):
    rng = random.Random(seed)
    rooms = draw_rooms(rng, rng.randint(15, 30))

    def lasting(days, bookings):
        return [{**b, "one_room": True, "repeat": {"every": "day", "count": days}} for b in bookings]

    drawn = [draw_on_day(rng, n, 0, step) for n in range(6 * len(rooms))]
    meetings = program.report({"rooms": rooms, "bookings": drawn})["meetings"]
    placed = {meeting["booking"] for meeting in meetings if meeting["old_room"]}
    series = [booking for booking in drawn if booking["id"] in placed]
    singles = [draw_on_day(rng, 1000 + n, n % 7, step) for n in range(28 * len(rooms))]
    week, year = lasting(7, series) + singles, lasting(365, series) + singles

    def measure_ratio():
        without_search = seconds(rooms, year, "--max-tries", "0")
        return seconds(rooms, year) / (without_search + seconds(rooms, week))

    expect_below(10, measure_ratio, f"with seed {seed}, longer series")


# The same number of meetings crowd 50 rooms for 40 days, or 1,000 rooms for two. Nobody may move,
# so each only has to find a free room, or learn that there's none.
def check_more_rooms(seed, step):
    rng = random.Random(seed)

    def office(rooms, days):
        bookings = [draw_on_day(rng, n, rng.randrange(days), step) for n in range(20_000)]
        return draw_rooms(rng, rooms), bookings, "--max-chain", "0"

    few, many = office(50, 40), office(1_000, 2)
    expect_below(10, lambda: seconds(*many) / seconds(*few), f"with seed {seed}, more rooms")


for seed, step in enumerate([5, 15, 30, 60]):
    check_longer_series(seed, step)
    check_more_rooms(seed, step)
