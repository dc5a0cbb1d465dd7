# Draws the offices that the scripts in this folder run.
import random
from datetime import datetime, timedelta

MONDAY = datetime(2027, 1, 4, 8)
OFFICE_SEATS = [4, 4, 6, 6, 8, 8, 12, 20, 40]
OFFICE_PEOPLE = [2, 3, 3, 4, 4, 5, 6, 6, 8, 10, 15]
OFFICE_LENGTHS = [30, 30, 60, 60, 90, 120]


def kit(rng, items, chance):
    return [item for item in items.split() if rng.random() < chance]


def make_rooms(rng, count, seats, items, chance):
    return [
        {"name": f"r{n}", "seats": rng.choice(seats), "equipment": kit(rng, items, chance)}
        for n in range(count)
    ]


def make_booking(number, start, minutes, attendees, equipment):
    return {
        "id": f"b{number}",
        "organizer": f"o{number % 100}",
        "attendees": attendees,
        "equipment": equipment,
        "start": start.isoformat(timespec="minutes"),
        "end": (start + timedelta(minutes=minutes)).isoformat(timespec="minutes"),
    }


def in_one_room(days, until):
    return {"one_room": True, "repeat": {"every": "week", "weekdays": days.split(), "until": until}}


# 350 series that meet every weekday, and then 15,000 single meetings.
def year():
    rng = random.Random(4)

    def booking(number):
        start = MONDAY + timedelta(
            weeks=rng.randrange(2 if number < 350 else 52),
            days=rng.randrange(5),
            minutes=30 * rng.randrange(18),
        )
        minutes, attendees = rng.choice(OFFICE_LENGTHS), rng.choice(OFFICE_PEOPLE)
        first = make_booking(number, start, minutes, attendees, kit(rng, "screen video", 0.2))
        return first | (in_one_room("mon tue wed thu fri", "2027-12-31") if number < 350 else {})

    rooms = make_rooms(rng, 50, OFFICE_SEATS, "screen video", 0.6)
    return {"rooms": rooms, "bookings": [booking(number) for number in range(15_350)]}


# 3,800 classes that meet one to three times a week.
def term():
    rng, items = random.Random(1), "screen video board"

    def booking(number):
        days = rng.choice(["mon wed fri", "tue thu", "mon wed", "mon", "tue", "wed", "thu", "fri"])
        start = MONDAY + timedelta(minutes=30 * rng.randrange(18))
        attendees = rng.choice([10, 15, 15, 20, 25, 30, 50, 90])
        minutes = rng.choice([50, 50, 75, 110, 170])
        first = make_booking(number, start, minutes, attendees, kit(rng, items, 0.2))
        return first | in_one_room(days, "2027-04-18")

    rooms = make_rooms(rng, 200, [20, 20, 30, 30, 40, 60, 100, 200], items, 0.7)
    return {"rooms": rooms, "bookings": [booking(number) for number in range(3_800)]}


# 200,000 single meetings in 1,000 rooms.
def month():
    rng = random.Random(1)

    def booking(number):
        start = MONDAY + timedelta(
            weeks=rng.randrange(4), days=rng.randrange(5), minutes=30 * rng.randrange(18)
        )
        attendees, minutes = rng.choice(OFFICE_PEOPLE), rng.choice(OFFICE_LENGTHS)
        return make_booking(number, start, minutes, attendees, kit(rng, "screen video", 0.2))

    rooms = make_rooms(rng, 1_000, OFFICE_SEATS, "screen video", 0.6)
    return {"rooms": rooms, "bookings": [booking(number) for number in range(200_000)]}
