# Draws the offices that the scripts in this folder run. The scripts' expected gains, and the times
# in README.md, are for exactly these offices, so don't change the order in which things are drawn.
import random
from datetime import datetime, timedelta

MONDAY = datetime(2027, 1, 4, 8)
SEATS = [4, 4, 6, 6, 8, 8, 12, 20, 40]
PEOPLE = [2, 3, 3, 4, 4, 5, 6, 6, 8, 10, 15]
LENGTHS = [30, 30, 60, 60, 90, 120]
ITEMS = ["screen", "video"]


def draw_equipment(rng, chance, items=ITEMS):
    return [item for item in items if rng.random() < chance]


def draw_rooms(rng, count, seats=SEATS, chance=0.6, items=ITEMS):
    return [
        {"name": f"r{n}", "seats": rng.choice(seats), "equipment": draw_equipment(rng, chance, items)}
        for n in range(count)
    ]


# Returns a half hour of a working day in the first weeks of 2027.
def draw_start(rng, weeks):
    return MONDAY + timedelta(
        weeks=rng.randrange(weeks), days=rng.randrange(5), minutes=30 * rng.randrange(18)
    )


def make_booking(number, start, minutes, attendees, equipment, organizer=None):
    return {
        "id": f"b{number}",
        "organizer": organizer or f"o{number % 100}",
        "attendees": attendees,
        "equipment": equipment,
        "start": start.isoformat(timespec="minutes"),
        "end": (start + timedelta(minutes=minutes)).isoformat(timespec="minutes"),
    }


def draw_booking(rng, number, start, organizer=None):
    minutes, attendees = rng.choice(LENGTHS), rng.choice(PEOPLE)
    return make_booking(number, start, minutes, attendees, draw_equipment(rng, 0.2), organizer)


def in_one_room(days, until):
    return {"one_room": True, "repeat": {"every": "week", "weekdays": days.split(), "until": until}}


# One in ten is a weekly series for the rest of the year.
def draw_mixed_booking(rng, number):
    is_series = rng.random() < 0.1
    booking = make_booking(
        number,
        start=draw_start(rng, 4 if is_series else 52),
        minutes=rng.choice(LENGTHS),
        organizer=f"o{rng.randrange(500)}",
        attendees=rng.choice([2, 2, 3, 3, 3, 4, 4, 5, 6, 6, 8, 10, 15, 30]),
        equipment=draw_equipment(rng, 0.25),
    )
    if is_series:
        booking["repeat"] = {"every": "week", "until": "2027-12-31"}
        booking["one_room"] = rng.random() < 0.5
    return booking


# 18,000 bookings in no special order. Returns that office, and the same on the next day, when a room
# has closed and bookings have been canceled, made, enlarged and lengthened.
def mixed_year():
    rng = random.Random(1)
    rooms = draw_rooms(rng, 50, [4, 4, 4, 6, 6, 8, 8, 12, 20, 40])
    bookings = [draw_mixed_booking(rng, number) for number in range(18_000)]

    def lengthen(booking):
        later = datetime.fromisoformat(booking["end"]) + timedelta(minutes=30)
        return booking | {"end": later.isoformat(timespec="minutes")}

    changed = (
        [draw_mixed_booking(rng, number) for number in range(18_000, 18_500)]
        + [booking | {"attendees": booking["attendees"] + 2} for booking in bookings[500:1000]]
        + [lengthen(booking) for booking in bookings[1000:1500]]
        + bookings[1500:]
    )
    return {"rooms": rooms, "bookings": bookings}, {"rooms": rooms[1:], "bookings": changed}


# 350 one-room series that meet every weekday, and then 15,000 single meetings.
def series_year():
    rng = random.Random(4)
    rooms, daily = draw_rooms(rng, 50), in_one_room("mon tue wed thu fri", "2027-12-31")
    series = [draw_booking(rng, n, draw_start(rng, 2)) | daily for n in range(350)]
    singles = [draw_booking(rng, n, draw_start(rng, 52)) for n in range(350, 15_350)]
    return {"rooms": rooms, "bookings": series + singles}


# 3,800 classes that meet one to three times a week.
def term():
    rng, items = random.Random(1), ["screen", "video", "board"]

    def booking(number):
        days = rng.choice(["mon wed fri", "tue thu", "mon wed", "mon", "tue", "wed", "thu", "fri"])
        first = make_booking(
            number,
            start=MONDAY + timedelta(minutes=30 * rng.randrange(18)),
            attendees=rng.choice([10, 15, 15, 20, 25, 30, 50, 90]),
            minutes=rng.choice([50, 50, 75, 110, 170]),
            equipment=draw_equipment(rng, 0.2, items),
        )
        return first | in_one_room(days, "2027-04-18")

    rooms = draw_rooms(rng, 200, [20, 20, 30, 30, 40, 60, 100, 200], 0.7, items)
    return {"rooms": rooms, "bookings": [booking(number) for number in range(3_800)]}


# 200,000 single meetings in 1,000 rooms.
def month():
    rng = random.Random(1)

    def booking(number):
        return make_booking(
            number,
            start=draw_start(rng, 4),
            attendees=rng.choice(PEOPLE),
            minutes=rng.choice(LENGTHS),
            equipment=draw_equipment(rng, 0.2),
        )

    rooms = draw_rooms(rng, 1_000)
    return {"rooms": rooms, "bookings": [booking(number) for number in range(200_000)]}
