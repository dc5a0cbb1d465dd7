import ./helpers { daily, expand, once, room }
import ./office { Booking, Office }
import ./schedule { validate }

const east = 0
const west = 1

fn check(bookings: List<Booking>, kept: Schedule, after: Schedule) {
  calendar = expand(Office { rooms: [room("East", 4), room("West", 4)], bookings })
  validate(calendar, kept)
  validate(calendar, after)
  check_moves(calendar, kept, after)
}

test "two meetings may trade rooms only if a gain depends on it" {
  kept: Schedule = [none, east, west]
  after: Schedule = [east, west, east]
  (x, y) = (once("x", 3, 10, 12), once("y", 3, 11, 13))
  check([once("new", 3, 9, 11), x, y], kept, after)
  expect check([once("new", 3, 9, 10), x, y], kept, after) fails NeedlessMove {
    label: "x@2027-01-11T10:00",
  }
}

test "a gain on one date is reason to move all of a one-room series, and not all of another" {
  (x, y, new) = (once("x", 3, 10, 12), once("y", 3, 11, 13), once("new", 3, 33, 35))
  kept: Schedule = [east, west, none, east, west]
  after: Schedule = [west, east, east, west, east]
  check([daily(x, 2, one_room: true), daily(y, 2), new], kept, after)
  expect check([daily(x, 2), daily(y, 2), new], kept, after) fails NeedlessMove {
    label: "x@2027-01-11T10:00",
  }
}
