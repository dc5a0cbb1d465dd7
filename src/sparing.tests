import ./helpers { daily, expand, once, room }
import ./office { Booking, Office }
import ./schedule { Schedule, validate }

const hall = 0
const studio = 1
const nook = 2

fn check(bookings: List<Booking>, kept: Schedule, after: Schedule) {
  rooms = [room("Hall", 30), room("Studio", 10), room("Nook", 4)]
  calendar = expand(Office { rooms, bookings })
  validate(calendar, kept)
  validate(calendar, after)
  check_sparing(calendar, kept, after)
}

test "a meeting may only be moved for one that has no other suitable room, free or to be freed" {
  few = once("few", 3, 9, 10)
  after: Schedule = [each(nook, studio), hall]
  check([few, once("new", 11, 9, 10)], [hall, none], after)
  expect check([few, once("new", 10, 9, 10)], [hall, none], after) fails AvoidableMove {
    label: "few@2027-01-11T09:00",
  }
}

test "a meeting may be moved for two, unless they're dates of a one-room series" {
  (few, new) = (once("few", 3, 9, 34), once("new", 10, 9, 10))
  kept: Schedule = [hall, none, none]
  after: Schedule = [nook, hall, hall]
  check([few, daily(new, 2)], kept, after)
  expect check([few, daily(new, 2, one_room: true)], kept, after) fails AvoidableMove { .. }
}

test "a one-room series can only give way if the other room is free on every date" {
  (few, new, rival) = (once("few", 3, 9, 10), once("new", 10, 9, 10), once("rival", 10, 33, 34))
  kept: Schedule = [hall, none, none, studio]
  after: Schedule = [nook, hall, hall, studio]
  check([few, daily(new, 2, one_room: true), rival], kept, after)
  expect check([few, daily(new, 2), rival], kept, after) fails AvoidableMove { .. }
}

test "a one-room series may be moved for a different meeting on each date" {
  (few, new) = (once("few", 3, 9, 10), daily(once("new", 10, 9, 10), 2))
  kept: Schedule = [hall, none, hall, none]
  after: Schedule = [nook, hall, nook, hall]
  check([daily(few, 2, one_room: true), new], kept, after)
  expect check([daily(few, 2), new], kept, after) fails AvoidableMove { .. }
}
