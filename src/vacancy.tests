import ./helpers { daily, expand, hall, hall_and_nook, nook, once }
import ./office { Booking, Office }
import ./schedule { validate }

fn check(bookings: List<Booking>, asked: List<Size?>, after: List<Size?>) {
  calendar = expand(Office { rooms: hall_and_nook(), bookings })
  validate(calendar, asked)
  validate(calendar, after)
  check_vacancies(calendar, asked, after)
}

test "a meeting may only wait if each room that suits it is taken for some of its time" {
  (early, late) = (once("early", 3, 8, 9), once("late", 3, 11, 12))
  rooms: List<Size?> = [hall, none, hall]
  check([early, once("many", 30, 9, 12), late], rooms, rooms)
  expect check([early, once("many", 30, 9, 11), late], rooms, rooms) fails Waste.needless_wait(
    "many@2027-01-11T09:00"
  )
  expect check([early, once("four", 4, 9, 12), late], rooms, rooms) fails Waste.needless_wait(
    "four@2027-01-11T09:00"
  )
}

test "a one-room series may wait or move because of one date, and another series may not" {
  rival = once("rival", 30, 33, 34)
  (many, few) = (once("many", 30, 9, 10), once("few", 3, 9, 10))
  waiting: List<Size?> = [none, none, hall]
  check([daily(many, 2, one_room: true), rival], waiting, waiting)
  expect check([daily(many, 2), rival], waiting, waiting) fails Waste.needless_wait(
    "many@2027-01-11T09:00"
  )

  check([daily(few, 2, one_room: true), rival], [hall, hall, none], [nook, nook, hall])
  expect check(
    [daily(few, 2), rival],
    [hall, hall, none],
    [nook, nook, hall],
  ) fails Waste.needless_move("few@2027-01-11T09:00")
}

test "a one-room series that overlaps itself may wait beside empty rooms" {
  waiting: List<Size?> = [none, none]
  check([daily(once("long", 3, 0, 25), 2, one_room: true)], waiting, waiting)
  expect check(
    [daily(once("long", 3, 0, 24), 2, one_room: true)],
    waiting,
    waiting,
  ) fails Waste.needless_wait("long@2027-01-11T00:00")
}
