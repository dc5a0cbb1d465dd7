import ./helpers { crowded_office, daily, expand, hall, hour, nook, once, room }
import ./office { Office }
import ./roombook { Roombook }
import ./wall_time { WallTime }

// This hall has a screen. In order of time, the meetings are: long, series, next, and series again.
fn sample(now: WallTime? = none) -> Calendar {
  office = Office {
    rooms: [room("Hall", 30, ["screen"]), room("Nook", 4)],
    bookings: [
      once("long", 5, 8, 11),
      daily(once("series", 4, 9, 10), 2, one_room: true),
      once("next", 1, 11, 12, ["screen"]),
    ],
  }

  expand(office, now)
}

test "a room can be used back to back, and a meeting can be without one" {
  validate(sample(), [hall, nook, hall, nook])
  validate(sample(), [none, none, none, none])
}

test "each kind of invalid schedule is refused" {
  expect validate(sample(), [hall, nook, hall]) fails :wrong_size
  expect validate(sample(), [2, none, none, none]) fails :unsuitable("long@2027-01-11T08:00")
  expect validate(sample(), [nook, none, none, none]) fails :unsuitable("long@2027-01-11T08:00")
  expect validate(sample(), [none, none, nook, none]) fails :unsuitable("next@2027-01-11T11:00")
  expect validate(sample(), [hall, hall, none, hall]) fails :double_booked(
    "series@2027-01-11T09:00"
  )
  expect validate(sample(), [none, nook, none, hall]) fails :split_series("series@2027-01-12T09:00")
  expect validate(sample(), [none, nook, none, none]) fails :split_series("series@2027-01-12T09:00")
}

test "a one-room series' date that's over may go without, but can't have a room of its own" {
  validate(sample(hour(10)), [none, none, none, nook])
  expect validate(sample(hour(9)), [none, none, none, nook]) fails :split_series(_)
  expect validate(sample(hour(10)), [none, nook, none, none]) fails :split_series(_)
  expect validate(sample(hour(each(10, 100))), [none, nook, none, hall]) fails :split_series(_)
}

test "the old module's schedules are valid" (seed: u64) {
  office = crowded_office(seed, 4, 12)
  validate(expand(office), Roombook.schedule(office).first_fit)
}
