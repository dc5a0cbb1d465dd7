import ./helpers { once }
import ./office { Office, Weekday }
import ./roombook { Roombook }
import ./wall_time { WallTime }

fn date(text: Str) -> Date { Date.parse(text) else panic("that's a date") }

fn series(first: Date, repeat: Repeat) -> Booking {
  start = WallTime { minutes: first.day_number() * 24 * 60 + 23 * 60 }
  Booking { ..once("a", 1, 0, 1), start, end: WallTime { minutes: start.minutes + 59 }, repeat }
}

fn dates(first: Str, repeat: Repeat) -> Text {
  booked_days(series(date(first), repeat)).map(day => "{Date.from_day_number(day)}").join(" ")
}

test "a canceled date counts toward the count, and a date that isn't the series' is ignored" {
  canceled = [date("2027-01-18"), date("2027-01-12")]
  expect dates("2027-01-11", Repeat { period: :week, count: 3, canceled })
    == "2027-01-11 2027-01-25"
}

test "a month that's too short is skipped, and doesn't count" {
  expect dates("2027-01-31", Repeat { period: :month, count: 3 })
    == "2027-01-31 2027-03-31 2027-05-31"
  expect dates("2096-02-29", Repeat { period: :month, interval: 12, count: 2 })
    == "2096-02-29 2104-02-29"
}

test "weeks begin on Monday, and a series begins on the first weekday that it lists" {
  expect dates("2027-01-13", Repeat {
    period: :week,
    interval: 2,
    weekdays: [:sun, :mon],
    count: 3,
  }) == "2027-01-17 2027-01-25 2027-01-31"
}

test "until includes its date" {
  expect dates("1969-12-29", Repeat { period: :day, interval: 3, until: date("1970-01-04") })
    == "1969-12-29 1970-01-01 1970-01-04"
}

// A run stops if the two disagree, so they have to agree on odd series too.
test "the old module agrees at the ends of the calendar, and on huge intervals" {
  first = date(each("0000-01-01", "0000-02-29", "1969-12-31", "2100-01-29", "9999-10-31"))
  weekdays: List<Weekday> = each([], [:sun, :mon, :sun])
  period = if weekdays.is_empty() { each(Period.all) } else { :week }
  interval = each(1, 2, 4800, 3_652_424, Int.max_value())
  until = Date.from_day_number(min(first.day_number() + 800 * min(interval, 4800), last_day))
  booking = series(first, Repeat { period, interval, weekdays, until })

  answer = Roombook.schedule(Office { rooms: [], bookings: [booking] })
  expect answer.meetings.map(meeting => meeting.start.day()) == booked_days(booking)
}
