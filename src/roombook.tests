// These tests call the real Go module, and compare it with plain models.
import time
import ./helpers { crowded_office, daily, hour, once }
import ./office { Booking, Period, Positive, Repeat, Weekday }
import ./recurrence { booked_days }

fn is_series_date(repeat: Repeat, first: time.Date, date: time.Date) -> Bool {
  match repeat.period {
    :day => time.days_between(first, date) % repeat.interval == 0
    :week => {
      is_listed = repeat.weekdays.any(weekday => Int(weekday) + 1 == date.weekday())
      is_default = repeat.weekdays.is_empty() and date.weekday() == first.weekday()
      weeks = time.days_between(first.monday(), date.monday()) / 7
      (is_listed or is_default) and weeks % repeat.interval == 0
    }
    :month => {
      months = (date.year - first.year) * 12 + date.month - first.month
      date.day == first.day and months % repeat.interval == 0
    }
  }
}

// Walks the calendar a day at a time.
fn model_dates(repeat: Repeat, first: time.Date) -> List<time.Date> {
  var dates = List<time.Date>(), date = first
  while dates.size != repeat.count and not (repeat.until is some(until) and date > until) {
    if is_series_date(repeat, first, date) { dates.push(date) }
    date = date.plus_days(1) else panic("the series is short")
  }

  dates.filter(kept => not repeat.canceled.has(kept))
}

type Few = Int where 1 <= it <= 5
type Days = Int where 0 <= it <= 800
type Ending = after(Few) | on(Days)

test "a series has the dates that a walk through the calendar finds" (
  period: Period,
  interval: Few,
  weekdays: List<Weekday>,
  delay: Days,
  ending: Ending,
  canceled: List<Days>,
) {
  booking = once("a", 1, 24 * delay + 23, 24 * delay + 25)
  first = booking.start.date()
  repeat = Repeat {
    period,
    interval,
    weekdays: if period is :week { weekdays } else { [] },
    count: if ending is :after(count) { count } else { none },
    until: if ending is :on(days) { first.plus_days(days) } else { none },
    canceled: canceled.filter_map(days => first.plus_days(days)),
  }

  answer = Roombook.schedule(Office { rooms: [], bookings: [Booking { ..booking, repeat }] })
  expect answer.meetings.map(meeting => meeting.start.date()) == model_dates(repeat, first)
  expect answer.meetings.map(meeting => meeting.start.day())
    == booked_days(Booking { ..booking, repeat })
  expect answer.meetings.all(
    meeting => meeting.start.clock() == "23:00"
      and meeting.end.minutes - meeting.start.minutes == 120
  )
}

fn overlap(a: Meeting, b: Meeting) -> Bool {
  a.start.minutes < b.end.minutes and b.start.minutes < a.end.minutes
}

test "each booking in turn takes the first suitable room that's free" (seed: u64) {
  office = crowded_office(seed, 4, 12)
  Answer { meetings, suitable, first_fit } = Roombook.schedule(office)
  indexes = List.filled_by(meetings.size, index => index)

  var rooms = List<Size?>.filled(meetings.size, none)
  for number, booking in office.bookings {
    listed = suitable.lists[suitable.list_of[number]]
    expect listed == List
      .filled_by(4, room => room)
      .filter(
        room => office.rooms[room].seats >= booking.attendees
          and booking.equipment.all(item => office.rooms[room].equipment.has(item))
      )

    dates = indexes.filter(index => meetings[index].booking == number)
    for together in dates.chunks(if booking.one_room { dates.size } else { 1 }) {
      free = listed.first_where(
        room => together.all(
          a => indexes.all(
            b => a == b
              or not overlap(meetings[a], meetings[b])
              or (rooms[b] != room and not together.has(b))
          )
        )
      )
      for index in together { rooms[index] = free }
    }
  }

  expect first_fit == rooms
}

test "a series that runs off the calendar is refused by its id" {
  late = once("late", 1, 24 * 365 * 7970, 24 * 365 * 7970 + 1)
  office = Office { rooms: [], bookings: [once("a", 1, 9, 10), daily(late, Int.max_value())] }
  expect Roombook.schedule(office) fails BadSeries {
    id: "late",
    reason: "it runs past the year 9999",
  }
}

test "a series isn't refused for a canceled date that would have ended in the year 10000" {
  start = WallTime.read("9999-12-30T23:00") else panic("that's a time")
  last = start.date().plus_days(1) else panic("that's a date")
  repeat = Repeat { period: :day, until: last, canceled: [last] }
  booking = Booking {
    ..once("a", 1, 0, 1),
    start,
    end: WallTime { minutes: start.minutes + 60 },
    repeat,
  }

  expect Roombook.schedule(Office { rooms: [], bookings: [booking] }).meetings.size == 1
}

test "a series is refused just when one of its meetings doesn't fit in the calendar" {
  last = time.Date.parse("9999-12-31") else panic("that's a date")
  days_left = each(2, 7, 61)
  start = WallTime { minutes: (last.day_number() - days_left) * 24 * 60 + 23 * 60 }
  length = each(59, 60, 25 * 60)
  count: Positive? = each(none, 2, 3)
  whole = Repeat { period: each(Period.all), count, until: if count is none { last } else { none } }
  canceled =
    List.filled_by(each(0, 1, 2), back => last.plus_days(-back) else panic("that's a date"))
  first = Booking { ..once("a", 1, 0, 1), start, end: WallTime { minutes: start.minutes + length } }
  booking = Booking { ..first, repeat: Repeat { ..whole, canceled } }

  days = booked_days(booking)
  has_every_date = count is none or booked_days(Booking { ..first, repeat: whole }).size == count
  ends_in_time = days.all(day => day + (23 * 60 + length) / (24 * 60) <= last.day_number())
  office = Office { rooms: [], bookings: [booking] }
  if has_every_date and ends_in_time {
    expect Roombook.schedule(office).meetings.map(meeting => meeting.start.day()) == days
  } else {
    expect Roombook.schedule(office) fails BadSeries { .. }
  }
}
