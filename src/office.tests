import ./helpers { once }
import ./roombook { BadSeries, Roombook }

const valid = `{"rooms": [{"name": "Hall", "seats": 30}, {"name": "Nook", "seats": 4}],`
  + ` "bookings": [{"id": "sync", "organizer": "ann", "attendees": 3, "one_room": true,`
  + ` "start": "2027-01-11T09:00", "end": "2027-01-11T10:00",`
  + ` "repeat": {"every": "week", "weekdays": ["mon"], "count": 4, "except": ["2027-01-18"]}},`
  + ` {"id": "talk", "organizer": "bo", "attendees": 30, "equipment": ["screen"],`
  + ` "start": "2027-01-12T09:00", "end": "2027-01-13T17:00"}]}`

// Returns the message for the valid input with one part replaced.
fn refusal(part: Str, replacement: Str) -> Text {
  _ = Office.read(valid.replace(part, replacement)) catch e { return "{e}" }
  "accepted"
}

test "a valid office is read" {
  office = Office.read(valid)
  expect office.rooms[1] == Room { name: "Nook", seats: 4 }
  expect office.bookings[0].one_room and not office.bookings[1].one_room
  expect office.bookings[0].repeat is some(repeat)
    and repeat.weekdays == [:mon]
    and repeat.canceled.size == 1
}

test "a series may end on the date that it starts" {
  expect refusal(`"count": 4`, `"until": "2027-01-11"`) == "accepted"
}

test "each mistake in the input is named" {
  expect refusal("Nook", "Hall") == "two rooms are named Hall"
  expect refusal("talk", "sync") == "two bookings have the id sync"
  expect refusal(`"count": 4`, `"until": "2027-01-10"`)
    == "booking sync repeats until a date before its start, so it has no dates"
  expect refusal("one_room", "oneroom").contains("oneroom")
  expect refusal("11T10:00", "11T09:00").contains("must end after it starts")
  expect refusal("11T10:00", "11T10:00Z").contains("must be a date and a time")
  expect refusal(`"count": 4,`, "").contains("either count or until")
  expect refusal(`"count": 4`, `"count": 4, "until": "2027-02-01"`)
    .contains("either count or until")
  expect refusal(`"week"`, `"day"`).contains("can only have weekdays")
  expect refusal(`"seats": 4`, `"seats": 0`).contains("rooms[1].seats")
  expect refusal("ann", each(" ", `ann\nbo`)).contains("blank or have a control character")
}

test "damaged input is read or refused, without a panic" (position: u16, new_byte: u8?) {
  var input = copy valid.bytes
  index = Int(position) % input.size
  if new_byte is some(byte) { input[index] = byte } else { input.truncate(index) }
  _ = Office.read(input) catch _ { return }
}

// Returns the dates of a series as the old module has them, which knows of no limit.
fn expanded(booking: Booking) -> List<time.Date> {
  Roombook.schedule(Office { rooms: [], bookings: [booking] }).meetings
    .map(meeting => meeting.start.date())
}

fn refusal_of(booking: Booking) -> Text {
  office = Office { rooms: [], bookings: [once("single", 1, 9, 10), booking] }
  _ = Office.read(json.encode(office)) catch e { return "{e}" }
  "accepted"
}

type Few = Int where 1 <= it <= 3
type Days = Int where 0 <= it <= 40

test "a series is refused for its length just when it has more than 1,000 meetings" (
  period: Period,
  interval: Few,
  weekdays: List<Weekday>,
  delay: Days,
  canceled: List<Days>,
) {
  first = once("long", 1, 24 * delay + 23, 24 * delay + 25)
  ample = Repeat {
    period,
    interval,
    weekdays: if period is :week { weekdays } else { [] },
    count: 1100,
  }

  dates = expanded(Booking { ..first, repeat: ample })
  except = canceled.filter_map(days => first.start.date().plus_days(days))
  size = each(1000, 1001)
  count = size + dates.count(date => except.has(date))
  repeat = each(
    Repeat { ..ample, canceled: except, count },
    Repeat { ..ample, canceled: except, count: none, until: dates[count - 1] },
  )

  booking = Booking { ..first, repeat }
  expect expanded(booking).size == size
  too_long = "booking long has more than 1,000 meetings, the limit for a series"
  expect refusal_of(booking) == if size > 1000 { too_long } else { "accepted" }
}

test "a series is refused for having no dates just when it has none, even a canceled one" {
  first = once("short", 1, 24 * each(0..7) + 23, 24 * 7 + 1)
  weekdays: List<Weekday> = each([], [:mon], [:fri], [:wed, :sun])
  period = if weekdays.is_empty() { each(Period.all) } else { :week }
  (interval, is_canceled) = (each(1, 2, Int.max_value()), each(false, true))
  for days in 0..15 {
    until = first.start.date().plus_days(days) else panic("that's a date")
    whole = Repeat { period, interval, weekdays, until }
    canceled = if is_canceled { first.start.date().through(until) } else { [] }
    has_date = not expanded(Booking { ..first, repeat: whole }).is_empty()
    expect refusal_of(Booking { ..first, repeat: Repeat { ..whole, canceled } })
      == if has_date { "accepted" } else { "booking short has no dates" }
  }
}

test "a series whose only dates are after 9999 is refused for that, and not for having none" {
  repeat = Repeat { period: :week, interval: Int.max_value(), weekdays: [:mon], count: 1 }
  booking = Booking { ..once("late", 1, 33, 34), repeat }
  expect refusal_of(booking) == "accepted"
  expect expanded(booking) fails BadSeries { id: "late", reason: "it runs past the year 9999" }
}
