// The input: an office's rooms, and the bookings that ask for them.
import json { Json }
import time
import ./recurrence { booked_days, ends_before_first_date, is_dateless, meeting_count }
import ./wall_time { WallTime }

const max_meetings = 1000  // in one series, not counting canceled dates

// A name is printed in the report, where a control character could forge a line.
pub type Name = Text where is_printable(it), "can't be blank or have a control character"

pub type Positive = Int where it >= 1

pub data Room { name: Name, seats: Positive, equipment: List<Name> = [] }

pub data Booking {
  id: Name,
  organizer: Name,
  attendees: Positive,
  equipment: List<Name> = [],
  start: WallTime,  // of the first meeting
  end: WallTime,
  repeat: Repeat? = none,
  one_room: Bool = false,  // whether the series needs the same room on every date
} where start.minutes < end.minutes, "must end after it starts"

pub type Period = day | week | month
pub type Weekday = mon | tue | wed | thu | fri | sat | sun

pub data Repeat {
  period: Period,
  interval: Positive = 1,
  weekdays: List<Weekday> = [],
  count: Positive? = none,
  until: time.Date? = none,
  canceled: List<time.Date> = [],
}
  where (count is none) != (until is none), "must have either count or until",
    weekdays.is_empty() or period is :week, "can only have weekdays if it's every week"

pub data Office { rooms: List<Room>, bookings: List<Booking> }

Repeat is Json {
  period as "every"
  canceled as "except"
}

Office is Json

pub type InputError =
  | repeated_room(Text)
  | repeated_booking(Text)
  | ends_before_start(Text)
  | no_dates(Text)
  | too_long(Text)

pub InputError is Shown {
  fn text(self) -> LogLine {
    match self {
      :repeated_room(name) => "two rooms are named {name}"
      :repeated_booking(id) => "two bookings have the id {id}"
      :ends_before_start(id) =>
        "booking {id} repeats until a date before its start, so it has no dates"
      :no_dates(id) => "booking {id} has no dates"
      :too_long(id) => "booking {id} has more than 1,000 meetings, the limit for a series"
    }
  }
}

pub spec fn have_distinct_names(rooms: [Room]) -> Bool {
  every j in 0..rooms.size {
    every i in 0..j { rooms[i].name != rooms[j].name }
  }
}

// An unknown field is refused, since a misspelled `one_room` would otherwise scatter a series.
pub fn Office.read(source: [u8]) -> Office {
  claim if succeeds {
    every booking in result.bookings { meeting_count(booking) <= 1000 and not is_dateless(booking) }
  }

  claim if succeeds { have_distinct_names(result.rooms) }

  office = json.decode_strict<Office>(source)

  var names = Set<Text>(), ids = Set<Text>()
  for room in office.rooms {
    if not names.add(room.name) { fail InputError.repeated_room(room.name) }
  }

  for booking in office.bookings {
    if not ids.add(booking.id) { fail InputError.repeated_booking(booking.id) }
    if booking.repeat is some(repeat)
        and repeat.until is some(until)
        and until < booking.start.date() {
      fail InputError.ends_before_start(booking.id)
    }

    check_dates(booking)
  }

  office
}

// This only looks as far as the first meeting past the limit, since a series may have millions.
fn check_dates(booking: Booking) {
  claim succeeds == (meeting_count(booking) <= 1000 and not is_dateless(booking))

  if ends_before_first_date(booking) { fail InputError.no_dates(booking.id) }
  if booked_days(booking, most: max_meetings + 1).size > max_meetings {
    fail InputError.too_long(booking.id)
  }
}

fn is_printable(text: Str) -> Bool {
  not text.is_blank() and not text.chars.any(char => char.is_unsafe_to_print())
}
