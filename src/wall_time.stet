// A reading of the building's wall clock, to the minute. It has no time zone, so a series that
// meets at 09:00 still does after the clocks change.
import time

const minutes_per_day = 24 * 60

// Counted from 1970-01-01T00:00, and within the years 0 to 9999.
pub type Minutes = Int where -719_528 * minutes_per_day <= it < 2_932_897 * minutes_per_day

pub data WallTime { minutes: Minutes }

pub WallTime is Shown {
  fn text(self) -> Text { "{@date()}T{@clock()}" }
}

pub WallTime is FromText {
  misfit = "must be a date and a time, such as 2027-01-11T09:00"

  fn read(text: Str) -> WallTime? {
    (date_text, some(clock_text)) = text.cut('T') else return none
    if clock_text.size != "HH:MM".size { return none }
    date = try time.Date.parse(date_text)
    clock = try time.TimeOfDay.parse(clock_text)
    WallTime { minutes: date.day_number() * minutes_per_day + clock.hour * 60 + clock.minute }
  }
}

pub fn WallTime.date(self) -> time.Date { time.date(Moment.from_seconds(@minutes * 60)) }

pub fn WallTime.day(self) -> time.DayNumber {
  claim result * (24 * 60) <= @minutes < (result + 1) * (24 * 60)

  @minutes.floor_div(minutes_per_day)
}

pub fn WallTime.minute_of_day(self) -> Int { @minutes.floor_mod(minutes_per_day) }

// Returns the time of day as HH:MM.
pub fn WallTime.clock(self) -> Text {
  "{(@minute_of_day() / 60).zero_pad(2)}:{(@minute_of_day() % 60).zero_pad(2)}"
}

expect WallTime.read("1970-01-02T01:01") == WallTime { minutes: 1501 }
expect WallTime.read("2027-02-29T09:00") is none
expect WallTime.read("2027-01-11T09:00:30") is none
expect WallTime.read("2027-01-11T24:00") is none

test "a time reads back as it's printed" (wall_time: WallTime) {
  expect WallTime.read("{wall_time}") == wall_time
}

test "the first and last minutes of the calendar are times" {
  text = each("0000-01-01T00:00", "9999-12-31T23:59")
  expect WallTime.read(text) is some(wall_time) and "{wall_time}" == text
}
