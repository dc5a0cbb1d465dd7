// The days on which a booking meets, worked out without the old module so that its dates can be
// checked. Days are counted from 1970-01-01, which was a Thursday.
import time { Date, DayNumber }
import ./office { Booking, Period, Positive, Repeat }

const last_day = 2_932_896  // 9999-12-31

pub spec fn is_booked_on(booking: Booking, day: DayNumber) -> Bool {
  first = booking.start.day()
  repeat = booking.repeat else return day == first

  fits_pattern(repeat, first, day)
    and (if repeat.count is some(count) { dates_before(repeat, first, day) < count })
    and (if repeat.until is some(until) { day <= time.epoch_day(until) })
    and every date in repeat.canceled { time.epoch_day(date) != day }
}

pub spec fn meeting_count(booking: Booking) -> Int { meetings_before(booking, last_day + 1) }

spec fn meetings_before(booking: Booking, day: Int) -> Int {
  range_list(booking.start.day(), day)
    .count(earlier => DayNumber.of(earlier) is some(date) and is_booked_on(booking, date))
}

// Whether a series ends before it has had any date, even a canceled one. One that ends by its count
// never does, though its dates may be after the year 9999.
pub spec fn is_dateless(booking: Booking) -> Bool {
  booking.repeat is some(repeat) and repeat.until is some(until) and every day: DayNumber {
    if day <= time.epoch_day(until) { not fits_pattern(repeat, booking.start.day(), day) }
  }
}

// Whether a series would meet on a day, if it never ended and nothing were canceled.
spec fn fits_pattern(repeat: Repeat, first: DayNumber, day: Int) -> Bool {
  first <= day
    and (period_of(repeat.period, day) - period_of(repeat.period, first)) % repeat.interval == 0
    and is_right_day_of_period(repeat, first, day)
}

spec fn is_right_day_of_period(repeat: Repeat, first: Int, day: Int) -> Bool {
  match repeat.period {
    :day => true
    :week if repeat.weekdays.is_empty() => (day - first).floor_mod(7) == 0
    :week => any weekday in repeat.weekdays { Int(weekday) == (day + 3).floor_mod(7) }
    :month => time.date_of_epoch_day(day).day == time.date_of_epoch_day(first).day
  }
}

// Numbers the days, the weeks from Monday to Sunday, or the months.
spec fn period_of(period: Period, day: Int) -> Int {
  match period {
    :day => day
    :week => (day + 3).floor_div(7)
    :month => time.date_of_epoch_day(day).year * 12 + time.date_of_epoch_day(day).month - 1
  }
}

// This includes the canceled ones.
spec fn dates_before(repeat: Repeat, first: DayNumber, day: Int) -> Int {
  range_list(first, day).count(earlier => fits_pattern(repeat, first, earlier))
}

pub fn ends_before_first_date(booking: Booking) -> Bool {
  claim result == is_dateless(booking)

  repeat = booking.repeat else return false
  until = repeat.until else return false
  first_date = next_date(repeat, booking.start.day(), booking.start.day()) else return true
  until.day_number() < first_date
}

// Lists the days on which a booking's meetings start, and stops once it has `most` of them.
pub fn booked_days(booking: Booking, most: Positive = Int.max_value()) -> List<DayNumber> {
  claim result.size == min(meeting_count(booking), most)
  claim if result.size < most {
    every day: DayNumber { result.has(day) == is_booked_on(booking, day) }
  }

  claim every j in 0..result.size {
    every i in 0..j { result[i] < result[j] }
  }

  first = booking.start.day()
  repeat = booking.repeat else return [first]
  last = if repeat.until is some(until) { until.day_number() } else { last_day }
  canceled = Set.of(repeat.canceled.map(date => date.day_number()))

  var days = List<DayNumber>(), counted = 0, from: Int = first
  while counted != repeat.count and days.size < most {
    invariant days.size == meetings_before(booking, from) and days.size <= most
    invariant counted == dates_before(repeat, first, from)
    invariant if repeat.count is some(count) { counted <= count }
    invariant every day: DayNumber { days.has(day) == (day < from and is_booked_on(booking, day)) }
    invariant every day in days { day < from }

    day = next_date(repeat, first, from) else break
    if day > last { break }
    proof count_grows_by_one(repeat, first, from, day)
    if not canceled.has(day) { days.push(day) }
    counted += 1
    proof meetings_grow(booking, from, day)
    from = day + 1
  }

  proof meetings_grow(booking, from, last_day + 1)
  prove if days.size < most {
    every day: DayNumber {
      if day >= from { not is_booked_on(booking, day) }
    }
  }

  days
}

proof fn meetings_grow(booking: Booking, from: Int, to: Int) {
  require booking.start.day() <= from <= to
  claim meetings_before(booking, from) <= meetings_before(booking, to)
  claim if (every day: DayNumber {
    if from <= day < to { not is_booked_on(booking, day) }
  }) {
    meetings_before(booking, from) == meetings_before(booking, to)
  }
}

proof fn count_grows_by_one(repeat: Repeat, first: DayNumber, from: Int, day: Int) {
  require first <= from <= day and fits_pattern(repeat, first, day)
  require every skipped in from..day { not fits_pattern(repeat, first, skipped) }
  claim dates_before(repeat, first, day) == dates_before(repeat, first, from)
  claim dates_before(repeat, first, day + 1) == dates_before(repeat, first, from) + 1
}

// Returns the earliest day from `from` on that fits the pattern, or none if the calendar has none.
// It jumps over the periods that the series skips, so a long interval costs nothing.
fn next_date(repeat: Repeat, first: DayNumber, from: Int) -> DayNumber? {
  require first <= from
  claim if result is some(day) { from <= day and fits_pattern(repeat, first, day) }
  claim every skipped in from..(result else last_day + 1) {
    not fits_pattern(repeat, first, skipped)
  }

  first_period = period_number(repeat.period, first)
  var next = from
  while DayNumber.of(next) is some(day) {
    invariant every skipped in from..next { not fits_pattern(repeat, first, skipped) }

    period = period_number(repeat.period, day)
    wait = periods_to_wait(period - first_period, repeat.interval)
    if wait > 0 {
      next = try start_of_period(repeat.period, i128(period) + wait)
    } else if has_right_day(repeat, first, day) {
      return day
    } else {
      next = day + 1
    }
  }

  none
}

fn periods_to_wait(elapsed: Int, interval: Positive) -> Int {
  require elapsed >= 0
  claim result >= 0 and (result == 0) == (elapsed % interval == 0)
  claim every later in elapsed..elapsed + result { later % interval != 0 }

  if elapsed % interval == 0 { 0 } else { interval - elapsed % interval }
}

fn has_right_day(repeat: Repeat, first: DayNumber, day: DayNumber) -> Bool {
  claim result == is_right_day_of_period(repeat, first, day)

  match repeat.period {
    :day => true
    :week if repeat.weekdays.is_empty() => (day - first) % 7 == 0
    :week => repeat.weekdays.any(weekday => Int(weekday) == (day + 3).floor_mod(7))
    :month => Date.from_day_number(day).day == Date.from_day_number(first).day
  }
}

fn period_number(period: Period, day: DayNumber) -> Int {
  claim result == period_of(period, day)

  match period {
    :day => day
    :week => (day + 3).floor_div(7)
    :month => {
      date = Date.from_day_number(day)
      date.year * 12 + date.month - 1
    }
  }
}

// Returns none if the period starts after the calendar ends.
fn start_of_period(period: Period, number: i128) -> DayNumber? {
  proved require number > period_of(period, -719_528)
  claim every day: DayNumber {
    (result is some(start) and start <= day) == (number <= period_of(period, day))
  }

  if number > last_day { return none }
  small = Int(number)
  match period {
    :day => DayNumber.of(small)
    :week => DayNumber.of(small * 7 - 3)
    :month => {
      date = try Date.of(small / 12, small % 12 + 1, 1)
      date.day_number()
    }
  }
}
