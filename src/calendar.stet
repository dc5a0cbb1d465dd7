// The meetings that the old module expanded, and the rooms that it found for them, once they've
// been checked. A schedule only gives each meeting a room, and no other module can write their
// times.
import time { DayNumber }
import ./office { Booking, Office }
import ./recurrence { booked_days, is_booked_on }
import ./roombook { Meeting }
import ./suitable { Filter, check_lists, is_right_list, lists_suitable_rooms, suits }
import ./wall_time { WallTime }

pub type Calendar {
  pub readonly office: Office,
  pub readonly meetings: List<Meeting>,
  pub readonly by_booking: List<List<Size>>,  // for each booking, the indexes of its meetings
  pub readonly suitable: Filter,
  pub readonly now: WallTime?,  // the time that the user gave, if any
}
  claim lists_suitable_rooms(@office, @suitable)
  claim have_booked_times(@office.bookings, @meetings)
  claim is_in_order(@meetings)
  claim have_booked_dates(@office.bookings, @meetings)
  claim @by_booking.size == @office.bookings.size
  claim every booking, dates in @by_booking { lists_meetings_of(booking, @meetings, dates) }

spec fn have_booked_times(bookings: [Booking], meetings: [Meeting]) -> Bool {
  every meeting in meetings {
    meeting.booking < bookings.size and is_at_booked_time(meeting, bookings[meeting.booking])
  }
}

// A meeting is its booking's first one, a whole number of days later.
spec fn is_at_booked_time(meeting: Meeting, booking: Booking) -> Bool {
  delay = meeting.start.minutes - booking.start.minutes
  delay >= 0
    and delay % (24 * 60) == 0
    and meeting.end.minutes == booking.end.minutes + delay
    and (booking.repeat is not none or delay == 0)
}

spec fn is_in_order(meetings: [Meeting]) -> Bool {
  every j in 0..meetings.size {
    every i in 0..j { meetings[i].start.minutes <= meetings[j].start.minutes }
  }
}

spec fn have_booked_dates(bookings: [Booking], meetings: [Meeting]) -> Bool {
  opaque
  every number, booking in bookings { meets_as_booked(number, booking, meetings) }
}

// A booking has one meeting on each day that it asked for, and none on any other.
spec fn meets_as_booked(number: Int, booking: Booking, meetings: [Meeting]) -> Bool {
  opaque
  (every day: DayNumber {
    is_booked_on(booking, day) == any i in 0..meetings.size { is_on(meetings[i], number, day) }
  })
    and every j in 0..meetings.size {
      every i in 0..j {
        if meetings[j].booking == number { not is_on(meetings[i], number, meetings[j].start.day()) }
      }
    }
}

spec fn is_on(meeting: Meeting, booking: Int, day: Int) -> Bool {
  meeting.booking == booking and meeting.start.day() == day
}

pub spec fn lists_meetings_of(booking: Int, meetings: [Meeting], dates: [Size]) -> Bool {
  (every date in dates { date < meetings.size and meetings[date].booking == booking })
    and (every i in 0..meetings.size {
      if meetings[i].booking == booking { dates.has(i) }
    })
    and every j in 0..dates.size {
      every i in 0..j { dates[i] < dates[j] }
    }
}

pub type BadMeeting = unknown_booking | wrong_time(id: Text) | wrong_dates(id: Text) | out_of_order

pub BadMeeting is Shown {
  fn text(self) -> LogLine {
    match self {
      :unknown_booking => "a meeting belongs to no booking"
      :wrong_time(id) => "{id} isn't at the time that was booked"
      :wrong_dates(id) => "{id} doesn't have just the dates that were booked"
      :out_of_order => "the meetings aren't in order of time"
    }
  }
}

pub fn Calendar.new(
  take office: Office,
  take meetings: List<Meeting>,
  take suitable: Filter,
  now: WallTime? = none,
) -> Calendar {
  claim succeeds
    == (have_booked_times((old office).bookings, old meetings)
      and is_in_order(old meetings)
      and have_booked_dates((old office).bookings, old meetings)
      and lists_suitable_rooms(old office, old suitable))
  claim if succeeds {
    result.office == old office and result.meetings == old meetings and result.now == now
  }

  check_times(office.bookings, meetings)
  by_booking = group_by_booking(office.bookings.size, meetings)
  for number, booking in office.bookings {
    if not has_booked_dates(number, booking, meetings, by_booking[number]) {
      fail BadMeeting.wrong_dates(booking.id)
    }
  }

  check_lists(office, suitable)
  Calendar { office, meetings, by_booking, suitable, now }
}

fn check_times(bookings: [Booking], meetings: [Meeting]) {
  claim succeeds == (have_booked_times(bookings, meetings) and is_in_order(meetings))

  for index, meeting in meetings {
    booking = bookings.get(meeting.booking) else fail BadMeeting.unknown_booking
    if not has_booked_time(meeting, booking) { fail BadMeeting.wrong_time(booking.id) }
    if index > 0 and meeting.start.minutes < meetings[index - 1].start.minutes {
      fail BadMeeting.out_of_order
    }
  }
}

fn group_by_booking(booking_count: Size, meetings: [Meeting]) -> List<List<Size>> {
  proved require every meeting in meetings { meeting.booking < booking_count }
  claim result.size == booking_count
  claim every booking, dates in result { lists_meetings_of(booking, meetings, dates) }

  var groups = List.filled(booking_count, List<Size>())
  for index, meeting in meetings { groups[meeting.booking].push(index) }

  groups
}

fn has_booked_dates(number: Size, booking: Booking, meetings: [Meeting], dates: [Size]) -> Bool {
  proved require is_in_order(meetings) and lists_meetings_of(number, meetings, dates)
  claim result == meets_as_booked(number, booking, meetings)

  days = dates.map(date => meetings[date].start.day())
  booked = booked_days(booking)

  prove if meets_as_booked(number, booking, meetings) { days == booked } by {
    same_members_sorted(days, booked, (a, b) => a < b)
  }

  days == booked
}

fn has_booked_time(meeting: Meeting, booking: Booking) -> Bool {
  is_on_possible_date = meeting.start == booking.start
    or (booking.repeat is not none and meeting.start.minutes > booking.start.minutes)

  is_on_possible_date
    and meeting.start.minute_of_day() == booking.start.minute_of_day()
    and meeting.end.minutes - meeting.start.minutes == booking.end.minutes - booking.start.minutes
}

// Returns the booking that a meeting is a date of.
pub fn Calendar.booking(self, meeting: Size) -> read Booking {
  require meeting < @meetings.size

  @office.bookings[@meetings[meeting].booking]
}

// Returns the rooms that suit a booking.
pub fn Calendar.rooms_for(self, booking: Size) -> [Size] {
  require booking < @office.bookings.size
  claim is_right_list(@office.rooms, @office.bookings[booking], result)

  @suitable.lists[@suitable.list_of[booking]]
}

// Returns true if an announced room still exists, and suits a meeting.
pub fn Calendar.could_use(self, meeting: Size, announced: Size?) -> Bool {
  announced is some(number)
    and @office.rooms.get(number) is some(room)
    and suits(room, @booking(meeting))
}

// Names a meeting for a message, as in "standup@2027-01-11T09:00".
pub fn Calendar.label(self, meeting: Size) -> Text {
  require meeting < @meetings.size

  "{@booking(meeting).id}@{@meetings[meeting].start}"
}

pub spec fn are_apart(a: Meeting, b: Meeting) -> Bool {
  a.end.minutes <= b.start.minutes or b.end.minutes <= a.start.minutes
}

pub fn Calendar.has_started(self, meeting: Size) -> Bool {
  require meeting < @meetings.size

  @now is some(moment) and @meetings[meeting].start.minutes <= moment.minutes
}

pub fn Calendar.is_over(self, meeting: Size) -> Bool {
  require meeting < @meetings.size

  @now is some(moment) and @meetings[meeting].end.minutes <= moment.minutes
}

// Returns true if a meeting has started, or the first date of its one-room series has. It then has
// to stay in its kept room, if it has one.
pub fn Calendar.is_too_late_to_move(self, meeting: Size) -> Bool {
  require meeting < @meetings.size

  @has_started(meeting)
    or (@booking(meeting).one_room and @has_started(@by_booking[@meetings[meeting].booking][0]))
}

// Returns a booking's meetings that aren't over, in order of time.
pub fn Calendar.dates_left(self, booking: Size) -> [Size] {
  require booking < @office.bookings.size
  claim every i: Size {
    result.has(i) == (i < @meetings.size and @meetings[i].booking == booking and not @is_over(i))
  }

  claim every j in 0..result.size {
    every i in 0..j { result[i] < result[j] }
  }

  // They're all of one length, so they end in the order that they start.
  dates = @by_booking[booking]
  dates[dates.partition_point(date => @is_over(date))..]
}

pub spec fn are_in_one_series(calendar: Calendar, a: Size, b: Size) -> Bool {
  require a < calendar.meetings.size and b < calendar.meetings.size

  calendar.meetings[a].booking == calendar.meetings[b].booking and calendar.booking(a).one_room
}

// Whether two meetings get a room together or not at all. One that's over is tied to no other.
pub spec fn are_tied(calendar: Calendar, a: Size, b: Size) -> Bool {
  require a < calendar.meetings.size and b < calendar.meetings.size

  a == b
    or (are_in_one_series(calendar, a, b) and not calendar.is_over(a) and not calendar.is_over(b))
}

pub fn Calendar.first_tied(self, meeting: Size) -> Size {
  require meeting < @meetings.size
  claim result <= meeting and are_tied(self, result, meeting)
  claim every i in 0..result { not are_tied(self, i, meeting) }

  if not @booking(meeting).one_room or @is_over(meeting) { return meeting }
  @dates_left(@meetings[meeting].booking)[0]
}

pub fn Calendar.tied_dates(self, meeting: Size) -> List<Size> {
  require meeting < @meetings.size
  claim every i: Size {
    result.has(i) == (i < @meetings.size and are_tied(self, meeting, i))
  }

  if not @booking(meeting).one_room or @is_over(meeting) { return [meeting] }
  @dates_left(@meetings[meeting].booking)
}

// Whether a booking needs one room for its meetings that aren't over, though two of those overlap.
pub spec fn Calendar.cannot_share_a_room(self, booking: Size) -> Bool {
  require booking < @office.bookings.size

  any j in 0..@meetings.size {
    any i in 0..j {
      @meetings[i].booking == booking
        and are_tied(self, i, j)
        and not are_apart(@meetings[i], @meetings[j])
    }
  }
}

// Returns true if a one-room series has a meeting that isn't over, and lasts into its next.
pub fn Calendar.overlaps_itself(self, booking: Size) -> Bool {
  require booking < @office.bookings.size
  claim result == @cannot_share_a_room(booking)

  if not @office.bookings[booking].one_room { return false }
  dates = @dates_left(booking)
  for next in 1..dates.size {
    if @meetings[dates[next]].start.minutes < @meetings[dates[next - 1]].end.minutes { return true }
  }

  false
}

// The harm, from an organizer's side: no meeting is printed with a date that I canceled, or that's
// after the last one that I gave.
pub proof fn no_meeting_on_an_unwanted_date(calendar: Calendar, mine: Size) {
  require mine < calendar.meetings.size
  claim if calendar.booking(mine).repeat is some(repeat) {
    not repeat.canceled.has(calendar.meetings[mine].start.date())
      and if repeat.until is some(until) {
        time.epoch_day(calendar.meetings[mine].start.date()) <= time.epoch_day(until)
      }
  }

  meeting = calendar.meetings[mine]
  prove meets_as_booked(meeting.booking, calendar.booking(mine), calendar.meetings)
}

// And a meeting that I booked just once is there, at the times that I gave.
pub proof fn no_single_meeting_is_lost(calendar: Calendar, mine: Size) {
  require mine < calendar.office.bookings.size and calendar.office.bookings[mine].repeat is none
  claim any meeting in calendar.meetings {
    meeting.booking == mine
      and meeting.start == calendar.office.bookings[mine].start
      and meeting.end == calendar.office.bookings[mine].end
  }

  booking = calendar.office.bookings[mine]
  prove meets_as_booked(mine, booking, calendar.meetings)
}
