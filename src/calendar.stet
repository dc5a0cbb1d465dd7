// The meetings that the old module expanded, once they've been checked. A schedule only gives each
// of them a room, and no other module can write their times.
import ./office { Booking, Office }
import ./roombook { Meeting }

pub type Calendar { pub readonly office: Office, pub readonly meetings: List<Meeting> }
  claim every meeting in @meetings {
    meeting.booking < @office.bookings.size
      and is_at_booked_time(meeting, @office.bookings[meeting.booking])
  }
  claim is_in_order(@meetings)

// A meeting is its booking's first one, a whole number of days later.
spec fn is_at_booked_time(meeting: Meeting, booking: Booking) -> Bool {
  delay = meeting.start.minutes - booking.start.minutes
  delay >= 0
    and delay % (24 * 60) == 0
    and meeting.end.minutes == booking.end.minutes + delay
    and (booking.repeat is not none or delay == 0)
}

spec fn is_in_order(meetings: [Meeting]) -> Bool {
  every j in 0..meetings.size {
    every i in 0..j { meetings[i].start.minutes <= meetings[j].start.minutes }
  }
}

pub type BadMeeting = unknown_booking | wrong_time(id: Text) | out_of_order

pub BadMeeting is Shown {
  fn text(self) -> LogLine {
    match self {
      :unknown_booking => "a meeting belongs to no booking"
      :wrong_time(id) => "{id} isn't at the time that was booked"
      :out_of_order => "the meetings aren't in order of time"
    }
  }
}

pub fn Calendar.new(take office: Office, take meetings: List<Meeting>) -> Calendar {
  claim if succeeds {
    result.office == old office and result.meetings == old meetings
  }

  for index, meeting in meetings {
    booking = office.bookings.get(meeting.booking) else fail BadMeeting.unknown_booking
    if not has_booked_time(meeting, booking) { fail BadMeeting.wrong_time(booking.id) }
    if index > 0 and meeting.start.minutes < meetings[index - 1].start.minutes {
      fail BadMeeting.out_of_order
    }
  }

  Calendar { office, meetings }
}

fn has_booked_time(meeting: Meeting, booking: Booking) -> Bool {
  is_on_possible_date = meeting.start == booking.start
    or (booking.repeat is not none and meeting.start.minutes > booking.start.minutes)

  is_on_possible_date
    and meeting.start.minute_of_day() == booking.start.minute_of_day()
    and meeting.end.minutes - meeting.start.minutes == booking.end.minutes - booking.start.minutes
}

// Returns the booking that a meeting is a date of.
pub fn Calendar.booking(self, meeting: Size) -> read Booking {
  require meeting < @meetings.size

  @office.bookings[@meetings[meeting].booking]
}

// Names a meeting for a message, as in "standup@2027-01-11T09:00".
pub fn Calendar.label(self, meeting: Size) -> Text {
  require meeting < @meetings.size

  "{@booking(meeting).id}@{@meetings[meeting].start}"
}
