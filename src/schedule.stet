// What makes a schedule valid, and the check that it has to pass before and after the search.
import ./calendar { Calendar, are_apart }
import ./office { Booking }
import ./roombook { Meeting }
import ./suitable { meets_needs, suits }

// For each of a calendar's meetings, the index of its room, or none if it has no room.
pub type Schedule = List<Size?>

pub spec fn is_valid(calendar: Calendar, schedule: [Size?]) -> Bool {
  schedule.size == calendar.meetings.size
    and rooms_are_suitable(calendar, schedule)
    and no_room_is_shared(calendar.meetings, schedule)
    and series_are_together(calendar, schedule)
}

// Meetings ask for rooms by the same rules, except that two may ask for the same one.
pub spec fn is_valid_request(calendar: Calendar, asked: [Size?]) -> Bool {
  asked.size == calendar.meetings.size
    and rooms_are_suitable(calendar, asked)
    and series_are_together(calendar, asked)
}

// Each of these three rules is about as many meetings as the schedule covers.
spec fn rooms_are_suitable(calendar: Calendar, schedule: [Size?]) -> Bool {
  require schedule.size <= calendar.meetings.size

  every i in 0..schedule.size {
    if schedule[i] is some(room) {
      room < calendar.office.rooms.size
        and meets_needs(calendar.office.rooms[room], booking_of(calendar, i))
    }
  }
}

spec fn no_room_is_shared(meetings: [Meeting], schedule: [Size?]) -> Bool {
  require schedule.size <= meetings.size

  every j in 0..schedule.size {
    every i in 0..j {
      if schedule[i] is not none and schedule[i] == schedule[j] {
        are_apart(meetings[i], meetings[j])
      }
    }
  }
}

// A one-room series has the same room on every date, or none, except that a date that's over may go
// without.
spec fn series_are_together(calendar: Calendar, schedule: [Size?]) -> Bool {
  require schedule.size <= calendar.meetings.size

  every j in 0..schedule.size {
    every i in 0..j {
      if calendar.meetings[i].booking == calendar.meetings[j].booking
          and booking_of(calendar, j).one_room
          and not has_lapsed(calendar, schedule, i)
          and not has_lapsed(calendar, schedule, j) {
        schedule[i] == schedule[j]
      }
    }
  }
}

spec fn has_lapsed(calendar: Calendar, schedule: [Size?], meeting: Size) -> Bool {
  require meeting < schedule.size <= calendar.meetings.size

  schedule[meeting] is none and calendar.is_over(meeting)
}

pub spec fn booking_of(calendar: Calendar, meeting: Int) -> Booking {
  require 0 <= meeting < calendar.meetings.size

  calendar.office.bookings[calendar.meetings[meeting].booking]
}

// A case holds the label of the meeting at which the fault was found.
pub type Fault = wrong_size | unsuitable(Text) | double_booked(Text) | split_series(Text)

pub Fault is Shown {
  fn text(self) -> LogLine {
    match self {
      :wrong_size => "it doesn't have one entry for each meeting"
      :unsuitable(label) => "{label} is in a room that doesn't suit it"
      :double_booked(label) => "{label} is in a room that's already taken"
      :split_series(label) => "{label} isn't in the same room as the rest of its series"
    }
  }
}

pub fn validate(calendar: Calendar, schedule: [Size?]) {
  claim succeeds == is_valid(calendar, schedule)

  if schedule.size != calendar.meetings.size { fail Fault.wrong_size }
  check_suitable(calendar, schedule)
  check_unshared(calendar, schedule)
  check_together(calendar, schedule)
}

pub fn validate_request(calendar: Calendar, asked: [Size?]) {
  claim succeeds == is_valid_request(calendar, asked)

  if asked.size != calendar.meetings.size { fail Fault.wrong_size }
  check_suitable(calendar, asked)
  check_together(calendar, asked)
}

fn check_suitable(calendar: Calendar, schedule: [Size?]) {
  require schedule.size == calendar.meetings.size
  claim succeeds == rooms_are_suitable(calendar, schedule)

  for meeting, given in schedule {
    room = calendar.office.rooms.get(given else continue)
      else fail Fault.unsuitable(calendar.label(meeting))
    if not suits(room, calendar.booking(meeting)) { fail Fault.unsuitable(calendar.label(meeting)) }
  }
}

// The meetings are in order of start, so each can only clash with the latest one in its room.
fn check_unshared(calendar: Calendar, schedule: [Size?]) {
  require schedule.size == calendar.meetings.size
  claim succeeds == no_room_is_shared(calendar.meetings, schedule)

  meetings = calendar.meetings
  var latest = Map<Size, Size>()
  for meeting, given in schedule {
    invariant every room, last in latest { last < meeting and schedule[last] == room }
    invariant every i in 0..meeting {
      if schedule[i] is some(room) {
        latest.get(room) is some(last) and meetings[i].end.minutes <= meetings[last].end.minutes
      }
    }

    room = given else continue
    if latest.get(room) is some(last)
        and meetings[last].end.minutes > meetings[meeting].start.minutes {
      fail Fault.double_booked(calendar.label(meeting))
    }

    latest[room] = meeting
  }
}

fn check_together(calendar: Calendar, schedule: [Size?]) {
  require schedule.size == calendar.meetings.size
  claim succeeds == series_are_together(calendar, schedule)

  meetings = calendar.meetings
  var first_dates = Map<Size, Size>()
  for meeting, given in schedule {
    invariant every series, first in first_dates {
      first < meeting
        and meetings[first].booking == series
        and not has_lapsed(calendar, schedule, first)
    }

    invariant every i in 0..meeting {
      if booking_of(calendar, i).one_room and not has_lapsed(calendar, schedule, i) {
        first_dates.get(meetings[i].booking) is some(first) and schedule[i] == schedule[first]
      }
    }

    if not calendar.booking(meeting).one_room { continue }
    if given is none and calendar.is_over(meeting) { continue }
    first = first_dates.get_or_insert(meetings[meeting].booking, meeting)
    if given != schedule[first] { fail Fault.split_series(calendar.label(meeting)) }
  }
}
