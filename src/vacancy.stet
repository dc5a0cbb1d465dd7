// The check that a new schedule wastes no room: nobody waits while a suitable room is free, and
// nobody is moved from a room that they asked to keep and that stays free. It shares nothing with
// the search's board.
import ./calendar { Calendar, are_apart, are_tied }
import ./diary { are_diaries, first_in_way, write_diaries }
import ./roombook { Meeting }
import ./schedule { booking_of, is_valid, is_valid_request }
import ./suitable { meets_needs }

pub spec fn wastes_no_room(calendar: Calendar, asked: [Size?], after: [Size?]) -> Bool {
  asked.size == calendar.meetings.size
    and after.size == calendar.meetings.size
    and every i in 0..after.size {
      calendar.is_over(i)
        or (not waits_needlessly(calendar, after, i)
          and not moved_needlessly(calendar, asked, after, i))
    }
}

spec fn waits_needlessly(calendar: Calendar, after: [Size?], meeting: Int) -> Bool {
  require 0 <= meeting < after.size and after.size == calendar.meetings.size

  after[meeting] is none
    and not calendar.cannot_share_a_room(calendar.meetings[meeting].booking)
    and any number, room in calendar.office.rooms {
      meets_needs(room, booking_of(calendar, meeting)) and is_free(calendar, after, number, meeting)
    }
}

spec fn moved_needlessly(calendar: Calendar, asked: [Size?], after: [Size?], meeting: Int) -> Bool {
  require 0 <= meeting < after.size and after.size == calendar.meetings.size
  require asked.size == after.size

  asked[meeting] is some(room)
    and after[meeting] != room
    and is_free(calendar, after, room, meeting)
}

// For a one-room series, a room has to be free on every date that isn't over.
spec fn is_free(calendar: Calendar, schedule: [Size?], room: Int, meeting: Int) -> Bool {
  require 0 <= meeting < schedule.size and schedule.size == calendar.meetings.size

  every date in 0..schedule.size {
    if are_tied(calendar, meeting, date) {
      is_empty_during(calendar.meetings, schedule, room, calendar.meetings[date])
    }
  }
}

spec fn is_empty_during(
  meetings: [Meeting],
  schedule: [Size?],
  room: Int,
  wanted: Meeting,
) -> Bool {
  require schedule.size == meetings.size

  every i in 0..schedule.size {
    if schedule[i] == room { are_apart(meetings[i], wanted) }
  }
}

// A case holds the label of the meeting.
pub type Waste = needless_wait(Text) | needless_move(Text)

pub Waste is Shown {
  fn text(self) -> LogLine {
    match self {
      :needless_wait(label) => "{label} has no room, though one that suits it is free"
      :needless_move(label) => "{label} was moved from a room that stays free"
    }
  }
}

pub fn check_vacancies(calendar: Calendar, asked: [Size?], after: [Size?]) {
  proved require is_valid_request(calendar, asked) and is_valid(calendar, after)
  claim succeeds == wastes_no_room(calendar, asked, after)

  diaries = write_diaries(calendar, after)
  for meeting, room in after {
    invariant every i in 0..meeting {
      calendar.is_over(i)
        or (not waits_needlessly(calendar, after, i)
          and not moved_needlessly(calendar, asked, after, i))
    }

    // A one-room series' next date answers for the rest.
    if calendar.is_over(meeting) or calendar.first_tied(meeting) != meeting { continue }

    if room is none and has_free_room(calendar, after, diaries, meeting) {
      fail Waste.needless_wait(calendar.label(meeting))
    }

    if asked[meeting] is some(wanted)
        and room != wanted
        and first_in_way(calendar, after, diaries[wanted], wanted, calendar.tied_dates(meeting))
          is none {
      fail Waste.needless_move(calendar.label(meeting))
    }
  }
}

fn has_free_room(
  calendar: Calendar,
  schedule: [Size?],
  diaries: [List<Size>],
  meeting: Size,
) -> Bool {
  proved require is_valid(calendar, schedule) and are_diaries(calendar, schedule, diaries)
  proved require meeting < schedule.size and schedule[meeting] is none
  proved require not calendar.is_over(meeting)
  claim result == waits_needlessly(calendar, schedule, meeting)

  booking = calendar.meetings[meeting].booking
  if calendar.overlaps_itself(booking) { return false }
  dates = calendar.tied_dates(meeting)
  for room in calendar.rooms_for(booking) {
    other = first_in_way(calendar, schedule, diaries[room], room, dates)
    prove (other is none) == is_free(calendar, schedule, room, meeting)
    if other is none { return true }
  }

  false
}
