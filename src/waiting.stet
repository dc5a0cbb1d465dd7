// The order in which meetings take their turns, both in step 2 and as they wait for a room.
import ./calendar { Calendar }

type Turn { meeting: Size, booking: Size, people: i128, was_announced: Bool }

// Lists the meetings that could use a room and have none in a schedule. A one-room series is listed
// just once, by its next date. Those with an announced room come first, then those that bring most
// people, and then the earlier bookings.
pub fn waiting_list(calendar: Calendar, announced: [Size?], schedule: [Size?]) -> List<Size> {
  var turns = List<Turn>()
  for meeting, room in schedule {
    if room is none and can_wait(calendar, meeting) {
      turns.push(turn_of(calendar, announced, meeting))
    }
  }

  turns.sort_by(turn => (not turn.was_announced, -turn.people, turn.booking))
  turns.map(turn => turn.meeting)
}

fn can_wait(calendar: Calendar, meeting: Size) -> Bool {
  booking = calendar.meetings[meeting].booking
  not calendar.is_over(meeting)
    and calendar.first_tied(meeting) == meeting
    and not calendar.rooms_for(booking).is_empty()
    and not calendar.overlaps_itself(booking)
}

// A one-room series brings its people on each date that isn't over, but any date's announced room
// counts.
fn turn_of(calendar: Calendar, announced: [Size?], meeting: Size) -> Turn {
  booking = calendar.meetings[meeting].booking
  people = i128(calendar.booking(meeting).attendees) * calendar.tied_dates(meeting).size
  was_announced = if calendar.booking(meeting).one_room {
    calendar.by_booking[booking].any(date => announced[date] is not none)
  } else {
    announced[meeting] is not none
  }

  Turn { meeting, booking, people, was_announced }
}
