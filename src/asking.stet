// Step 2 of rule 7 in NOTES.md. A meeting that didn't pass step 1 asks for its announced room, and
// keeps it if that's still free when its turn comes. Those that are turned away are displaced.
import ./calendar { Calendar }
import ./occupancy { Occupancy }
import ./schedule { Schedule }
import ./waiting { waiting_list }

// A one-room series asks for its next announced room, or else for its last, and for no other if
// that won't do. A meeting that's over only asks for its own, and only if it would pass step 1 by
// itself, as `could_stay` says.
pub fn asked_rooms(calendar: Calendar, announced: [Size?], could_stay: [Bool]) -> Schedule {
  series_rooms = List.filled_by(calendar.by_booking.size, booking => {
    if calendar.overlaps_itself(booking) { return none }
    next = calendar.dates_left(booking).first_where(date => announced[date] is not none)
    announced[
      next else try calendar.by_booking[booking].last_where(date => announced[date] is not none)
    ]
  })

  List.filled_by(announced.size, meeting => {
    room = if calendar.booking(meeting).one_room {
      series_rooms[calendar.meetings[meeting].booking]
    } else {
      announced[meeting]
    }

    may_ask = if calendar.is_over(meeting) {
      could_stay[meeting] and room == announced[meeting]
    } else {
      calendar.could_use(meeting, room)
    }

    if may_ask { room } else { none }
  })
}

// Returns the rooms that meetings have once both steps are done.
pub fn kept_rooms(
  calendar: Calendar,
  announced: [Size?],
  promised: [Size?],
  asked: [Size?],
) -> Schedule {
  // A date that's over holds the room that it asks for until its series has had its turn.
  held = List.filled_by(asked.size, meeting => if calendar.is_over(meeting) {
    asked[meeting]
  } else {
    promised[meeting]
  })

  askers = waiting_list(calendar, announced, held).filter(meeting => asked[meeting] is not none)
  if askers.is_empty() { return held }

  var holdings = Holdings(calendar, held), turned_away = List<Size>()
  for meeting in askers {
    if not take_turn(calendar, asked, edit holdings, meeting) { turned_away.push(meeting) }
  }

  // A series that was turned away has let go of its dates that are over, and those may be all that
  // stood in the way of a meeting that's under way.
  for meeting in turned_away { _ = take_turn(calendar, asked, edit holdings, meeting) }

  holdings.rooms
}

// Gives a meeting and its tied dates the room that they ask for, or returns false if that's taken.
// The dates of their one-room series that are over can only keep it if they do.
fn take_turn(calendar: Calendar, asked: [Size?], edit holdings: Holdings, meeting: Size) -> Bool {
  series = calendar.by_booking[calendar.meetings[meeting].booking]
  past: List<Size> = if calendar.booking(meeting).one_room {
    series.filter(date => calendar.is_over(date))
  } else {
    []
  }

  for date in past { holdings.release(calendar, date) }

  room = asked[meeting] else panic("only those who ask for a room have a turn")
  if not holdings.take_if_free(calendar, calendar.tied_dates(meeting), room) { return false }
  for date in past {
    if asked[date] == room { _ = holdings.take_if_free(calendar, [date], room) }
  }

  true
}

// Who has which room so far.
type Holdings { rooms: Schedule, occupancy: Occupancy }

fn Holdings.new(calendar: Calendar, take rooms: Schedule) -> Holdings {
  var occupancy = Occupancy(calendar.meetings, calendar.office.rooms.size)
  for meeting, room in rooms {
    occupancy.toggle(room else continue, occupancy.times_of([calendar.meetings[meeting]]))
  }

  Holdings { rooms, occupancy }
}

fn Holdings.take_if_free(edit self, calendar: Calendar, dates: [Size], room: Size) -> Bool {
  times = @occupancy.times_of(dates.map(date => calendar.meetings[date]))
  if not @occupancy.is_free(room, times) { return false }
  @occupancy.toggle(room, times)
  for date in dates { @rooms[date] = room }
  true
}

fn Holdings.release(edit self, calendar: Calendar, meeting: Size) {
  room = @rooms[meeting].take() else return
  @occupancy.toggle(room, @occupancy.times_of([calendar.meetings[meeting]]))
}
