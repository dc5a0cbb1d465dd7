// A plain model of the rules, for the tests on generated offices. It works on bare schedules, and
// shares no code with the search or the checks.
import ./office { Booking, Room }
import ./plan { Plan }
import ./roombook { Meeting }
import ./wall_time { WallTime }

pub fn is_over(plan: Plan, meeting: Size) -> Bool {
  plan.calendar.now is some(now) and plan.calendar.meetings[meeting].end.minutes <= now.minutes
}

pub fn has_past(plan: Plan) -> Bool {
  List.filled_by(plan.after.size, meeting => is_over(plan, meeting)).has(true)
}

// Returns a meeting and the rest of its one-room series, even the dates that are over.
pub fn series_of(plan: Plan, meeting: Size) -> List<Size> {
  booking = plan.calendar.booking(meeting)
  List
    .filled_by(plan.after.size, other => Size(other))
    .filter(
      other => other == meeting or (booking.one_room and plan.calendar.booking(other) == booking)
    )
}

// Returns the meetings that have to be in the same room as this one, itself included.
pub fn party_of(plan: Plan, meeting: Size) -> List<Size> {
  if is_over(plan, meeting) { return [meeting] }
  series_of(plan, meeting).filter(date => not is_over(plan, date))
}

pub fn overlap(a: Meeting, b: Meeting) -> Bool {
  max(a.start.minutes, b.start.minutes) < min(a.end.minutes, b.end.minutes)
}

pub fn suits(room: Room, booking: Booking) -> Bool {
  room.seats >= booking.attendees and booking.equipment.all(item => room.equipment.has(item))
}

// Returns the meetings that a schedule has in a room while this one's party would need it.
pub fn meetings_in_way(plan: Plan, schedule: [Size?], room: Size, meeting: Size) -> List<Size> {
  (meetings, party) = (plan.calendar.meetings, party_of(plan, meeting))
  List
    .filled_by(meetings.size, other => Size(other))
    .filter(
      other => schedule[other] == room
        and party.any(member => overlap(meetings[member], meetings[other]))
    )
}

// Returns true if a room could hold a meeting's party beside whoever else a schedule has there.
pub fn has_space(plan: Plan, schedule: [Size?], room: Size, meeting: Size) -> Bool {
  (meetings, party) = (plan.calendar.meetings, party_of(plan, meeting))
  meetings_in_way(plan, schedule, room, meeting).is_empty()
    and party.all(a => party.all(b => a == b or not overlap(meetings[a], meetings[b])))
}

// Lists the meetings that have an kept room, and have started or are in a one-room series that has.
pub fn pinned_meetings(plan: Plan, now: WallTime) -> List<Size> {
  var pinned = List<Size>()
  for index, meeting in plan.calendar.meetings {
    if meeting.start.minutes <= now.minutes {
      pinned.extend(series_of(plan, index).filter(date => plan.baseline.kept[date] is not none))
    }
  }

  pinned
}

// Returns true if a meeting can get a room by a chain in which each party pushes out just one
// other.
pub fn has_chain(
  plan: Plan,
  schedule: [Size?],
  meeting: Size,
  length: Int,
  pinned: [Size],
) -> Bool {
  party = party_of(plan, meeting)
  booking = plan.calendar.booking(meeting)
  for number, room in plan.calendar.office.rooms {
    if not suits(room, booking) { continue }

    var moved = copy schedule
    for member in party { moved[member] = number }
    clashing = List
      .filled_by(moved.size, other => Size(other))
      .filter(
        other => moved[other] == number
          and party.any(
            member => member != other
              and overlap(plan.calendar.meetings[member], plan.calendar.meetings[other])
          )
      )

    first = clashing.first() else return true
    pushed = party_of(plan, first)
    if length == 0
        or party.has(first)
        or pinned.has(first)
        or not clashing.all(other => pushed.has(other)) {
      continue
    }

    for member in pushed { moved[member] = none }
    if has_chain(plan, moved, first, length - 1, pinned + party) { return true }
  }

  false
}

pub fn can_be_spared(plan: Plan, meeting: Size) -> Bool {
  kept_room = plan.baseline.kept[meeting] else return false
  if plan.after[meeting] == kept_room { return false }
  in_way = meetings_in_way(plan, plan.after, kept_room, meeting)
  other = in_way.first() else return true
  if not in_way.all(each => party_of(plan, other).has(each)) { return false }

  var gone_back = copy plan.after
  for member in party_of(plan, meeting) { gone_back[member] = kept_room }
  for number, room in plan.calendar.office.rooms {
    is_free = meetings_in_way(plan, gone_back, number, other).is_empty()
    if is_free and suits(room, plan.calendar.booking(other)) { return true }
  }

  false
}

// Tries every way to give rooms to the wanted meetings, of which the first few have been given one.
pub fn can_fit(plan: Plan, wanted: [Size], edit given: List<Size>, pinned: [Size] = []) -> Bool {
  meeting = wanted.get(given.size) else return true
  booking = plan.calendar.booking(meeting)
  for number, room in plan.calendar.office.rooms {
    if pinned.has(meeting) and plan.baseline.kept[meeting] != number { continue }
    var is_allowed = suits(room, booking)
    for at, other_room in given {
      other = wanted[at]
      is_clash = other_room == number
        and overlap(plan.calendar.meetings[meeting], plan.calendar.meetings[other])
      is_split =
        other_room != number and booking.one_room and plan.calendar.booking(other) == booking
      if is_clash or is_split { is_allowed = false }
    }

    if not is_allowed { continue }
    given.push(number)
    if can_fit(plan, wanted, edit given, pinned) { return true }
    _ = given.pop()
  }

  false
}

// Returns true if at one minute, a chain that moves no pinned meeting leads to an empty room.
fn reaches_empty_room(plan: Plan, meeting: Size, minute: Int, pinned: [Size]) -> Bool {
  meetings = plan.calendar.meetings
  under_way = List
    .filled_by(meetings.size, other => Size(other))
    .filter(other => meetings[other].start.minutes <= minute < meetings[other].end.minutes)
  for number, room in plan.calendar.office.rooms {
    if not suits(room, plan.calendar.booking(meeting)) { continue }
    other = under_way.first_where(held => plan.after[held] == number) else return true
    if pinned.has(other) { continue }
    if reaches_empty_room(plan, other, minute, pinned + [other]) { return true }
  }

  false
}

// A generated office's times are all on the half hour.
pub fn is_shut_out(plan: Plan, meeting: Size, pinned: [Size]) -> Bool {
  for date in party_of(plan, meeting) {
    Meeting { start, end, .. } = plan.calendar.meetings[date]
    for minute in start.minutes..end.minutes by 30 {
      if not reaches_empty_room(plan, date, minute, pinned) { return true }
    }
  }

  false
}

// Returns a meeting's hours and room as they were announced, or none if it had no room.
pub fn entry_of(yesterday: Plan, today: Plan, meeting: Size) -> (Meeting, Text)? {
  for index, entry in yesterday.calendar.meetings {
    if yesterday.calendar.booking(index).id == today.calendar.booking(meeting).id
        and entry.start.date() == today.calendar.meetings[meeting].start.date() {
      return (entry, yesterday.calendar.office.rooms[try yesterday.after[index]].name)
    }
  }

  none
}

// Returns the room that a meeting or its one-room series asks for, if that exists and suits it.
pub fn asked_room(yesterday: Plan, today: Plan, meeting: Size) -> Size? {
  dates = series_of(today, meeting).filter(date => entry_of(yesterday, today, date) is not none)
  date = dates.first_where(each => not is_over(today, each)) else try dates.last()
  (_, name) = try entry_of(yesterday, today, date)
  today.calendar.office.rooms.find_where(
    room => room.name == name and suits(room, today.calendar.booking(meeting))
  )
}

// Returns the rooms that are kept in steps 1 and 2, and the displaced meetings in their order.
pub fn kept_rooms(yesterday: Plan, today: Plan) -> (List<Size?>, List<Size>) {
  meetings = today.calendar.meetings
  var kept = List<Size?>(), others = List<Size>(), displaced = List<Size>()
  for meeting in 0..meetings.size {
    (party, asked) = (party_of(today, meeting), asked_room(yesterday, today, meeting))
    passes = party.all(
      date => entry_of(yesterday, today, date) is some((entry, name))
        and entry.start.minutes <= meetings[date].start.minutes
        and meetings[date].end.minutes <= entry.end.minutes
        and asked is some(room)
        and today.calendar.office.rooms[room].name == name
    )
    kept.push(if passes { asked } else { none })
    has_entry = series_of(today, meeting).any(date => entry_of(yesterday, today, date) is not none)
    if has_entry and not passes and party[0] == meeting and not is_over(today, meeting) {
      others.push(meeting)
    }
  }

  others.sort_by(
    meeting => (
      -today.calendar.booking(meeting).attendees * party_of(today, meeting).size,
      meetings[meeting].booking,
    )
  )

  // Those who are turned away ask once more, since the displaced let go of their past dates.
  passing = copy kept
  for is_last_turn in [false, true] {
    for meeting in others {
      if kept[meeting] is not none { continue }
      series = series_of(today, meeting)
      for date in series { kept[date] = none }
      if asked_room(yesterday, today, meeting) is some(room)
          and has_space(today, kept, room, meeting) {
        for date in party_of(today, meeting) { kept[date] = room }
        for date in series {
          if passing[date] == room and has_space(today, kept, room, date) { kept[date] = room }
        }
      } else if is_last_turn {
        displaced.push(meeting)
      }
    }
  }

  (kept, displaced)
}
