// The check that nobody is moved when the one meeting in their way could have another room. A
// one-room series counts as one meeting on either side. It shares nothing with the search's board.
import ./calendar { Calendar, are_apart, are_tied }
import ./diary { are_diaries, first_in_way, is_diary, overlapping, write_diaries }
import ./schedule { booking_of, is_valid }
import ./suitable { meets_needs }

pub spec fn no_move_can_be_spared(calendar: Calendar, kept: [Size?], after: [Size?]) -> Bool {
  opaque
  kept.size == calendar.meetings.size
    and after.size == calendar.meetings.size
    and every i in 0..after.size { not can_be_spared(calendar, kept, after, i) }
}

spec fn can_be_spared(calendar: Calendar, kept: [Size?], after: [Size?], moved: Int) -> Bool {
  require 0 <= moved < after.size and after.size == calendar.meetings.size
  require kept.size == after.size

  kept[moved] is some(kept_room) and after[moved] != kept_room and any other in 0..after.size {
    is_in_way(calendar, after, kept_room, moved, other)
      and is_free_but_for(calendar, after, kept_room, moved, other)
      and can_give_way(calendar, after, other, moved)
  }
}

// Whether another room that suits a meeting is free, or would be once `moved` had gone back.
spec fn can_give_way(calendar: Calendar, schedule: [Size?], meeting: Int, moved: Int) -> Bool {
  require schedule.size == calendar.meetings.size
  require 0 <= meeting < schedule.size and 0 <= moved < schedule.size

  any number, room in calendar.office.rooms {
    schedule[meeting] != number
      and meets_needs(room, booking_of(calendar, meeting))
      and is_free_but_for(calendar, schedule, number, meeting, moved)
  }
}

// Whether a meeting would find a room free, if `leaver` and the dates that are tied to it left.
spec fn is_free_but_for(
  calendar: Calendar,
  schedule: [Size?],
  room: Int,
  meeting: Int,
  leaver: Int,
) -> Bool {
  require schedule.size == calendar.meetings.size
  require 0 <= meeting < schedule.size and 0 <= leaver < schedule.size

  every i in 0..schedule.size {
    if is_in_way(calendar, schedule, room, meeting, i) { are_tied(calendar, leaver, i) }
  }
}

// Whether `other` is in a room during a meeting, or during a date that's tied to it.
spec fn is_in_way(
  calendar: Calendar,
  schedule: [Size?],
  room: Int,
  meeting: Int,
  other: Int,
) -> Bool {
  require schedule.size == calendar.meetings.size
  require 0 <= meeting < schedule.size and 0 <= other < schedule.size

  schedule[other] == room and any date in 0..schedule.size {
    are_tied(calendar, meeting, date)
      and not are_apart(calendar.meetings[other], calendar.meetings[date])
  }
}

pub data AvoidableMove { label: Text }

pub AvoidableMove is Shown {
  fn text(self) -> LogLine {
    "{@label} was moved, though the one meeting in its way could have another room"
  }
}

pub fn check_sparing(calendar: Calendar, kept: [Size?], after: [Size?]) {
  proved require is_valid(calendar, kept) and is_valid(calendar, after)
  claim succeeds == no_move_can_be_spared(calendar, kept, after)

  diaries = write_diaries(calendar, after)
  for meeting, given in kept {
    invariant every i in 0..meeting { not can_be_spared(calendar, kept, after, i) }

    // A one-room series' next date answers for the rest.
    if calendar.first_tied(meeting) != meeting { continue }

    kept_room = given else continue
    if after[meeting] == kept_room { continue }
    dates = calendar.tied_dates(meeting)
    other = first_in_way(calendar, after, diaries[kept_room], kept_room, dates) else continue
    proof tied_dates_give_way_alike(calendar, after, other, meeting)
    if could_take(calendar, after, diaries[kept_room], kept_room, meeting, other)
        and has_other_room(calendar, after, diaries, other, meeting) {
      fail AvoidableMove { label: calendar.label(meeting) }
    }
  }
}

proof fn tied_dates_give_way_alike(calendar: Calendar, schedule: [Size?], a: Size, moved: Size) {
  require is_valid(calendar, schedule) and a < schedule.size and moved < schedule.size
  claim every b in 0..schedule.size {
    if are_tied(calendar, a, b) {
      can_give_way(calendar, schedule, a, moved) == can_give_way(calendar, schedule, b, moved)
    }
  }
}

fn has_other_room(
  calendar: Calendar,
  schedule: [Size?],
  diaries: [List<Size>],
  meeting: Size,
  moved: Size,
) -> Bool {
  proved require is_valid(calendar, schedule) and are_diaries(calendar, schedule, diaries)
  proved require meeting < schedule.size and moved < schedule.size
  claim result == can_give_way(calendar, schedule, meeting, moved)

  for room in calendar.rooms_for(calendar.meetings[meeting].booking) {
    if schedule[meeting] == room { continue }
    if could_take(calendar, schedule, diaries[room], room, meeting, moved) { return true }
  }

  false
}

fn could_take(
  calendar: Calendar,
  schedule: [Size?],
  diary: [Size],
  room: Size,
  meeting: Size,
  leaver: Size,
) -> Bool {
  proved require is_valid(calendar, schedule) and is_diary(schedule, room, diary)
  proved require meeting < schedule.size and leaver < schedule.size
  claim result == is_free_but_for(calendar, schedule, room, meeting, leaver)

  for date in calendar.tied_dates(meeting) {
    if not has_only(calendar, schedule, diary, room, date, leaver) { return false }
  }

  true
}

// Returns true if nobody but `leaver` and its tied dates is in a room during one meeting.
fn has_only(
  calendar: Calendar,
  schedule: [Size?],
  diary: [Size],
  room: Size,
  date: Size,
  leaver: Size,
) -> Bool {
  proved require is_valid(calendar, schedule) and is_diary(schedule, room, diary)
  proved require date < schedule.size and leaver < schedule.size
  claim result == every i in 0..schedule.size {
    if schedule[i] == room and not are_apart(calendar.meetings[i], calendar.meetings[date]) {
      are_tied(calendar, leaver, i)
    }
  }

  first = calendar.first_tied(leaver)
  overlapping(calendar, schedule, diary, room, date)
    .all(other => calendar.first_tied(other) == first)
}
