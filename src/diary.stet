// Who is in each room under a valid schedule, for the checks on a new one.
import ./calendar { Calendar, are_apart }
import ./roombook { Meeting }
import ./schedule { is_valid }

// A diary has the meetings that are in a room, in order of time.
pub spec fn is_diary(schedule: [Size?], room: Int, diary: [Size]) -> Bool {
  (every held in diary { held < schedule.size and schedule[held] == room })
    and (every i in 0..schedule.size {
      if schedule[i] == room { diary.has(i) }
    })
    and every j in 0..diary.size {
      every i in 0..j { diary[i] < diary[j] }
    }
}

pub spec fn are_diaries(calendar: Calendar, schedule: [Size?], diaries: [List<Size>]) -> Bool {
  diaries.size == calendar.office.rooms.size
    and every room, diary in diaries { is_diary(schedule, room, diary) }
}

pub fn write_diaries(calendar: Calendar, schedule: [Size?]) -> List<List<Size>> {
  proved require is_valid(calendar, schedule)
  claim are_diaries(calendar, schedule, result)

  var diaries = List.filled(calendar.office.rooms.size, List<Size>())
  for meeting, given in schedule {
    if given is some(room) { diaries[room].push(meeting) }
  }

  diaries
}

// Returns the meetings in a room's diary that overlap this one.
pub fn overlapping(
  calendar: Calendar,
  schedule: [Size?],
  diary: [Size],
  room: Size,
  meeting: Size,
) -> [Size] {
  proved require is_valid(calendar, schedule) and is_diary(schedule, room, diary)
  proved require meeting < schedule.size
  claim every i: Size {
    result.has(i)
      == (i < schedule.size
        and schedule[i] == room
        and not are_apart(calendar.meetings[i], calendar.meetings[meeting]))
  }

  meetings = calendar.meetings

  // A room's meetings don't overlap, so they can be searched by their ends.
  prove every j in 0..diary.size {
    every i in 0..j {
      meetings[diary[i]].end.minutes <= meetings[diary[j]].start.minutes
    }
  }

  Meeting { start, end, .. } = meetings[meeting]
  ended = diary.partition_point(held => meetings[held].end.minutes <= start.minutes)
  started = diary.partition_point(held => meetings[held].start.minutes < end.minutes)
  diary[ended..started]
}
