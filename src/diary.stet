// Who is in each room under a valid schedule, for the checks on a new one.
import ./calendar { Calendar, are_apart }
import ./schedule { is_valid }

// A diary has the meetings that are in a room, in order of time.
pub spec fn is_diary(schedule: [Size?], room: Int, diary: [Size]) -> Bool {
  (every held in diary { held < schedule.size and schedule[held] == room })
    and (every i in 0..schedule.size {
      if schedule[i] == room { diary.has(i) }
    })
    and every j in 0..diary.size {
      every i in 0..j { diary[i] < diary[j] }
    }
}

pub spec fn are_diaries(calendar: Calendar, schedule: [Size?], diaries: [List<Size>]) -> Bool {
  diaries.size == calendar.office.rooms.size
    and every room, diary in diaries { is_diary(schedule, room, diary) }
}

pub fn write_diaries(calendar: Calendar, schedule: [Size?]) -> List<List<Size>> {
  proved require is_valid(calendar, schedule)
  claim are_diaries(calendar, schedule, result)

  var diaries = List.filled(calendar.office.rooms.size, List<Size>())
  for meeting, given in schedule {
    if given is some(room) { diaries[room].push(meeting) }
  }

  diaries
}

// Returns the meetings in a room's diary that overlap this one.
pub fn overlapping(
  calendar: Calendar,
  schedule: [Size?],
  diary: [Size],
  room: Size,
  meeting: Size,
) -> [Size] {
  proved require is_valid(calendar, schedule) and is_diary(schedule, room, diary)
  proved require meeting < schedule.size
  claim every i: Size {
    result.has(i)
      == (i < schedule.size
        and schedule[i] == room
        and not are_apart(calendar.meetings[i], calendar.meetings[meeting]))
  }

  meetings = calendar.meetings
  ended = count_ended(calendar, schedule, diary, room, meeting)
  started =
    diary.partition_point(held => meetings[held].start.minutes < meetings[meeting].end.minutes)
  diary[ended..started]
}

// Returns a meeting in a room's diary that overlaps any of the dates, or none if the room is free
// for them all. It's asked of every room for every meeting that waits, so it searches just once a
// date.
pub fn first_in_way(
  calendar: Calendar,
  schedule: [Size?],
  diary: [Size],
  room: Size,
  dates: [Size],
) -> Size? {
  proved require is_valid(calendar, schedule) and is_diary(schedule, room, diary)
  proved require every date in dates { date < schedule.size }
  claim match result {
    some(other) => other < schedule.size and schedule[other] == room and any date in dates {
      not are_apart(calendar.meetings[other], calendar.meetings[date])
    }
    none => every date in dates {
      every i in 0..schedule.size {
        if schedule[i] == room { are_apart(calendar.meetings[i], calendar.meetings[date]) }
      }
    }
  }

  meetings = calendar.meetings
  for date in dates {
    next = diary.get(count_ended(calendar, schedule, diary, room, date)) else continue
    if meetings[next].start.minutes < meetings[date].end.minutes { return next }
  }

  none
}

// Counts the meetings in a room's diary that have ended by the time that this one starts.
fn count_ended(
  calendar: Calendar,
  schedule: [Size?],
  diary: [Size],
  room: Size,
  meeting: Size,
) -> Size {
  proved require is_valid(calendar, schedule) and is_diary(schedule, room, diary)
  proved require meeting < schedule.size
  claim result <= diary.size and every at, held in diary {
    (at < result)
      == (calendar.meetings[held].end.minutes <= calendar.meetings[meeting].start.minutes)
  }

  meetings = calendar.meetings

  // A room's meetings don't overlap, so they can be searched by their ends.
  prove every j in 0..diary.size {
    every i in 0..j {
      meetings[diary[i]].end.minutes <= meetings[diary[j]].start.minutes
    }
  }

  start = meetings[meeting].start
  diary.partition_point(held => meetings[held].end.minutes <= start.minutes)
}
