// What a reshuffle starts from: the rooms that people know of, and the claim that each meeting has.
import ./announcement { Announcement, Place }
import ./asking { asked_rooms, kept_rooms }
import ./calendar { Calendar, are_in_one_series }
import ./office { Room, have_distinct_names }
import ./schedule { Schedule, booking_of }
import ./suitable { meets_needs }

pub type Source = first_fit | report

// Each schedule has an item for each of a calendar's meetings.
pub data Baseline {
  source: Source,
  room_names: List<Text>,  // the office's rooms, and then any announced ones that no longer exist
  announced: Schedule,     // the announced room, in `room_names`, which the report compares with
  promised: Schedule,      // the room that it keeps whatever others have booked, by step 1
  asked: Schedule,         // the room that it asks to keep, if it could use it
  kept: Schedule,          // the room that it has after step 2, which the search starts from
}

pub spec fn is_first_fit(baseline: Baseline, first_fit: [Size?]) -> Bool {
  baseline.announced == first_fit
    and baseline.promised == first_fit
    and baseline.asked == first_fit
    and baseline.kept == first_fit
}

pub fn Baseline.of_first_fit(calendar: Calendar, first_fit: Schedule) -> Baseline {
  claim is_first_fit(result, first_fit)

  Baseline {
    source: :first_fit,
    room_names: calendar.office.rooms.map(room => Text(room.name)),
    announced: first_fit,
    promised: first_fit,
    asked: first_fit,
    kept: first_fit,
  }
}

// Where a meeting was announced: in the entry with its booking's id that starts on the same date.
pub spec fn place_of(calendar: Calendar, announcement: Announcement, meeting: Int) -> Place? {
  require 0 <= meeting < calendar.meetings.size

  try announcement.places.get(
    (booking_of(calendar, meeting).id, calendar.meetings[meeting].start.day())
  )
}

// Whether a meeting lies within hours for which a room was announced, and that room suits it.
spec fn fits_as_announced(
  calendar: Calendar,
  announcement: Announcement,
  meeting: Int,
  room: Room,
) -> Bool {
  require 0 <= meeting < calendar.meetings.size

  place_of(calendar, announcement, meeting) is some(place)
    and place.room == room.name
    and place.start.minutes <= calendar.meetings[meeting].start.minutes
    and calendar.meetings[meeting].end.minutes <= place.end.minutes
    and meets_needs(room, booking_of(calendar, meeting))
}

// A one-room series goes by its dates that aren't over, or if they all are, by its last.
spec fn speaks_for_series(calendar: Calendar, date: Size) -> Bool {
  require date < calendar.meetings.size

  not calendar.is_over(date) or calendar.by_booking[calendar.meetings[date].booking].last() == date
}

// Step 1. For a one-room series, it also has to be so on each of those dates.
pub spec fn asks_for_no_more(calendar: Calendar, announcement: Announcement, meeting: Int) -> Bool {
  require 0 <= meeting < calendar.meetings.size

  any room in calendar.office.rooms {
    every date in 0..calendar.meetings.size {
      if date == meeting
          or (are_in_one_series(calendar, meeting, date) and speaks_for_series(calendar, date)) {
        fits_as_announced(calendar, announcement, date, room)
      }
    }
  }
}

// Whether `announced` stands for a place's room, and is one of the office's just if that has its
// name.
spec fn is_number_of(rooms: [Room], names: [Text], place: Place?, announced: Size?) -> Bool {
  some(Place { room: name, .. }) = place else return announced is none
  announced is some(number)
    and number < names.size
    and names[number] == name
    and every other, room in rooms { (other == number) == (room.name == name) }
}

// Each meeting has its own entry's room, which it's promised just if it passes step 1.
pub spec fn follows(calendar: Calendar, announcement: Announcement, baseline: Baseline) -> Bool {
  Baseline { room_names, announced, promised, .. } = baseline
  announced.size == calendar.meetings.size
    and promised.size == announced.size
    and every i in 0..announced.size {
      is_number_of(
        calendar.office.rooms,
        room_names,
        place_of(calendar, announcement, i),
        announced[i],
      )
        and promised[i]
          == if asks_for_no_more(calendar, announcement, i) { announced[i] } else { none }
    }
}

pub fn Baseline.of_announcement(calendar: Calendar, announcement: Announcement) -> Baseline {
  claim if have_distinct_names(calendar.office.rooms) { follows(calendar, announcement, result) }

  places =
    List.filled_by(calendar.meetings.size, meeting => match_entry(calendar, announcement, meeting))
  (room_names, announced) = number_rooms(calendar.office.rooms, places)
  could_stay = List.filled_by(
    announced.size,
    meeting => places[meeting] is some(place)
      and place.start.minutes <= calendar.meetings[meeting].start.minutes
      and calendar.meetings[meeting].end.minutes <= place.end.minutes
      and calendar.could_use(meeting, announced[meeting]),
  )

  promised = promised_rooms(calendar, announced, could_stay)
  asked = asked_rooms(calendar, announced, could_stay)
  kept = kept_rooms(calendar, announced, promised, asked)
  Baseline { source: :report, room_names, announced, promised, asked, kept }
}

fn match_entry(calendar: Calendar, announcement: Announcement, meeting: Size) -> Place? {
  require meeting < calendar.meetings.size
  claim result == place_of(calendar, announcement, meeting)

  key = (Text(calendar.booking(meeting).id), calendar.meetings[meeting].start.day())
  try announcement.places.get(key)
}

// Returns the names of the rooms and of any others that the places have, and each place's index.
fn number_rooms(rooms: [Room], places: [Place?]) -> (List<Text>, Schedule) {
  claim result.1.size == places.size
  claim if have_distinct_names(rooms) {
    every i, place in places { is_number_of(rooms, result.0, place, result.1[i]) }
  }

  var names = rooms.map(room => Text(room.name)), numbers = Map<Text, Size>()
  for number, name in names {
    invariant every known, at in numbers { at < number and names[at] == known }
    invariant every i in 0..number { numbers.has(names[i]) }

    numbers[name] = number
  }

  var announced = List<Size?>()
  for meeting, place in places {
    invariant announced.size == meeting and names.size >= rooms.size
    invariant every i, room in rooms { names[i] == room.name and numbers.has(room.name) }
    invariant every known, at in numbers { at < names.size and names[at] == known }
    invariant every i in rooms.size..names.size {
      every room in rooms { room.name != names[i] }
    }

    invariant every i in 0..meeting {
      match places[i] {
        some(earlier) => announced[i] is some(at) and at < names.size and names[at] == earlier.room
        none => announced[i] is none
      }
    }

    if place is some(Place { room, .. }) and not numbers.has(room) {
      numbers[room] = names.size
      names.push(room)
    }

    announced.push(place.map(entry => numbers[entry.room]))
  }

  (names, announced)
}

// Step 1 of rule 7 in NOTES.md. These can't clash, since each lies within an entry of its own.
// `could_stay` says whether each meeting would pass by itself.
fn promised_rooms(calendar: Calendar, announced: [Size?], could_stay: [Bool]) -> Schedule {
  series_rooms = calendar.by_booking.map(dates => {
    last = try dates.last()
    passes = could_stay[last]
      and dates.all(
        date => calendar.is_over(date) or (could_stay[date] and announced[date] == announced[last])
      )
    if passes { announced[last] } else { none }
  })

  List.filled_by(announced.size, meeting => {
    stays = could_stay[meeting]
      and (not calendar.booking(meeting).one_room
        or announced[meeting] == series_rooms[calendar.meetings[meeting].booking])
    if stays { announced[meeting] } else { none }
  })
}
