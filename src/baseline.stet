// What a reshuffle starts from: the rooms that people know of, and the claim that each meeting has.
import ./announced { Announced, Place }
import ./calendar { Calendar }
import ./office { Room }
import ./schedule { Schedule }
import ./suitable { suits }

pub type Source = first_fit | report

// Each schedule has an item for each of a calendar's meetings.
pub data Baseline {
  source: Source,
  room_names: List<Text>,  // the office's rooms, and then any announced ones that no longer exist
  told: Schedule,          // the announced room, in `room_names`, which the report compares with
  promised: Schedule,      // the room that it starts in, whatever others have booked
  asked: Schedule,         // the room that it asks to keep, if it could use it
}

pub spec fn is_first_fit(baseline: Baseline, first_fit: [Size?]) -> Bool {
  baseline.told == first_fit and baseline.promised == first_fit and baseline.asked == first_fit
}

pub fn Baseline.of_first_fit(calendar: Calendar, first_fit: Schedule) -> Baseline {
  claim is_first_fit(result, first_fit)

  Baseline {
    source: :first_fit,
    room_names: calendar.office.rooms.map(room => Text(room.name)),
    told: first_fit,
    promised: first_fit,
    asked: first_fit,
  }
}

pub fn Baseline.of_announced(calendar: Calendar, announced: Announced) -> Baseline {
  places =
    List.filled_by(calendar.meetings.size, meeting => match_entry(calendar, announced, meeting))
  (room_names, told) = number_rooms(calendar.office.rooms, places)
  Baseline {
    source: :report,
    room_names,
    told,
    promised: promised_rooms(calendar, places, told),
    asked: asked_rooms(calendar, told),
  }
}

fn match_entry(calendar: Calendar, announced: Announced, meeting: Size) -> Place? {
  key = (Text(calendar.booking(meeting).id), calendar.meetings[meeting].start.day())
  try announced.places.get(key)
}

// Returns the names of the rooms and of any others that the places have, and each place's index.
fn number_rooms(rooms: [Room], places: [Place?]) -> (List<Text>, Schedule) {
  var names = rooms.map(room => Text(room.name)), numbers = Map<Text, Size>()
  for number, name in names { numbers[name] = number }

  var told = List<Size?>()
  for place in places {
    if place is some(Place { room, .. }) and not numbers.has(room) {
      numbers[room] = names.size
      names.push(room)
    }

    told.push(place.map(announced => numbers[announced.room]))
  }

  (names, told)
}

// Step 1 of rule 12 in NOTES.md. These can't clash, since each lies within an entry of its own.
fn promised_rooms(calendar: Calendar, places: [Place?], told: [Size?]) -> Schedule {
  could_stay = List.filled_by(
    told.size,
    meeting => places[meeting] is some(place)
      and place.start.minutes <= calendar.meetings[meeting].start.minutes
      and calendar.meetings[meeting].end.minutes <= place.end.minutes
      and could_use(calendar, meeting, told[meeting]),
  )
  series_could_stay = calendar.by_booking.map(
    dates => dates.all(date => could_stay[date] and told[date] == told[dates[0]])
  )

  List.filled_by(told.size, meeting => {
    stays = if calendar.booking(meeting).one_room {
      series_could_stay[calendar.meetings[meeting].booking]
    } else {
      could_stay[meeting]
    }

    if stays { told[meeting] } else { none }
  })
}

// A one-room series asks for its earliest announced room, and for no other if that won't do.
fn asked_rooms(calendar: Calendar, told: [Size?]) -> Schedule {
  series_rooms = List.filled_by(calendar.by_booking.size, booking => {
    if calendar.overlaps_itself(booking) { return none }
    told[try calendar.by_booking[booking].first_where(date => told[date] is not none)]
  })

  List.filled_by(told.size, meeting => {
    room = if calendar.booking(meeting).one_room {
      series_rooms[calendar.meetings[meeting].booking]
    } else {
      told[meeting]
    }

    if could_use(calendar, meeting, room) { room } else { none }
  })
}

// Returns true if an announced room still exists, and suits a meeting.
fn could_use(calendar: Calendar, meeting: Size, told: Size?) -> Bool {
  told is some(number)
    and calendar.office.rooms.get(number) is some(room)
    and suits(room, calendar.booking(meeting))
}
