// The schedule that people have been told, from a report that an earlier run printed as JSON.
import json { Json }
import time { DayNumber }
import ./office { Name }
import ./wall_time { WallTime }

data Entry {
  booking: Name,
  start: WallTime,
  end: WallTime,
  room: Name??,  // This is none if it's missing, which mustn't pass for a null.
}
  where start.minutes < end.minutes, "must end after it starts",
    room is not none, "must have a room, or null for none"

data Report { meetings: List<Entry> }

Report is Json

// A room that was announced for a meeting, and for what hours.
pub data Place { room: Text, start: WallTime, end: WallTime }

// Has each entry's place, or none if it had no room, by its booking's id and the day it starts.
pub data Announcement { places: Map<(Text, DayNumber), Place?> }

pub type BadReport =
  | repeated_date(id: Text, date: time.Date)
  | shared_room(room: Text, earlier: Text, later: Text)

pub BadReport is Shown {
  fn text(self) -> LogLine {
    match self {
      :repeated_date(id, date) => "booking {id} has two entries on {date}"
      :shared_room(room, earlier, later) => "{earlier} and {later} overlap in room {room}"
    }
  }
}

pub fn Announcement.read(source: [u8]) -> Announcement {
  entries = json.decode_strict<Report>(source, ignores_unknown_names: true).meetings
  var places = Map<(Text, DayNumber), Place?>()
  for Entry { booking, start, end, room } in entries {
    key: (Text, DayNumber) = (booking, start.day())
    if places.has(key) { fail BadReport.repeated_date(booking, start.date()) }
    places[key] = if room is some(some(name)) { Place { room: name, start, end } } else { none }
  }

  check_unshared(entries)
  Announcement { places }
}

// In order of start, an entry can only clash with the latest one in its room.
fn check_unshared(take entries: List<Entry>) {
  entries.sort_by_int(entry => entry.start.minutes)
  var latest = Map<Text, Size>()
  for index, entry in entries {
    some(some(room)) = entry.room else continue
    if latest.get(room) is some(last) and entries[last].end.minutes > entry.start.minutes {
      fail BadReport.shared_room(room, entries[last].label(), entry.label())
    }

    latest[room] = index
  }
}

fn Entry.label(self) -> Text { "{@booking}@{@start}" }
