// Ways to write the command's input and run it, for the tests in this folder.
import json
import server/scenarios { CommandResult, run_command, write_file }
import ../helpers { room }
import ../office { Booking, Office, Repeat, Room }
import ../wall_time { WallTime }

pub fn atrium_and_nook() -> List<Room> { [room("Atrium", 40), room("Nook", 4)] }

// Takes a day of January 2027 and two times, as in "11 09:00-10:00".
fn span(when: Str) -> (WallTime, WallTime) {
  (
    WallTime.read("2027-01-{when[..2]}T{when[3..8]}") else panic("that's a time"),
    WallTime.read("2027-01-{when[..2]}T{when[9..]}") else panic("that's a time"),
  )
}

pub fn booked(id: Str, organizer: Str, attendees: Int, when: Str) -> Booking {
  (start, end) = span(when)
  Booking { id, organizer, attendees, start, end }
}

pub fn weekly_in_one_room(first: Booking, count: Int) -> Booking {
  Booking { ..first, repeat: Repeat { period: :week, count }, one_room: true }
}

// Returns an entry of a REPORT.
pub fn entry(id: Str, when: Str, name: Str?) -> Text {
  (start, end) = span(when)
  "\{\"booking\": \"{id}\", \"start\": \"{start}\", \"end\": \"{end}\", "
    + "\"room\": {name.map(text => json.quote(text)) else "null"}}"
}

pub fn run_from(
  entries: [Text],
  rooms: List<Room>,
  bookings: List<Booking>,
  options: Str = "",
) -> CommandResult {
  write_file("told.json", "\{\"meetings\": [{entries.join(", ")}]}")
  run_command("--from told.json {options}", input: json.encode(Office { rooms, bookings }))
}
