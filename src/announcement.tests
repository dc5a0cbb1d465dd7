import ./helpers { hour }

const valid = `{"meetings": [`
  + `{"booking": "late", "start": "2027-01-11T10:00", "end": "2027-01-12T01:00", "room": "Hall"},`
  + `{"booking": "sync", "start": "2027-01-11T09:00", "end": "2027-01-11T10:00", "room": "Hall"},`
  + `{"booking": "sync", "start": "2027-01-12T00:00", "end": "2027-01-12T02:00", "room": null}]}`

// Returns the message for the valid report with one part replaced.
fn refusal(part: Str, replacement: Str) -> Text {
  _ = Announcement.read(valid.replace(part, replacement)) catch e { return "{e}" }
  "accepted"
}

test "each entry is found by its booking and the day that it starts" {
  places = Announcement.read(valid).places
  expect places.keys()
    == [("late", hour(0).day()), ("sync", hour(0).day()), ("sync", hour(24).day())]
  expect places.values() == [
    Place { room: "Hall", start: hour(10), end: hour(25) },
    Place { room: "Hall", start: hour(9), end: hour(10) },
    none,
  ]
}

test "other fields aren't read, whatever they hold" {
  expect refusal(`{"meetings"`, `{"gained": 7, "notices": [{"room": ""}], "meetings"`) == "accepted"
  expect refusal(`"room"`, `"organizer": "", "old_room": [], "obstacle": "?", "room"`) == "accepted"
}

test "a missing field is named, even a missing room" {
  field = each("meetings", "booking", "start", "end", "room")
  expect refusal("\"{field}\"", `"other"`).contains(field)
  expect refusal(`"meetings"`, `"meetings": null, "other"`).contains("meetings")
}

test "names and times are refused as they are in the bookings" {
  expect refusal(each("sync", "Hall"), each("", " ", `a\nb`))
    .contains("blank or have a control character")
  expect refusal(each("sync", "Hall"), `\ud800`).contains("surrogate")
  expect refusal("12T02:00", each("12T00:00", "11T23:59")).contains("must end after it starts")
  expect refusal("12T02:00", each("12T02:00Z", "32T02:00")).contains("must be a date and a time")
}

test "a repeated date and a shared room are named" {
  expect refusal("12T00:00", "11T23:59") == "booking sync has two entries on 2027-01-11"
  expect refusal("null", `"Hall"`)
    == `"late@2027-01-11T10:00" and "sync@2027-01-12T00:00" overlap in room Hall`
}

type Small = Int where 0 <= it <= 3
type Hour = Int where 0 <= it <= 72
data Drawn { booking: Small, from: Hour, length: Hour, room: Small? }
type FewDrawn = List<Drawn> where it.size <= 5

test "a report is refused just when two entries have the same date or overlap in a room" (
  drawn: FewDrawn,
) {
  var is_bad = false
  for at, a in drawn {
    for b in drawn[..at] {
      overlap = a.from <= b.from + b.length and b.from <= a.from + a.length
      if a.booking == b.booking and a.from / 24 == b.from / 24 { is_bad = true }
      if a.room is not none and a.room == b.room and overlap { is_bad = true }
    }
  }

  entries = drawn.map(entry => {
    room = entry.room.map(number => "\"r{number}\"") else "null"
    times = "\"start\": \"{hour(entry.from)}\", \"end\": \"{hour(entry.from + entry.length + 1)}\""
    "\{\"booking\": \"b{entry.booking}\", {times}, \"room\": {room}}"
  })

  source = "\{\"meetings\": [{entries.join(", ")}]}"
  if is_bad {
    expect Announcement.read(source) fails BadReport(_)
  } else {
    expect Announcement.read(source).places.size == drawn.size
  }
}

test "a damaged report is read or refused, without a panic" (position: u16, new_byte: u8?) {
  var input = copy valid.bytes
  index = Int(position) % input.size
  if new_byte is some(byte) { input[index] = byte } else { input.truncate(index) }
  _ = Announcement.read(input) catch _ { return }
}
