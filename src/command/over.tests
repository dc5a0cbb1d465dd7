// The command with --now, on meetings that are over.
import json
import server/scenarios { CommandResult, run_command, write_file }
import ../helpers { room }
import ../main { with_tool }
import ../office { Booking, Office }
import ./running { atrium_and_nook, booked, entry, run_from, weekly_in_one_room }

const mondays: List<Text> = ["04", "11", "18", "25"]

// Returns a booking's entries for 09:00 to 10:00 on the first Mondays of January, one for each
// room.
fn monday_entries(id: Str, names: [Str?]) -> List<Text> {
  List.filled_by(names.size, week => entry(id, "{mondays[week]} 09:00-10:00", names[week]))
}

// Returns a meeting from 09:00 to 10:00 as the JSON has it. `rooms` is its last three fields.
fn printed(id: Str, organizer: Str, day: Str, rooms: Str) -> Text {
  "\{\"booking\":\"{id}\",\"organizer\":\"{organizer}\",\"start\":\"2027-01-{day}T09:00\","
    + "\"end\":\"2027-01-{day}T10:00\",{rooms}}"
}

fn kept_in(name: Str) -> Text {
  "\"old_room\":\"{name}\",\"room\":\"{name}\",\"obstacle\":null"
}

fn sync() -> Booking {
  weekly_in_one_room(booked("sync", "ann", 3, "04 09:00-10:00"), 4)
}

fn interview() -> Booking { booked("interview", "bo", 3, "04 09:00-10:00") }

fn sync_in_ash() -> List<Text> {
  monday_entries("sync", ["Ash", "Ash", "Ash", "Ash"]) + monday_entries("interview", ["Birch"])
}

test "when its room closes, a one-room series gets one that was only taken in the past"
    with scenarios {
  stdout = """
    The new schedule is valid. Of 5 meetings, 5 had a room and the reshuffle places 4.

    Meetings gained: 0

    Organizers to tell: 1
      ann
        2027-01-11 09:00-10:00  sync  Ash -> Birch
        2027-01-18 09:00-10:00  sync  Ash -> Birch
        2027-01-25 09:00-10:00  sync  Ash -> Birch

    Still without a room: 0

    Over, with no room: 1

    """
  with_tool(() => {
    expect run_from(
      sync_in_ash(),
      [room("Birch", 8)],
      [sync(), interview()],
      "--now 2027-01-06T09:00",
    ) == CommandResult { stdout }
  })
}

test "in the next round it keeps that room, and the date that's over still has none"
    with scenarios {
  meetings = [
    printed("sync", "ann", "04", `"old_room":null,"room":null,"obstacle":"over"`),
    printed("interview", "bo", "04", kept_in("Birch")),
    printed("sync", "ann", "11", kept_in("Birch")),
    printed("sync", "ann", "18", kept_in("Birch")),
    printed("sync", "ann", "25", kept_in("Birch")),
  ]
  stdout = "\{\"gained\":[],\"notices\":[],\"meetings\":[{meetings.join(",")}]}\n"
  (rooms, bookings) = ([room("Birch", 8)], [sync(), interview()])
  with_tool(() => {
    first = run_from(sync_in_ash(), rooms, bookings, "--now 2027-01-06T09:00 --json")
    write_file("told.json", first.stdout)
    input = json.encode(Office { rooms, bookings })
    expect run_command("--from told.json --now 2027-01-12T09:00 --json", input: input)
      == CommandResult { stdout }
  })
}

test "a one-room series can change to an hour that was only taken in the past" with scenarios {
  entries = monday_entries("sync", ["Ash", "Ash", "Ash", "Ash"])
    + [entry("interview", "04 10:00-11:00", "Ash")]
  bookings = [
    weekly_in_one_room(booked("sync", "ann", 3, "04 10:00-11:00"), 4),
    booked("interview", "bo", 3, "04 10:00-11:00"),
  ]
  stdout = """
    The new schedule is valid. Of 5 meetings, 5 had a room and the reshuffle places 4.

    Meetings gained: 0

    Organizers to tell: 0

    Still without a room: 0

    Over, with no room: 1

    """
  with_tool(() => {
    expect run_from(entries, [room("Ash", 8)], bookings, "--now 2027-01-06T09:00")
      == CommandResult { stdout }
  })
}

test "a room that opens goes to the dates to come, and not to a party that's over" with scenarios {
  entries = monday_entries("party", [none]) + monday_entries("class", [none, none, none, none])
  bookings = [
    booked("party", "cy", 30, "04 09:00-10:00"),
    weekly_in_one_room(booked("class", "dee", 6, "04 09:00-10:00"), 4),
  ]
  stdout = """
    The new schedule is valid. Of 5 meetings, 0 had a room and the reshuffle places 3.

    Meetings gained: 3
      2027-01-11 09:00-10:00  class  dee  Atrium
      2027-01-18 09:00-10:00  class  dee  Atrium
      2027-01-25 09:00-10:00  class  dee  Atrium

    Organizers to tell: 0

    Still without a room: 0

    Over, with no room: 2

    """
  with_tool(() => {
    expect run_from(entries, atrium_and_nook().reversed(), bookings, "--now 2027-01-06T09:00")
      == CommandResult { stdout }
  })
}

test "nobody is told to move a meeting that ended at or before TIME" with scenarios {
  entries = monday_entries("sync", ["Ash", "Ash", "Ash", "Ash"])
    + [entry("review", "18 10:00-10:30", "Ash")]
  bookings = [Booking { ..sync(), one_room: false }, booked("review", "bo", 3, "18 10:00-10:30")]
  stdout = """
    The new schedule is valid. Of 5 meetings, 5 had a room and the reshuffle places 2.

    Meetings gained: 0

    Organizers to tell: 2
      ann
        2027-01-25 09:00-10:00  sync  Ash -> Birch
      bo
        2027-01-18 10:00-10:30  review  Ash -> Birch

    Still without a room: 0

    Over, with no room: 3

    """
  with_tool(() => {
    expect run_from(entries, [room("Birch", 8)], bookings, "--now 2027-01-18T10:00")
      == CommandResult { stdout }
  })
}

test "a series that's marked one_room keeps the room of its dates that aren't over" with scenarios {
  entries = monday_entries("all-hands", ["Atrium"])
    + monday_entries("sync", ["Nook", "Atrium", "Atrium", "Atrium"])
  bookings = [booked("all-hands", "cy", 30, "04 09:00-10:00"), sync()]
  meetings = [
    printed("all-hands", "cy", "04", kept_in("Atrium")),
    printed("sync", "ann", "04", `"old_room":"Nook","room":null,"obstacle":"over"`),
    printed("sync", "ann", "11", kept_in("Atrium")),
    printed("sync", "ann", "18", kept_in("Atrium")),
    printed("sync", "ann", "25", kept_in("Atrium")),
  ]
  stdout = "\{\"gained\":[],\"notices\":[],\"meetings\":[{meetings.join(",")}]}\n"
  with_tool(() => {
    expect run_from(entries, atrium_and_nook(), bookings, "--now 2027-01-11T09:15 --json")
      == CommandResult { stdout }
  })
}

test "a one-room series that's extended after its last date keeps that date's room" with scenarios {
  entries = monday_entries("sync", ["Atrium", "Atrium"])
  bookings = [sync(), booked("all-hands", "cy", 30, "25 09:00-10:00")]
  stdout = """
    The new schedule is valid. Of 5 meetings, 2 had a room and the reshuffle places 4.

    Meetings gained: 2
      2027-01-18 09:00-10:00  sync  ann  Atrium
      2027-01-25 09:00-10:00  sync  ann  Atrium

    Organizers to tell: 0

    Still without a room: 1
      2027-01-25 09:00-10:00  all-hands  cy  the rooms that suit it can't be spared

    """
  with_tool(() => {
    expect run_from(entries, atrium_and_nook(), bookings, "--now 2027-01-12T09:00")
      == CommandResult { stdout }
  })
}

test "a one-room series that first fit left out waits with just its dates to come" with scenarios {
  input = json.encode(Office { rooms: [room("Ash", 8)], bookings: [interview(), sync()] })
  stdout = """
    Both schedules are valid. Of 5 meetings, first fit placed 1 and the reshuffle places 4.

    Meetings gained: 3
      2027-01-11 09:00-10:00  sync  ann  Ash
      2027-01-18 09:00-10:00  sync  ann  Ash
      2027-01-25 09:00-10:00  sync  ann  Ash

    Organizers to tell: 0

    Still without a room: 0

    Over, with no room: 1

    """
  with_tool(() => {
    expect run_command("--now 2027-01-06T09:00", input: input) == CommandResult { stdout }
  })
}

// The workshop is stretched back across the first date of the series, which adds a second.
test "a date that's over holds its room against a meeting under way, unless its series is displaced"
    with scenarios {
  entries = [
    entry("sync", "11 09:00-10:00", "Atrium"),
    entry("workshop", "11 10:00-12:00", "Atrium"),
  ]
  bookings: List<Booking> = [
    booked("workshop", "bo", 4, "11 08:00-12:00"),
    weekly_in_one_room(booked("sync", "ann", 3, "11 09:00-10:00"), 2),
  ]
  held = """
    The new schedule is valid. Of 3 meetings, 2 had a room and the reshuffle places 3.

    Meetings gained: 1
      2027-01-18 09:00-10:00  sync  ann  Atrium

    Organizers to tell: 1
      bo
        2027-01-11 08:00-12:00  workshop  Atrium -> Nook

    Still without a room: 0

    """
  displaced = """
    The new schedule is valid. Of 4 meetings, 3 had a room and the reshuffle places 3.

    Meetings gained: 1
      2027-01-18 09:00-10:00  sync  ann  Nook

    Organizers to tell: 0

    Still without a room: 0

    Over, with no room: 1

    """
  with_tool(() => {
    expect run_from(entries, atrium_and_nook(), bookings, "--now 2027-01-11T10:15")
      == CommandResult { stdout: held }
    expect run_from(
      entries + [entry("all-hands", "18 09:00-10:00", "Atrium")],
      atrium_and_nook(),
      bookings + [booked("all-hands", "cy", 30, "18 09:00-10:00")],
      "--now 2027-01-11T10:15",
    ) == CommandResult { stdout: displaced }
  })
}

test "a one-room series whose dates are all over keeps the room of its last" with scenarios {
  entries = monday_entries("sync", ["Nook", "Atrium"])
  bookings = [weekly_in_one_room(booked("sync", "ann", 3, "04 09:00-10:00"), 2)]
  meetings = [
    printed("sync", "ann", "04", `"old_room":"Nook","room":null,"obstacle":"over"`),
    printed("sync", "ann", "11", kept_in("Atrium")),
  ]
  stdout = "\{\"gained\":[],\"notices\":[],\"meetings\":[{meetings.join(",")}]}\n"
  with_tool(() => {
    expect run_from(entries, atrium_and_nook(), bookings, "--now 2027-01-12T09:00 --json")
      == CommandResult { stdout }
  })
}
