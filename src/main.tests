// These tests run the real main, and the real Go module, on a simulated machine.
import json
import server/scenarios { CommandResult, run_command, start_command, write_file }
import ./office { Booking, Repeat, Room }
import ./helpers { room }
import ./wall_time { WallTime }
import ./roombook { Answer, Roombook }

const example: Str = embed "../examples/office.json"
const example_report: Str = embed "../examples/report.txt"

fn with_tool(scene: fn()) {
  scenarios.run(main, autostart: false, files: [("office.json", example)], scene)
}

test "the example is reshuffled, from a file or standard input" with scenarios {
  with_tool(() => {
    expect run_command("office.json") == CommandResult { stdout: example_report }
    expect run_command("", input: example) == CommandResult { stdout: example_report }
  })
}

test "the options bound the search" with scenarios {
  with_tool(() => {
    expect run_command("--max-chain 2 office.json").stdout == example_report
    expect run_command("--max-chain 1 office.json").stdout.contains("Meetings gained: 0\n")
    expect run_command("--max-tries 1 office.json").stdout.contains("Meetings gained: 0\n")
    expect run_command("--max-chain 101 office.json").exit_code == 2
  })
}

test "the bounds default to what the README says" {
  options = Options { file: none, from: none, now: none, json: false }
  expect options.max_chain == 4 and options.max_tries == 1000
}

test "--json prints the report for programs" with scenarios {
  outcome = reshuffle(Office.read(example), Bounds { max_chain: 4, max_tries: 1000 })
  with_tool(() => {
    expect run_command("--json office.json")
      == CommandResult { stdout: json_report.as_json(outcome) }
  })
}

test "an empty office has an empty report" with scenarios {
  stdout = """
    Both schedules are valid. Of 0 meetings, first fit placed 0 and the reshuffle places 0.

    Meetings gained: 0

    Organizers to tell: 0

    Still without a room: 0

    """
  with_tool(() => {
    expect run_command("", input: `{"rooms": [], "bookings": []}`) == CommandResult { stdout }
  })
}

test "bad input exits with 2 and prints no report" with scenarios {
  with_tool(() => {
    expect run_command("x")
      == CommandResult { exit_code: 2, stderr: "reshuffle: \"x\": no such file or folder\n" }
    expect run_command("", input: `{"rooms": []}`)
      == CommandResult { exit_code: 2, stderr: "reshuffle: \"bookings\": is needed\n" }
    expect run_command("", input: example.replace(`"count": 3`, `"count": 3, "interval": 999999`))
      == CommandResult {
        exit_code: 2,
        stderr: "reshuffle: booking design-sync can't be expanded: it runs past the year 9999\n",
      }
  })
}

// Runs the command on an office with one room, a single meeting and a series from Monday
// 2027-01-11.
fn run_series(id: Str, repeat: Str) -> CommandResult {
  input = `{"rooms": [{"name": "Ash", "seats": 12}], "bookings": [`
    + `{"id": "demo", "organizer": "eve", "attendees": 10,`
    + ` "start": "2027-01-11T10:00", "end": "2027-01-11T11:00"},`
    + ` {"id": "ID", "organizer": "ann", "attendees": 4, "repeat": REPEAT,`
    + ` "start": "2027-01-11T09:00", "end": "2027-01-11T10:00"}]}`
  run_command("", input: input.replace("ID", id).replace("REPEAT", repeat))
}

fn all_placed(meetings: Str, count: Str) -> CommandResult {
  CommandResult {
    stdout: "Both schedules are valid. Of {meetings}, first fit placed {count} and the reshuffle "
      + "places {count}.\n\nMeetings gained: 0\n\nOrganizers to tell: 0\n\nStill without a room: 0\n",
  }
}

test "a series may have 1,000 meetings and no more, not counting canceled dates" with scenarios {
  one_too_many = `{"every": "day", "until": "2029-10-07", "except": ["2027-01-10"]}`
  endless =
    `{"every": "week", "weekdays": ["mon", "tue", "wed", "thu", "fri"], "until": "9999-12-31"}`
  too_long = CommandResult {
    exit_code: 2,
    stderr: "reshuffle: booking standup has more than 1,000 meetings, the limit for a series\n",
  }

  with_tool(() => {
    expect run_series("standup", `{"every": "day", "count": 1001, "except": ["2027-12-25"]}`)
      == all_placed("1,001 meetings", "1,001")  // One of them is the demo.
    expect run_series("standup", one_too_many) == too_long
    expect run_series("standup", endless) == too_long
  })
}

test "a series with no date is refused, and one whose dates are all canceled isn't" with scenarios {
  no_friday = `{"every": "week", "weekdays": ["fri"], "until": "2027-01-13"}`
  canceled =
    `{"every": "week", "weekdays": ["fri"], "until": "2027-01-15", "except": ["2027-01-15"]}`
  with_tool(() => {
    expect run_series("retro", canceled) == all_placed("1 meeting", "1")
    expect run_series("retro", no_friday)
      == CommandResult { exit_code: 2, stderr: "reshuffle: booking retro has no dates\n" }
  })
}

fn invalid_old_schedule(reason: Str) -> CommandResult {
  CommandResult { exit_code: 1, stderr: "reshuffle: the old schedule is invalid: {reason}\n" }
}

test "an invalid schedule exits with 1 and prints no report" with scenarios {
  right = Roombook.schedule(Office.read(example))
  var late = right
  late.meetings[0].start.minutes += 5
  var short = right
  _ = short.meetings.pop()
  _ = short.first_fit.pop()
  var picky = right
  picky.suitable.lists[right.suitable.list_of[3]].clear()

  with_tool(() => {
    Roombook.schedule.answer_next(late)
    expect run_command("office.json")
      == invalid_old_schedule(`"design-sync" isn't at the time that was booked`)

    Roombook.schedule.answer_next(short)
    expect run_command("office.json")
      == invalid_old_schedule(`"design-sync" doesn't have just the dates that were booked`)

    Roombook.schedule.answer_next(picky)
    expect run_command("office.json") == invalid_old_schedule(
      "the rooms that are listed for training aren't just those that suit it"
    )

    Roombook.schedule.answer_next(Answer {
      ..right,
      first_fit: right.first_fit.map(_ => some(Size(0))),
    })

    expect run_command("office.json")
      == invalid_old_schedule(`"party@2027-01-22T20:00" is in a room that doesn't suit it`)
  })
}

test "a list with a room that doesn't exist exits with 1" with scenarios {
  var answer = Roombook.schedule(Office.read(example))
  list = answer.suitable.list_of[3]
  answer.suitable.lists[list].push(3)

  with_tool(() => {
    Roombook.schedule.answer_next(answer)
    expect run_command("office.json") == invalid_old_schedule(
      "the rooms that are listed for training aren't just those that suit it"
    )
  })
}

test "output that nobody reads exits with 3" with scenarios {
  with_tool(() => {
    process = start_command("office.json")
    process.close_output()
    expect process.wait_for_exit(1m) == 3
  })
}

// Takes a day of January 2027 and two times, as in "11 09:00-10:00".
fn span(when: Str) -> (WallTime, WallTime) {
  (
    WallTime.read("2027-01-{when[..2]}T{when[3..8]}") else panic("that's a time"),
    WallTime.read("2027-01-{when[..2]}T{when[9..]}") else panic("that's a time"),
  )
}

fn booked(id: Str, organizer: Str, attendees: Int, when: Str) -> Booking {
  (start, end) = span(when)
  Booking { id, organizer, attendees, start, end }
}

fn weekly_in_one_room(first: Booking, count: Int) -> Booking {
  Booking { ..first, repeat: Repeat { period: :week, count }, one_room: true }
}

fn entry(id: Str, when: Str, name: Str?) -> Text {
  (start, end) = span(when)
  "\{\"booking\": \"{id}\", \"start\": \"{start}\", \"end\": \"{end}\", "
    + "\"room\": {name.map(text => json.quote(text)) else "null"}}"
}

fn run_from(
  entries: [Text],
  rooms: List<Room>,
  bookings: List<Booking>,
  options: Str = "",
) -> CommandResult {
  write_file("told.json", "\{\"meetings\": [{entries.join(", ")}]}")
  run_command("--from told.json {options}", input: json.encode(Office { rooms, bookings }))
}

test "a canceled meeting's room is free, and nobody is told" with scenarios {
  entries = [
    entry("town-hall", "11 09:00-10:00", "Atrium"),
    entry("review", "11 09:00-10:00", "Library"),
    entry("check-in", "11 09:00-10:00", "Nook"),
    entry("interview", "11 09:00-10:00", none),
  ]
  rooms = [room("Atrium", 40), room("Library", 8), room("Nook", 4)]
  bookings = [
    booked("review", "bo", 3, "11 09:00-10:00"),
    booked("check-in", "cy", 2, "11 09:00-10:00"),
    booked("interview", "dee", 3, "11 09:00-10:00"),
  ]
  stdout = """
    The new schedule is valid. Of 3 meetings, 2 had a room and the reshuffle places 3.

    Meetings gained: 1
      2027-01-11 09:00-10:00  interview  dee  Atrium

    Organizers to tell: 0

    Still without a room: 0

    """
  with_tool(() => {
    expect run_from(entries, rooms, bookings) == CommandResult { stdout }
  })
}

test "what first fit would choose today gives no claim to a room" with scenarios {
  entries = [
    entry("design-sync", "11 09:00-10:00", "Nook"),
    entry("all-hands", "11 09:00-10:00", "Atrium"),
  ]
  rooms = [room("Atrium", 40), room("Nook", 4)]
  bookings = [
    booked("launch", "eve", 35, "11 09:30-10:30"),
    booked("design-sync", "ann", 3, "11 09:00-10:00"),
    booked("all-hands", "cy", 30, "11 09:00-10:00"),
  ]
  stdout = """
    The new schedule is valid. Of 3 meetings, 2 had a room and the reshuffle places 2.

    Meetings gained: 0

    Organizers to tell: 0

    Still without a room: 1
      2027-01-11 09:30-10:30  launch  eve  the rooms that suit it can't be spared

    """
  with_tool(() => {
    expect run_from(entries, rooms, bookings) == CommandResult { stdout }
  })
}

test "a meeting on a new date is new, and one that kept its room may be moved for it"
    with scenarios {
  entries = [
    entry("review", "11 09:00-10:00", "Library"),
    entry("check-in", "11 09:00-10:00", "Nook"),
    entry("all-hands", "11 09:00-10:00", "Atrium"),
  ]
  rooms = [room("Atrium", 40), room("Library", 8), room("Nook", 4)]
  bookings = [
    booked("review", "bo", 3, "11 09:00-10:00"),
    booked("check-in", "cy", 2, "12 09:00-10:00"),
    booked("all-hands", "dee", 30, "11 09:00-10:00"),
    booked("workshop", "eve", 6, "11 09:00-10:00"),
  ]
  stdout = """
    The new schedule is valid. Of 4 meetings, 2 had a room and the reshuffle places 4.

    Meetings gained: 2
      2027-01-11 09:00-10:00  workshop  eve  Library
      2027-01-12 09:00-10:00  check-in  cy   Nook

    Organizers to tell: 1
      bo
        2027-01-11 09:00-10:00  review  Library -> Nook

    Still without a room: 0

    """
  with_tool(() => {
    expect run_from(entries, rooms, bookings) == CommandResult { stdout }
  })
}

test "a meeting that grows keeps its room only if that's still free" with scenarios {
  entries = [
    entry("planning", "11 09:00-10:00", "Ash"),
    entry("audit", "11 09:00-16:00", "Birch"),
    entry("one-to-one", "11 10:00-11:00", "Ash"),
    entry("lunch-talk", "11 12:00-13:00", "Cedar"),
    entry("demo", "11 14:00-15:00", "Ash"),
    entry("retro", "11 16:00-17:00", "Ash"),
  ]
  rooms = [room("Ash", 8), room("Birch", 8), room("Cedar", 12)]
  bookings = [
    booked("planning", "ann", 8, "11 09:00-10:30"),
    booked("one-to-one", "bo", 2, "11 10:00-10:30"),
    booked("demo", "cy", 4, "11 14:00-15:30"),
    booked("retro", "dee", 6, "11 15:00-17:00"),
    booked("lunch-talk", "eve", 3, "11 12:00-13:30"),
    booked("audit", "flo", 5, "11 09:00-16:00"),
  ]
  stdout = """
    The new schedule is valid. Of 6 meetings, 6 had a room and the reshuffle places 6.

    Meetings gained: 0

    Organizers to tell: 2
      ann
        2027-01-11 09:00-10:30  planning  Ash -> Cedar
      cy
        2027-01-11 14:00-15:30  demo  Ash -> Cedar

    Still without a room: 0

    """
  with_tool(() => {
    expect run_from(entries, rooms, bookings) == CommandResult { stdout }
  })
}

test "the displaced go first, and one that's left with no room is both told and listed"
    with scenarios {
  entries = [
    entry("check-in", "11 09:00-10:00", "Nook"),
    entry("training", "11 09:00-10:00", "Library"),
    entry("all-hands", "11 09:00-10:00", "Atrium"),
  ]
  rooms = [room("Atrium", 40), room("Library", 8)]
  bookings = [
    booked("workshop", "eve", 8, "11 09:00-10:00"),
    booked("check-in", "ann", 2, "11 09:00-10:00"),
    booked("training", "bo", 20, "11 09:00-10:00"),
    booked("all-hands", "cy", 30, "11 09:00-10:00"),
  ]
  stdout = """
    The new schedule is valid. Of 4 meetings, 3 had a room and the reshuffle places 2.

    Meetings gained: 0

    Organizers to tell: 2
      ann
        2027-01-11 09:00-10:00  check-in  Nook -> Library
      bo
        2027-01-11 09:00-10:00  training  Library -> no room

    Still without a room: 2
      2027-01-11 09:00-10:00  workshop  eve  the rooms that suit it can't be spared
      2027-01-11 09:00-10:00  training  bo   the rooms that suit it can't be spared

    """
  with_tool(() => {
    expect run_from(entries, rooms, bookings) == CommandResult { stdout }
  })
}

test "a one-room series asks for its earliest announced room on every date" with scenarios {
  entries = [
    entry("standup", "11 09:00-09:30", "Birch"),
    entry("design-sync", "11 11:00-12:00", "Ash"),
    entry("retro", "11 15:00-16:00", "Birch"),
    entry("standup", "18 09:00-09:30", "Birch"),
    entry("design-sync", "18 11:00-12:00", "Ash"),
    entry("retro", "18 15:00-16:00", "Ash"),
    entry("interview", "25 11:00-12:00", "Ash"),
  ]
  rooms = [room("Ash", 8), room("Birch", 12)]
  bookings = [
    weekly_in_one_room(booked("standup", "ann", 4, "11 09:00-09:30"), 3),
    weekly_in_one_room(booked("design-sync", "bo", 4, "11 11:00-12:00"), 3),
    booked("interview", "cy", 3, "25 11:00-12:00"),
    weekly_in_one_room(booked("retro", "dee", 5, "11 15:00-16:00"), 2),
  ]
  stdout = """
    The new schedule is valid. Of 9 meetings, 7 had a room and the reshuffle places 9.

    Meetings gained: 2
      2027-01-25 09:00-09:30  standup      ann  Birch
      2027-01-25 11:00-12:00  design-sync  bo   Birch

    Organizers to tell: 2
      bo
        2027-01-11 11:00-12:00  design-sync  Ash -> Birch
        2027-01-18 11:00-12:00  design-sync  Ash -> Birch
      dee
        2027-01-18 15:00-16:00  retro  Ash -> Birch

    Still without a room: 0

    """
  with_tool(() => {
    expect run_from(entries, rooms, bookings) == CommandResult { stdout }
  })
}

test "the JSON has the announced room, even one that no longer exists" with scenarios {
  entries = [
    entry("check-in", "11 09:00-10:00", "Atrium"),
    entry("all-hands", "11 11:00-12:00", "Atrium"),
    entry("review", "11 13:00-14:00", none),
  ]
  rooms = [room("Library", 8)]
  bookings = [
    booked("check-in", "ann", 2, "11 09:00-10:00"),
    booked("all-hands", "ann", 30, "11 11:00-12:00"),
    booked("review", "bo", 3, "11 13:00-14:00"),
  ]
  moved = `{"booking":"check-in","organizer":"ann","start":"2027-01-11T09:00",`
    + `"end":"2027-01-11T10:00","old_room":"Atrium","room":"Library","obstacle":null}`
  lost = `{"booking":"all-hands","organizer":"ann","start":"2027-01-11T11:00",`
    + `"end":"2027-01-11T12:00","old_room":"Atrium","room":null,"obstacle":"no_suitable_room"}`
  gained = `{"booking":"review","organizer":"bo","start":"2027-01-11T13:00",`
    + `"end":"2027-01-11T14:00","old_room":null,"room":"Library","obstacle":null}`
  stdout =
    "\{\"gained\":[{gained}],\"notices\":[\{\"organizer\":\"ann\",\"moved\":[{moved},{lost}]}],"
      + "\"meetings\":[{moved},{lost},{gained}]}\n"
  with_tool(() => {
    expect run_from(entries, rooms, bookings, "--json") == CommandResult { stdout }
  })
}

test "the JSON serves as the next run's REPORT, and with no change nobody is told" with scenarios {
  with_tool(() => {
    write_file("told.json", run_command("--json office.json").stdout)
    expect run_command("--from told.json office.json").stdout.starts_with(
      "The new schedule is valid. Of 8 meetings, 6 had a room and the reshuffle places 6.\n\n"
        + "Meetings gained: 0\n\nOrganizers to tell: 0\n\nStill without a room: 2\n"
    )
  })
}

fn refused(reason: Str) -> CommandResult {
  CommandResult { exit_code: 2, stderr: "reshuffle: told.json: {reason}\n" }
}

test "a bad REPORT exits with 2, and the message has the file and the fault" with scenarios {
  (rooms, bookings) =
    ([room("Atrium", 40), room("Nook", 4)], [booked("review", "bo", 3, "11 09:00-10:00")])
  review = entry("review", "11 09:00-10:00", "Nook")
  with_tool(() => {
    expect run_command("--from told.json office.json") == CommandResult {
      exit_code: 2,
      stderr: "reshuffle: \"told.json\": no such file or folder\n",
    }

    expect run_from([review, entry("check-in", "11 09:30-10:30", "Nook")], rooms, bookings)
      == refused(`"review@2027-01-11T09:00" and "check-in@2027-01-11T09:30" overlap in room Nook`)
    expect run_from([review, entry("review", "11 14:00-15:00", none)], rooms, bookings)
      == refused("booking review has two entries on 2027-01-11")
    expect run_from([review.replace("room", "old_room")], rooms, bookings)
      == refused(`"meetings[0]": must have a room, or null for none`)

    write_file("told.json", example)
    expect run_command("--from told.json office.json") == refused(`"meetings": is needed`)
  })
}

fn atrium_and_nook() -> List<Room> { [room("Atrium", 40), room("Nook", 4)] }

fn check_in() -> Booking { booked("check-in", "ann", 3, "11 09:00-10:00") }

fn all_hands() -> Booking { booked("all-hands", "cy", 30, "11 09:30-10:30") }

const all_hands_waits = """
  Meetings gained: 0

  Organizers to tell: 0

  Still without a room: 1
    2027-01-11 09:30-10:30  all-hands  cy  the rooms that suit it can't be spared

  """

test "--now leaves a meeting that's under way, and moves one that's about to start" with scenarios {
  entries = [entry("check-in", "11 09:00-10:00", "Atrium")]
  bookings = [check_in(), all_hands()]
  left = "The new schedule is valid. Of 2 meetings, 1 had a room and the reshuffle places 1.\n\n"
    + all_hands_waits
  moved = """
    The new schedule is valid. Of 2 meetings, 1 had a room and the reshuffle places 2.

    Meetings gained: 1
      2027-01-11 09:30-10:30  all-hands  cy  Atrium

    Organizers to tell: 1
      ann
        2027-01-11 09:00-10:00  check-in  Atrium -> Nook

    Still without a room: 0

    """
  with_tool(() => {
    expect run_from(entries, atrium_and_nook(), bookings, "--now 2027-01-11T09:15")
      == CommandResult { stdout: left }
    expect run_from(entries, atrium_and_nook(), bookings, "--now 2027-01-11T08:59")
      == CommandResult { stdout: moved }
  })
}

test "a meeting that starts at TIME stays in first fit's room" with scenarios {
  input = json.encode(Office { rooms: atrium_and_nook(), bookings: [check_in(), all_hands()] })
  stays = `{"booking":"check-in","organizer":"ann","start":"2027-01-11T09:00",`
    + `"end":"2027-01-11T10:00","old_room":"Atrium","room":"Atrium","obstacle":null}`
  waits = `{"booking":"all-hands","organizer":"cy","start":"2027-01-11T09:30",`
    + `"end":"2027-01-11T10:30","old_room":null,"room":null,"obstacle":"no_space"}`
  stdout = "\{\"gained\":[],\"notices\":[],\"meetings\":[{stays},{waits}]}\n"
  with_tool(() => {
    expect run_command("--now 2027-01-11T09:00 --json", input: input) == CommandResult { stdout }
  })
}

test "another room is cleared in place of a started meeting's" with scenarios {
  entries = [
    entry("check-in", "11 09:00-10:00", "Atrium"),
    entry("review", "11 09:30-10:00", "Hall"),
  ]
  rooms = [room("Atrium", 40), room("Hall", 60), room("Nook", 4)]
  bookings = [check_in(), booked("review", "bo", 3, "11 09:30-10:00"), all_hands()]
  stdout = """
    The new schedule is valid. Of 3 meetings, 2 had a room and the reshuffle places 3.

    Meetings gained: 1
      2027-01-11 09:30-10:30  all-hands  cy  Hall

    Organizers to tell: 1
      bo
        2027-01-11 09:30-10:00  review  Hall -> Nook

    Still without a room: 0

    """
  with_tool(() => {
    expect run_from(entries, rooms, bookings, "--now 2027-01-11T09:15") == CommandResult { stdout }
  })
}

test "each date of a series goes by its own start" with scenarios {
  entries = [
    entry("check-in", "11 09:00-10:00", "Atrium"),
    entry("check-in", "18 09:00-10:00", "Atrium"),
  ]
  repeat = Repeat { period: :week, count: 2 }
  bookings = [check_in(), all_hands()].map(booking => Booking { ..booking, repeat })
  stdout = """
    The new schedule is valid. Of 4 meetings, 2 had a room and the reshuffle places 3.

    Meetings gained: 1
      2027-01-18 09:30-10:30  all-hands  cy  Atrium

    Organizers to tell: 1
      ann
        2027-01-18 09:00-10:00  check-in  Atrium -> Nook

    Still without a room: 1
      2027-01-11 09:30-10:30  all-hands  cy  the rooms that suit it can't be spared

    """
  with_tool(() => {
    expect run_from(entries, atrium_and_nook(), bookings, "--now 2027-01-11T09:15")
      == CommandResult { stdout }
  })
}

test "a chain's later link can't move a started meeting either" with scenarios {
  input = json.encode(Office {
    rooms: [room("Atrium", 40), room("Library", 8), room("Nook", 4)],
    bookings: [booked("workshop", "bo", 7, "11 09:30-10:30"), check_in(), all_hands()],
  })

  stdout =
    "Both schedules are valid. Of 3 meetings, first fit placed 2 and the reshuffle places 2.\n\n"
      + all_hands_waits
  with_tool(() => {
    expect run_command("--now 2027-01-11T09:15", input: input) == CommandResult { stdout }
  })
}

test "a started meeting that's displaced or new still gets a room" with scenarios {
  entries = [
    entry("check-in", "11 09:00-10:00", "Ash"),
    entry("workshop", "11 09:45-10:45", "Atrium"),
  ]
  rooms = [room("Atrium", 40), room("Library", 8), room("Nook", 4)]
  bookings = [check_in(), booked("workshop", "bo", 7, "11 09:45-10:45"), all_hands()]
  stdout = """
    The new schedule is valid. Of 3 meetings, 2 had a room and the reshuffle places 3.

    Meetings gained: 1
      2027-01-11 09:30-10:30  all-hands  cy  Atrium

    Organizers to tell: 2
      ann
        2027-01-11 09:00-10:00  check-in  Ash -> Nook
      bo
        2027-01-11 09:45-10:45  workshop  Atrium -> Library

    Still without a room: 0

    """
  with_tool(() => {
    expect run_from(entries, rooms, bookings, "--now 2027-01-11T09:35") == CommandResult { stdout }
  })
}

test "a bad TIME exits with 2, and the message names --now" with scenarios {
  bad = each("2027-01-11", "09:15", "2027-02-29T09:15", "2027-01-11T24:00", "2027-01-11T09:15Z")
  stderr = "reshuffle: --now must be a date and a time, such as 2027-01-11T09:00 (see --help)\n"
  with_tool(() => {
    expect run_command("--now {bad} office.json") == CommandResult { exit_code: 2, stderr }
  })
}

const mondays: List<Text> = ["04", "11", "18", "25"]

// Returns a booking's entries for 09:00 to 10:00 on the first Mondays of January, one for each
// room.
fn monday_entries(id: Str, names: [Str?]) -> List<Text> {
  List.filled_by(names.size, week => entry(id, "{mondays[week]} 09:00-10:00", names[week]))
}

// Returns a meeting from 09:00 to 10:00 as the JSON has it. `rooms` is its last three fields.
fn printed(id: Str, organizer: Str, day: Str, rooms: Str) -> Text {
  "\{\"booking\":\"{id}\",\"organizer\":\"{organizer}\",\"start\":\"2027-01-{day}T09:00\","
    + "\"end\":\"2027-01-{day}T10:00\",{rooms}}"
}

fn kept_in(name: Str) -> Text {
  "\"old_room\":\"{name}\",\"room\":\"{name}\",\"obstacle\":null"
}

fn sync() -> Booking {
  weekly_in_one_room(booked("sync", "ann", 3, "04 09:00-10:00"), 4)
}

fn interview() -> Booking { booked("interview", "bo", 3, "04 09:00-10:00") }

fn sync_in_ash() -> List<Text> {
  monday_entries("sync", ["Ash", "Ash", "Ash", "Ash"]) + monday_entries("interview", ["Birch"])
}

test "when its room closes, a one-room series gets one that was only taken in the past"
    with scenarios {
  stdout = """
    The new schedule is valid. Of 5 meetings, 5 had a room and the reshuffle places 4.

    Meetings gained: 0

    Organizers to tell: 1
      ann
        2027-01-11 09:00-10:00  sync  Ash -> Birch
        2027-01-18 09:00-10:00  sync  Ash -> Birch
        2027-01-25 09:00-10:00  sync  Ash -> Birch

    Still without a room: 0

    Over, with no room: 1

    """
  with_tool(() => {
    expect run_from(
      sync_in_ash(),
      [room("Birch", 8)],
      [sync(), interview()],
      "--now 2027-01-06T09:00",
    ) == CommandResult { stdout }
  })
}

test "in the next round it keeps that room, and the date that's over still has none"
    with scenarios {
  meetings = [
    printed("sync", "ann", "04", `"old_room":null,"room":null,"obstacle":"over"`),
    printed("interview", "bo", "04", kept_in("Birch")),
    printed("sync", "ann", "11", kept_in("Birch")),
    printed("sync", "ann", "18", kept_in("Birch")),
    printed("sync", "ann", "25", kept_in("Birch")),
  ]
  stdout = "\{\"gained\":[],\"notices\":[],\"meetings\":[{meetings.join(",")}]}\n"
  (rooms, bookings) = ([room("Birch", 8)], [sync(), interview()])
  with_tool(() => {
    first = run_from(sync_in_ash(), rooms, bookings, "--now 2027-01-06T09:00 --json")
    write_file("told.json", first.stdout)
    input = json.encode(Office { rooms, bookings })
    expect run_command("--from told.json --now 2027-01-12T09:00 --json", input: input)
      == CommandResult { stdout }
  })
}

test "a one-room series can change to an hour that was only taken in the past" with scenarios {
  entries = monday_entries("sync", ["Ash", "Ash", "Ash", "Ash"])
    + [entry("interview", "04 10:00-11:00", "Ash")]
  bookings = [
    weekly_in_one_room(booked("sync", "ann", 3, "04 10:00-11:00"), 4),
    booked("interview", "bo", 3, "04 10:00-11:00"),
  ]
  stdout = """
    The new schedule is valid. Of 5 meetings, 5 had a room and the reshuffle places 4.

    Meetings gained: 0

    Organizers to tell: 0

    Still without a room: 0

    Over, with no room: 1

    """
  with_tool(() => {
    expect run_from(entries, [room("Ash", 8)], bookings, "--now 2027-01-06T09:00")
      == CommandResult { stdout }
  })
}

test "a room that opens goes to the dates to come, and not to a party that's over" with scenarios {
  entries = monday_entries("party", [none]) + monday_entries("class", [none, none, none, none])
  bookings = [
    booked("party", "cy", 30, "04 09:00-10:00"),
    weekly_in_one_room(booked("class", "dee", 6, "04 09:00-10:00"), 4),
  ]
  stdout = """
    The new schedule is valid. Of 5 meetings, 0 had a room and the reshuffle places 3.

    Meetings gained: 3
      2027-01-11 09:00-10:00  class  dee  Atrium
      2027-01-18 09:00-10:00  class  dee  Atrium
      2027-01-25 09:00-10:00  class  dee  Atrium

    Organizers to tell: 0

    Still without a room: 0

    Over, with no room: 2

    """
  with_tool(() => {
    expect run_from(entries, atrium_and_nook().reversed(), bookings, "--now 2027-01-06T09:00")
      == CommandResult { stdout }
  })
}

test "nobody is told to move a meeting that ended at or before TIME" with scenarios {
  entries = monday_entries("sync", ["Ash", "Ash", "Ash", "Ash"])
    + [entry("review", "18 10:00-10:30", "Ash")]
  bookings = [Booking { ..sync(), one_room: false }, booked("review", "bo", 3, "18 10:00-10:30")]
  stdout = """
    The new schedule is valid. Of 5 meetings, 5 had a room and the reshuffle places 2.

    Meetings gained: 0

    Organizers to tell: 2
      ann
        2027-01-25 09:00-10:00  sync  Ash -> Birch
      bo
        2027-01-18 10:00-10:30  review  Ash -> Birch

    Still without a room: 0

    Over, with no room: 3

    """
  with_tool(() => {
    expect run_from(entries, [room("Birch", 8)], bookings, "--now 2027-01-18T10:00")
      == CommandResult { stdout }
  })
}

test "a series that's marked one_room keeps the room of its dates that aren't over" with scenarios {
  entries = monday_entries("all-hands", ["Atrium"])
    + monday_entries("sync", ["Nook", "Atrium", "Atrium", "Atrium"])
  bookings = [booked("all-hands", "cy", 30, "04 09:00-10:00"), sync()]
  meetings = [
    printed("all-hands", "cy", "04", kept_in("Atrium")),
    printed("sync", "ann", "04", `"old_room":"Nook","room":null,"obstacle":"over"`),
    printed("sync", "ann", "11", kept_in("Atrium")),
    printed("sync", "ann", "18", kept_in("Atrium")),
    printed("sync", "ann", "25", kept_in("Atrium")),
  ]
  stdout = "\{\"gained\":[],\"notices\":[],\"meetings\":[{meetings.join(",")}]}\n"
  with_tool(() => {
    expect run_from(entries, atrium_and_nook(), bookings, "--now 2027-01-11T09:15 --json")
      == CommandResult { stdout }
  })
}

test "a one-room series that's extended after its last date keeps that date's room" with scenarios {
  entries = monday_entries("sync", ["Atrium", "Atrium"])
  bookings = [sync(), booked("all-hands", "cy", 30, "25 09:00-10:00")]
  stdout = """
    The new schedule is valid. Of 5 meetings, 2 had a room and the reshuffle places 4.

    Meetings gained: 2
      2027-01-18 09:00-10:00  sync  ann  Atrium
      2027-01-25 09:00-10:00  sync  ann  Atrium

    Organizers to tell: 0

    Still without a room: 1
      2027-01-25 09:00-10:00  all-hands  cy  the rooms that suit it can't be spared

    """
  with_tool(() => {
    expect run_from(entries, atrium_and_nook(), bookings, "--now 2027-01-12T09:00")
      == CommandResult { stdout }
  })
}

test "a one-room series that first fit left out waits with just its dates to come" with scenarios {
  input = json.encode(Office { rooms: [room("Ash", 8)], bookings: [interview(), sync()] })
  stdout = """
    Both schedules are valid. Of 5 meetings, first fit placed 1 and the reshuffle places 4.

    Meetings gained: 3
      2027-01-11 09:00-10:00  sync  ann  Ash
      2027-01-18 09:00-10:00  sync  ann  Ash
      2027-01-25 09:00-10:00  sync  ann  Ash

    Organizers to tell: 0

    Still without a room: 0

    Over, with no room: 1

    """
  with_tool(() => {
    expect run_command("--now 2027-01-06T09:00", input: input) == CommandResult { stdout }
  })
}
