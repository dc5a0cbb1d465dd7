// The command with --from, which starts from the rooms that were announced.
import server/scenarios { CommandResult, run_command, write_file }
import ../helpers { room }
import ../main { example, with_tool }
import ./running { atrium_and_nook, booked, entry, run_from, weekly_in_one_room }

fn refused(reason: Str) -> CommandResult {
  CommandResult { exit_code: 2, stderr: "reshuffle: told.json: {reason}\n" }
}

test "a canceled meeting's room is free, and nobody is told" with scenarios {
  entries = [
    entry("town-hall", "11 09:00-10:00", "Atrium"),
    entry("review", "11 09:00-10:00", "Library"),
    entry("check-in", "11 09:00-10:00", "Nook"),
    entry("interview", "11 09:00-10:00", none),
  ]
  rooms = [room("Atrium", 40), room("Library", 8), room("Nook", 4)]
  bookings = [
    booked("review", "bo", 3, "11 09:00-10:00"),
    booked("check-in", "cy", 2, "11 09:00-10:00"),
    booked("interview", "dee", 3, "11 09:00-10:00"),
  ]
  stdout = """
    The new schedule is valid. Of 3 meetings, 2 had a room and the reshuffle places 3.

    Meetings gained: 1
      2027-01-11 09:00-10:00  interview  dee  Atrium

    Organizers to tell: 0

    Still without a room: 0

    """
  with_tool(() => {
    expect run_from(entries, rooms, bookings) == CommandResult { stdout }
  })
}

test "what first fit would choose today gives no claim to a room" with scenarios {
  entries = [
    entry("design-sync", "11 09:00-10:00", "Nook"),
    entry("all-hands", "11 09:00-10:00", "Atrium"),
  ]
  rooms = [room("Atrium", 40), room("Nook", 4)]
  bookings = [
    booked("launch", "eve", 35, "11 09:30-10:30"),
    booked("design-sync", "ann", 3, "11 09:00-10:00"),
    booked("all-hands", "cy", 30, "11 09:00-10:00"),
  ]
  stdout = """
    The new schedule is valid. Of 3 meetings, 2 had a room and the reshuffle places 2.

    Meetings gained: 0

    Organizers to tell: 0

    Still without a room: 1
      2027-01-11 09:30-10:30  launch  eve  the rooms that suit it can't be spared

    """
  with_tool(() => {
    expect run_from(entries, rooms, bookings) == CommandResult { stdout }
  })
}

test "a meeting on a new date is new, and one that kept its room may be moved for it"
    with scenarios {
  entries = [
    entry("review", "11 09:00-10:00", "Library"),
    entry("check-in", "11 09:00-10:00", "Nook"),
    entry("all-hands", "11 09:00-10:00", "Atrium"),
  ]
  rooms = [room("Atrium", 40), room("Library", 8), room("Nook", 4)]
  bookings = [
    booked("review", "bo", 3, "11 09:00-10:00"),
    booked("check-in", "cy", 2, "12 09:00-10:00"),
    booked("all-hands", "dee", 30, "11 09:00-10:00"),
    booked("workshop", "eve", 6, "11 09:00-10:00"),
  ]
  stdout = """
    The new schedule is valid. Of 4 meetings, 2 had a room and the reshuffle places 4.

    Meetings gained: 2
      2027-01-11 09:00-10:00  workshop  eve  Library
      2027-01-12 09:00-10:00  check-in  cy   Nook

    Organizers to tell: 1
      bo
        2027-01-11 09:00-10:00  review  Library -> Nook

    Still without a room: 0

    """
  with_tool(() => {
    expect run_from(entries, rooms, bookings) == CommandResult { stdout }
  })
}

test "a renamed room counts as closed, so its meeting may get another" with scenarios {
  entries = [entry("check-in", "11 09:00-10:00", "Atrium")]
  rooms = [room("Great Hall", 40), room("Nook", 4)]
  bookings = [booked("check-in", "ann", 3, "11 09:00-10:00")]
  stdout = """
    The new schedule is valid. Of 1 meeting, 1 had a room and the reshuffle places 1.

    Meetings gained: 0

    Organizers to tell: 1
      ann
        2027-01-11 09:00-10:00  check-in  Atrium -> Nook

    Still without a room: 0

    """
  with_tool(() => {
    expect run_from(entries, rooms, bookings, "--now 2027-01-11T08:00") == CommandResult { stdout }
  })
}

test "a booking whose id changes is new, and may get another room with no notice" with scenarios {
  entries = [entry("check-in", "11 09:00-10:00", "Atrium")]
  bookings = [booked("check-in-2", "ann", 3, "11 09:00-10:00")]
  stdout = """
    The new schedule is valid. Of 1 meeting, 0 had a room and the reshuffle places 1.

    Meetings gained: 1
      2027-01-11 09:00-10:00  check-in-2  ann  Nook

    Organizers to tell: 0

    Still without a room: 0

    """
  with_tool(() => {
    expect run_from(entries, atrium_and_nook(), bookings, "--now 2027-01-11T08:00")
      == CommandResult { stdout }
  })
}

test "a meeting that grows keeps its room only if that's still free" with scenarios {
  entries = [
    entry("planning", "11 09:00-10:00", "Ash"),
    entry("audit", "11 09:00-16:00", "Birch"),
    entry("one-to-one", "11 10:00-11:00", "Ash"),
    entry("lunch-talk", "11 12:00-13:00", "Cedar"),
    entry("demo", "11 14:00-15:00", "Ash"),
    entry("retro", "11 16:00-17:00", "Ash"),
  ]
  rooms = [room("Ash", 8), room("Birch", 8), room("Cedar", 12)]
  bookings = [
    booked("planning", "ann", 8, "11 09:00-10:30"),
    booked("one-to-one", "bo", 2, "11 10:00-10:30"),
    booked("demo", "cy", 4, "11 14:00-15:30"),
    booked("retro", "dee", 6, "11 15:00-17:00"),
    booked("lunch-talk", "eve", 3, "11 12:00-13:30"),
    booked("audit", "flo", 5, "11 09:00-16:00"),
  ]
  stdout = """
    The new schedule is valid. Of 6 meetings, 6 had a room and the reshuffle places 6.

    Meetings gained: 0

    Organizers to tell: 2
      ann
        2027-01-11 09:00-10:30  planning  Ash -> Cedar
      cy
        2027-01-11 14:00-15:30  demo  Ash -> Cedar

    Still without a room: 0

    """
  with_tool(() => {
    expect run_from(entries, rooms, bookings) == CommandResult { stdout }
  })
}

test "the displaced go first, and one that's left with no room is both told and listed"
    with scenarios {
  entries = [
    entry("check-in", "11 09:00-10:00", "Nook"),
    entry("training", "11 09:00-10:00", "Library"),
    entry("all-hands", "11 09:00-10:00", "Atrium"),
  ]
  rooms = [room("Atrium", 40), room("Library", 8)]
  bookings = [
    booked("workshop", "eve", 8, "11 09:00-10:00"),
    booked("check-in", "ann", 2, "11 09:00-10:00"),
    booked("training", "bo", 20, "11 09:00-10:00"),
    booked("all-hands", "cy", 30, "11 09:00-10:00"),
  ]
  stdout = """
    The new schedule is valid. Of 4 meetings, 3 had a room and the reshuffle places 2.

    Meetings gained: 0

    Organizers to tell: 2
      ann
        2027-01-11 09:00-10:00  check-in  Nook -> Library
      bo
        2027-01-11 09:00-10:00  training  Library -> no room

    Still without a room: 2
      2027-01-11 09:00-10:00  workshop  eve  the rooms that suit it can't be spared
      2027-01-11 09:00-10:00  training  bo   the rooms that suit it can't be spared

    """
  with_tool(() => {
    expect run_from(entries, rooms, bookings) == CommandResult { stdout }
  })
}

test "a one-room series asks for its earliest announced room on every date" with scenarios {
  entries = [
    entry("standup", "11 09:00-09:30", "Birch"),
    entry("design-sync", "11 11:00-12:00", "Ash"),
    entry("retro", "11 15:00-16:00", "Birch"),
    entry("standup", "18 09:00-09:30", "Birch"),
    entry("design-sync", "18 11:00-12:00", "Ash"),
    entry("retro", "18 15:00-16:00", "Ash"),
    entry("interview", "25 11:00-12:00", "Ash"),
  ]
  rooms = [room("Ash", 8), room("Birch", 12)]
  bookings = [
    weekly_in_one_room(booked("standup", "ann", 4, "11 09:00-09:30"), 3),
    weekly_in_one_room(booked("design-sync", "bo", 4, "11 11:00-12:00"), 3),
    booked("interview", "cy", 3, "25 11:00-12:00"),
    weekly_in_one_room(booked("retro", "dee", 5, "11 15:00-16:00"), 2),
  ]
  stdout = """
    The new schedule is valid. Of 9 meetings, 7 had a room and the reshuffle places 9.

    Meetings gained: 2
      2027-01-25 09:00-09:30  standup      ann  Birch
      2027-01-25 11:00-12:00  design-sync  bo   Birch

    Organizers to tell: 2
      bo
        2027-01-11 11:00-12:00  design-sync  Ash -> Birch
        2027-01-18 11:00-12:00  design-sync  Ash -> Birch
      dee
        2027-01-18 15:00-16:00  retro  Ash -> Birch

    Still without a room: 0

    """
  with_tool(() => {
    expect run_from(entries, rooms, bookings) == CommandResult { stdout }
  })
}

test "the JSON has the announced room, even one that no longer exists" with scenarios {
  entries = [
    entry("check-in", "11 09:00-10:00", "Atrium"),
    entry("all-hands", "11 11:00-12:00", "Atrium"),
    entry("review", "11 13:00-14:00", none),
  ]
  rooms = [room("Library", 8)]
  bookings = [
    booked("check-in", "ann", 2, "11 09:00-10:00"),
    booked("all-hands", "ann", 30, "11 11:00-12:00"),
    booked("review", "bo", 3, "11 13:00-14:00"),
  ]
  moved = `{"booking":"check-in","organizer":"ann","start":"2027-01-11T09:00",`
    + `"end":"2027-01-11T10:00","old_room":"Atrium","room":"Library","obstacle":null}`
  lost = `{"booking":"all-hands","organizer":"ann","start":"2027-01-11T11:00",`
    + `"end":"2027-01-11T12:00","old_room":"Atrium","room":null,"obstacle":"no_suitable_room"}`
  gained = `{"booking":"review","organizer":"bo","start":"2027-01-11T13:00",`
    + `"end":"2027-01-11T14:00","old_room":null,"room":"Library","obstacle":null}`
  stdout =
    "\{\"gained\":[{gained}],\"notices\":[\{\"organizer\":\"ann\",\"moved\":[{moved},{lost}]}],"
      + "\"meetings\":[{moved},{lost},{gained}]}\n"
  with_tool(() => {
    expect run_from(entries, rooms, bookings, "--json") == CommandResult { stdout }
  })
}

test "the JSON serves as the next run's REPORT, and with no change nobody is told" with scenarios {
  with_tool(() => {
    write_file("told.json", run_command("--json office.json").stdout)
    expect run_command("--from told.json office.json").stdout.starts_with(
      "The new schedule is valid. Of 8 meetings, 6 had a room and the reshuffle places 6.\n\n"
        + "Meetings gained: 0\n\nOrganizers to tell: 0\n\nStill without a room: 2\n"
    )
  })
}

test "a bad REPORT exits with 2, and the message has the file and the fault" with scenarios {
  (rooms, bookings) =
    ([room("Atrium", 40), room("Nook", 4)], [booked("review", "bo", 3, "11 09:00-10:00")])
  review = entry("review", "11 09:00-10:00", "Nook")
  with_tool(() => {
    expect run_command("--from told.json office.json") == CommandResult {
      exit_code: 2,
      stderr: "reshuffle: \"told.json\": no such file or folder\n",
    }

    expect run_from([review, entry("check-in", "11 09:30-10:30", "Nook")], rooms, bookings)
      == refused(`"review@2027-01-11T09:00" and "check-in@2027-01-11T09:30" overlap in room Nook`)
    expect run_from([review, entry("review", "11 14:00-15:00", none)], rooms, bookings)
      == refused("booking review has two entries on 2027-01-11")
    expect run_from([review.replace("room", "old_room")], rooms, bookings)
      == refused(`"meetings[0]": must have a room, or null for none`)

    write_file("told.json", example)
    expect run_command("--from told.json office.json") == refused(`"meetings": is needed`)
  })
}
