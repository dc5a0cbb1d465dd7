// The command with --now, on meetings that have started.
import json
import server/scenarios { CommandResult, run_command }
import ../helpers { room }
import ../main { with_tool }
import ../office { Booking, Office, Repeat }
import ./running { atrium_and_nook, booked, entry, run_from }

fn check_in() -> Booking { booked("check-in", "ann", 3, "11 09:00-10:00") }

fn all_hands() -> Booking { booked("all-hands", "cy", 30, "11 09:30-10:30") }

const all_hands_waits = """
  Meetings gained: 0

  Organizers to tell: 0

  Still without a room: 1
    2027-01-11 09:30-10:30  all-hands  cy  the rooms that suit it can't be spared

  """

test "--now leaves a meeting that's under way, and moves one that's about to start" with scenarios {
  entries = [entry("check-in", "11 09:00-10:00", "Atrium")]
  bookings = [check_in(), all_hands()]
  left = "The new schedule is valid. Of 2 meetings, 1 had a room and the reshuffle places 1.\n\n"
    + all_hands_waits
  moved = """
    The new schedule is valid. Of 2 meetings, 1 had a room and the reshuffle places 2.

    Meetings gained: 1
      2027-01-11 09:30-10:30  all-hands  cy  Atrium

    Organizers to tell: 1
      ann
        2027-01-11 09:00-10:00  check-in  Atrium -> Nook

    Still without a room: 0

    """
  with_tool(() => {
    expect run_from(entries, atrium_and_nook(), bookings, "--now 2027-01-11T09:15")
      == CommandResult { stdout: left }
    expect run_from(entries, atrium_and_nook(), bookings, "--now 2027-01-11T08:59")
      == CommandResult { stdout: moved }
  })
}

test "a meeting that starts at TIME stays in first fit's room" with scenarios {
  input = json.encode(Office { rooms: atrium_and_nook(), bookings: [check_in(), all_hands()] })
  stays = `{"booking":"check-in","organizer":"ann","start":"2027-01-11T09:00",`
    + `"end":"2027-01-11T10:00","old_room":"Atrium","room":"Atrium","obstacle":null}`
  waits = `{"booking":"all-hands","organizer":"cy","start":"2027-01-11T09:30",`
    + `"end":"2027-01-11T10:30","old_room":null,"room":null,"obstacle":"no_space"}`
  stdout = "\{\"gained\":[],\"notices\":[],\"meetings\":[{stays},{waits}]}\n"
  with_tool(() => {
    expect run_command("--now 2027-01-11T09:00 --json", input: input) == CommandResult { stdout }
  })
}

test "another room is cleared in place of a started meeting's" with scenarios {
  entries = [
    entry("check-in", "11 09:00-10:00", "Atrium"),
    entry("review", "11 09:30-10:00", "Hall"),
  ]
  rooms = [room("Atrium", 40), room("Hall", 60), room("Nook", 4)]
  bookings = [check_in(), booked("review", "bo", 3, "11 09:30-10:00"), all_hands()]
  stdout = """
    The new schedule is valid. Of 3 meetings, 2 had a room and the reshuffle places 3.

    Meetings gained: 1
      2027-01-11 09:30-10:30  all-hands  cy  Hall

    Organizers to tell: 1
      bo
        2027-01-11 09:30-10:00  review  Hall -> Nook

    Still without a room: 0

    """
  with_tool(() => {
    expect run_from(entries, rooms, bookings, "--now 2027-01-11T09:15") == CommandResult { stdout }
  })
}

test "each date of a series goes by its own start" with scenarios {
  entries = [
    entry("check-in", "11 09:00-10:00", "Atrium"),
    entry("check-in", "18 09:00-10:00", "Atrium"),
  ]
  repeat = Repeat { period: :week, count: 2 }
  bookings = [check_in(), all_hands()].map(booking => Booking { ..booking, repeat })
  stdout = """
    The new schedule is valid. Of 4 meetings, 2 had a room and the reshuffle places 3.

    Meetings gained: 1
      2027-01-18 09:30-10:30  all-hands  cy  Atrium

    Organizers to tell: 1
      ann
        2027-01-18 09:00-10:00  check-in  Atrium -> Nook

    Still without a room: 1
      2027-01-11 09:30-10:30  all-hands  cy  the rooms that suit it can't be spared

    """
  with_tool(() => {
    expect run_from(entries, atrium_and_nook(), bookings, "--now 2027-01-11T09:15")
      == CommandResult { stdout }
  })
}

test "a chain's later link can't move a started meeting either" with scenarios {
  input = json.encode(Office {
    rooms: [room("Atrium", 40), room("Library", 8), room("Nook", 4)],
    bookings: [booked("workshop", "bo", 7, "11 09:30-10:30"), check_in(), all_hands()],
  })

  stdout =
    "Both schedules are valid. Of 3 meetings, first fit placed 2 and the reshuffle places 2.\n\n"
      + all_hands_waits
  with_tool(() => {
    expect run_command("--now 2027-01-11T09:15", input: input) == CommandResult { stdout }
  })
}

test "a started meeting that's displaced or new still gets a room" with scenarios {
  entries = [
    entry("check-in", "11 09:00-10:00", "Ash"),
    entry("workshop", "11 09:45-10:45", "Atrium"),
  ]
  rooms = [room("Atrium", 40), room("Library", 8), room("Nook", 4)]
  bookings = [check_in(), booked("workshop", "bo", 7, "11 09:45-10:45"), all_hands()]
  stdout = """
    The new schedule is valid. Of 3 meetings, 2 had a room and the reshuffle places 3.

    Meetings gained: 1
      2027-01-11 09:30-10:30  all-hands  cy  Atrium

    Organizers to tell: 2
      ann
        2027-01-11 09:00-10:00  check-in  Ash -> Nook
      bo
        2027-01-11 09:45-10:45  workshop  Atrium -> Library

    Still without a room: 0

    """
  with_tool(() => {
    expect run_from(entries, rooms, bookings, "--now 2027-01-11T09:35") == CommandResult { stdout }
  })
}
