// The reasons that the command gives for leaving a meeting without a room.
import json
import server/scenarios { CommandResult, run_command }
import ../helpers { daily, hour, room }
import ../main { with_tool }
import ../office { Booking, Office }
import ./running { booked }

test "too short a bound, misspelled equipment and overlapping dates each have their reason"
    with scenarios {
  film = booked("film", "dee", 6, "11 20:00-21:00")
  retreat = booked("retreat", "eve", 4, "13 09:00-10:00")
  input = json.encode(Office {
    rooms: [room("Atrium", 40, ["screen"]), room("Library", 8, ["screen"]), room("Nook", 4)],
    bookings: [
      Booking { ..booked("demo", "ann", 3, "11 09:00-10:00"), equipment: ["screen"] },
      booked("check-in", "bo", 2, "11 09:00-10:00"),
      booked("all-hands", "cy", 30, "11 09:00-10:00"),
      Booking { ..film, end: hour(24 + 1), equipment: ["Screen"] },
      daily(Booking { ..retreat, end: hour(3 * 24 + 10) }, 2, one_room: true),
    ],
  })

  stdout = """
    Both schedules are valid. Of 6 meetings, first fit placed 2 and the reshuffle places 2.

    Meetings gained: 0

    Organizers to tell: 0

    Still without a room: 4
      2027-01-11 09:00-10:00                all-hands  cy   no chain of moves was found within the bounds
      2027-01-11 20:00 to 2027-01-12 01:00  film       dee  no room has its seats and equipment
      2027-01-13 09:00 to 2027-01-14 10:00  retreat    eve  its dates overlap, so one room can't hold them all
      2027-01-14 09:00 to 2027-01-15 10:00  retreat    eve  its dates overlap, so one room can't hold them all

    """
  with_tool(() => {
    expect run_command("--max-chain 1", input: input) == CommandResult { stdout }
  })
}
