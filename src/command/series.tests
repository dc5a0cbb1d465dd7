// Which series the command accepts, and the dates that it gives them.
import server/scenarios { CommandResult, run_command }
import ../main { with_tool }

// Runs the command on an office with one room, a single meeting and a series from Monday
// 2027-01-11.
fn run_series(id: Str, repeat: Str) -> CommandResult {
  input = `{"rooms": [{"name": "Ash", "seats": 12}], "bookings": [`
    + `{"id": "demo", "organizer": "eve", "attendees": 10,`
    + ` "start": "2027-01-11T10:00", "end": "2027-01-11T11:00"},`
    + ` {"id": "ID", "organizer": "ann", "attendees": 4, "repeat": REPEAT,`
    + ` "start": "2027-01-11T09:00", "end": "2027-01-11T10:00"}]}`
  run_command("", input: input.replace("ID", id).replace("REPEAT", repeat))
}

fn all_placed(meetings: Str, count: Str) -> CommandResult {
  CommandResult {
    stdout: "Both schedules are valid. Of {meetings}, first fit placed {count} and the reshuffle "
      + "places {count}.\n\nMeetings gained: 0\n\nOrganizers to tell: 0\n\nStill without a room: 0\n",
  }
}

// Returns an hour's meeting in the Library as the JSON has it.
fn in_library(id: Str, organizer: Str, date: Str, from: Int) -> Text {
  times = "\"start\":\"{date}T{from.zero_pad(2)}:00\",\"end\":\"{date}T{from + 1}:00\""
  rooms = `"old_room":"Library","room":"Library","obstacle":null`
  "\{\"booking\":\"{id}\",\"organizer\":\"{organizer}\",{times},{rooms}}"
}

test "short months are skipped, and an interval counts from the week of the start" with scenarios {
  input = `{"rooms": [{"name": "Library", "seats": 8}], "bookings": [`
    + `{"id": "close", "organizer": "ann", "attendees": 6,`
    + ` "start": "2027-01-31T09:00", "end": "2027-01-31T10:00",`
    + ` "repeat": {"every": "month", "count": 3, "except": ["2027-03-31"]}},`
    + ` {"id": "retro", "organizer": "bo", "attendees": 4,`
    + ` "start": "2027-01-10T11:00", "end": "2027-01-10T12:00",`
    + ` "repeat": {"every": "week", "interval": 2, "weekdays": ["mon"], "until": "2027-02-01"}}]}`
  meetings = [
    in_library("retro", "bo", "2027-01-18", 11),
    in_library("close", "ann", "2027-01-31", 9),
    in_library("retro", "bo", "2027-02-01", 11),
    in_library("close", "ann", "2027-05-31", 9),
  ]
  stdout = "\{\"gained\":[],\"notices\":[],\"meetings\":[{meetings.join(",")}]}\n"
  with_tool(() => {
    expect run_command("--json", input: input) == CommandResult { stdout }
  })
}

test "a series may have 1,000 meetings and no more, not counting canceled dates" with scenarios {
  one_too_many = `{"every": "day", "until": "2029-10-07", "except": ["2027-01-10"]}`
  endless =
    `{"every": "week", "weekdays": ["mon", "tue", "wed", "thu", "fri"], "until": "9999-12-31"}`
  too_long = CommandResult {
    exit_code: 2,
    stderr: "reshuffle: booking standup has more than 1,000 meetings, the limit for a series\n",
  }

  with_tool(() => {
    expect run_series("standup", `{"every": "day", "count": 1001, "except": ["2027-12-25"]}`)
      == all_placed("1,001 meetings", "1,001")  // One of them is the demo.
    expect run_series("standup", one_too_many) == too_long
    expect run_series("standup", endless) == too_long
  })
}

test "a series with no date is refused, and one whose dates are all canceled isn't" with scenarios {
  no_friday = `{"every": "week", "weekdays": ["fri"], "until": "2027-01-13"}`
  canceled =
    `{"every": "week", "weekdays": ["fri"], "until": "2027-01-15", "except": ["2027-01-15"]}`
  with_tool(() => {
    expect run_series("retro", canceled) == all_placed("1 meeting", "1")
    expect run_series("retro", no_friday)
      == CommandResult { exit_code: 2, stderr: "reshuffle: booking retro has no dates\n" }
  })
}

test "a misspelled one_room is refused by name, so that it can't scatter a series" with scenarios {
  input = `{"rooms": [{"name": "Library", "seats": 8}], "bookings": [`
    + `{"id": "sync", "organizer": "ann", "attendees": 3, "oneroom": true,`
    + ` "start": "2027-01-11T09:00", "end": "2027-01-11T10:00",`
    + ` "repeat": {"every": "week", "count": 2}}]}`
  with_tool(() => {
    CommandResult { exit_code, stdout, stderr, .. } = run_command("", input: input)
    expect exit_code == 2 and stdout == "" and stderr.contains("oneroom")
  })
}
