// The command's options and exit codes. These tests, and those in command/, run the real main and
// the real Go module on a simulated machine.
import server/scenarios { CommandResult, run_command, start_command }
import ./roombook { Answer }

pub const example: Str = embed "../examples/office.json"
const example_report: Str = embed "../examples/report.txt"

pub fn with_tool(scene: fn()) {
  scenarios.run(main, autostart: false, files: [("office.json", example)], scene)
}

fn invalid_old_schedule(reason: Str) -> CommandResult {
  CommandResult { exit_code: 1, stderr: "reshuffle: the old schedule is invalid: {reason}\n" }
}

test "the example is reshuffled, from a file or standard input" with scenarios {
  with_tool(() => {
    expect run_command("office.json") == CommandResult { stdout: example_report }
    expect run_command("", input: example) == CommandResult { stdout: example_report }
  })
}

test "the options bound the search" with scenarios {
  with_tool(() => {
    expect run_command("--max-chain 2 office.json").stdout == example_report
    expect run_command("--max-chain 1 office.json").stdout.contains("Meetings gained: 0\n")
    expect run_command("--max-tries 1 office.json").stdout.contains("Meetings gained: 0\n")
    expect run_command("--max-chain 101 office.json").exit_code == 2
  })
}

test "the bounds default to what the README says" {
  options = Options { file: none, from: none, now: none, json: false }
  expect options.max_chain == 4 and options.max_tries == 1000
}

test "--json prints the report for programs" with scenarios {
  outcome = reshuffle(Office.read(example), Bounds { max_chain: 4, max_tries: 1000 })
  with_tool(() => {
    expect run_command("--json office.json")
      == CommandResult { stdout: json_report.as_json(outcome) }
  })
}

test "an empty office has an empty report" with scenarios {
  stdout = """
    Both schedules are valid. Of 0 meetings, first fit placed 0 and the reshuffle places 0.

    Meetings gained: 0

    Organizers to tell: 0

    Still without a room: 0

    """
  with_tool(() => {
    expect run_command("", input: `{"rooms": [], "bookings": []}`) == CommandResult { stdout }
  })
}

test "bad input exits with 2 and prints no report" with scenarios {
  with_tool(() => {
    expect run_command("x")
      == CommandResult { exit_code: 2, stderr: "reshuffle: \"x\": no such file or folder\n" }
    expect run_command("", input: `{"rooms": []}`)
      == CommandResult { exit_code: 2, stderr: "reshuffle: \"bookings\": is needed\n" }
    expect run_command("", input: example.replace(`"count": 3`, `"count": 3, "interval": 999999`))
      == CommandResult {
        exit_code: 2,
        stderr: "reshuffle: booking design-sync can't be expanded: it runs past the year 9999\n",
      }
  })
}

test "a bad TIME exits with 2, and the message names --now" with scenarios {
  bad = each("2027-01-11", "09:15", "2027-02-29T09:15", "2027-01-11T24:00", "2027-01-11T09:15Z")
  stderr = "reshuffle: --now must be a date and a time, such as 2027-01-11T09:00 (see --help)\n"
  with_tool(() => {
    expect run_command("--now {bad} office.json") == CommandResult { exit_code: 2, stderr }
  })
}

test "an invalid schedule exits with 1 and prints no report" with scenarios {
  right = Roombook.schedule(Office.read(example))
  var late = right
  late.meetings[0].start.minutes += 5
  var short = right
  _ = short.meetings.pop()
  _ = short.first_fit.pop()
  var picky = right
  picky.suitable.lists[right.suitable.list_of[3]].clear()

  with_tool(() => {
    Roombook.schedule.answer_next(late)
    expect run_command("office.json")
      == invalid_old_schedule(`"design-sync" isn't at the time that was booked`)

    Roombook.schedule.answer_next(short)
    expect run_command("office.json")
      == invalid_old_schedule(`"design-sync" doesn't have just the dates that were booked`)

    Roombook.schedule.answer_next(picky)
    expect run_command("office.json") == invalid_old_schedule(
      "the rooms that are listed for training aren't just those that suit it"
    )

    Roombook.schedule.answer_next(Answer {
      ..right,
      first_fit: right.first_fit.map(_ => some(Size(0))),
    })

    expect run_command("office.json")
      == invalid_old_schedule(`"party@2027-01-22T20:00" is in a room that doesn't suit it`)
  })
}

test "a list with a room that doesn't exist exits with 1" with scenarios {
  var answer = Roombook.schedule(Office.read(example))
  list = answer.suitable.list_of[3]
  answer.suitable.lists[list].push(3)

  with_tool(() => {
    Roombook.schedule.answer_next(answer)
    expect run_command("office.json") == invalid_old_schedule(
      "the rooms that are listed for training aren't just those that suit it"
    )
  })
}

test "output that nobody reads exits with 3" with scenarios {
  with_tool(() => {
    process = start_command("office.json")
    process.close_output()
    expect process.wait_for_exit(1m) == 3
  })
}
