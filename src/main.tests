// These tests run the real main on a simulated machine.
import server/scenarios { CommandResult, run_command }

const empty_office = `{"rooms": [], "bookings": []}`

fn with_tool(scene: fn()) {
  scenarios.run(main, autostart: false, files: [("empty.json", empty_office)], scene)
}

test "the input is a file or standard input" with scenarios {
  with_tool(() => {
    expected = CommandResult { stdout: "0 rooms, 0 bookings\n" }
    expect run_command("empty.json") == expected
    expect run_command("", input: empty_office) == expected
  })
}

test "bad input exits with 2 and prints no report" with scenarios {
  with_tool(() => {
    expect run_command("x")
      == CommandResult { exit_code: 2, stderr: "reshuffle: \"x\": no such file or folder\n" }
    expect run_command("", input: `{"rooms": []}`)
      == CommandResult { exit_code: 2, stderr: "reshuffle: \"bookings\": is needed\n" }
  })
}
