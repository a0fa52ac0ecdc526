// These tests run the real main on a simulated machine.
import server/scenarios { CommandResult, run_command, start_command }
import ./fixtures { adults, file_with }

// Each group can come at just one time, so there's only one right schedule.
fn small_file() -> Text {
  file_with([
    "open daily",
    "group Mites; activity hockey; ages 6-8; entitled 45 minutes a week; session 45 minutes",
    "available mon 17:00-17:45; shares with Squirts",
    "group Squirts; activity hockey; ages 9-10; entitled 1 hour a week",
    "available mon 17:00-18:00; prefers mon; shares with Mites",
    adults("League", "1 hour a week", "available mon 18:00-19:00"),
    adults("Figure", "1 hour a week", "available wed 06:30-07:30", "figure"),
  ]).replace("2027-10-31", "2027-10-10")
}

fn with_file(text: Str, scene: fn()) {
  scenarios.run(main, autostart: false, files: [("rink", text)], scene)
}

const small_week = """
  REPEATING WEEK
  Monday
    16:45-17:00  ~ resurfacing
    17:00-17:45  Mites (half ice)
    17:00-18:00  Squirts (half ice)
    18:00-19:00  League
  Tuesday
    no sessions
  Wednesday
    06:15-06:30  ~ resurfacing
    06:30-07:30  Figure
  Thursday
    no sessions
  Friday
    no sessions
  Saturday
    no sessions
  Sunday
    no sessions

  """

test "the week is printed" with scenarios {
  with_file(small_file(), () => {
    expect run_command("rink") == CommandResult { stdout: small_week }
  })
}

test "each failure has its exit code" with scenarios {
  with_file("\nresurfacing soon", () => {
    expect run_command("rink") == CommandResult {
      exit_code: 1,
      stderr: "icetime: line 2: expected whole minutes, such as 90 minutes or 1.5 hours, "
        + "but found \"soon\"\n",
    }

    expect run_command("x")
      == CommandResult { exit_code: 2, stderr: "icetime: \"x\": no such file or folder\n" }
    expect run_command("").exit_code == 2
    expect run_command("--help").stdout.contains("usage")
  })
}

test "a reader that goes away ends the tool with 141" with scenarios {
  with_file(small_file(), () => {
    process = start_command("rink")
    process.close_output()
    expect process.wait_for_exit(1m) == 141
  })
}
