// These tests run the real main on a simulated machine.
import server/scenarios { CommandResult, run_command, start_command, write_file }
import ./fixtures {
  adults, file_with, four_weeks, one_week, three_weeks, two_weeks, usual_rules, whole_winter,
}
import ./hours

// Each group can come at just one time, so there's only one right schedule.
fn small_file() -> Text {
  file_with(one_week, usual_rules, [
    "open daily; closed 2027-10-04 18:30-20:00 for Cup",
    "group Mites; activity hockey; ages 6-8; entitled 45 minutes a week; session 45 minutes",
    "available mon 17:00-17:45; shares with Squirts",
    "group Squirts; activity hockey; ages 9-10; entitled 1 hour a week",
    "available mon 17:00-18:00; prefers mon; shares with Mites",
    adults("League", "1 hour a week", "available mon 18:00-19:00"),
    adults("Figure", "1 hour a week", "available wed 06:30-07:30", "figure"),
    "group Tots; activity hockey; ages 4; entitled 1 hour a week; available daily 19:00-21:00",
    adults("Few", "20 minutes a season"),
  ])
}

fn with_file(text: Str, scene: fn()) {
  scenarios.run(main, autostart: false, files: [("rink", text)], scene)
}

const small_week = """
  REPEATING WEEK
  Monday
    16:45-17:00  ~ resurfacing
    17:00-17:45  Mites (half ice)
    17:00-18:00  Squirts (half ice)
    18:00-19:00  League
  Tuesday
    no sessions
  Wednesday
    06:15-06:30  ~ resurfacing
    06:30-07:30  Figure
  Thursday
    no sessions
  Friday
    no sessions
  Saturday
    no sessions
  Sunday
    no sessions

  """

const small_season = """
  SEASON
  Mon 2027-10-04
    16:45-17:00  ~ resurfacing
    17:00-17:45  Mites (half ice)
    17:00-18:00  Squirts (half ice)
    18:30-20:00  ~ closed for Cup
  Tue 2027-10-05
    no sessions
  Wed 2027-10-06
    06:15-06:30  ~ resurfacing
    06:30-07:30  Figure
  Thu 2027-10-07
    no sessions
  Fri 2027-10-08
    no sessions
  Sat 2027-10-09
    no sessions
  Sun 2027-10-10
    no sessions

  CANCELED SESSIONS
  Mon 2027-10-04 18:00-19:00  League  closed for Cup  not replaced

  HOURS
  Group    Entitled  Allotted  Shortfall  Half ice
  Mites        0:45      0:45       0:00      0:45
  Squirts      1:00      1:00       0:00      1:00
  League       1:00      0:00       1:00      0:00
  Figure       1:00      1:00       0:00      0:00
  Tots         1:00      0:00       1:00      0:00
  Few          0:20      0:00       0:20      0:00
  League: no more free ice fits its sessions and its hours.
  Tots: no open hours are long enough for its session, at a time when it may skate.
  Few: the shortfall is less than one session.
  Resurfacing takes 0:30, and compatible groups save 0:00.

  SHARES
  Group    All ice  Share  Prime  Share  Dawn  Share  Preferred
  Mites       0:45    27%   0:45    43%  0:00     0%       0:00
  Squirts     1:00    36%   1:00    57%  0:00     0%       1:00
  League      0:00     0%   0:00     0%  0:00     0%       0:00
  Figure      1:00    36%   0:00     0%  0:30   100%       0:00
  Tots        0:00     0%   0:00     0%  0:00     0%       0:00
  Few         0:00     0%   0:00     0%  0:00     0%       0:00

  """

test "the whole report is printed, or one section" with scenarios {
  with_file(small_file(), () => {
    expect run_command("rink") == CommandResult { stdout: "{small_week}\n{small_season}" }
    expect run_command("rink --only week") == CommandResult { stdout: small_week }
  })
}

test "replacements, extra sessions and saved resurfacing are shown" with scenarios {
  text = file_with(four_weeks, usual_rules, [
    "open mon 18:00-19:00; open tue 10:00-12:00; closed 2027-10-04",
    adults("A", "1 hour a week", "available mon; available tue 10:00-11:00"),
    adults("B", "1 hour a season", "available tue 11:00-12:00"),
  ])
  with_file(text, () => {
    lines = run_command("rink").stdout.lines().map(line => "{line}")
    expect lines.has("  10:00-11:00  A (replaces Mon 2027-10-04)")
    expect lines.has("  11:00-12:00  B (extra)")
    expect lines.has("Mon 2027-10-04 18:00-19:00  A  closed  moved to Tue 2027-10-05 10:00-11:00")
    expect lines.has("Resurfacing takes 1:00, and compatible groups save 0:15.")
  })
}

// With the season's line, each of these sets of rules takes a file's first five.
const weekday_prime = """
  prime weekdays 17:00-20:30; dawn daily 05:30-07:00
  under 9 daily 08:00-19:00; resurfacing 15 minutes
  """

const daily_prime = """
  prime daily 17:00-21:00; dawn daily 05:00-07:00
  under 9 daily 08:00-19:00; resurfacing 15 minutes
  """

const three_mondays = "open mon 06:00-07:00; open mon 18:00-19:00; open mon 21:30-22:30"
const mites = "group Mites; activity hockey; ages 6-8; entitled 1 hour a week"

fn expect_section(file: Str, section: Str, expected: Str) {
  with_file(file, () => {
    expect run_command("rink --only {section}") == CommandResult { stdout: "{expected}\n" }
  })
}

fn sled_and(other: Str) -> Text {
  open = "open mon-wed 06:00-07:00; open mon 18:00-19:00"
  file_with(whole_winter, weekday_prime, [open, other, adults("Sled", "10 hours a season")])
}

test "a group with no place in the week gets its part of prime time" with scenarios {
  shares = """
    SHARES
    Group   All ice  Share  Prime  Share   Dawn  Share  Preferred
    League    48:00    83%  20:00    83%  28:00    82%       0:00
    Sled      10:00    17%   4:00    17%   6:00    18%       0:00
    """
  expect_section(sled_and(adults("League", "2 hours a week")), "shares", shares)
}

test "a small group gets no prime time from children who have no other hour" with scenarios {
  shares = """
    SHARES
    Group  All ice  Share  Prime  Share   Dawn  Share  Preferred
    Mites    24:00    71%  24:00   100%   0:00     0%       0:00
    Sled     10:00    29%   0:00     0%  10:00   100%       0:00
    """
  expect_section(sled_and(mites), "shares", shares)
}

const two_terms = """
  REPEATING WEEK
  Term 1: Wed 2027-10-06 to Tue 2027-10-19
  Monday
    17:45-18:00  ~ resurfacing
    18:00-19:00  Bears
  Tuesday
    no sessions
  Wednesday
    no sessions
  Thursday
    no sessions
  Friday
    no sessions
  Saturday
    no sessions
  Sunday
    no sessions
  Term 2: Wed 2027-10-20 to Tue 2027-10-26
  Monday
    17:45-18:00  ~ resurfacing
    18:00-19:00  Bears
  Tuesday
    no sessions
  Wednesday
    no sessions
  Thursday
    no sessions
  Friday
    no sessions
  Saturday
    no sessions
  Sunday
    no sessions

  SEASON
  Wed 2027-10-06
    no sessions
  Thu 2027-10-07
    no sessions
  Fri 2027-10-08
    no sessions
  Sat 2027-10-09
    no sessions
  Sun 2027-10-10
    no sessions
  Mon 2027-10-11
    17:45-18:00  ~ resurfacing
    18:00-19:00  Bears
  Tue 2027-10-12
    no sessions
  Wed 2027-10-13
    no sessions
  Thu 2027-10-14
    00:00-24:00  ~ closed for Cup
  Fri 2027-10-15
    00:00-24:00  ~ closed for Cup
  Sat 2027-10-16
    00:00-24:00  ~ closed for Cup
  Sun 2027-10-17
    00:00-24:00  ~ closed for Cup
  Mon 2027-10-18
    00:00-24:00  ~ closed for Cup
  Tue 2027-10-19
    no sessions
  Wed 2027-10-20
    no sessions
  Thu 2027-10-21
    05:45-06:00  ~ resurfacing
    06:00-07:00  Bears (replaces Mon 2027-10-18)
  Fri 2027-10-22
    no sessions
  Sat 2027-10-23
    no sessions
  Sun 2027-10-24
    no sessions
  Mon 2027-10-25
    17:45-18:00  ~ resurfacing
    18:00-19:00  Bears
  Tue 2027-10-26
    no sessions

  CANCELED SESSIONS
  Mon 2027-10-18 18:00-19:00  Bears  closed for Cup  moved to Thu 2027-10-21 06:00-07:00

  HOURS
  Group  Entitled  Allotted  Shortfall  Half ice
  Bears      3:00      3:00       0:00      0:00
  Resurfacing takes 0:45, and compatible groups save 0:00.

  SHARES
  Group  All ice  Share  Prime  Share  Dawn  Share  Preferred
  Bears     3:00   100%   2:00   100%  1:00   100%       0:00

  """

test "each term's week is printed, and a replacement may fall in another term" with scenarios {
  file = file_with("2027-10-06 to 2027-10-26", weekday_prime, [
    "open mon 18:00-19:00; open thu 06:00-07:00; rotate every 2 weeks",
    "closed 2027-10-14 to 2027-10-18 for Cup",
    adults("Bears", "1 hour a week"),
  ])
  with_file(file, () => {
    expect run_command("rink") == CommandResult { stdout: two_terms }
  })
}

test "a season that rotates in a single term has a line for that term" with scenarios {
  heading = "WEEK\nTerm 1: Mon 2027-10-04 to Sun 2027-10-10\n"
  with_file(small_file() + "\nrotate every {each(1, 2, 72057594037927936)} weeks", () => {
    expect run_command("rink")
      == CommandResult { stdout: "{small_week.replace("WEEK\n", heading)}\n{small_season}" }
  })
}

test "twelve teams that rotate get eight hours each of prime time and dawn" with scenarios {
  set_time_limit(120s)
  wish = "prefers weekdays 18:00-19:00"
  teams = List.filled_by(
    12,
    n => "group Team {n + 1}; activity hockey; ages 14+; entitled 1 hour a week; {wish}",
  )
  open = "open mon-thu 06:00-07:00; open mon-thu 18:00-19:00; open mon-thu 21:30-22:30"
  file = file_with(whole_winter, weekday_prime, [
    open,
    "rotate every {each(1, 4, 8)} weeks",
    teams.join(";"),
  ])
  rows = List.filled_by(
    12,
    n => "Team {n + 1}".pad_end(9) + "  24:00     8%   8:00     8%  8:00     8%       8:00",
  )
  heading = "SHARES\nGroup    All ice  Share  Prime  Share  Dawn  Share  Preferred\n"
  expect_section(file, "shares", heading + rows.join("\n"))
}

test "young children keep to their hours while the others rotate" with scenarios {
  file = file_with("2027-10-04 to 2027-11-28", weekday_prime, [
    "{three_mondays}; rotate every 2 weeks; {mites}",
    adults("Bears", "1 hour a week"),
    adults("Owls", "1 hour a week"),
  ])
  shares = """
    SHARES
    Group  All ice  Share  Prime  Share  Dawn  Share  Preferred
    Mites     8:00    33%   8:00   100%  0:00     0%       0:00
    Bears     8:00    33%   0:00     0%  4:00    50%       0:00
    Owls      8:00    33%   0:00     0%  4:00    50%       0:00
    """
  expect_section(file, "shares", shares)
}

test "a new time in a new term isn't a cancellation" with scenarios {
  file = file_with(three_weeks, weekday_prime, [
    "{three_mondays}; rotate every 1 week",
    adults("Bears", "1 hour a week"),
    adults("Owls", "1 hour a week"),
    adults("Foxes", "1 hour a week"),
  ])
  expect_section(file, "canceled", "CANCELED SESSIONS\nnone")
}

test "a wrong rotation is reported with its line" with scenarios {
  (rotation, line) =
    each(("rotate every 0 weeks", 9), ("rotate every 4 weeks; rotate every 8 weeks", 10))
  with_file(
    file_with(whole_winter, weekday_prime, [
      three_mondays,
      rotation,
      adults("Bears", "1 hour a week"),
    ]),
    () => {
      result = run_command("rink")
      expect result.exit_code == 1
        and result.stdout == ""
        and result.stderr.contains("line {line}:")
    },
  )
}

test "each failure has its exit code" with scenarios {
  with_file("\nresurfacing soon", () => {
    expect run_command("rink") == CommandResult {
      exit_code: 1,
      stderr: "icetime: line 2: expected whole minutes, such as 90 minutes or 1.5 hours, "
        + "but found \"soon\"\n",
    }

    expect run_command("x")
      == CommandResult { exit_code: 2, stderr: "icetime: \"x\": no such file or folder\n" }
    expect run_command("").exit_code == 2
    expect run_command("--help").stdout.contains("usage")
  })
}

test "a reader that goes away ends the tool with 141" with scenarios {
  with_file(small_file(), () => {
    process = start_command("rink")
    process.close_output()
    expect process.wait_for_exit(1m) == 141
  })
}

// The Mites skate on Mondays and the League on Tuesdays. Thursday is too late for the Mites. The
// lines for each club begin with its entitlement.
fn two_clubs(
  more: Str = "",
  for_mites: Str = "1 hour a week",
  for_league: Str = "3 hours a season",
) -> Text {
  file_with(three_weeks, weekday_prime, [
    "open mon,tue 18:00-19:00; open thu 21:00-22:00",
    "group Mites; activity hockey; ages 6-8; prefers mon; entitled {for_mites}",
    "group League; activity hockey; ages 18+; prefers tue; entitled {for_league}",
    more,
  ])
}

// Saves the report for this file as "sent".
fn publish(file: Str) {
  write_file("rink", file)
  write_file("sent", run_command("rink").stdout)
}

fn run_revision(file: Str, from: Str, more: Str = "") -> CommandResult {
  write_file("rink", file)
  run_command("rink --revise sent --from {from} {more}")
}

fn refused(exit_code: u8, message: Str) -> CommandResult {
  CommandResult { exit_code, stderr: "icetime: {message}\n" }
}

test "a revision with an unchanged file changes nothing" with scenarios {
  file = file_with(two_weeks, weekday_prime, [
    "open mon 18:00-19:00; open tue,thu 06:00-07:00; rotate every 1 week; closed 2027-10-12",
    adults("Team 1", "1 hour a week"),
    adults("Team 2", "1 hour a week"),
  ])
  with_file(file, () => {
    publish(file)
    expect run_revision(file, "2027-10-04")
      == CommandResult { stdout: run_command("rink").stdout + "\nCHANGES\nnone\n" }
  })
}

test "a revision is refused if the file rules out what was published" with scenarios {
  with_file("", () => {
    publish(two_clubs())
    expect run_revision(two_clubs().replace("3 hours", "1 hour"), "2027-10-13")
      == refused(1, "the sessions of League before 2027-10-13 exceed its entitlement")
    expect run_revision(two_clubs().replace("08:00-19:00", "08:00-18:30"), "2027-10-11") == refused(
      1,
      "the report's line 4: the file forbids this session of Mites, "
        + "as it's outside the hours when that group may skate",
    )
  })
}

test "wrong options for a revision exit with 2" with scenarios {
  with_file("", () => {
    publish(two_clubs())
    for options in [
      "--only changes",
      "--revise sent",
      "--from 2027-10-04",
      "--revise missing --from 2027-10-04",
      "--revise sent --from soon",
      "--revise sent --from 2027-10-03",
      "--revise sent --from 2027-10-25",
    ] {
      result = run_command("rink {options}")
      expect result.exit_code == 2 and result.stdout == "" and result.stderr != ""
    }

    expect run_revision(two_clubs(), "2027-10-24").exit_code == 0
  })
}

const repairs = "closed 2027-10-11 to 2027-10-12 for Repairs"

// Leaves the revision for the repairs as "sent".
fn publish_repairs() {
  publish(two_clubs())
  write_file("sent", run_revision(two_clubs(repairs), "2027-10-08").stdout)
}

fn expect_revised(file: Str, from: Str, section: Str, expected: Str) {
  expect run_revision(file, from, "--only {section}") == CommandResult { stdout: "{expected}\n" }
}

test "a revision replaces what it can, and counts the whole season" with scenarios {
  ending = """
    CANCELED SESSIONS
    Mon 2027-10-11 18:00-19:00  Mites   closed for Repairs  not replaced
    Tue 2027-10-12 18:00-19:00  League  closed for Repairs  moved to Thu 2027-10-14 21:00-22:00

    HOURS
    Group   Entitled  Allotted  Shortfall  Half ice
    Mites       3:00      2:00       1:00      0:00
    League      3:00      3:00       0:00      0:00
    Mites: no more free ice fits its sessions and its hours.
    Resurfacing takes 1:15, and compatible groups save 0:00.

    SHARES
    Group   All ice  Share  Prime  Share  Dawn  Share  Preferred
    Mites      2:00    40%   2:00    50%  0:00      -       2:00
    League     3:00    60%   2:00    50%  0:00      -       2:00

    CHANGES
    Mites
      lost    Mon 2027-10-11 18:00-19:00
    League
      lost    Tue 2027-10-12 18:00-19:00
      gained  Thu 2027-10-14 21:00-22:00

    """
  changed_dates = """
    Mon 2027-10-11
      00:00-24:00  ~ closed for Repairs
    Tue 2027-10-12
      00:00-24:00  ~ closed for Repairs
    Wed 2027-10-13
      no sessions
    Thu 2027-10-14
      20:45-21:00  ~ resurfacing
      21:00-22:00  League (replaces Tue 2027-10-12)

    """
  with_file(two_clubs(), () => {
    sent = run_command("rink").stdout
    write_file("sent", sent)
    before = sent.cut_text("Mon 2027-10-11").0
    after = sent.cut_text("CANCELED").0[sent.cut_text("Fri 2027-10-15").0.size..]
    expect run_revision(two_clubs(repairs), "2027-10-08")
      == CommandResult { stdout: before + changed_dates + after + ending }
  })
}

test "a breakdown that's entered afterwards is made up on or after --from" with scenarios {
  canceled = """
    CANCELED SESSIONS
    Tue 2027-10-12 18:00-19:00  League  closed for Breakdown  moved to Thu 2027-10-21 21:00-22:00
    """
  with_file("", () => {
    publish(two_clubs())
    expect_revised(two_clubs("closed 2027-10-12 for Breakdown"), "2027-10-15", "canceled", canceled)
  })
}

test "a revision can be revised, for a new closure or a lifted one" with scenarios {
  moved_again = """
    CANCELED SESSIONS
    Mon 2027-10-11 18:00-19:00  Mites   closed for Repairs  not replaced
    Tue 2027-10-12 18:00-19:00  League  closed for Repairs  moved to Thu 2027-10-21 21:00-22:00
    """
  lifted = """
    CANCELED SESSIONS
    Tue 2027-10-12 18:00-19:00  League  closure lifted  moved to Thu 2027-10-14 21:00-22:00
    """
  with_file("", () => {
    publish_repairs()
    expect_revised(two_clubs("{repairs}; closed 2027-10-14"), "2027-10-13", "canceled", moved_again)
    expect_revised(two_clubs(), "2027-10-11", "canceled", lifted)
  })
}

test "ice that one group is no longer entitled to can go to a new one" with scenarios {
  listed = """
    CHANGES
    League
      lost    Tue 2027-10-19 18:00-19:00
    Tots
      gained  Tue 2027-10-19 18:00-19:00
    """
  file = two_clubs("group Tots; activity figure; ages 4-6; entitled 1 hour a season")
  with_file("", () => {
    publish(two_clubs())
    expect_revised(file.replace("3 hours", "2 hours"), "2027-10-11", "changes", listed)
  })
}

test "a group's changes are in order of date, whether lost or gained" with scenarios {
  listed = """
    CHANGES
    League
      gained  Thu 2027-10-14 21:00-22:00
      lost    Tue 2027-10-19 18:00-19:00
    """
  with_file("", () => {
    publish(two_clubs())
    expect_revised(two_clubs("closed 2027-10-19 to 2027-10-24"), "2027-10-11", "changes", listed)
  })
}

const mites_game = "4 hours a season; game 2027-10-12 18:00"
const oldtimers = "group Oldtimers; activity hockey; ages 50+; entitled 1 hour a season"

const game_season = """
  SEASON
  Mon 2027-10-04
    17:45-18:00  ~ resurfacing
    18:00-19:00  Mites
  Tue 2027-10-05
    17:45-18:00  ~ resurfacing
    18:00-19:00  League
  Wed 2027-10-06
    no sessions
  Thu 2027-10-07
    no sessions
  Fri 2027-10-08
    no sessions
  Sat 2027-10-09
    no sessions
  Sun 2027-10-10
    no sessions
  Mon 2027-10-11
    17:45-18:00  ~ resurfacing
    18:00-19:00  Mites
  Tue 2027-10-12
    17:45-18:00  ~ resurfacing
    18:00-19:00  Mites (game)
  Wed 2027-10-13
    no sessions
  Thu 2027-10-14
    20:45-21:00  ~ resurfacing
    21:00-22:00  League (replaces Tue 2027-10-12)
  Fri 2027-10-15
    no sessions
  Sat 2027-10-16
    no sessions
  Sun 2027-10-17
    no sessions
  Mon 2027-10-18
    17:45-18:00  ~ resurfacing
    18:00-19:00  Mites
  Tue 2027-10-19
    17:45-18:00  ~ resurfacing
    18:00-19:00  League
  Wed 2027-10-20
    no sessions
  Thu 2027-10-21
    no sessions
  Fri 2027-10-22
    no sessions
  Sat 2027-10-23
    no sessions
  Sun 2027-10-24
    no sessions

  """

const game_ending = """
  CANCELED SESSIONS
  Tue 2027-10-12 18:00-19:00  League  game for Mites  moved to Thu 2027-10-14 21:00-22:00

  HOURS
  Group   Entitled  Allotted  Shortfall  Half ice
  Mites       4:00      4:00       0:00      0:00
  League      3:00      3:00       0:00      0:00
  Resurfacing takes 1:45, and compatible groups save 0:00.

  SHARES
  Group   All ice  Share  Prime  Share  Dawn  Share  Preferred
  Mites      4:00    57%   4:00    67%  0:00      -       3:00
  League     3:00    43%   2:00    33%  0:00      -       2:00

  """

test "a game leaves the week alone, and the session in its way is made up" with scenarios {
  with_file(two_clubs(for_mites: "4 hours a season"), () => {
    usual = run_command("rink --only week").stdout
    write_file("rink", two_clubs(for_mites: mites_game))
    expect run_command("rink") == CommandResult { stdout: "{usual}\n{game_season}\n{game_ending}" }
  })
}

// Returns the season that the two clubs have with no games.
fn usual_season() -> Text {
  write_file("usual", two_clubs())
  run_command("usual --only season").stdout
}

test "a small group's game isn't traded for a better hour" with scenarios {
  with_file(two_clubs("{oldtimers}; game 2027-10-21 21:00"), () => {
    game = "10-21\n  20:45-21:00  ~ resurfacing\n  21:00-22:00  Oldtimers (game)"
    expect run_command("rink --only season")
      == CommandResult { stdout: usual_season().replace("10-21\n  no sessions", game) }
  })
}

test "a group's own weekly session can be its game" with scenarios {
  with_file(two_clubs("game 2027-10-12 18:00; game 2027-10-05 18:00"), () => {
    var expected = usual_season()
    for date in ["10-05", "10-12"] {
      weekly = "{date}\n  17:45-18:00  ~ resurfacing\n  18:00-19:00  League"
      expected = expected.replace(weekly, "{weekly} (game)")
    }

    expect run_command("rink --only season") == CommandResult { stdout: expected }
  })
}

test "a game takes its partner's half of the ice" with scenarios {
  file = file_with(three_weeks, weekday_prime, [
    "open mon 18:00-19:00",
    "{mites}; prefers mon; shares with Squirts; game 2027-10-11 18:00",
    "group Squirts; activity hockey; ages 9-10; entitled 3 hours a season; shares with Mites",
  ])
  row = "Mon 2027-10-11 18:00-19:00  Squirts  game for Mites  not replaced"
  expect_section(file, "canceled", "CANCELED SESSIONS\n{row}")
}

test "a game that can't be held is a mistake in the file" with scenarios {
  (more, message) = each(
    ("closed 2027-10-14 for Repairs", "line 18: the rink is closed during this game"),
    ("{oldtimers}; game 2027-10-14 21:00", "line 23: this game overlaps the game at line 18"),
  )
  with_file(two_clubs(more, for_league: "4 hours a season; game 2027-10-14 21:00"), () => {
    expect run_command("rink") == refused(1, message)
  })
}

test "a new game displaces a published session" with scenarios {
  listed = """
    CHANGES
    Mites
      gained  Tue 2027-10-12 18:00-19:00
    League
      lost    Tue 2027-10-12 18:00-19:00
      gained  Thu 2027-10-14 21:00-22:00
    """
  with_file("", () => {
    publish(two_clubs())
    expect_revised(
      two_clubs(for_mites: mites_game),
      each("2027-10-08", "2027-10-12"),
      "changes",
      listed,
    )
    expect run_revision(two_clubs(for_mites: mites_game), "2027-10-13") == refused(
      1,
      "line 13: this game is before --from, and the report doesn't give its group the whole ice then",
    )
  })
}

test "a published game stays when its line is removed" with scenarios {
  with_file("", () => {
    publish(two_clubs(for_mites: mites_game))
    expect run_revision(two_clubs(for_mites: "4 hours a season"), "2027-10-08", "--only season")
      == CommandResult { stdout: game_season.replace("(game)", "(extra)") }
  })
}

fn weekends_with(closure: Str) -> Text {
  file_with(three_weeks, daily_prime, [
    "open fri-sun 18:00-19:00",
    closure,
    adults("A", "3 hours a week"),
  ])
}

test "dates or times in a closure's name are a mistake" with scenarios {
  (name, found) = each(("Winter Cup to", "2027-10-10"), ("Trials", "16:00-19:00"))
  with_file(weekends_with("closed 2027-10-08 for {name} {found}"), () => {
    expect run_command("rink")
      == refused(1, "line 7: dates and times go before \"for\", but \"{found}\" is after it")
  })
}

test "a report that was published with a date in a closure's name can be revised" with scenarios {
  listed = """
    CHANGES
    A
      lost    Sat 2027-10-09 18:00-19:00
      lost    Sun 2027-10-10 18:00-19:00
    """
  with_file(weekends_with("closed 2027-10-08 for Winter Cup"), () => {
    write_file("sent", run_command("rink").stdout.replace("Cup", "Cup to 2027-10-10"))
    corrected = weekends_with("closed 2027-10-08 to 2027-10-10 for Winter Cup 2027")
    expect_revised(corrected, "2027-10-05", "changes", listed)
  })
}

test "teams with a game every week leave out their dawns, and keep their evenings" with scenarios {
  dates = ["09", "16", "23"].map(day => "game 2027-10-{day} TIME").join(";")
  file = file_with(three_weeks, daily_prime, [
    "open mon,thu 06:00-07:00; open tue,wed 18:00-19:00; open sat 13:00-15:00",
    adults("A", "2 hours a week", "available mon,wed,sat; {dates.replace("TIME", "13:00")}"),
    adults("B", "2 hours a week", "available tue,thu,sat; {dates.replace("TIME", "14:00")}"),
    adults("C", "2 hours a week", "available sat"),
  ])
  shares = """
    SHARES
    Group  All ice  Share  Prime  Share  Dawn  Share  Preferred
    A         6:00    50%   3:00    50%  0:00      -       0:00
    B         6:00    50%   3:00    50%  0:00      -       0:00
    C         0:00     0%   0:00     0%  0:00      -       0:00
    """
  expect_section(file, "shares", shares)
}

test "teams with a session and a half a week leave out dawns, and not evenings" with scenarios {
  file = file_with(whole_winter, daily_prime, [
    "open mon,thu 06:00-07:00; open tue,wed 18:00-19:00",
    each("", "rotate every 4 weeks"),
    adults("A", "1.5 hours a week"),
    adults("B", "1.5 hours a week"),
  ])
  shares = """
    SHARES
    Group  All ice  Share  Prime  Share   Dawn  Share  Preferred
    A        36:00    50%  24:00    50%  12:00    50%       0:00
    B        36:00    50%  24:00    50%  12:00    50%       0:00
    """
  expect_section(file, "shares", shares)
}

// On the last Monday, A skates at 17:00, and then B or C.
fn worn_mondays(for_c: Str, for_a: Str) -> Text {
  file_with(three_weeks, daily_prime, [
    "open mon 17:00-20:00; wear 2 hours; closed 2027-10-04 to 2027-10-11 18:00-20:00",
    adults("C", for_c, "available mon 18:00-19:00"),
    adults("B", "1 hour a season", "available mon 18:00-19:00"),
    adults("A", "1 hour a week", "prefers mon 17:00-18:00; {for_a}"),
  ])
}

test "a published session stays if it fits beside a game, once another has gone" with scenarios {
  listed = """
    CHANGES
    A
      lost    Mon 2027-10-18 17:00-18:00
      gained  Mon 2027-10-18 19:00-20:00
    """
  with_file("", () => {
    publish(worn_mondays("0 hours a season", ""))
    edited = worn_mondays("1 hour a season", "game 2027-10-18 19:00")
    expect_revised(edited, "2027-10-05", "changes", listed)
  })
}

// K can't come in prime time, so the shares can't be even.
fn teams_and_weekenders(rink: Str, teams: [Str]) -> Text {
  lines = teams.map(name => adults(name, "2 hours a week"))
  weekenders = adults("K", "4 hours a week", "available weekends")
  file_with(whole_winter, daily_prime, ["{rink}; open weekends 08:00-10:00"] + lines + [weekenders])
}

test "rotating teams share all of the prime time" with scenarios {
  shares = """
    SHARES
    Group  All ice  Share  Prime  Share  Dawn  Share  Preferred
    A        48:00    25%  36:00    50%  0:00      -       0:00
    B        48:00    25%  36:00    50%  0:00      -       0:00
    K        96:00    50%   0:00     0%  0:00      -       0:00
    """
  rink = "rotate every 12 weeks; open mon 18:00-23:00"
  expect_section(teams_and_weekenders(rink, ["A", "B"]), "shares", shares)
}

test "rotating teams aren't sent to dawn to make the shares look even" with scenarios {
  shares = """
    SHARES
    Group  All ice  Share  Prime  Share  Dawn  Share  Preferred
    A        48:00    17%  36:00    25%  0:00      -       0:00
    B        48:00    17%  36:00    25%  0:00      -       0:00
    C        48:00    17%  36:00    25%  0:00      -       0:00
    D        48:00    17%  36:00    25%  0:00      -       0:00
    K        96:00    33%   0:00     0%  0:00      -       0:00
    """
  rink = "rotate every 4 weeks; open mon,wed 16:00-20:00; open weekdays 06:00-07:00"
  expect_section(teams_and_weekenders(rink, ["A", "B", "C", "D"]), "shares", shares)
}

// The `week` section of a rink that's used only on Mondays.
fn mondays_only(monday: [Str]) -> Text {
  others = hours.weekday_names[1..].map(name => "\n{name}\n  no sessions")
  "REPEATING WEEK\nMonday\n  " + monday.join("\n  ") + others.join("")
}

test "the ice is resurfaced only first, between incompatible groups and for wear" with scenarios {
  file = file_with(three_weeks, daily_prime, [
    "open mon 16:00-22:00; wear 2 hours; compatible figure then public",
    adults("Figure", "1 hour a week", "available mon 16:00-17:00", "figure"),
    "group Public; entitled 1 hour a week; available mon 17:00-18:00; activity public; ages all",
    adults("Bears", "1 hour a week", "available mon 18:15-19:15"),
    adults("Owls", "1 hour a week", "available mon 19:15-20:15"),
    adults("Foxes", "1 hour a week", "available mon 20:30-21:30"),
  ])
  expect_section(file, "week", mondays_only([
    "15:45-16:00  ~ resurfacing",
    "16:00-17:00  Figure",
    "17:00-18:00  Public",
    "18:00-18:15  ~ resurfacing",
    "18:15-19:15  Bears",
    "19:15-20:15  Owls",
    "20:15-20:30  ~ resurfacing",
    "20:30-21:30  Foxes",
  ]))
}

test "groups that share the ice start together, and may end apart" with scenarios {
  file = file_with(three_weeks, daily_prime, [
    "open mon 17:00-18:00",
    "group Mites; activity hockey; ages 6-8; entitled 45 minutes a week; session 45 minutes",
    "shares with Squirts",
    "group Squirts; activity hockey; ages 9-10; entitled 1 hour a week; shares with Mites",
  ])
  expect_section(file, "week", mondays_only([
    "16:45-17:00  ~ resurfacing",
    "17:00-17:45  Mites (half ice)",
    "17:00-18:00  Squirts (half ice)",
  ]))
}

test "two groups take turns at the only hour, if just one agrees to share it" with scenarios {
  file = file_with(four_weeks, daily_prime, [
    "open mon 18:00-19:00",
    adults("Bears", "1 hour a week", "shares with Owls"),
    adults("Owls", "1 hour a week"),
  ])
  accounts = """
    HOURS
    Group  Entitled  Allotted  Shortfall  Half ice
    Bears      4:00      2:00       2:00      0:00
    Owls       4:00      2:00       2:00      0:00
    Bears: no more free ice fits its sessions and its hours.
    Owls: no more free ice fits its sessions and its hours.
    Resurfacing takes 1:00, and compatible groups save 0:00.
    """
  expect_section(file, "hours", accounts)
}

test "a part of a week counts by its days, and each shortfall has its reason" with scenarios {
  file = file_with("2027-10-04 to 2027-10-13", daily_prime, [
    "open mon 20:00-22:00",
    adults("Bears", "1 hour a week"),
    "group Public; activity public; ages all; entitled 2 hours a season",
  ])
  accounts = """
    HOURS
    Group   Entitled  Allotted  Shortfall  Half ice
    Bears       1:25      1:00       0:25      0:00
    Public      2:00      0:00       2:00      0:00
    Bears: the shortfall is less than one session.
    Public: no open hours are long enough for its session, at a time when it may skate.
    Resurfacing takes 0:15, and compatible groups save 0:00.
    """
  expect_section(file, "hours", accounts)
}

test "a closure that ends a minute too late to resurface cancels a session" with scenarios {
  file = file_with(three_weeks, daily_prime, [
    "open mon 18:00-19:00",
    "closed 2027-10-11 12:00-17:46 for Cup; closed 2027-10-18 12:00-17:45 for Gala",
    adults("Bears", "1 hour a week"),
  ])
  row = "Mon 2027-10-11 18:00-19:00  Bears  no time to resurface  not replaced"
  expect_section(file, "canceled", "CANCELED SESSIONS\n{row}")
}

test "a game that runs a minute past its children's hours is a mistake" with scenarios {
  file =
    file_with(three_weeks, daily_prime, ["open mon 17:00-21:00", "{mites}; game 2027-10-11 18:01"])
  with_file(file, () => {
    expect run_command("rink")
      == refused(1, "line 11: this game is outside the hours allowed for the children in Mites")
  })
}

// The Bears skate on Mondays, and Saturday's hour is free.
fn bears(more: Str = "") -> Text {
  file_with(three_weeks, daily_prime, [
    "open mon 18:00-19:00; open sat 10:00-11:00",
    adults("Bears", "1 hour a week", more),
  ])
}

test "a new game on free ice costs its group its last published session" with scenarios {
  row = "Mon 2027-10-18 18:00-19:00  Bears  beyond its entitlement  not replaced"
  with_file("", () => {
    publish(bears())
    edited = bears("game 2027-10-09 10:00")
    expect_revised(edited, "2027-10-05", "canceled", "CANCELED SESSIONS\n{row}")
  })
}

test "a --from after the season's last date is refused" with scenarios {
  with_file("", () => {
    publish(bears())
    expect run_revision(bears(), "2027-10-25")
      == refused(2, "--from 2027-10-25 isn't in the season")
  })
}
