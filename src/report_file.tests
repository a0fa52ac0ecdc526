import ./fixtures {
  adults, file_with, four_weeks, plan_after_trades, two_weeks, usual_rules, whole_report,
}
import ./rink_file
import ./towns

// A and B share on Mondays, and C follows them. The closure moves C's first session to Tuesday.
fn small_file() -> Text {
  file_with(two_weeks, usual_rules, [
    "open mon 18:00-20:15; open tue 10:00-11:00; open wed 10:00-11:00",
    "closed 2027-10-04 19:30-20:00 for Cup; closed 2027-10-05 09:00-09:45",
    adults("A", "1 hour a week", "available mon 18:00-19:00; shares with B"),
    adults("B", "1 hour a week", "available mon 18:00-19:00; shares with A"),
    adults("C", "1 hour a week", "available mon 19:15-20:15; available tue", "figure"),
    adults("Idle", "0 hours a week"),
  ])
}

fn report_for(file: Str) -> Text { whole_report(plan_after_trades(rink_file.parse(file))) }

fn refusal(file: Str, text: Str) -> Text {
  rink = rink_file.parse(file)
  _ = parse(rink, text) catch e { return "{e.line}: {e.message}" }
  "accepted"
}

fn with_file_edit(from: Str, to: Str) -> Text {
  expect small_file().contains(from)
  refusal(small_file().replace(from, to), report_for(small_file()))
}

// Edits the last place where the report has this text.
fn with_report_edit(from: Str, to: Str) -> Text {
  text = report_for(small_file())
  parts = text.split_text(from).list()
  expect parts.size > 1
  refusal(small_file(), parts[..parts.size - 1].join(from) + to + parts[parts.size - 1])
}

fn expect_read_back(file: Str, edited: fn(Str) -> Text) {
  rink = rink_file.parse(file)
  made = plan_after_trades(rink)
  published = parse(rink, edited(whole_report(made)))
  for at, slots in made.season.days {
    expect Set.of(published.sessions.filter(session => session.at == at))
      == Set.of(season.sessions_in(at, slots))
    expect Set.of(plan.weekly_sessions(published.weeks, at))
      == Set.of(plan.weekly_sessions(made.weeks, at))
  }

  expect published.cancellations
    == made.cancellations.sorted_by(canceled => (canceled.session.at, canceled.session.start))
}

test "a report reads back as the plan that it was printed from" (seed: u32, rotates: Bool) {
  set_time_limit(120s)
  town = if rotates { towns.busy_town(seed).rotating(seed) } else { towns.busy_town(seed) }
  expect_read_back(town.file(), text => text)
}

test "a report reads back after it has been through a mail program" {
  expect_read_back(small_file(), text => "\u{feff}{text}\n\n".replace("\n", "\r\n"))
  expect_read_back(small_file(), text => text.trim_end())
}

test "a report reads back when its groups' names look like its own words" {
  name = each(
    "A (extra)",
    "A (game)",
    "A (half ice)",
    "A (replaces Mon 2027-10-04)",
    "~ Stars",
    "none",
    "SHARES",
    "no sessions",
    "Resurfacing takes 1:00",
    "~ closed",
    "~ resurfacing",
    "Équipe: 2",
  )
  file = file_with(four_weeks, usual_rules, [
    "open mon 18:00-19:00; closed 2027-10-04 for moved to (extra)",
    adults(name, "1 hour a week", "shares with A"),
    each("", "game 2027-10-11 18:00"),
    adults("A", each("1 hour a week", "1 hour a season"), each("", "shares with {name}")),
    each("", "game 2027-10-18 18:00"),
  ])
  expect_read_back(file, text => text)
}

fn forbidden(line: Int, name: Str, why: Str) -> Text {
  "{line}: the file forbids this session of {name}, as {why}"
}

test "a session that the file now forbids is refused" {
  outside = "it's outside the hours when that group may skate"
  expect with_file_edit("open tue 10:00", "open tue 10:01") == forbidden(30, "C", outside)
  expect with_file_edit("ages 18+", "ages 8") == forbidden(7, "C", outside)
  expect with_file_edit("available tue", "") == forbidden(30, "C", outside)
  expect with_file_edit("shares with A", "") == forbidden(5, "B", "it shares without agreement")
  expect with_file_edit("group C", "group C\nsession 45 minutes")
    == "7: the file gives C sessions of 45 minutes"
  expect with_report_edit("19:15-20:15  C\n", "18:30-19:30  A (extra)\n")
    == forbidden(46, "A", outside)
  expect with_report_edit("19:15-20:15  C\n", "18:00-19:00  A (extra)\n")
    == forbidden(46, "A", "the ice is taken")
}

test "a longer resurfacing is refused only where it doesn't fit" {
  expect with_file_edit("resurfacing 15", "resurfacing 16")
    == forbidden(7, "C", "there's no time to resurface before it")

  file = small_file().replace("resurfacing 15", "compatible hockey then figure\nresurfacing 16")
  text = report_for(small_file())
  expect refusal(file, text) == forbidden(30, "C", "there's no time to resurface after the closure")
  expect refusal(file.replace("closed 2027-10-05 09:00-09:45", ""), text) == "accepted"
}

test "the season, the terms and the groups have to be the file's" {
  expect with_file_edit("season 2027-10-04", "season 2027-10-03").starts_with("22: expected")
  expect with_file_edit("2027-10-17", "2027-10-16").starts_with("57: expected the end")
  expect with_file_edit("2027-10-17", "2027-10-18").starts_with("59: expected \"Mon 2027-10-18\"")
  expect with_file_edit("wear", "rotate every 1 week\nwear").starts_with("2: expected \"Term 1")
  expect refusal(small_file(), report_for(small_file() + "\nrotate every 1 week")).starts_with("2:")
  expect with_file_edit("wear", "rotate every 2 weeks\nwear") == "accepted"
  expect with_file_edit("group C", "group D") == "7: the file has no group named \"C\""
  expect with_file_edit("group C", "group c") == "accepted"
  expect with_report_edit("closed for Cup", "game for D") == "61: the file has no group named \"D\""
  expect with_report_edit("closed for Cup", "given to D") == "61: the file has no group named \"D\""
}

test "the weeks, dates and cancellations have to agree" {
  expect with_report_edit("  19:15-20:15  C\n", "")
    == "41: the weekly session of C at 19:15 is neither on this date nor listed as canceled"
  expect with_report_edit("  18:00-19:00  B (half ice)\n", "")
    == "43: nobody is shown sharing the ice with A"
  expect with_report_edit(" (replaces Mon 2027-10-04)", "")
    == "30: this session isn't in the repeating week"
  expect with_report_edit("(replaces Mon 2027-10-04)", "(extra)")
    == "61: the season doesn't show this replacement"
  expect with_report_edit("(replaces Mon 2027-10-04)", "(replaces Mon 2027-10-11)")
    == "30: no session of Mon 2027-10-11 is listed as moved here"
  expect with_report_edit("19:30-20:00  ~ closed for Cup", "19:15-20:15  C{each("", " (extra)")}")
    == "26: this session is listed as canceled, at line 61"
  expect with_report_edit("Mon 2027-10-04 19:15-20:15", "Mon 2027-10-04 19:00-20:00")
    == "61: this canceled session isn't in the repeating week"
  expect with_report_edit("\nHOURS", "Mon 2027-10-04 19:15-20:15  C  closed  not replaced\n\nHOURS")
    == "62: this cancellation is listed twice"
  expect with_report_edit("to Tue 2027-10-05", "to Tue 2027-10-19")
    == "61: expected a date in the season, but found \"Tue 2027-10-19\""
}

test "a report that's cut short anywhere is refused" {
  text = report_for(small_file())
  for size in 0..text.size - 1 { expect refusal(small_file(), text[..size]) != "accepted" }
  expect refusal(small_file(), text.cut_text("SHARES").0)
    == "70: the report ends too soon, so it isn't whole"
}

test "a report is refused if it lacks any line that can't be worked out from the file" {
  text = report_for(small_file())
  lines = text.lines()
  for at, line in lines {
    if line.is_empty() or line.contains("~") { continue }
    expect refusal(small_file(), (lines[..at] + lines[at + 1..]).join("\n")) != "accepted"
  }
}

test "the totals have to be for the file's groups, and to end the report" {
  text = report_for(small_file())
  expect with_file_edit("group Idle", "group Busy") == "68: the file has no group named \"Idle\""
  expect refusal(small_file(), text.lines().filter(line => not line.starts_with("C ")).join("\n"))
    == "68: expected a row for C, but found \"{text.lines()[68]}\""
  expect refusal(small_file(), text + text)
    == "77: expected the end of the report, but found \"REPEATING WEEK\""
}

test "a revision's changes have to be whole, and to name the file's groups" {
  text = report_for(small_file()) + "\nCHANGES\n"
  lost = "  lost    Mon 2027-10-04 19:15-20:15\n"
  for whole in ["none\n", "A\n{lost}C\n{lost}  gained  Tue 2027-10-05 10:00-11:00\n"] {
    expect refusal(small_file(), text + whole) == "accepted"
  }

  for damaged in ["", "C\n", "A\n{lost}C\n", "C\n{lost[..30]}", "D\n{lost}", "none\n{text}"] {
    expect refusal(small_file(), text + damaged) != "accepted"
  }
}
