import ./fixtures { adults, rink_with }

fn tallies_for(lines: [Text]) -> List<Tally> {
  rink = rink_with(lines)
  var tallies = List.filled(rink.groups.size, Tally {})
  for weekday, slots in build(rink, 100).by_term[0] {
    fairness.add_day(edit tallies, rink, weekday, slots)
  }

  tallies
}

test "prime time and dawn are shared in proportion to entitlement" {
  tallies = tallies_for([
    "open mon-wed 18:00-19:00; open thu-sat 06:00-07:00",
    adults("Small", "2 hours a week", "prefers daily 18:00-19:00"),
    adults("Large", "4 hours a week", "prefers daily 18:00-19:00"),
  ])
  expect tallies.map(tally => (tally.prime, tally.dawn)) == [(60, 60), (120, 120)]
}

test "ice that's too scarce is shared in proportion to entitlement" {
  tallies = tallies_for([
    "open mon-sat 10:00-11:00",
    adults("Large", "8 hours a week"),
    adults("Small", "4 hours a week"),
  ])
  expect tallies.map(tally => tally.minutes) == [240, 120]
}

test "dawn goes to a group that asks for it" {
  tallies = tallies_for([
    "open mon-tue 06:00-07:00; open wed-thu 10:00-11:00",
    adults("Owls", "2 hours a week"),
    adults("Larks", "2 hours a week", "prefers daily 06:00-07:00"),
  ])
  expect tallies.map(tally => tally.dawn) == [0, 120]
}

test "dawn goes to a group that asks for it, even if its sessions run on past those hours" {
  tallies = tallies_for([
    "open mon-tue 06:00-07:30; open wed-thu 10:00-11:30",
    adults("Owls", "3 hours a week", "session 90 minutes"),
    adults("Larks", "3 hours a week", "session 90 minutes; prefers daily 05:00-07:00"),
  ])
  expect tallies.map(tally => tally.dawn) == [0, 120]
}

test "compatible groups are put together, when that's the only way that all fit" {
  tallies = tallies_for([
    "open mon 16:10-20:25",
    adults("A", "1 hour a week"),
    adults("B", "1 hour a week", activity: "figure"),
    adults("C", "1 hour a week"),
    adults("D", "1 hour a week", activity: "figure"),
  ])
  expect tallies.all(tally => tally.minutes == 60)
}

fn sessions_per_slot(open: Str, answer: Str) -> List<Size> {
  rink = rink_with([
    open,
    adults("A", "1 hour a week", "shares with B"),
    adults("B", "1 hour a week", answer),
  ])
  build(rink, 100).by_term[0][0].map(slot => slot.sessions.size)
}

test "groups share when both agree and it gains them something" {
  expect sessions_per_slot("open mon 10:00-11:00", "shares with A") == [2]
  expect sessions_per_slot("open mon 10:00-11:00", "") == [1]
  expect sessions_per_slot("open mon 10:00-12:00", "shares with A") == [1, 1]
}

test "a season's entitlement is rounded to whole weekly sessions" {
  rink = rink_with(["open daily", adults("A", "5 hours a season"), adults("B", "6 hours a season")])
  expect rink.groups.map(group => weekly_target(rink, group)) == [60, 120]
}

test "a group's sessions go on different days, even if one day would suit it better" {
  rink = rink_with(["open mon-wed 10:00-14:00", adults("A", "3 hours a week", "prefers mon")])
  expect build(rink, 100).by_term[0].map(slot => slot.size) == [1, 1, 1, 0, 0, 0, 0]
}

test "a season of less than a week has its whole entitlement, on just its own weekdays" {
  long = rink_with(["open daily", adults("A", "4 hours a season")])
  rink = Rink { ..long, first_date: long.first_date + 2, last_date: long.first_date + 3 }
  expect build(rink, 100).by_term[0].map(slot => slot.size) == [0, 0, 2, 2, 0, 0, 0]
}
