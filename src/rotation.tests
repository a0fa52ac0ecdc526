// audit/rotation_checks.tests also checks the terms of generated towns.
import ./fixtures { adults, rink_with, whole_winter }
import ./hours { weekday_names }
import ./make_up
import ./plan { Plan }
import ./towns

// Builds the weeks for a season of 24.
fn rotating(every_weeks: Int, lines: [Text], effort: Size = 200) -> Weeks {
  build(rink_with(["rotate every {every_weeks} weeks"] + lines, whole_winter), effort)
}

fn Weeks.before_trades(self) -> Plan { make_up.complete(@rink, plan.repeat_weeks(self)) }

fn Weeks.season_tallies(self) -> List<Tally> { fairness.season_tallies(@before_trades().season) }

// Returns each group's hours of prime time and of dawn in the whole season.
fn Weeks.prime_and_dawn(self) -> List<(Int, Int)> {
  @season_tallies().map(tally => (tally.prime / 60, tally.dawn / 60))
}

test "terms share prime time and dawn in proportion to entitlement" {
  weeks = rotating(each(1, 2, 6), [
    "open mon 18:00-19:00; open tue 06:00-07:00; open wed-thu 10:00-11:00",
    adults("Large", "3 hours a week"),
    adults("Small", "1 hour a week", "prefers mon 18:00-19:00"),
  ])
  expect weeks.prime_and_dawn() == [(18, 18), (6, 6)]
}

test "terms share prime time in proportion between groups whose sessions differ in length" {
  weeks = rotating(1, [
    "open mon 18:00-19:30; open tue 10:00-11:30",
    adults("Long", "90 minutes a week", "session 90 minutes"),
    adults("Short", "1 hour a week"),
  ])
  expect weeks.prime_and_dawn() == [(18, 0), (12, 0)]
}

test "a short last term counts for less" {
  weeks = rotating(10, [
    "open mon 18:00-19:00; open tue 10:00-11:00; open wed 10:00-11:00",
    adults("A", "1 hour a week"),
    adults("B", "1 hour a week"),
    adults("C", "1 hour a week"),
  ])
  expect weeks.prime_and_dawn().sorted() == [(4, 0), (10, 0), (10, 0)]
}

test "a group's extra sessions count toward its part" {
  weeks = rotating(1, [
    "open mon 18:00-19:00; open tue-wed 06:00-07:00",
    adults("More", "34 hours a season"),
    adults("Less", "1 hour a week"),
  ])
  expect weeks.prime_and_dawn() == [(14, 20), (10, 14)]
}

test "the sessions that a group will leave out don't count toward its part" {
  weeks = rotating(4, [
    "open mon,thu 06:00-07:00; open tue,wed 18:00-19:00",
    adults("Less", "1.5 hours a week"),
    adults("More", "2 hours a week"),
  ])
  expect weeks.prime_and_dawn() == [(20, 16), (28, 20)]
}

test "a group that asks for dawn keeps it" {
  weeks = rotating(4, [
    "open mon 18:00-19:00; open tue 06:00-07:00; open wed 10:00-11:00",
    adults("Larks", "1 hour a week", "prefers daily 06:00-07:00"),
    adults("A", "1 hour a week"),
    adults("B", "1 hour a week"),
  ])
  expect weeks.prime_and_dawn() == [(0, 24), (12, 0), (12, 0)]
}

test "no group gets two sessions on one day for the sake of rotating" {
  weeks = rotating(4, [
    "open mon 18:00-19:00; open mon 06:00-07:00; open tue 10:00-11:00",
    adults("Twice", "2 hours a week"),
    adults("Once", "1 hour a week"),
  ])
  expect weeks.by_term.all(days => days[1][0].has(0))
  expect weeks.prime_and_dawn() == [(12, 12), (12, 12)]
}

// Returns lines for this many teams of an hour a week, with just enough ice of each kind.
fn equal_teams(prime: Int, dawn: Int, plain: Int) -> List<Text> {
  var lines: List<Text> = ["open sun 12:00-12:30"]  // A file needs some hours, even with no teams.
  for (count, times) in [(prime, "18:00-19:00"), (dawn, "06:00-07:00"), (plain, "10:00-11:00")] {
    for weekday in 0..count {
      lines.push("open {weekday_names[weekday]} {times}")
      lines.push(adults("Team {lines.size}", "1 hour a week"))
    }
  }

  lines
}

fn expect_even_shares(every_weeks: Int, teams: [Text]) {
  shares = rotating(every_weeks, teams).prime_and_dawn()
  for one in shares {
    expect shares.all(other => one.0 - other.0 <= every_weeks and one.1 - other.1 <= every_weeks)
  }
}

type Few = Int where 0 <= it <= 5

test "equal teams get the same prime time and dawn, to within one term" (
  prime: Few,
  dawn: Few,
  plain: Few,
  length: Few,
) {
  set_time_limit(120s)
  expect_even_shares([2, 3, 4, 6, 8, 12][length], equal_teams(prime, dawn, plain))
}

test "equal teams get even shares where a third team has to carry the difference" {
  (every_weeks, prime, dawn, plain) = each((2, 2, 3, 1), (2, 3, 3, 1), (3, 4, 4, 3))
  expect_even_shares(every_weeks, equal_teams(prime, dawn, plain))
}

test "a long session takes its turn in prime time in place of two short ones" {
  weeks = rotating(6, [
    "open mon 18:00-20:00; open tue 10:00-12:00",
    adults("Long", "2 hours a week", "session 2 hours"),
    adults("A", "1 hour a week"),
    adults("B", "1 hour a week"),
  ])
  expect weeks.prime_and_dawn() == [(24, 0), (12, 0), (12, 0)]
}

test "groups take turns to have a place, when there are too few" {
  weeks = rotating(each(1, 4, 8), equal_teams(1, 1, 0) + [adults("Third", "1 hour a week")])
  expect weeks.prime_and_dawn() == [(8, 8), (8, 8), (8, 8)]
  expect weeks.before_trades().cancellations.is_empty()
}

test "a season that's fair already has the same week in every term as it has without rotating" {
  lines = [
    "open mon-tue 18:00-19:00; open wed-thu 06:00-07:00",
    adults("A", "2 hours a week"),
    adults("B", "2 hours a week", "prefers mon"),
  ]
  week = rotating(24, lines).by_term[0]
  expect rotating(each(1, 5), lines).by_term.all(days => days == week)
}

test "two teams that take turns change places just once" {
  expect rotating(each(1, 2, 4), equal_teams(1, 1, 0)).by_term.chunks_by(days => copy days).size
    == 2
}

fn spots_of(days: Week, id: GroupId) -> List<Spot> {
  spots_in(days).filter(spot => spot.group == id)
}

test "a club that has its part keeps its times while the teams rotate" {
  club = [
    "open fri 18:00-19:00; open sat 06:00-07:00; open sun 10:00-11:00",
    adults("Club", "3 hours a week", "prefers fri 18:00-19:00; prefers sun"),
  ]
  weeks = rotating(each(2, 4, 8), club + equal_teams(2, 2, 2))
  expect weeks.by_term.all(days => spots_of(days, 0) == spots_of(weeks.by_term[0], 0))
}

test "a team moves only to an hour of another kind" (
  prime: Few,
  dawn: Few,
  plain: Few,
  length: Few,
) {
  set_time_limit(120s)
  weeks = rotating([2, 3, 4, 5, 8, 10][length], equal_teams(prime, dawn, plain))
  for term in 1..weeks.by_term.size {
    for before in spots_in(weeks.by_term[term - 1]) {
      expect spots_of(weeks.by_term[term], before.group) is [after]
        and (after == before or after.start != before.start)
    }
  }
}

test "teams that move into prime time get the evenings that they prefer" {
  (first, second) = each(("mon", "tue"), ("tue", "mon"))
  weeks = rotating(12, [
    "open mon-tue 18:00-19:00; open wed-thu 10:00-11:00",
    adults("A", "1 hour a week", "prefers {first}"),
    adults("B", "1 hour a week", "prefers {second}"),
    adults("C", "1 hour a week", "prefers {second}"),
    adults("D", "1 hour a week", "prefers {first}"),
  ])
  expect weeks.season_tallies().all(tally => (tally.prime, tally.preferred) == (720, 720))
}

test "a long term is traded for a short one, where that comes out more even" {
  weeks = rotating(16, [
    "open mon 18:00-19:00; open tue-wed 06:00-07:00; open thu 10:00-11:00",
    adults("Large", "3 hours a week"),
    adults("Small", "1 hour a week", "available mon-wed"),
  ])
  expect weeks.prime_and_dawn() == [(16, 32), (8, 16)]
}

test "three groups move round, where no two of them can change places" {
  weeks = rotating(12, [
    "open mon 18:00-19:00; open tue 06:00-07:00; open wed 10:00-11:00",
    adults("A", "1 hour a week", "available mon-tue"),
    adults("B", "1 hour a week", "available tue-wed"),
    adults("C", "1 hour a week", "available wed; available mon"),
  ])
  expect weeks.prime_and_dawn() == [(12, 12), (0, 12), (12, 0)]
}

test "groups that share the ice rotate together" {
  lines = equal_teams(1, 1, 1)
    + ["shares with Partner", adults("Partner", "1 hour a week", "shares with Team 6")]
  expect rotating(each(4, 8), lines).prime_and_dawn() == List.filled(4, (8, 8))
}

type Some = Int where 1 <= it <= 3

test "no term leaves good ice empty, or adds dawn, to make the shares look even" (
  prime: Some,
  first: Some,
  second: Some,
  length: Few,
) {
  set_time_limit(120s)
  weeks = rotating([2, 3, 4, 5, 8, 10][length], [
    "open mon-{weekday_names[prime - 1]} 18:00-19:00; open thu 10:00-11:00; open fri-sun 06:00-07:00",
    adults("First", "{first} hours a week"),
    adults("Second", "{second} hours a week"),
  ])
  for days in weeks.by_term {
    starts = spots_in(days).map(spot => spot.start)
    expect starts.count(start => start == 1080) == min(first + second, prime)
    expect starts.count(start => start == 360) == (first + second - prime - 1).clamp(0, 3)
  }
}

test "rotating loses no prime time and adds no dawn, where a group can't take its turn" (
  more_teams: Few,
  hours: Some,
  evenings: Some,
  length: Few,
  is_early: Bool,
) {
  set_time_limit(120s)
  teams = List.filled_by(2 + more_teams, number => adults("Team {number}", "{hours} hours a week"))
  lines = teams + [
    "open mon-{weekday_names[evenings - 1]} 19:00-23:30; open daily 05:00-07:00",
    "open weekends 08:00-10:00",
    adults(
      "Other",
      "2 hours a week",
      "available {if is_early { "daily 05:00-07:00" } else { "weekends" }}",
    ),
  ]
  usual = rotating(24, lines, effort: 30).season_tallies()
  rotated = rotating([2, 3, 4, 5, 8, 12][length], lines, effort: 30).season_tallies()
  expect rotated.sum(tally => tally.prime) >= usual.sum(tally => tally.prime)
  expect rotated.sum(tally => tally.dawn) <= usual.sum(tally => tally.dawn)
}

test "if the usual week has all that each group wants, so does every term's" (seed: u32) {
  set_time_limit(120s)
  expect_full_terms(seed)
}

fn expect_full_terms(seed: u32) {
  rink = towns.busy_town(seed).rotating(seed).rink()
  targets = rink.groups.map(group => weekly_target(rink, group))
  if minutes_in(rink, build(Rink { ..rink, rotation: none }, 5).by_term[0]) != targets { return }
  for days in build(rink, 5).by_term { expect minutes_in(rink, days) == targets }
}

fn minutes_in(rink: Rink, days: Week) -> List<Int> {
  List.filled_by(rink.groups.size, id => spots_of(days, id).size * rink.groups[id].session)
}
