// audit/trade_checks.tests also checks the trades of generated towns.
import ./fixtures { adults }
import ./hours { weekday_names }

// Returns a group's part of some minutes, to the nearest hour.
fn part_of(minutes: Int, own: Tally, all: [Tally]) -> Int {
  total = all.sum(tally => tally.minutes)
  (minutes * own.minutes + 30 * total) / (60 * total) * 60
}

test "small groups get their parts of prime time and dawn, where only dawn is free" (
  prime_days: DayCount,
  late_days: DayCount,
  first: FewHours,
  second: FewHours,
) {
  set_time_limit(120s)
  tallies = tallies_after_trades([
    "open mon-{weekday_names[prime_days - 1]} 18:00-19:00; prime weekends 18:00-19:00",
    "open mon-{weekday_names[late_days - 1]} 22:00-23:00; open daily 05:00-07:00",
    adults("Large", "{prime_days + late_days + 7} hours a week"),
    adults("First", "{first} hours a season"),
    adults("Second", "{second} hours a season"),
  ])
  expect tallies.map(tally => tally.minutes / 60)
    == [24 * (prime_days + late_days + 7), first, second]
  for tally in tallies[1..] {
    expect tally.prime == part_of(tallies.sum(each => each.prime), tally, tallies)
    expect tally.dawn <= part_of(tallies.sum(each => each.dawn), tally, tallies)
  }
}

const one_good_hour = "open mon-wed 06:00-07:00; open mon 18:00-19:00"

fn sled(more: Str = "") -> Text { adults("Sled", "10 hours a season", more) }

fn Plan.prime_and_dawn(self, id: GroupId) -> (Int, Int) {
  tally = fairness.season_tallies(@season)[id]
  (tally.prime / 60, tally.dawn / 60)
}

test "trades are spread over the season, and each giver is moved by a week at most" {
  made = winter_after_trades([one_good_hour, adults("League", "2 hours a week"), sled()])
  expect made.cancellations.size == 4
  for canceled in made.cancellations {
    expect canceled.cause == :given_to(1)
    expect canceled.replacement is some(moved) and (moved.at - canceled.session.at).abs() <= 7
  }

  expect Set.of(made.cancellations.map(canceled => canceled.session.at / 56)).size == 3
}

fn givers(made: Plan) -> List<GroupId> {
  made.cancellations.map(canceled => canceled.session.group).sorted()
}

test "trades are spread over the groups that can best spare the hours" {
  open = "open mon-sat 06:00-07:00; open mon-tue 18:00-19:00"
  equals = [adults("A", "2 hours a week"), adults("B", "2 hours a week")]
  expect givers(winter_after_trades([open, equals[0], equals[1], sled()])) is [0, 0, _, 1, 1]

  // All of Lucky's ice is in prime time, and a quarter of Large's.
  lucky = adults("Lucky", "1 hour a week")
  expect givers(winter_after_trades([open, adults("Large", "4 hours a week"), lucky, sled()]))
    == [1, 1, 1, 1]
}

test "a small group's preferences count" {
  league = adults("League", "2 hours a week")
  lark = winter_after_trades([one_good_hour, league, sled("prefers daily 06:00-07:00")])
  expect lark.cancellations.is_empty()

  late = "open mon-wed 06:00-07:00; open mon 18:00-19:00; open tue 22:00-23:00"
  expect winter_after_trades([late, league, sled("prefers daily 22:00-23:00")]).prime_and_dawn(1)
    == (0, 2)

  two_evenings = "open mon-wed 06:00-07:00; open mon-tue 18:00-19:00"
  (day, name) = each((0, "mon"), (1, "tue"))
  picky = winter_after_trades([two_evenings, league, sled("prefers {name} 18:00-19:00")])
  expect picky.cancellations.count(canceled => canceled.session.at % 7 == day) >= 6
}

test "a small group passes its part of prime time only to leave dawn that others have less of" {
  late = "open mon-wed 06:00-07:00; open mon 18:00-19:00; open tue 22:00-23:00"
  league = adults("League", "2 hours a week")
  expect winter_after_trades([late, league, sled()]).prime_and_dawn(1) == (4, 2)
  expect winter_after_trades([late, league, sled("available daily 05:00-20:00")]).prime_and_dawn(1)
    == (8, 2)

  // A group that can never come makes Sled's parts 2 hours of prime time and 3 of dawn.
  absent = adults("Absent", "58 hours a season", "available sun")
  expect winter_after_trades([one_good_hour, league, sled(), absent]).prime_and_dawn(1) == (4, 6)
}

test "a giver may move to free ice that the small group can't use, far from that group's dates" {
  made = winter_after_trades([
    "open mon 18:00-19:00; open daily 10:00-11:00; open wed 22:00-23:00",
    "closed 2027-10-14 to 2028-03-19 10:00-11:00; closed 2027-10-04 to 2027-11-30 18:00-23:00",
    adults("League", "15 hours a season", "available daily 18:00-23:00"),
    sled("available daily 05:00-20:00"),
  ])
  expect made.prime_and_dawn(1) == (6, 0)
  expect made.shortfalls() == [0, 0]
}

test "a long session is traded for two short ones, which both move" {
  made = winter_after_trades([
    "open mon 18:00-20:00; open tue-thu 05:00-07:00",
    adults("A", "1 hour a week"),
    adults("B", "1 hour a week"),
    adults("Long", "12 hours a season", "session 2 hours"),
  ])
  expect made.prime_and_dawn(2) == (10, 2)
  expect made.shortfalls() == [0, 0, 0]
}

test "a small group can trade away a session that it was handed" {
  made = winter_after_trades([
    "open mon 18:00-19:00; open tue 06:00-07:00; closed 2027-10-04 to 2027-11-30 18:00-19:00",
    adults("Owls", "1 hour a week"),
    adults("Larks", "1 hour a week", "available tue"),
    adults("Sled", "5 hours a season"),
  ])

  // The closure leaves Owls short, so it's Larks who make room for Sled.
  expect made.prime_and_dawn(2) == (2, 2)
  expect made.shortfalls() == [420, 360, 60]
}

test "a giver can go back to a time that was beyond its entitlement" {
  made = winter_after_trades([
    "open mon 18:00-19:00; open tue 06:00-07:00",
    adults("League", "44 hours a season"),
    adults("Sled", "4 hours a season"),
  ])
  expect made.prime_and_dawn(1) == (2, 2)
  expect made.cancellations.map(canceled => canceled.cause) == List.filled(4, :beyond_entitlement)
  expect made.shortfalls() == [0, 0]
}
