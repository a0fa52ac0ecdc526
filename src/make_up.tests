// audit/make_up_checks.tests and audit/hand_over_checks.tests also check generated towns.
import ./fixtures {
  adults, ample_effort, plan_after_trades, plan_before_making_up, plan_before_trades, rink_with,
  whole_winter,
}
import ./hours { weekday_names }
import ./towns

fn month_before_trades(lines: [Text]) -> Plan { plan_before_trades(rink_with(lines), ample_effort) }

fn Plan.shortfalls(self) -> List<Int> {
  List.filled_by(@season.rink.groups.size, id => @season.account(id).shortfall)
}

test "a canceled session is replaced on the nearest date that's as good" {
  made = month_before_trades([
    "open mon 18:00-19:00; open wed,fri 10:00-11:00; closed 2027-10-11",
    adults("A", "1 hour a week"),
  ])
  expect made.cancellations.map(canceled => canceled.replacement)
    == [Occurrence { at: 9, start: 600, group: 0 }]
  expect made.season.days[9][0].sessions[0].origin == :replacing(made.season.rink.first_date + 7)
  expect made.shortfalls() == [0]
}

test "a replacement is found at the far end of the season" {
  made = month_before_trades([
    "open mon 18:00-19:00; open sun 10:00-11:00",
    "closed 2027-10-04; closed 2027-10-04 to 2027-10-30 10:00-11:00",
    adults("A", "1 hour a week"),
  ])
  expect made.cancellations[0].replacement?.at == 27
}

test "young children go short, sooner than take a replacement outside their hours" {
  made = month_before_trades([
    "open mon 18:00-19:00; open daily 05:00-07:00; open daily 20:00-23:00; closed 2027-10-11",
    "group Mites; activity hockey; ages 6-8; entitled 1 hour a week",
  ])
  expect made.cancellations[0].replacement is none
  expect made.shortfalls() == [60]
}

test "the only spare hour goes to the group that has lost most of its time" {
  made = month_before_trades([
    "open mon-wed 18:00-19:00; open sun 10:00-11:00",
    "closed 2027-10-04 to 2027-10-05; closed 2027-10-11 to 2027-10-31 10:00-11:00",
    adults("Large", "2 hours a week"),
    adults("Small", "1 hour a week", "available sun-mon"),
  ])
  expect made.shortfalls() == [60, 0]
}

test "extra sessions make up a season's entitlement, to the last whole session" {
  made = month_before_trades([
    "open daily",
    adults("A", "5.5 hours a season"),
    adults("B", "1 hour a season"),
  ])
  expect made.cancellations.is_empty()
  expect made.shortfalls() == [30, 0]
}

test "two groups take turns at the only hour" {
  made = month_before_trades([
    "open mon 18:00-19:00",
    adults("A", "1 hour a week"),
    adults("B", "1 hour a week"),
  ])
  expect made.shortfalls() == [120, 120]
  expect made.cancellations.count(canceled => canceled.cause is :given_to(_)) == 2
}

test "in a full rink, a tournament's cost is shared" {
  made = month_before_trades([
    "open mon-tue 18:00-19:00; closed 2027-10-04; closed 2027-10-18",
    adults("A", "1 hour a week"),
    adults("B", "1 hour a week"),
  ])
  expect made.shortfalls() == [60, 60]
}

test "nobody gives up a session only to change places with the group that's short" {
  made = month_before_trades([
    "open mon-tue 18:00-19:00; closed 2027-10-04",
    adults("A", "1 hour a week"),
    adults("B", "1 hour a week"),
  ])
  expect made.cancellations.size == 1
}

test "a long session takes its turn in place of two short ones" {
  made = month_before_trades([
    "open mon 18:00-20:00",
    adults("A", "1 hour a week"),
    adults("B", "1 hour a week"),
    adults("Long", "2 hours a week", "session 2 hours"),
  ])
  expect made.shortfalls() == [120, 120, 240]
}

fn winter_after_trades(lines: [Text]) -> Plan { plan_after_trades(rink_with(lines, whole_winter)) }

fn tallies_after_trades(lines: [Text]) -> List<Tally> {
  fairness.season_tallies(winter_after_trades(lines).season)
}

test "a group that's given another's sessions takes its part of the dawn too" {
  tallies = tallies_after_trades([
    "open mon-thu 06:00-07:00; open mon-thu 18:00-19:00",
    adults("Large", "8 hours a week"),
    adults("Small", "10 hours a season"),
  ])
  expect tallies[1] is Tally { minutes: 600, prime: 300, dawn: 300, .. }
}

test "a long session takes its turn even where others have extra sessions" {
  tallies = tallies_after_trades([
    "open mon 18:00-20:00",
    adults("Weekly", "1 hour a week"),
    adults("First", "11 hours a season"),
    adults("Second", "11 hours a season"),
    adults("Long", "22 hours a season", "session 2 hours"),
  ])

  // There's ice for 48 of the 68 hours, which is 15.5 of Long's 22.
  expect tallies[3].minutes / 60 is 14 | 16
}

type DayCount = Int where 1 <= it <= 7

// In 24 weeks, this is too few sessions for a place in the repeating week.
type FewHours = Int where 2 <= it <= 11

test "hand-overs share prime time and dawn in proportion, to within a session" (
  prime_days: DayCount,
  dawn_days: DayCount,
  first: FewHours,
  second: FewHours,
) {
  set_time_limit(120s)
  tallies = tallies_after_trades([
    "open mon-{weekday_names[prime_days - 1]} 18:00-19:00; prime weekends 18:00-19:00",
    "open mon-{weekday_names[dawn_days - 1]} 06:00-07:00",
    adults("Large", "{prime_days + dawn_days} hours a week"),
    adults("First", "{first} hours a season"),
    adults("Second", "{second} hours a season"),
  ])
  for tally in tallies[1..] {
    expect tally.minutes > 0 and tally.prime + tally.dawn == tally.minutes
    expect (tally.prime - tally.minutes * prime_days / (prime_days + dawn_days)).abs() <= 60
  }
}

test "a session that isn't in the way isn't given up" {
  partner = each(0, 1)
  made = month_before_trades([
    "open mon 18:00-20:00",
    adults("G0", "1 hour a week", "available mon 18:00-19:00; shares with G1; shares with Long"),
    adults("G1", "1 hour a week", "available mon 18:00-19:00; shares with G0; shares with Long"),
    adults("G2", "1 hour a week", "available mon 19:00-20:00"),
    adults("Long", "2 hours a season", "session 2 hours; shares with G{partner}"),
  ])
  expect made.cancellations.map(canceled => canceled.session.group) == [1 - partner, 2]
}

test "a session isn't listed as canceled if its group skates then after all" {
  made = month_before_trades([
    "open mon 18:00-19:30; closed 2027-10-11 19:00-19:30",
    adults("A", "3 hours a season", "available mon 18:00-19:00"),
    adults("Long", "90 minutes a season", "session 90 minutes"),
  ])

  // A's second Monday is beyond its entitlement, until it gives its first to Long.
  expect made.cancellations.map(canceled => (canceled.session.at, canceled.cause))
    == [(0, :given_to(1))]
  expect made.season.days[7][0].sessions[0] is Session { group: 0, origin: :weekly, .. }
  expect made.shortfalls() == [0, 0]
}

// Late takes Monday from A on the first date, which leaves that date's first hour free.
fn plan_with_freed_hour(lines: [Text]) -> Plan {
  month_before_trades(
    [
      "open mon 16:45-20:00; open tue 18:00-19:00",
      adults("A", "3 hours a week", "session 3 hours"),
      adults("Late", "2 hours a season", "session 2 hours; available mon 18:00-20:00"),
    ] + lines
  )
}

test "ice that a hand-over frees is used before anyone else gives up a session" {
  made = plan_with_freed_hour([
    "open wed 18:00-19:00; closed 2027-10-20; closed 2027-10-27",
    adults("B", "1 hour a week", "available tue"),
    adults("Short", "1 hour a week"),
  ])
  expect made.shortfalls() == [180, 0, 0, 60]
  expect not made.cancellations.any(canceled => canceled.cause == :given_to(3))
}

test "a distant replacement moves to ice that a hand-over frees within a week of its date" {
  made = plan_with_freed_hour([
    "open sun 10:00-11:00; closed 2027-10-05; closed 2027-10-04 to 2027-10-30 10:00-11:00",
    adults("B", "1 hour a week"),
  ])
  expect made.cancellations[0].replacement == Occurrence { at: 0, start: 1005, group: 2 }
  expect made.season.days[27].is_empty()
}

test "a distant replacement stays on the ice that was given up for it" {
  rink = rink_with([
    "open mon 18:00-20:00; open tue 18:00-19:00; open wed 10:00-11:00; closed 2027-10-05",
    adults("A", "2 hours a week", "session 2 hours"),
    adults("B", "1 hour a week"),
    adults("C", "1 hour a season"),
  ])
  var made = plan_before_making_up(rink, ample_effort)
  expect made.hand_over(Occurrence { at: 21, start: 1080, group: 0 }, to: 1)
  expect made.add_replacement(0, Occurrence { at: 21, start: 1080, group: 1 })
  expect made.add_extra(Occurrence { at: 21, start: 1140, group: 2 })
  expect complete(rink, made).cancellations[0].replacement?.at == 21
}

test "a session goes back to its own time, if a second hand-over makes room for it" {
  rink = towns.busy_town(57531).rink()
  made = plan_before_trades(rink)
  expect made.weeks.by_term[0][0].any(slot => slot.start == 1005 and slot.has(2))
  expect made.season.origin_of(Occurrence { at: 4, start: 1005, group: 2 }) == :weekly
}

test "the planner's running tallies are those of its season" (seed: u32) {
  set_time_limit(120s)
  rink = towns.busy_town(seed).rink()
  var planner = Planner(plan_before_making_up(rink))
  _ = planner.share_out_free_ice(rink)
  _ = planner.make_hand_overs(rink)
  _ = planner.withdraw_cancellations()
  _ = planner.move_back(rink)
  _ = planner.bring_nearer(rink)
  expect planner.tallies == fairness.season_tallies(planner.plan.season)
}
