import ./fixtures { adults, ample_effort, bridged, plan_before_making_up, rink_with }

// The group's only hour is on Mondays, from 10:00.
fn cancellations_for(entitled: Str, closure: Str) -> List<(DayIndex, Cause)> {
  rink = rink_with(["open mon 10:00-11:00", closure, adults("A", entitled)])
  plan = plan_before_making_up(rink, effort: 0)
  expect plan.season.account(0).allotted == 60 * (4 - plan.cancellations.size)
  plan.cancellations.map(canceled => (canceled.session.at, canceled.cause))
}

test "a closure cancels a session that it overlaps, or leaves no time to resurface for" {
  expect cancellations_for("1 hour a week", "closed 2027-10-11 to 2027-10-18 10:59-12:00 for Cup")
    == [(7, :closed("Cup")), (14, :closed("Cup"))]
  expect cancellations_for("1 hour a week", "closed 2027-10-11 08:00-09:46")
    == [(7, :no_time_to_resurface)]

  times = each("08:00-09:45", "11:00-12:00")
  expect cancellations_for("1 hour a week", "closed 2027-10-11 {times}").is_empty()
}

test "sessions beyond the entitlement are left out evenly, counting closed ones first" {
  expect cancellations_for("2.5 hours a season", "")
    == [(7, :beyond_entitlement), (21, :beyond_entitlement)]
  expect cancellations_for("3 hours a season", "closed 2027-10-04") == [(0, :closed(none))]
}

type Hour = dawn | midday | evening

test "a group leaves out each week's worst sessions, and about as many each week" (
  kinds: [Hour; 5],
  surplus: u8,
) {
  times = ["06:00-07:00", "12:00-13:00", "18:00-19:00"]
  open = List.filled_by(5, day => "open {hours.weekday_names[day]} {times[Int(kinds[day])]}")
  full = week.build(rink_with(open + [adults("A", "5 hours a week")]), 0)
  var weeks = Weeks(rink_with(open + [adults("A", "{20 - surplus % 21} hours a season")]))
  for weekday, slots in full.by_term[0] { weeks.set_day(0, weekday, slots) }

  dates = repeat_weeks(weeks).cancellations.map(canceled => canceled.session.at)
  expect dates.size == surplus % 21
  worst_first = kinds.map(kind => Int(kind)).sorted()
  for number in 0..4 {
    lost = dates.filter(at => at / 7 == number).map(at => Int(kinds[at % 7]))
    expect (4 * lost.size - dates.size).abs() < 4
    expect lost.sorted() == worst_first[..lost.size]
  }
}

test "dawn that a group prefers isn't its worst, and prime time that it doesn't want can be" {
  (prefers, expected) =
    each(("", 0), ("prefers daily 06:00-07:00", 1), ("prefers wed 12:00-13:00", 0))
  rink = rink_with([
    "open mon 06:00-07:00; open tue 18:00-19:00",
    adults("A", "1.5 hours a week", prefers),
  ])
  expect plan_before_making_up(rink, effort: 0).cancellations.map(canceled => canceled.session.at)
    == [expected, 14 + expected]
}

test "a session is canceled when the short one that let it skip resurfacing is left out" {
  rink = rink_with(bridged("30 minutes a season"))
  plan = plan_before_making_up(rink, ample_effort)
  expect plan.cancellations.map(canceled => (canceled.session, canceled.cause)) == [
    (Occurrence { at: 7, start: 660, group: 1 }, :beyond_entitlement),
    (Occurrence { at: 7, start: 670, group: 2 }, :no_time_to_resurface),
  ]
}
