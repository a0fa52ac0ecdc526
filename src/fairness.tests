import ./fixtures { adults, rink_with }

test "a session that straddles an edge counts by the minute" {
  rink = rink_with(["open daily", adults("A", "1 hour a week", "prefers tue 06:00-08:00")])
  var tally = Tally {}
  for (weekday, start) in [(0, 1000), (0, 390), (1, 375)] {
    tally = tally.plus_session(rink, rink.groups[0], weekday, start)
  }

  expect tally == Tally { minutes: 180, prime: 40, dawn: 75, unwanted_dawn: 30, preferred: 60 }
}

type Kind = ice | prime | dawn

fn score_with(rink: Rink, kind: Kind, minutes: Int, target: Int) -> F64 {
  tally = match kind {
    :ice => Tally { minutes }
    :prime => Tally { minutes: target, prime: minutes }
    :dawn => Tally { minutes: target, dawn: minutes, unwanted_dawn: minutes }
  }

  group_score(rink, rink.groups[0], tally, target)
}

test "the best split of ice, prime time or dawn is in proportion to the targets" {
  rink = rink_with(["open daily", adults("A", "1 hour a week")])
  kind = each(Kind.all)
  totals = List.filled_by(
    91,
    minutes => score_with(rink, kind, minutes, 120) + score_with(rink, kind, 90 - minutes, 240),
  )
  expect totals.find_max_by(total => total) == 30
}
