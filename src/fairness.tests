import ./fixtures { adults, rink_with }
import ./hours { Hours, Span }

test "a session that straddles an edge counts by the minute" {
  rink = rink_with(["open daily", adults("A", "1 hour a week", "prefers tue 06:00-08:00")])
  var tally = Tally {}
  for (weekday, start) in [(0, 1000), (0, 390), (1, 375)] {
    tally = tally.plus_session(rink, rink.groups[0], weekday, start)
  }

  expect tally == Tally { minutes: 180, prime: 40, dawn: 75, unwanted_dawn: 30, preferred: 60 }
}

type Kind = ice | prime | dawn

fn score_with(rink: Rink, kind: Kind, minutes: Int, target: Int) -> F64 {
  tally = match kind {
    :ice => Tally { minutes }
    :prime => Tally { minutes: target, prime: minutes }
    :dawn => Tally { minutes: target, dawn: minutes, unwanted_dawn: minutes }
  }

  group_score(rink, rink.groups[0], tally, target)
}

test "the best split of ice, prime time or dawn is in proportion to the targets" {
  rink = rink_with(["open daily", adults("A", "1 hour a week")])
  kind = each(Kind.all)
  totals = List.filled_by(
    91,
    minutes => score_with(rink, kind, minutes, 120) + score_with(rink, kind, 90 - minutes, 240),
  )
  expect totals.find_max_by(total => total) == 30
}

test "each minute of a session is tallied by the hours that it's in" (
  dawn: List<Span>,
  wishes: List<Span>,
  session: Span,
) {
  usual = rink_with(["open daily", adults("A", "1 hour a week")])
  rink = Rink { ..usual, dawn: on_mondays(dawn) }
  group = Group {
    ..rink.groups[0],
    session: session.end - session.start,
    preferred: on_mondays(wishes),
  }

  var expected = Tally { minutes: group.session }
  for minute in session.start..session.end {
    is_dawn = dawn.any(span => span.start <= minute < span.end)
    is_preferred = wishes.any(span => span.start <= minute < span.end)
    expected.prime += Int(17 * 60 <= minute < 21 * 60)
    expected.dawn += Int(is_dawn)
    expected.unwanted_dawn += Int(is_dawn and not is_preferred)
    expected.preferred += Int(is_preferred)
  }

  expect Tally {}.plus_session(rink, group, 0, session.start) == expected
}

fn on_mondays(spans: [Span]) -> Hours {
  var hours = Hours()
  for span in spans { hours.add(0, span) }
  hours
}
