// Audits the sessions that one club gives to another that's short.
import ../towns
import ./ice_model { can_resurface, has_room }
import ./reader { Booking, Line, Report, Row }

pub fn check_given(report: Report, row: Row, taker: Int) {
  Booking { day, club, .. } = row.session
  sessions = report.dates[day].sessions()
  taken = sessions.count(line => line.club == taker and not line.is_weekly() and not line.is_game())
  is_in_the_way =
    not has_room(report.town, report.town.events_on(day), sessions, row.session.line())

  // If the taker was given its own weekly time, its session isn't marked.
  expect taker != club and sessions.any(line => line.club == taker)
  expect taken > 0 or is_in_the_way

  // The session is in the way, unless a second hand-over on that date has made room for it again.
  if taken == 1 and report.given_on(day).all(other => other.cause == row.cause) {
    expect is_in_the_way
  }
}

// Nobody goes short while others could make room for it, and still have more of their entitlements.
pub fn check_shortfalls(report: Report) {
  skated = List.filled_by(4, id => report.skated(id, towns.any_time))
  for id, club in report.town.clubs {
    if report.town.entitlement(id) - skated[id] < club.minutes() { continue }
    starts = List.filled_by(7, weekday => report.town.starts(id, weekday))
    for day, printed in report.dates {
      (events, sessions) = (report.town.events_on(day), printed.sessions())
      for given in runs_of(sessions) {
        if not given.all(line => can_give_up(report, day, line, given, id, skated)) { continue }
        rest = sessions.filter(line => not given.has(line))
        if not can_resurface(report.town, events, rest) { continue }
        for start in starts[report.town.weekday(day)] {
          added = Line { start, end: start + club.minutes(), club: id, notes: "" }
          expect not has_room(report.town, events, rest, added)
        }
      }
    }
  }
}

// Returns each session by itself, and all those from one start to another.
fn runs_of(sessions: [Line]) -> List<List<Line>> {
  var runs = sessions.map(line => List.filled(1, line))
  for first in sessions {
    for last in sessions.filter(line => line.start >= first.start) {
      runs.push_unique(sessions.filter(line => first.start <= line.start <= last.start))
    }
  }

  runs
}

// A session that another was given up for isn't given up in its turn.
fn can_give_up(
  report: Report,
  day: Int,
  line: Line,
  given: [Line],
  needy: Int,
  skated: [Int],
) -> Bool {
  id = line.club else panic("it's a session")
  left = skated[id] - given.count(other => other.club == id) * (line.end - line.start)
  left * report.town.entitlement(needy) > skated[needy] * report.town.entitlement(id)
    and not line.is_game()
    and (line.is_weekly() or not report.given_on(day).any(row => row.cause == "given to G{id}"))
}
