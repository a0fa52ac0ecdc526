// Audits the list of cancellations: that it's complete, and that each reason is true.
import ./game_checks { check_displaced, is_ruled_out }
import ./hand_over_checks { check_given }
import ./ice_model { game_bookings, is_lost_to_event, kinds_in }
import ./reader { Booking, Report, Row, number_in }

// Each weekly session either takes place or is listed as canceled, and there are no others. A club
// that stays home for those that are listed misses none of its ice.
pub fn check_cancellations(report: Report) {
  for day, printed in report.dates {
    held = printed.lines.filter(
      line => line.is_weekly()
        or (line.is_game() and report.usual(day).any(each => line.is_for(each)))
    )
    rows = report.canceled.filter(row => row.session.day == day)
    expect held.size + rows.size == report.usual(day).size
    for row in rows {
      expect not printed.lines.any(line => line.is_for(row.session))
    }

    for session in report.usual(day) {
      expect held.count(line => line.is_for(session)) + rows.count(row => row.session == session)
        == 1
    }
  }
}

// The moves that are listed are just the replacements that the season shows.
pub fn check_moves(report: Report) {
  for row in report.canceled {
    moved = row.moved_to else continue
    note = "(replaces {report.dates[row.session.day].heading})"
    expect report.dates[moved.day].lines.any(
      line => line.is_for(moved) and line.notes.ends_with(note)
    )
    expect report.canceled.count(other => other.moved_to == moved) == 1
  }

  expect report.canceled.count(row => row.moved_to is not none)
    == report.dates.sum(printed => printed.lines.count(line => line.notes.contains("(replaces ")))
}

pub fn check_cause(report: Report, row: Row) {
  Booking { day, start, end, club } = row.session
  events = report.town.events_on(day).filter(event => event.overlaps(start, end))
  if not events.is_empty() {
    expect events.any(event => row.cause == "closed{event.reason()}")
  } else if is_lost_to_event(report.town, row.session) {
    expect row.cause == "no time to resurface"
  } else if row.cause.strip_prefix("game for G") is some(host) {
    check_displaced(report, row.session, number_in(host))
  } else if game_bookings(report.town)
      .any(game => game.day == day and game.start < end and start < game.end) {
    expect row.cause.starts_with("game for")
  } else if row.cause == "no time to resurface" {
    // A very short session has gone from between this one and one that it can't follow.
    expect report.usual(day).any(
      earlier => start - report.town.pause() < earlier.end <= start
        and not report.town.can_follow(earlier.club, club)
    )
  } else if row.cause.strip_prefix("given to G") is some(taker) {
    check_given(report, row, number_in(taker))
  } else {
    expect row.cause == "beyond its entitlement" and row.moved_to is none
    games = game_bookings(report.town).filter(game => game.club == club)
    possible = List
        .filled_by(report.dates.size, each => report.usual(each))
        .sum(
          sessions => sessions.count(
            session => session.club == club
              and not is_ruled_out(report, session)
              and not games.has(session)
          )
        )
      + games.size
    left_out =
      report.canceled.count(other => other.session.club == club and other.cause == row.cause)

    // One more may be kept for each that the club has lost since.
    lost = report.canceled.count(
      other => other.session.club == club
        and other.cause != row.cause
        and not is_ruled_out(report, other.session)
    )
    expect 0 <= possible - left_out - report.town.entitlement(club) / (end - start) <= lost
  }
}

// No club leaves out a session while it keeps a worse one in the same week.
pub fn check_left_out(report: Report) {
  weekly = report.bookings(line => line.is_weekly())
  for row in report.canceled.filter(row => row.cause == "beyond its entitlement") {
    Booking { day, club, .. } = row.session
    lost = kinds_in(report.town, row.session)
    for other in weekly.filter(each => each.club == club and each.day / 7 == day / 7) {
      kept = kinds_in(report.town, other)
      if kept.dawn != lost.dawn {
        expect kept.dawn < lost.dawn
      } else if kept.prime != lost.prime and report.town.clubs[club].wants_prime() {
        expect kept.prime > lost.prime
      } else {
        expect kept.preferred >= lost.preferred
      }
    }
  }
}
