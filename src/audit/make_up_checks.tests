// Audits the use of free ice for replacements and extra sessions.
import ../towns
import ./ice_model { can_resurface, has_room, has_room_without }
import ./reader { Booking, Line, Report }

// Nobody goes short while there's free ice on or after `from`, or is moved by more than a week
// while there's some nearer. `may_stay` excuses a distant replacement.
pub fn check_free_ice(report: Report, from: Int, may_stay: fn(Booking) -> Bool) {
  for id, club in report.town.clubs {
    free = free_days(report, id).filter(day => day >= from)
    if report.town.entitlement(id) - report.skated(id, towns.any_time) >= club.minutes() {
      expect free == []
    }

    for row in report.canceled.filter(row => row.session.club == id) {
      moved = row.moved_to else continue
      if (moved.day - row.session.day).abs() > 7 and not may_stay(moved) {
        expect free.all(day => (day - row.session.day).abs() > 7)
      }
    }
  }
}

// Returns the days on which there's free ice for one more of the club's sessions.
fn free_days(report: Report, club: Int) -> List<Int> {
  starts = List.filled_by(7, weekday => report.town.starts(club, weekday))
  var days = List<Int>()
  for day, printed in report.dates {
    (events, sessions) = (report.town.events_on(day), printed.sessions())
    is_free = starts[report.town.weekday(day)].any(start => {
      added = Line { start, end: start + report.town.clubs[club].minutes(), club, notes: "" }
      has_room(report.town, events, sessions, added)
    })

    if is_free { days.push(day) }
  }

  days
}

// No session is moved while its own time is free.
pub fn check_moves_are_needed(report: Report) {
  for row in report.canceled {
    moved = row.moved_to else continue
    expect is_pinned(report, moved) or not has_room_without(report, moved, row.session)
  }
}

// Returns whether the next session can't do without this one, or another was given up for its club.
fn is_pinned(report: Report, session: Booking) -> Bool {
  not can_resurface(
    report.town,
    report.town.events_on(session.day),
    report.sessions_without(session.day, session),
  ) or report.given_on(session.day).any(row => row.cause == "given to G{session.club}")
}

// A distant replacement also stays if another session would have been given up for nothing.
pub fn has_to_stay(report: Report, session: Booking) -> Bool {
  is_pinned(report, session)
    or report.given_on(session.day).any(row => has_room_without(report, session, row.session))
}
