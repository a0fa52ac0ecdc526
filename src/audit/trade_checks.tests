// Audits the trades that give small clubs their parts of the good hours.
import ../towns { Town, Window }
import ./ice_model { can_resurface, game_bookings, has_room_without, kinds_in }
import ./reader { Booking, Report }

// Trades cost no club any of its time. Each session that's given in one moves by a week at most, or
// its club gets back a time that it had lost.
pub fn check_trades(report: Report, before: Report) {
  for id in 0..4 {
    expect report.skated(id, towns.any_time) >= before.skated(id, towns.any_time)
    expect unsettled(report, id) <= unsettled(before, id)
  }

  for row in report.canceled.filter(row => not is_canceled(before, row.session)) {
    expect row.cause.starts_with("given to") or row.cause == "beyond its entitlement"
    expect if row.moved_to is some(moved) {
      (moved.day - row.session.day).abs() <= 7
    } else {
      before.canceled.any(
        lost => lost.session.club == row.session.club and not report.canceled.has(lost)
      )
    }
  }

  if List.filled_by(4, id => id).all(id => report.has_weekly_place(id)) {
    expect report.dates == before.dates
  }
}

// Counts the club's canceled sessions that aren't replaced within a week.
fn unsettled(report: Report, id: Int) -> Int {
  report.canceled.count(
    row => row.session.club == id
      and not (row.moved_to is some(moved) and (moved.day - row.session.day).abs() <= 7)
  )
}

fn is_canceled(report: Report, session: Booking) -> Bool {
  report.canceled.any(row => row.session == session)
}

// No club without a place in the week has too little prime time or too much dawn, while it could
// mend that by changing places with a weekly session that's within a week of its own.
pub fn check_parts(report: Report) {
  weekly = report.bookings(line => line.is_weekly())
  for id, club in report.town.clubs {
    own = report.bookings(line => line.club == id)
    if report.has_weekly_place(id) or own.is_empty() { continue }
    prime_due = if club.wants_prime() { part_of(report, id, towns.prime) } else { 0 }
    prime_lacked = prime_due - report.skated(id, towns.prime)
    has_too_much_dawn =
      own.sum(session => kinds_in(report.town, session).dawn) > part_of(report, id, towns.dawn)
    for session in own.filter(each => not game_bookings(report.town).has(each)) {
      had = kinds_in(report.town, session)
      for other in weekly.filter(each => 1 <= (each.day - session.day).abs() <= 7) {
        has = kinds_in(report.town, in_place_of(report.town, other, id))
        is_better = if has.prime == had.prime {
          has_too_much_dawn and has.dawn < had.dawn
        } else {
          0 < has.prime - had.prime <= prime_lacked and has.dawn <= had.dawn
        }

        if is_better and has.preferred >= had.preferred {
          expect not (could_replace(report, other, id)
            and could_replace(report, session, other.club))
        }
      }
    }
  }
}

// Returns a club's part of all that was skated in these hours, to the nearest session.
fn part_of(report: Report, id: Int, windows: [Window]) -> Int {
  total = List.filled_by(4, each => report.skated(each, windows)).sum()
  entitled = List.filled_by(4, each => report.town.entitlement(each))
  minutes = report.town.clubs[id].minutes()
  (2 * total * entitled[id] + entitled.sum() * minutes) / (2 * entitled.sum() * minutes) * minutes
}

fn in_place_of(town: Town, held: Booking, club: Int) -> Booking {
  Booking { ..held, end: held.start + town.clubs[club].minutes(), club }
}

// Returns whether a club could start when another's session does, if that one left. Any session
// that was given up on that date has to be a third club's, which would still have no room.
fn could_replace(report: Report, held: Booking, club: Int) -> Bool {
  added = in_place_of(report.town, held, club)
  rest = report.sessions_without(held.day, held)
  report.town.starts(club, report.town.weekday(held.day)).has(held.start)
    and report.given_on(held.day).all(
      row => row.session.club != club
        and row.session.start == held.start
        and not report.town.may_share([row.session.club, club])
        and not report.has_weekly_place(held.club)
        and not rest.any(line => line.club == held.club)
    )
    and can_resurface(report.town, report.town.events_on(held.day), rest)
    and not report.canceled.any(
      row => row.session == added and row.cause != "beyond its entitlement"
    )
    and has_room_without(report, held, added)
}
