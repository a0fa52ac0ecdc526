// Audits a revised report against the one that was sent out before it.
import random
import ../towns { times }
import ./ice_model { fits_among, game_bookings }
import ./reader { Booking, Report, Row }
import ./revision_model { other_causes }

// What should stay does, and any other ice is on or after `from`.
pub fn check_kept(report: Report, kept: [Booking], from: Int) {
  sessions = report.sessions()
  expect kept.all(session => sessions.has(session))
  expect sessions.all(session => session.day >= from or kept.has(session))
}

// A published session that would fit among those that stay is lost only as one of the last of a
// club that has its whole entitlement.
pub fn check_lost(report: Report, published: [Booking]) {
  games = game_bookings(report.town)
  stayed = report.sessions().filter(session => published.has(session) or games.has(session))
  for lost in published.filter(
    each => not stayed.has(each) and fits_among(report.town, stayed, each)
  ) {
    own = stayed.filter(each => each.club == lost.club)
    expect (own.size + 1) * (lost.end - lost.start) > report.town.entitlement(lost.club)
    expect own.all(each => games.has(each) or (each.day, each.start) < (lost.day, lost.start))
  }
}

pub fn check_revised_row(
  report: Report,
  row: Row,
  sent: Report,
  kept: [Booking],
  beyond: [Booking],
) {
  Booking { day, start, end, .. } = row.session
  closures = report.town.events_on(day)
    .filter(event => event.overlaps(start, end))
    .map(event => "closed{event.reason()}")
  earlier = sent.canceled.first_where(each => each.session == row.session) else {
    causes = if closures.is_empty() {
      other_causes(report.town, row.session, sent.sessions(), kept, beyond)
    } else {
      closures
    }

    expect causes.has(row.cause)
    return
  }

  if earlier.cause.starts_with("clos") and not closures.has(earlier.cause) {
    expect if closures.is_empty() { row.cause == "closure lifted" } else { closures.has(row.cause) }
  } else {
    expect row.cause == earlier.cause
  }

  // A replacement that stays is still this row's, unless it has become a game.
  if earlier.moved_to is some(moved) and kept.has(moved) {
    expect (row.moved_to == moved) != game_bookings(report.town).has(moved)
  }
}

pub fn changes_since(report: Report, sent: Report) -> Text {
  (before, after) = (sent.sessions(), report.sessions())
  var text = ""
  for id in 0..4 {
    own = (before + after).filter(each => each.club == id and before.has(each) != after.has(each))
    if not own.is_empty() { text += "G{id}\n" }
    for session in own.sorted_by(each => (each.day, each.start)) {
      what = if before.has(session) { "lost  " } else { "gained" }
      text += "  {what}  {report.town.heading(session.day)} {times(session.start, session.end)}\n"
    }
  }

  if text.is_empty() { "none\n" } else { text }
}
