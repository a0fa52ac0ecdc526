// Audits the sessions that are canceled for games.
import ./ice_model { fits_among, game_bookings, is_lost_to_event }
import ./reader { Booking, Report }

// No session is lost to a game while it would fit among those that take place.
pub fn check_lost_to_games(report: Report) {
  sessions = report.sessions()
  for row in report.canceled.filter(row => row.cause.starts_with("game for")) {
    expect not fits_among(report.town, sessions, row.session)
  }
}

// The session doesn't fit with the date's games, or with those and the week's remaining sessions.
pub fn check_displaced(report: Report, session: Booking, host: Int) {
  games = game_bookings(report.town).filter(game => game.day == session.day)
  rest =
    report.usual(session.day).filter(each => not is_ruled_out(report, each) and not games.has(each))
  expect games.any(game => game.club == host)
  expect not (fits_among(report.town, games, session)
    and fits_among(report.town, games + rest, session))
}

pub fn is_ruled_out(report: Report, session: Booking) -> Bool {
  is_lost_to_event(report.town, session)
    or report.canceled.any(row => row.session == session and row.cause.starts_with("game for"))
}
