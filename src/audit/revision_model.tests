// The audit's own model of which published sessions a revision keeps, and why it loses the others.
import ../towns { Town }
import ./ice_model { fits_among, game_bookings, is_lost_to_event }
import ./reader { Booking }

// Adds the games, and drops each session that an event touches, that's left with no time to
// resurface, or that's in a game's way.
fn still_possible(town: Town, sessions: [Booking]) -> List<Booking> {
  games = game_bookings(town)
  wanted =
    (games + sessions.filter(each => not games.has(each))).sorted_by(each => (each.day, each.start))
  var kept = List<Booking>()
  for session in wanted {
    while games.has(session) and not fits_among(town, kept, session) {
      last = kept.find_max_by(each => (not games.has(each), each.day, each.end))
      _ = kept.remove(last else panic("the games fit by themselves"))
    }

    if fits_among(town, kept, session) { kept.push(session) }
  }

  for session in wanted {
    if not kept.has(session) and fits_among(town, kept, session) { kept.push(session) }
  }

  wanted.filter(session => kept.has(session))
}

// Returns the published sessions that stay, with the games, and those that are beyond their clubs'
// entitlements.
pub fn split_published(town: Town, published: [Booking]) -> (List<Booking>, List<Booking>) {
  games = game_bookings(town)
  var kept = still_possible(town, published), beyond = List<Booking>(), at = 0
  while at < kept.size {
    id = kept[at].club
    count = Set.of(kept[..at + 1] + games).count(each => each.club == id)
    if count * town.clubs[id].minutes() > town.entitlement(id) {
      beyond.push(kept.remove(at))
      kept = still_possible(town, kept)
      at = 0
    } else {
      at += 1
    }

    // A session that was in a game's way stays after all, if it fits without those.
    if at < kept.size { continue }
    for session in published.filter(each => not kept.has(each) and not beyond.has(each)) {
      if not fits_among(town, kept, session) { continue }
      kept = (kept + [session]).sorted_by(each => (each.day, each.start))
      at = 0
    }
  }

  (kept, beyond)
}

// Returns the first club whose sessions before `from` go past its entitlement.
pub fn already_over(town: Town, published: [Booking], from: Int) -> Int? {
  var minutes = [0; 4]
  for session in still_possible(town, published).filter(each => each.day < from) {
    minutes[session.club] += session.end - session.start
    if minutes[session.club] > town.entitlement(session.club) { return session.club }
  }

  none
}

// Returns the reasons that may be given for losing a published session that no event touches.
pub fn other_causes(
  town: Town,
  session: Booking,
  published: [Booking],
  kept: [Booking],
  beyond: [Booking],
) -> List<Text> {
  if beyond.has(session) { return ["beyond its entitlement"] }
  hosts = game_bookings(town).filter(game => game.day == session.day).map(game => game.club)
  is_displaced = not hosts.is_empty()
    and not is_lost_to_event(town, session)
    and (not still_possible(town, published).has(session)
      or fits_among(town, kept.filter(each => each.start < session.start), session))
  if is_displaced { hosts.map(host => "game for G{host}") } else { ["no time to resurface"] }
}
