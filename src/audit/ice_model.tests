// The audit's own model of what fits on the ice, and of what each minute is worth. It has to stay
// apart from the program's rules, or one slip would change both.
import ../towns { Event, Town, is_within }
import ./reader { Booking, Line, Report }

pub fn game_bookings(town: Town) -> List<Booking> {
  town.games.map(game => Booking {
    day: game.day,
    start: game.start,
    end: game.start + town.clubs[game.club].minutes(),
    club: game.club,
  })
}

// Returns the lines of those that are on this date, with the games marked.
fn lines_on(town: Town, day: Int, sessions: [Booking]) -> List<Line> {
  games = game_bookings(town)
  sessions
    .filter(each => each.day == day)
    .map(each => Line { ..each.line(), notes: if games.has(each) { " (game)" } else { "" } })
}

// Returns whether an event takes a session's time, or the time to resurface for it.
pub fn is_lost_to_event(town: Town, session: Booking) -> Bool {
  town.events_on(session.day)
    .any(event => event.overlaps(session.start - town.pause(), session.end))
}

pub fn fits_among(town: Town, others: [Booking], session: Booking) -> Bool {
  day = session.day
  has_room(
    town,
    town.events_on(day),
    lines_on(town, day, others),
    lines_on(town, day, [session])[0],
  )
}

pub fn has_room_without(report: Report, leaving: Booking, added: Booking) -> Bool {
  has_room(
    report.town,
    report.town.events_on(added.day),
    report.sessions_without(added.day, leaving),
    added.line(),
  )
}

// Returns whether a club could join the day's sessions.
pub fn has_room(town: Town, events: [Event], sessions: [Line], added: Line) -> Bool {
  if events.any(event => event.overlaps(added.start, added.end)) { return false }
  if sessions.any(
    line => line.start != added.start and line.start < added.end and added.start < line.end
  ) {
    return false
  }

  joined = sessions + [added]
  together = joined.filter(line => line.start == added.start)
  town.may_share(together.filter_map(line => line.club))
    and (together.size == 1 or not together.any(line => line.is_game()))
    and can_resurface(town, events, joined)
}

// Returns whether these sessions would all have fit ice, if it were resurfaced at every chance.
pub fn can_resurface(town: Town, events: [Event], sessions: [Line]) -> Bool {
  var free_from = 0, wear = 0, last_skaters = List<Int>()
  for slot in sessions.sorted_by(line => line.start).chunks_by(line => line.start) {
    (start, end) = (slot[0].start, max(slot[0].end, slot[slot.size - 1].end))
    skaters = slot.filter_map(line => line.club)
    if events.any(event => event.overlaps(start - town.pause(), start)) { return false }
    if start - town.pause() >= free_from {
      wear = 0
    } else if last_skaters.is_empty()
        or wear + end - start > 120
        or not town.can_all_follow(last_skaters, skaters) {
      return false
    }

    wear += end - start
    free_from = end
    last_skaters = skaters
  }

  true
}

// A session's minutes of each kind. Dawn that its club prefers isn't counted as dawn.
pub data Kinds { prime: Int = 0, dawn: Int = 0, preferred: Int = 0 }

pub fn kinds_in(town: Town, session: Booking) -> Kinds {
  weekday = town.weekday(session.day)
  var kinds = Kinds {}
  for minute in session.start..session.end {
    is_preferred = is_within(town.clubs[session.club].preferred(), weekday, minute)
    kinds.prime += Int(is_within(towns.prime, weekday, minute))
    kinds.dawn += Int(is_within(towns.dawn, weekday, minute) and not is_preferred)
    kinds.preferred += Int(is_preferred)
  }

  kinds
}
