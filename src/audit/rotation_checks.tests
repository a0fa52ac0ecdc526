// Audits the terms' weeks of a town that rotates.
import ../fixtures { plan_before_making_up }
import ../towns { Town }
import ./ice_model { can_resurface, has_room, kinds_in }
import ./reader { Booking, Report }

// Rotating leaves no session at a worse hour while a better one is free, unless the week without
// rotating leaves it just there.
pub fn check_rotation(report: Report) {
  if report.town.rotates_every == 0 { return }
  plain = Town { ..report.town, rotates_every: 0 }
  for term in 0..report.week.size / 7 {
    for found in misplaced(report, term) {
      expect misplaced(Report(plain, plan_before_making_up(plain.rink())), 0)
        .has(Booking { ..found, day: found.day % 7 })
    }
  }
}

// Returns the sessions of a term's week that could have more prime time or less dawn on free ice,
// with neither worse, and without another session on a day that their club already skates.
fn misplaced(report: Report, term: Int) -> List<Booking> {
  dates = List.filled_by(report.dates.size, day => day).filter(day => report.town.term(day) == term)
  days = dates.first_items(7)
  sessions = days.flat_map(day => report.usual(day))
  sessions.filter(held => {
    (club, had) = (held.club, kinds_in(report.town, held))
    rest = sessions.filter(each => each != held)
    busy_days = rest.filter(each => each.club == club).map(each => each.day)
    left = rest.filter(each => each.day == held.day).map(each => each.line())
    can_resurface(report.town, [], left) and days.any(day => {
      if busy_days.has(day) and not busy_days.has(held.day) { return false }
      lines = rest.filter(each => each.day == day).map(each => each.line())
      report.town.starts(club, report.town.weekday(day)).any(start => {
        moved = Booking { day, start, end: start + held.end - held.start, club }
        has = kinds_in(report.town, moved)
        prime = if report.town.clubs[club].wants_prime() { has.prime - had.prime } else { 0 }
        dawn = had.dawn - has.dawn
        min(prime, dawn) >= 0
          and prime + dawn > 0
          and has_room(report.town, [], lines, moved.line())
      })
    })
  })
}
