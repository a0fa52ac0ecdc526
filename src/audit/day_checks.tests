// Audits each day of the repeating weeks and of the season against the rules of the ice.
import ../fixtures { plan_before_trades }
import ../report { sections_text }
import ../towns { Event, Town, times }
import ./ice_model { game_bookings }
import ./reader { PrintedDay, Report, read_days }

pub fn check_week(report: Report) {
  days = "Monday Tuesday Wednesday Thursday Friday Saturday Sunday"
  terms = report.town.term_headings().map(heading => "{heading} {days}")
  expect read_days(report.week_section).map(printed => printed.heading).join(" ")
    == if terms.is_empty() { days } else { terms.join(" ") }
  for at, printed in report.week { check_day(report.town, at % 7, [], printed) }
  expect report.week_section
    == sections_text(plan_before_trades(Town { ..report.town, events: [], games: [] }.rink()), [
      :week,
    ])
}

pub fn check_dates(report: Report) {
  expect report.dates.size == report.town.day_count()
  for day, printed in report.dates {
    expect printed.heading == report.town.heading(day)
    check_day(report.town, report.town.weekday(day), report.town.events_on(day), printed)
  }

  expect Set.of(report.bookings(line => line.is_game())) == Set.of(game_bookings(report.town))
  expect report.bookings(line => line.is_game() and line.is_half_ice()) == []
}

// Watches the ice for a day, a minute at a time.
pub fn check_day(town: Town, weekday: Int, events: [Event], printed: PrintedDay) {
  expect printed.closures.sorted()
    == events.map(event => "{times(event.start(), event.end())}  ~ closed{event.reason()}").sorted()

  lines = printed.lines
  if lines.is_empty() { return }
  for line in lines {
    expect line.end - line.start
      == if line.club is some(id) { town.clubs[id].minutes() } else { town.pause() }
    expect line.is_half_ice() == lines.any(other => other.start == line.start and other != line)
  }

  var is_spoiled = true, wear = 0, last_skaters = List<Int>()
  for minute in 0..1440 {
    on_ice = lines.filter(line => line.start <= minute < line.end)
    skaters = on_ice.filter_map(line => line.club)
    if events.any(event => event.start() <= minute < event.end()) {
      expect on_ice.is_empty()
      is_spoiled = true
    } else if skaters.size < on_ice.size {
      expect on_ice.size == 1
      is_spoiled = false
      wear = 0
      last_skaters = []
    } else if on_ice.first() is some(first) {
      wear += 1
      expect not is_spoiled
      expect wear <= 120 or wear == minute - first.start + 1
      expect skaters.all(id => town.allows(id, weekday, minute))
      expect town.may_share(skaters)
      if first.start == minute {
        expect town.can_all_follow(last_skaters, skaters)
        last_skaters = skaters
      }
    }
  }
}
