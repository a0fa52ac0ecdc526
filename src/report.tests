// Audits the printed report for generated towns, as a club's secretary would. The audit reads only
// the text and the generated values, and calls none of the program's rules.
import ./make_up
import ./rink_file
import ./towns { Event, Town, Window, is_within }

// A printed session, or a resurfacing if there's no club.
type Line { start: Int, end: Int, club: Int?, text: Text }

fn number_in(text: Str) -> Int { text.to_int() else panic("not a number") }

fn minutes_in(text: Str) -> Int {
  number_in(text[..text.size - 3]) * 60 + number_in(text[text.size - 2..])
}

fn lines_by_day(section: Str) -> Map<Text, List<Line>> {
  var days = Map<Text, List<Line>>(), heading = ""
  for text in section.lines()[1..] {
    if not text.starts_with(" ") {
      heading = text
      days[heading] = []
    } else if not text.contains("closed") and not text.contains("no sessions") {
      club: Int? = if text.ends_with("resurfacing") { none } else { number_in(text[16..17]) }
      line = Line { start: minutes_in(text[2..7]), end: minutes_in(text[8..13]), club, text }
      days.get_or_insert(heading, []).push(line)
    }
  }

  days
}

// Watches the ice for a day, a minute at a time.
fn Town.audit_day(self, weekday: Int, events: [Event], lines: [Line]) {
  if lines.is_empty() { return }
  for line in lines {
    expect line.end - line.start
      == if line.club is some(id) { @clubs[id].minutes() } else { @pause() }
  }

  var is_spoiled = true, wear = 0, last_skaters = List<Int>()
  for minute in 0..1440 {
    on_ice = lines.filter(line => line.start <= minute < line.end)
    skaters = on_ice.filter_map(line => line.club)
    if events.any(event => event.start() <= minute < event.end()) {
      expect on_ice.is_empty()
      is_spoiled = true
    } else if skaters.size < on_ice.size {
      expect on_ice.size == 1
      is_spoiled = false
      wear = 0
      last_skaters = []
    } else if on_ice.first() is some(first) {
      wear += 1
      expect not is_spoiled
      expect wear <= 120 or wear == minute - first.start + 1
      expect skaters.all(id => @allows(id, weekday, minute))
      expect skaters.size == 1 or (skaters is [a, b] and a != b and @agrees(a, b) and @agrees(b, a))
      if first.start == minute {
        expect last_skaters.all(earlier => skaters.all(later => @can_follow(earlier, later)))
        last_skaters = skaters
      }
    }
  }
}

// Counts the minutes that a club skates in these hours.
fn Town.skated(self, dates: [List<Line>], id: Int, windows: [Window]) -> Int {
  var total = 0
  for day, lines in dates {
    for line in lines.filter(line => line.club == id) {
      for minute in line.start..line.end {
        if is_within(windows, @weekday(day), minute) { total += 1 }
      }
    }
  }

  total
}

fn Town.audit_tables(self, dates: [List<Line>], accounts: Str, shares: Str) {
  for id in 0..4 {
    account = accounts.lines()[id + 2].words().list()
    expect minutes_in(account[1]) == @entitlement(id)
    expect minutes_in(account[2]) == @skated(dates, id, towns.any_time)
    expect minutes_in(account[2]) + minutes_in(account[3]) == @entitlement(id)
    expect minutes_in(account[3]) >= 0

    share = shares.lines()[id + 2].words().list()
    expect minutes_in(share[3]) == @skated(dates, id, towns.prime)
    expect minutes_in(share[5]) == @skated(dates, id, towns.dawn)
  }
}

// Each weekly session takes place or is listed as canceled, and each move that's listed is real.
fn audit_cancellations(
  weekdays: Map<Text, List<Line>>,
  dates: Map<Text, List<Line>>,
  canceled: Str,
) {
  rows = canceled.lines()
  var moves = 0
  for date, lines in dates {
    for weekday, usual in weekdays {
      for line in usual {
        if not weekday.starts_with(date[..3]) or line.club is none { continue }
        session = line.text[2..17]
        held = lines.count(
          other => other.text[2..17] == session
            and not other.text.contains("(extra")
            and not other.text.contains("(replaces")
        )
        expect held + rows.count(row => row.starts_with("{date} {session}")) == 1
      }
    }

    for line in lines {
      (_, some(original)) = line.text.cut_text("(replaces ") else continue
      moves += 1
      expect rows.any(
        row => row.starts_with(original[..14])
          and row.contains(line.text[15..17])
          and row.ends_with("moved to {date} {line.text[2..13]}")
      )
    }
  }

  expect moves == canceled.count("moved to")
}

test "the printed report keeps every rule" (town: Town) {
  set_time_limit(120s)
  rink = rink_file.parse(town.file())
  made = make_up.complete(rink, plan.repeat_week(week.build(rink, 2)))
  dates = lines_by_day(section_text(made, :season))
  expect dates.keys() == List.filled_by(town.day_count(), day => town.heading(day))
  for day, lines in dates.values() {
    town.audit_day(town.weekday(day), town.events_on(day), lines)
  }

  town.audit_tables(dates.values(), section_text(made, :hours), section_text(made, :shares))
  audit_cancellations(lines_by_day(section_text(made, :week)), dates, section_text(made, :canceled))

  // Nobody goes short while there's free ice that would do.
  var tried = copy made.season
  for id in 0..4 {
    for day in 0..town.day_count() {
      for start in 0..1440 { expect not tried.book(day, start, id, :extra) }
    }
  }
}
