// Audits the printed report for generated towns, as a club's secretary would. The audit reads only
// the text and the generated values, and calls none of the program's rules.
import ./make_up
import ./rink_file

type Choice = Int where 0 <= it < 4

// Club n is named Gn. It agrees to share with each club whose bit is set in `partners`.
type Club {
  age: Choice,
  activity: Choice,
  length: Choice,
  entitled: u8,
  partners: u8,
  is_late: Bool,
}

type Event { day: Choice, from: u8, length: u8 }
type Town { clubs: [Club; 4], events: List<Event>, opens: Choice, resurfacing: Choice }

fn Club.youngest(self) -> Int { [8, 9, 12, 13][@age] }
fn Club.minutes(self) -> Int { [60, 45, 130, 15][@length] }
fn Club.entitlement(self) -> Int { 5 * Int(@entitled) }
fn Event.date(self) -> Int { [4, 5, 11, 17][@day] }
fn Event.start(self) -> Int { 300 + 4 * Int(@from) }
fn Event.end(self) -> Int { min(@start() + 3 * Int(@length) + 1, 1440) }
fn Town.open(self) -> (Int, Int) { [(1020, 1140), (960, 1320), (330, 600), (300, 1380)][@opens] }
fn Town.pause(self) -> Int { [15, 10, 12, 20][@resurfacing] }

fn Town.file(self) -> Text {
  var text = """
    season 2027-10-04 to 2027-10-19
    open sun-tue {span_text(@open().0, @open().1)}
    prime daily 17:00-20:00
    dawn daily 05:00-07:00
    under 9 daily 08:00-19:00
    under 13 daily 07:00-21:00
    resurfacing {@pause()} minutes
    wear 2 hours
    compatible a{@clubs[0].activity} then a{@clubs[1].activity}

    """
  for event in @events {
    text += "closed 2027-10-{event.date().zero_pad(2)} {span_text(event.start(), event.end())}\n"
  }

  for id, club in @clubs {
    text += "group G{id}\nactivity a{club.activity}\nages {club.youngest()}+\n"
    text += "entitled {club.entitlement()} minutes a season\nsession {club.minutes()} minutes\n"
    text += "prefers daily 18:00-22:00\n"
    if club.is_late { text += "available daily 17:30-24:00\n" }
    for other in 0..4 {
      if @agrees(id, other) { text += "shares with G{other}\n" }
    }
  }

  text
}

fn Town.agrees(self, id: Int, other: Int) -> Bool { (@clubs[id].partners >> other) % 2 == 1 }

fn Town.can_follow(self, earlier: Int, later: Int) -> Bool {
  pair = (@clubs[earlier].activity, @clubs[later].activity)
  pair.0 == pair.1 or pair == (@clubs[0].activity, @clubs[1].activity)
}

// A printed session, or a resurfacing if there's no club.
type Line { start: Int, end: Int, club: Int?, text: Text }

fn number_in(text: Str) -> Int { text.to_int() else panic("not a number") }

fn minutes_in(text: Str) -> Int {
  number_in(text[..text.size - 3]) * 60 + number_in(text[text.size - 2..])
}

fn lines_by_day(section: Str) -> Map<Text, List<Line>> {
  var days = Map<Text, List<Line>>(), heading = ""
  for text in section.lines()[1..] {
    if not text.starts_with(" ") {
      heading = text
      days[heading] = []
    } else if not text.contains("closed") and not text.contains("no sessions") {
      club: Int? = if text.ends_with("resurfacing") { none } else { number_in(text[16..17]) }
      line = Line { start: minutes_in(text[2..7]), end: minutes_in(text[8..13]), club, text }
      days.get_or_insert(heading, []).push(line)
    }
  }

  days
}

fn Town.audit_skater(self, id: Int, minute: Int) {
  club = @clubs[id]
  expect @open().0 <= minute < @open().1
  if club.youngest() < 9 { expect 8 * 60 <= minute < 19 * 60 }
  if club.youngest() < 13 { expect 7 * 60 <= minute < 21 * 60 }
  if club.is_late { expect minute >= 17 * 60 + 30 }
}

// Watches the ice for a day of October, a minute at a time.
fn Town.audit_day(self, date: Int, lines: [Line]) {
  if lines.is_empty() { return }
  expect date % 7 is 3 | 4 | 5
  for line in lines {
    expect line.end - line.start
      == if line.club is some(id) { @clubs[id].minutes() } else { @pause() }
  }

  var is_spoiled = true, wear = 0, last_skaters = List<Int>()
  for minute in 0..1440 {
    on_ice = lines.filter(line => line.start <= minute < line.end)
    skaters = on_ice.filter_map(line => line.club)
    if @events.any(event => event.date() == date and event.start() <= minute < event.end()) {
      expect on_ice.is_empty()
      is_spoiled = true
    } else if skaters.size < on_ice.size {
      expect on_ice.size == 1
      is_spoiled = false
      wear = 0
      last_skaters = []
    } else if on_ice.first() is some(first) {
      wear += 1
      expect not is_spoiled
      expect wear <= 120 or wear == minute - first.start + 1
      for id in skaters { @audit_skater(id, minute) }
      expect skaters.size == 1 or (skaters is [a, b] and a != b and @agrees(a, b) and @agrees(b, a))
      if first.start == minute {
        expect last_skaters.all(earlier => skaters.all(later => @can_follow(earlier, later)))
        last_skaters = skaters
      }
    }
  }
}

fn minutes_within(lines: [Line], from: Int, to: Int) -> Int {
  lines.sum(line => max(min(line.end, to) - max(line.start, from), 0))
}

fn Town.audit_tables(self, lines: [Line], accounts: Str, shares: Str) {
  for id, club in @clubs {
    own = lines.filter(line => line.club == id)
    account = accounts.lines()[id + 2].words().list()
    expect minutes_in(account[1]) == club.entitlement()
    expect minutes_in(account[2]) == minutes_within(own, 0, 1440)
    expect minutes_in(account[2]) + minutes_in(account[3]) == club.entitlement()
    expect minutes_in(account[3]) >= 0

    share = shares.lines()[id + 2].words().list()
    expect minutes_in(share[3]) == minutes_within(own, 17 * 60, 20 * 60)
    expect minutes_in(share[5]) == minutes_within(own, 5 * 60, 7 * 60)
  }
}

// Each weekly session takes place or is listed as canceled, and each move that's listed is real.
fn audit_cancellations(
  weekdays: Map<Text, List<Line>>,
  dates: Map<Text, List<Line>>,
  canceled: Str,
) {
  rows = canceled.lines()
  var moves = 0
  for date, lines in dates {
    for weekday, usual in weekdays {
      for line in usual {
        if not weekday.starts_with(date[..3]) or line.club is none { continue }
        session = line.text[2..17]
        held = lines.count(
          other => other.text[2..17] == session
            and not other.text.contains("(extra")
            and not other.text.contains("(replaces")
        )
        expect held + rows.count(row => row.starts_with("{date} {session}")) == 1
      }
    }

    for line in lines {
      (_, some(original)) = line.text.cut_text("(replaces ") else continue
      moves += 1
      expect rows.any(
        row => row.starts_with(original[..14])
          and row.contains(line.text[15..17])
          and row.ends_with("moved to {date} {line.text[2..13]}")
      )
    }
  }

  expect moves == canceled.count("moved to")
}

test "the printed report keeps every rule" (town: Town) {
  set_time_limit(120s)
  rink = rink_file.parse(town.file())
  made = make_up.complete(rink, plan.repeat_week(week.build(rink, 2)))
  dates = lines_by_day(section_text(made, :season))
  expect dates.size == 16
  for date, lines in dates { town.audit_day(number_in(date[12..]), lines) }
  town.audit_tables(
    dates.values().flat_map(lines => lines),
    section_text(made, :hours),
    section_text(made, :shares),
  )
  audit_cancellations(lines_by_day(section_text(made, :week)), dates, section_text(made, :canceled))

  // Nobody goes short while there's free ice that would do, here on the second Monday.
  var tried = copy made.season
  for id in 0..4 {
    for start in town.open().0..town.open().1 { expect not tried.book(7, start, id, :extra) }
  }
}
