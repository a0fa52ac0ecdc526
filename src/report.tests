// Audits the printed report for generated towns, as a club's secretary would. The audit reads only
// the text and the generated values, and calls none of the program's rules.
import ./make_up
import ./rink_file
import ./towns { Event, Town, Window, is_within, times }

// A printed session, or a resurfacing if there's no club. `notes` is what follows the club's name.
type Line { start: Int, end: Int, club: Int?, notes: Text }

type PrintedDay { heading: Text, lines: List<Line> = [], closures: List<Text> = [] }

type Audit {
  town: Town,
  week: List<PrintedDay>,
  dates: List<PrintedDay>,
  canceled: Text,
  hours: Text,
  shares: Text,
}

fn plan_for(town: Town) -> Plan {
  rink = rink_file.parse(town.file())
  make_up.complete(rink, plan.repeat_week(week.build(rink, 2)))
}

fn Audit.new(town: Town, made: Plan) -> Audit {
  Audit {
    town,
    week: read_days(section_text(made, :week)),
    dates: read_days(section_text(made, :season)),
    canceled: section_text(made, :canceled),
    hours: section_text(made, :hours),
    shares: section_text(made, :shares),
  }
}

fn number_in(text: Str) -> Int { text.to_int() else panic("not a number") }

fn minutes_in(text: Str) -> Int {
  number_in(text[..text.size - 3]) * 60 + number_in(text[text.size - 2..])
}

fn amount(minutes: Int) -> Text { "{minutes / 60}:{(minutes % 60).zero_pad(2)}" }

fn read_days(section: Str) -> List<PrintedDay> {
  var days = List<PrintedDay>()
  for text in section.lines()[1..] {
    if not text.starts_with(" ") {
      days.push(PrintedDay { heading: text })
    } else if text.contains("~ closed") {
      days[days.size - 1].closures.push(text.trim())
    } else if text != "  no sessions" {
      club: Int? = if text.ends_with("resurfacing") { none } else { number_in(text[16..17]) }
      (start, end) = (minutes_in(text[2..7]), minutes_in(text[8..13]))
      days[days.size - 1].lines.push(Line { start, end, club, notes: text[17..] })
    }
  }

  days
}

fn Line.is_half_ice(self) -> Bool { @notes.starts_with(" (half ice)") }
fn Line.is_weekly(self) -> Bool { @club is not none and @notes is "" | " (half ice)" }

fn PrintedDay.sessions(self) -> List<Line> { @lines.filter(line => line.club is not none) }

fn Audit.check_week(self) {
  expect @week.map(printed => printed.heading).join(" ")
    == "Monday Tuesday Wednesday Thursday Friday Saturday Sunday"
  for weekday, printed in @week { @town.audit_day(weekday, [], printed) }
  expect @week == read_days(section_text(plan_for(Town { ..@town, events: [] }), :week))
}

fn Audit.check_dates(self) {
  expect @dates.size == @town.day_count()
  for day, printed in @dates {
    expect printed.heading == @town.heading(day)
    @town.audit_day(@town.weekday(day), @town.events_on(day), printed)
  }
}

// Watches the ice for a day, a minute at a time.
fn Town.audit_day(self, weekday: Int, events: [Event], printed: PrintedDay) {
  expect printed.closures.sorted()
    == events.map(event => "{times(event.start(), event.end())}  ~ closed{event.reason()}").sorted()

  lines = printed.lines
  if lines.is_empty() { return }
  for line in lines {
    expect line.end - line.start
      == if line.club is some(id) { @clubs[id].minutes() } else { @pause() }
    expect line.is_half_ice() == lines.any(other => other.start == line.start and other != line)
  }

  var is_spoiled = true, wear = 0, last_skaters = List<Int>()
  for minute in 0..1440 {
    on_ice = lines.filter(line => line.start <= minute < line.end)
    skaters = on_ice.filter_map(line => line.club)
    if events.any(event => event.start() <= minute < event.end()) {
      expect on_ice.is_empty()
      is_spoiled = true
    } else if skaters.size < on_ice.size {
      expect on_ice.size == 1
      is_spoiled = false
      wear = 0
      last_skaters = []
    } else if on_ice.first() is some(first) {
      wear += 1
      expect not is_spoiled
      expect wear <= 120 or wear == minute - first.start + 1
      expect skaters.all(id => @allows(id, weekday, minute))
      expect skaters.size == 1 or (skaters is [a, b] and a != b and @agrees(a, b) and @agrees(b, a))
      if first.start == minute {
        expect last_skaters.all(earlier => skaters.all(later => @can_follow(earlier, later)))
        last_skaters = skaters
      }
    }
  }
}

// Counts the minutes that a club skates in these hours.
fn Audit.skated(self, id: Int, windows: [Window]) -> Int {
  var total = 0
  for day, printed in @dates {
    for line in printed.lines.filter(line => line.club == id) {
      for minute in line.start..line.end {
        if is_within(windows, @town.weekday(day), minute) { total += 1 }
      }
    }
  }

  total
}

fn Audit.check_hours(self) {
  lines = @dates.flat_map(printed => printed.lines)
  var notes = List<Text>()
  for id in 0..4 {
    (entitled, allotted) = (@town.entitlement(id), @skated(id, towns.any_time))
    shared = lines
      .filter(line => line.club == id and line.is_half_ice())
      .sum(line => line.end - line.start)
    expect allotted <= entitled
    expect @hours.lines()[id + 2].words().list().join(" ")
      == "G{id} " + [entitled, allotted, entitled - allotted, shared].map(amount).join(" ")
    if allotted < entitled {
      notes.push("G{id}: {@town.why_short(id, entitled - allotted)}.")
    }
  }

  // Two groups that share the ice would need only one resurfacing.
  starts = @dates.sum(printed => Set.of(printed.sessions().map(line => line.start)).size)
  spent = lines.count(line => line.club is none) * @town.pause()
  saved = starts * @town.pause() - spent
  notes.push("Resurfacing takes {amount(spent)}, and compatible groups save {amount(saved)}.")
  expect @hours.lines()[6..].join("\n") == notes.join("\n")
}

fn Town.why_short(self, id: Int, shortfall: Int) -> Text {
  if shortfall < @clubs[id].minutes() { return "the shortfall is less than one session" }
  for weekday in 0..7 {
    if not @starts(id, weekday).is_empty() {
      return "no more free ice fits its sessions and its hours"
    }
  }

  "no open hours are long enough for its session, at a time when it may skate"
}

fn Audit.check_shares(self) {
  var rows = List.filled_by(4, id => "G{id}")
  for windows in [towns.any_time, towns.prime, towns.dawn] {
    skated = List.filled_by(4, id => @skated(id, windows))
    for id, own in skated {
      percent = (F64(100 * own) / F64(skated.sum())).round()
      rows[id] += if skated.sum() == 0 { " 0:00 -" } else { " {amount(own)} {percent}%" }
    }
  }

  for id, club in @town.clubs {
    expect @shares.lines()[id + 2].words().list().join(" ")
      == "{rows[id]} {amount(@skated(id, club.preferred()))}"
  }
}

// Each weekly session takes place or is listed as canceled, and each move that's listed is real.
fn Audit.check_cancellations(self) {
  rows = @canceled.lines()
  var moves = 0
  for day, printed in @dates {
    date = printed.heading
    for line in @week[@town.weekday(day)].lines {
      session = "{times(line.start, line.end)}  G{line.club else continue}"
      held = printed.lines.count(
        other => other.is_weekly() and (other.start, other.club) == (line.start, line.club)
      )
      expect held + rows.count(row => row.starts_with("{date} {session}")) == 1
    }

    for line in printed.lines {
      (_, some(original)) = line.notes.cut_text("(replaces ") else continue
      id = line.club else continue
      moves += 1
      expect rows.any(
        row => row.starts_with(original[..14])
          and row.contains("G{id}")
          and row.ends_with("moved to {date} {times(line.start, line.end)}")
      )
    }
  }

  expect moves == @canceled.count("moved to")
}

test "the printed report keeps every rule" (town: Town) {
  set_time_limit(120s)
  made = plan_for(town)
  audit = Audit(town, made)
  audit.check_week()
  audit.check_dates()
  audit.check_hours()
  audit.check_shares()
  audit.check_cancellations()

  // Nobody goes short while there's free ice that would do.
  var tried = copy made.season
  for id in 0..4 {
    for day in 0..town.day_count() {
      for start in 0..1440 { expect not tried.book(day, start, id, :extra) }
    }
  }
}
