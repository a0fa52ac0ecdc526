// Reads a printed report for the audit, as a club's secretary would. It goes by the text alone, and
// shares nothing with the program's own reader.
import ../plan { Plan }
import ../report { sections_text }
import ../towns { Town, Window, is_within }

// A printed session, or a resurfacing if there's no club. `notes` is what follows the club's name.
pub data Line { start: Int, end: Int, club: Int?, notes: Text }

pub data PrintedDay { heading: Text, lines: List<Line> = [], closures: List<Text> = [] }

// A club's time on a date, which is counted from the season's first.
pub data Booking { day: Int, start: Int, end: Int, club: Int }

// A row of the list of cancellations.
pub data Row { session: Booking, cause: Text, moved_to: Booking? }

pub data Report {
  town: Town,
  week: List<PrintedDay>,  // seven days for each term
  week_section: Text,
  dates: List<PrintedDay>,
  canceled: List<Row>,
  hours: Text,
  shares: Text,
}

pub fn Report.new(town: Town, made: Plan) -> Report {
  dates = read_days(sections_text(made, [:season]))
  Report {
    town,
    week: read_days(sections_text(made, [:week]))
      .filter(day => not day.heading.starts_with("Term")),
    week_section: sections_text(made, [:week]),
    canceled: read_rows(sections_text(made, [:canceled]), dates),
    dates,
    hours: sections_text(made, [:hours]),
    shares: sections_text(made, [:shares]),
  }
}

pub fn number_in(text: Str) -> Int { text.to_int() else panic("not a number") }

fn minutes_in(text: Str) -> Int {
  number_in(text[..text.size - 3]) * 60 + number_in(text[text.size - 2..])
}

pub fn read_days(section: Str) -> List<PrintedDay> {
  var days = List<PrintedDay>()
  for text in section.lines()[1..] {
    if not text.starts_with(" ") {
      days.push(PrintedDay { heading: text })
    } else if text.contains("~ closed") {
      days[days.size - 1].closures.push(text.trim())
    } else if text != "  no sessions" {
      club: Int? = if text.ends_with("resurfacing") { none } else { number_in(text[16..17]) }
      (start, end) = (minutes_in(text[2..7]), minutes_in(text[8..13]))
      days[days.size - 1].lines.push(Line { start, end, club, notes: text[17..] })
    }
  }

  days
}

// Reads "Mon 2027-10-04 18:00-19:00".
fn read_booking(text: Str, club: Int, dates: [PrintedDay]) -> Booking {
  day = dates.find_where(printed => printed.heading == text[..14]) else panic("not in the season")
  Booking { day, start: minutes_in(text[15..20]), end: minutes_in(text[21..]), club }
}

fn read_rows(section: Str, dates: [PrintedDay]) -> List<Row> {
  if section.lines() is [_, "none"] { return [] }
  section.lines()[1..].map(text => {
    cells = text.split_text("  ").filter(cell => not cell.is_blank()).map(cell => cell.trim())
    [when, name, cause, outcome] = cells else panic("a row has four cells")
    club = number_in(name[1..])
    moved_to: Booking? = if outcome == "not replaced" {
      none
    } else {
      read_booking(outcome.trim_prefix("moved to "), club, dates)
    }

    Row { session: read_booking(when, club, dates), cause, moved_to }
  })
}

pub fn Booking.line(self) -> Line { Line { start: @start, end: @end, club: @club, notes: "" } }

pub fn Line.is_for(self, booking: Booking) -> Bool {
  @club == booking.club and (@start, @end) == (booking.start, booking.end)
}

pub fn Line.is_half_ice(self) -> Bool { @notes.starts_with(" (half ice)") }

pub fn Line.is_game(self) -> Bool { @notes.ends_with(" (game)") }

pub fn Line.is_weekly(self) -> Bool { @club is not none and @notes is "" | " (half ice)" }

pub fn PrintedDay.sessions(self) -> List<Line> { @lines.filter(line => line.club is not none) }

pub fn Report.bookings(self, is_listed: fn(Line) -> Bool) -> List<Booking> {
  var bookings = List<Booking>()
  for day, printed in @dates {
    for line in printed.lines.filter(is_listed) {
      bookings.push(Booking {
        day,
        start: line.start,
        end: line.end,
        club: line.club else continue,
      })
    }
  }

  bookings
}

pub fn Report.sessions(self) -> List<Booking> { @bookings(_ => true) }

pub fn Report.sessions_without(self, day: Int, leaving: Booking) -> List<Line> {
  @dates[day].sessions().filter(line => day != leaving.day or not line.is_for(leaving))
}

// Counts the minutes that a club skates in these hours.
pub fn Report.skated(self, id: Int, windows: [Window]) -> Int {
  var total = 0
  for day, printed in @dates {
    for line in printed.lines.filter(line => line.club == id) {
      for minute in line.start..line.end {
        if is_within(windows, @town.weekday(day), minute) { total += 1 }
      }
    }
  }

  total
}

// Returns the sessions that the repeating week puts on a date.
pub fn Report.usual(self, day: Int) -> List<Booking> {
  @week[7 * @town.term(day) + @town.weekday(day)].lines.filter_map(line => Booking {
    day,
    start: line.start,
    end: line.end,
    club: try line.club,
  })
}

pub fn Report.has_weekly_place(self, id: Int) -> Bool {
  @week.any(printed => printed.lines.any(line => line.club == id))
}

pub fn Report.given_on(self, day: Int) -> List<Row> {
  @canceled.filter(row => row.session.day == day and row.cause.starts_with("given"))
}
