// Reads a report that was printed earlier, and checks it against itself and the manager's file.
part report_ending

import time
import unicode
import ./cancellation { Cancellation, Cause }
import ./day { Day, Origin, Session, Slot }
import ./hours { Span, weekday_names }
import ./ice_rules { is_closed, may_share, may_skate }
import ./layout
import ./notation { date_text, first_word }
import ./plan
import ./report { Section }
import ./rink { GroupId, Rink }
import ./season { DayIndex, Occurrence, day_at }
import ./week { Weeks }

// The sessions are in order of date and start. Each session of a term's week is in just one of the
// two lists, for each of its dates.
pub data Published { weeks: Weeks, sessions: List<Occurrence>, cancellations: List<Cancellation> }

pub data ReportError { line: Int, message: Text }

// A session's line. `label` is the group's name, and any notes in parentheses.
type Entry { line: Int, span: Span, label: Text }

// `line` is its heading's.
type PrintedDay { line: Int, entries: List<Entry> = [], closures: List<Span> = [] }

type Row { line: Int, canceled: Cancellation }

// `line` is the number of the last line that was read.
type Reader { rink: read Rink, ids_by_name: Map<Text, GroupId>, lines: List<Str>, line: Size = 0 }

pub fn parse(rink: Rink, text: Str) -> Published {
  lines = text.trim_prefix("\u{feff}").trim_end().lines()
  var ids_by_name = Map<Text, GroupId>()
  for id, group in rink.groups { ids_by_name[unicode.name_key(group.name)] = id }

  var reader = Reader { rink, ids_by_name, lines }
  weeks = reader.read_weeks()
  dates = reader.read_dates()
  rows = reader.read_rows(weeks)
  sessions = reader.match_dates(weeks, dates, rows)
  reader.read_shares(reader.read_hours(sessions))
  reader.read_end()
  Published { weeks, sessions, cancellations: rows.map((_, row) => row.canceled) }
}

fn Reader.error(self, message: Str) -> ReportError { ReportError { line: @line, message } }

fn Reader.expected(self, what: Str, found: Str) -> ReportError {
  @error(notation.expected(what, found).message)
}

// Returns an empty line at the end of the report.
fn Reader.peek(self) -> Str { @lines.get(@line) else "" }

fn Reader.next(edit self) -> Text {
  @line += 1
  @lines.get(@line - 1) else fail @error("the report ends too soon, so it isn't whole")
}

fn Reader.read_title(edit self, section: Section) {
  while @peek().is_empty() { _ = @next() }
  found = @next()
  if found != section.title {
    fail @expected("a whole report, with {section.title} here", found)
  }
}

fn Reader.read_heading(edit self, heading: Str) {
  found = @next()
  if found != heading {
    fail @expected("\"{heading}\", by the file's season and terms", found)
  }
}

fn Reader.find_group(self, name: Str) -> GroupId? { @ids_by_name.get(unicode.name_key(name)) }

fn Reader.group_named(self, name: Str, line: Int) -> GroupId {
  if @find_group(name) is some(id) { return id }
  if name.strip_suffix(" (half ice)") is some(alone) and @find_group(alone) is not none {
    fail ReportError { line, message: "nobody is shown sharing the ice with {alone}" }
  }

  fail ReportError { line, message: "the file has no group named \"{name}\"" }
}

fn Reader.read_day(edit self, heading: Str) -> PrintedDay {
  @read_heading(heading)
  var printed = PrintedDay { line: @line }
  loop {
    text = @next()
    if text == "  no sessions" and @line == printed.line + 1 { return printed }
    [times, label] = cells_of(text) else fail @expected("a session or \"no sessions\"", text)
    span = @span_in(times)
    note = @note_in(label, span) else ""
    if closure_in(note) is not none {
      printed.closures.push(span)
    } else if note != "resurfacing" {
      printed.entries.push(Entry { line: @line, span, label })
    }

    if not @peek().starts_with(" ") { break }
  }

  printed.entries.sort_by(entry => entry.span.start)
  printed
}

// Returns what follows a "~", unless that's how a group's name begins.
fn Reader.note_in(self, label: Str, span: Span) -> Text? {
  is_session = @find_group(label) is some(id) and @rink.groups[id].session == span.end - span.start
  if is_session { none } else { label.strip_prefix("~ ") }
}

// No name or reason has two spaces in a row.
fn cells_of(text: Str) -> List<Text> {
  text.split_text("  ").filter(cell => not cell.is_blank()).map(cell => "{cell.trim()}")
}

fn Reader.span_in(self, text: Str) -> Span {
  notation.read_span(text) catch mistake { fail @error(mistake.message) }
}

// Reads "Mon 2027-10-04".
fn date_in(text: Str) -> time.DayNumber? {
  date = (try time.Date.parse(first_word(text).1)).day_number()
  if date_text(date) == text { date } else { none }
}

fn closure_in(text: Str) -> Cause? {
  if text == "closed" { return :closed(none) }
  :closed(try text.strip_prefix("closed for "))
}

fn Reader.read_weeks(edit self) -> Weeks {
  @read_title(:week)
  var weeks = Weeks(@rink)
  for term in 0..@rink.term_count() {
    // A season of one term is the same whether or not it rotates.
    if @rink.term_count() > 1 or @peek().starts_with("Term ") {
      @read_heading(report.term_heading(@rink, term))
    }

    for weekday, name in weekday_names {
      printed = @read_day(name)
      for entry in printed.entries {
        id = @group_named(printed.name_in(entry, entry.label), entry.line)
        slots = @add_entry(Day.weekly(weekday), weeks.by_term[term][weekday], entry, id)
        weeks.set_day(term, weekday, slots)
      }
    }
  }

  weeks
}

// Drops the note that a session is on half ice, if it is.
fn PrintedDay.name_in(self, entry: Entry, label: Str) -> Text {
  is_shared = @entries.count(other => other.span.start == entry.span.start) > 1
  if is_shared { label.trim_suffix(" (half ice)") } else { label }
}

// Returns the slots with this session after them, or fails if the file forbids it.
fn Reader.add_entry(self, day: Day, slots: [Slot], entry: Entry, id: GroupId) -> List<Slot> {
  @check_length(entry.span, id, entry.line)
  start = entry.span.start
  layout.with_session(@rink, day, slots, start, Session(@rink, id, :weekly))
    else fail @forbids(entry, id, obstacle(@rink, day, slots, start, id))
}

fn Reader.check_length(self, span: Span, id: GroupId, line: Int) {
  group = @rink.groups[id]
  if span.end - span.start != group.session {
    fail ReportError {
      line,
      message: "the file gives {group.name} sessions of {group.session} minutes",
    }
  }
}

fn Reader.forbids(self, entry: Entry, id: GroupId, why: Str) -> ReportError {
  message = "the file forbids this session of {@rink.groups[id].name}, as {why}"
  ReportError { line: entry.line, message }
}

// Says why a session that was turned down can't come after these slots.
fn obstacle(rink: Rink, day: Day, slots: [Slot], start: hours.Minute, id: GroupId) -> Str {
  if not may_skate(rink, day, rink.groups[id], start) {
    return "it's outside the hours when that group may skate"
  }

  if slots.last() is some(last) and start < last.end() {
    if last.start != start or last.sessions.size > 1 { return "the ice is taken" }
    if not may_share(rink, id, last.sessions[0].group) { return "it shares without agreement" }
  }

  "there's no time to resurface before it"
}

fn Reader.read_dates(edit self) -> List<PrintedDay> {
  @read_title(:season)
  var dates = List<PrintedDay>()
  for date in @rink.first_date..=@rink.last_date { dates.push(@read_day(date_text(date))) }
  found = @next()
  if not found.is_empty() { fail @expected("the end of the file's season", found) }
  dates
}

// Returns each canceled session's row.
fn Reader.read_rows(edit self, weeks: Weeks) -> Map<Occurrence, Row> {
  @read_title(:canceled)
  var rows = Map<Occurrence, Row>()
  loop {
    text = @next()
    if text == "none" and rows.is_empty() { return rows }
    canceled = @cancellation_in(text)
    session = canceled.session
    if rows.has(session) { fail @error("this cancellation is listed twice") }
    if not plan.weekly_sessions(weeks, session.at).has(session) {
      fail @error("this canceled session isn't in the repeating week")
    }

    rows[session] = Row { line: @line, canceled }
    if @peek().is_empty() { return rows }
  }
}

fn Reader.cancellation_in(self, text: Str) -> Cancellation {
  [when, name, reason, outcome] = cells_of(text) else fail @expected("a canceled session", text)
  id = @group_named(name, @line)
  canceled = Cancellation { session: @occurrence_in(when, id), cause: @cause_in(reason) }
  if outcome == "not replaced" { return canceled }
  moved = outcome.strip_prefix("moved to ")
    else fail @expected("\"moved to\" or \"not replaced\"", outcome)
  Cancellation { ..canceled, replacement: @occurrence_in(moved, id) }
}

fn Reader.occurrence_in(self, text: Str, id: GroupId) -> Occurrence {
  (at, span) = @time_in(text)
  @check_length(span, id, @line)
  Occurrence { at, start: span.start, group: id }
}

// Reads "Mon 2027-10-04 18:00-19:00".
fn Reader.time_in(self, text: Str) -> (DayIndex, Span) {
  (heading, times) = text.cut_last(' ')
  date = date_in(heading) else fail @expected("a date such as Mon 2027-10-04", heading)
  at = season.index_of(@rink, date) else fail @expected("a date in the season", heading)
  (at, @span_in(times else ""))
}

fn Reader.cause_in(self, text: Str) -> Cause {
  if text.strip_prefix("given to ") is some(name) { return :given_to(@group_named(name, @line)) }
  if text.strip_prefix("game for ") is some(name) { return :game_for(@group_named(name, @line)) }
  match text {
    "closure lifted" => :closure_lifted
    "no time to resurface" => :no_time_to_resurface
    "beyond its entitlement" => :beyond_entitlement
    else => closure_in(text) else fail @expected("a reason for canceling", text)
  }
}

// Returns the dates' sessions, if they agree with the weeks and the cancellations.
fn Reader.match_dates(
  self,
  weeks: Weeks,
  dates: [PrintedDay],
  rows: Map<Occurrence, Row>,
) -> List<Occurrence> {
  var sessions = List<Occurrence>(), moves = moves_in(@rink, rows)
  for at, printed in dates {
    var due = plan.weekly_sessions(weeks, at).filter(session => not rows.has(session))
    var slots = List<Slot>()
    for entry in printed.entries {
      (session, origin) = @session_in(printed, entry, at, due)
      slots = @add_dated_entry(printed, slots, entry, session)
      line = entry.line
      if rows.get(session) is some(row) {
        fail ReportError { line, message: "this session is listed as canceled, at line {row.line}" }
      }

      match origin {
        :weekly => _ = due.remove(due.find(session)
          else fail ReportError { line, message: "this session isn't in the repeating week" })
        :replacing(date) => _ = moves.swap_remove((session, date)) else fail ReportError {
          line,
          message: "no session of {date_text(date)} is listed as moved here",
        }
        :extra => {}
        :game => due.retain(weekly => weekly != session)
      }

      sessions.push(session)
    }

    if due.first() is some(missing) {
      session = "{@rink.groups[missing.group].name} at {notation.clock_text(missing.start)}"
      message = "the weekly session of {session} is neither on this date nor listed as canceled"
      fail ReportError { line: printed.line, message }
    }
  }

  if moves.values().min() is some(line) {
    fail ReportError { line, message: "the season doesn't show this replacement" }
  }

  sessions
}

// Returns the line of each move, by the replacement and the date that it's for.
fn moves_in(rink: Rink, rows: Map<Occurrence, Row>) -> Map<(Occurrence, Int), Int> {
  var lines = Map<(Occurrence, Int), Int>()
  for session, row in rows {
    move = (row.canceled.replacement else continue, rink.first_date + session.at)
    if lines.has(move) {
      fail ReportError { line: row.line, message: "another session has the same replacement" }
    }

    lines[move] = row.line
  }

  lines
}

// `due` has the weekly sessions that the date has yet to show.
fn Reader.session_in(
  self,
  printed: PrintedDay,
  entry: Entry,
  at: DayIndex,
  due: [Occurrence],
) -> (Occurrence, Origin) {
  start = entry.span.start

  // This comes first because a group's own name may end as a note does.
  if @find_group(printed.name_in(entry, entry.label)) is some(group) {
    session = Occurrence { at, start, group }
    if due.has(session) { return (session, :weekly) }
  }

  (label, origin) = split_origin(entry.label)
  (Occurrence { at, start, group: @group_named(printed.name_in(entry, label), entry.line) }, origin)
}

// Returns a label without the note on what its session is for, and what that note says.
fn split_origin(label: Str) -> (Str, Origin) {
  if label.strip_suffix(" (extra)") is some(rest) { return (rest, :extra) }
  if label.strip_suffix(" (game)") is some(rest) { return (rest, :game) }
  (rest, some(note)) = label.cut_last('(') else return (label, :weekly)
  heading = note.strip_prefix("replaces ")?.strip_suffix(")") else return (label, :weekly)
  (rest.trim_end(), :replacing(date_in(heading) else return (label, :weekly)))
}

// A new closure cancels a session, and doesn't forbid it, so the date is laid out without any. But
// if one that was published leaves no time to resurface, it's the resurfacing that has changed.
fn Reader.add_dated_entry(
  self,
  printed: PrintedDay,
  slots: [Slot],
  entry: Entry,
  session: Occurrence,
) -> List<Slot> {
  day = day_at(@rink, session.at)
  for closed in printed.closures {
    from = max(closed.start, session.start - @rink.resurfacing)
    if from < closed.end <= session.start and is_closed(@rink, day, from, closed.end) {
      fail @forbids(entry, session.group, "there's no time to resurface after the closure")
    }
  }

  @add_entry(Day.weekly(day.weekday), slots, entry, session.group)
}
