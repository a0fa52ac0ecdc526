// The text that the command prints.
import unicode
import ./cancellation { Cancellation }
import ./changes { Changes }
import ./day { Day, Session, Slot }
import ./fairness { Tally }
import ./hours { minutes_per_day, weekday_names }
import ./ice_rules { may_skate }
import ./notation { amount_text, date_text, span_text }
import ./plan { Plan }
import ./rink { Group, GroupId, Rink }
import ./season { Occurrence, Season, day_at }
import ./week { Weeks }

pub table Section | title: Str {
  week            | "REPEATING WEEK"
  season          | "SEASON"
  canceled        | "CANCELED SESSIONS"
  hours           | "HOURS"
  shares          | "SHARES"
  changes         | "CHANGES"
}

pub const hours_columns: List<Text> = ["Group", "Entitled", "Allotted", "Shortfall", "Half ice"]

pub const shares_columns: List<Text> = [
  "Group", "All ice", "Share", "Prime", "Share", "Dawn", "Share", "Preferred",
]

// Only a revision has the section on changes.
pub const usual_sections: List<Section> = [:week, :season, :canceled, :hours, :shares]

pub fn sections_text(plan: Plan, sections: [Section], changed: Changes = Changes {}) -> Text {
  sections.map(section => section_text(plan, section, changed)).join("\n")
}

fn section_text(plan: Plan, section: Section, changed: Changes = Changes {}) -> Text {
  body = match section {
    :week => weeks_text(plan.weeks)
    :season => season_text(plan.season)
    :canceled => canceled_text(plan.season.rink, plan.cancellations)
    :hours => hours_text(plan.season)
    :shares => shares_text(plan.season)
    :changes => changes_text(plan.season.rink, changed)
  }

  "{section.title}\n{body}"
}

fn weeks_text(weeks: Weeks) -> Text {
  rink = weeks.rink
  var text = ""
  for term, days in weeks.by_term {
    if rink.rotation is not none { text += "{term_heading(rink, term)}\n" }
    for weekday, slots in days {
      text += "{weekday_names[weekday]}\n" + day_text(rink, Day.weekly(weekday), slots)
    }
  }

  text
}

pub fn term_heading(rink: Rink, term: Size) -> Text {
  (first, last) = rink.dates_of(term)
  "Term {term + 1}: {date_text(first)} to {date_text(last)}"
}

fn season_text(season: Season) -> Text {
  rink = season.rink
  var text = ""
  for at, slots in season.days {
    text += "{date_text(rink.first_date + at)}\n" + day_text(rink, day_at(rink, at), slots)
  }

  text
}

fn day_text(rink: Rink, day: Day, slots: [Slot]) -> Text {
  var entries = List<(Int, Int, Text)>()
  for closure in rink.closures {
    if day.is_closed_by(closure, 0, minutes_per_day) {
      entries.push((closure.span.start, closure.span.end, "~ {closed_text(closure.reason)}"))
    }
  }

  for slot in slots {
    if slot.is_resurfaced {
      entries.push((slot.start - rink.resurfacing, slot.start, "~ resurfacing"))
    }

    for session in slot.sessions {
      entries.push((slot.start, slot.start + session.minutes, session_text(rink, slot, session)))
    }
  }

  if entries.is_empty() { return "  no sessions\n" }
  entries.sorted().map(((start, end, what)) => "  {span_text(start, end)}  {what}\n").join("")
}

fn closed_text(reason: Text?) -> Text {
  if reason is some(event) { "closed for {event}" } else { "closed" }
}

fn session_text(rink: Rink, slot: Slot, session: Session) -> Text {
  var text = rink.groups[session.group].name
  if slot.sessions.size > 1 { text += " (half ice)" }
  match session.origin {
    :weekly => text
    :replacing(date) => "{text} (replaces {date_text(date)})"
    :extra => "{text} (extra)"
    :game => "{text} (game)"
  }
}

fn canceled_text(rink: Rink, cancellations: [Cancellation]) -> Text {
  if cancellations.is_empty() { return "none\n" }
  rows = cancellations
    .sorted_by(canceled => (canceled.session.at, canceled.session.start))
    .map(canceled => canceled_row(rink, canceled))
  unicode.format_table(rows, [])
}

fn canceled_row(rink: Rink, canceled: Cancellation) -> List<Text> {
  cause: Text = match canceled.cause {
    :closed(reason) => closed_text(reason)
    :closure_lifted => "closure lifted"
    :no_time_to_resurface => "no time to resurface"
    :given_to(id) => "given to {rink.groups[id].name}"
    :game_for(id) => "game for {rink.groups[id].name}"
    :beyond_entitlement => "beyond its entitlement"
  }

  outcome: Text = match canceled.replacement {
    some(session) => "moved to {occurrence_text(rink, session)}"
    none => "not replaced"
  }

  [
    occurrence_text(rink, canceled.session),
    rink.groups[canceled.session.group].name,
    cause,
    outcome,
  ]
}

fn occurrence_text(rink: Rink, session: Occurrence) -> Text {
  end = session.start + rink.groups[session.group].session
  "{date_text(rink.first_date + session.at)} {span_text(session.start, end)}"
}

fn hours_text(season: Season) -> Text {
  var rows: List<List<Text>> = [hours_columns]
  var notes = ""
  for id, group in season.rink.groups {
    account = season.account(id)
    shared = count_slots(season, slot => slot.sessions.size > 1 and slot.has(id)) * group.session
    amounts = [account.entitled, account.allotted, account.shortfall, shared]
    rows.push([group.name] + amounts.map(amount_text))
    if account.shortfall > 0 { notes += "{group.name}: {shortfall_reason(season, id)}.\n" }
  }

  table_text(rows) + notes + resurfacing_text(season)
}

fn shortfall_reason(season: Season, id: GroupId) -> Text {
  if not season.is_owed_a_session(id) { return "the shortfall is less than one session" }
  if has_any_hours(season.rink, season.rink.groups[id]) {
    "no more free ice fits its sessions and its hours"
  } else {
    "no open hours are long enough for its session, at a time when it may skate"
  }
}

fn has_any_hours(rink: Rink, group: Group) -> Bool {
  for weekday in 0..7 {
    for start in 0..minutes_per_day {
      if may_skate(rink, Day.weekly(weekday), group, start) { return true }
    }
  }

  false
}

fn resurfacing_text(season: Season) -> Text {
  spent = count_slots(season, slot => slot.is_resurfaced) * season.rink.resurfacing
  saved = count_slots(season, slot => not slot.is_resurfaced) * season.rink.resurfacing
  "Resurfacing takes {amount_text(spent)}, and compatible groups save {amount_text(saved)}.\n"
}

fn count_slots(season: Season, is_counted: fn(Slot) -> Bool) -> Int {
  season.days.sum(slots => slots.count(is_counted))
}

fn shares_text(season: Season) -> Text {
  tallies = fairness.season_tallies(season)
  var rows: List<List<Text>> = [shares_columns]
  for id, group in season.rink.groups {
    rows.push(
      [group.name]
        + share_cells(tallies, id, tally => tally.minutes)
        + share_cells(tallies, id, tally => tally.prime)
        + share_cells(tallies, id, tally => tally.dawn)
        + [amount_text(tallies[id].preferred)]
    )
  }

  table_text(rows)
}

// Returns a group's time of one kind, and its part of all the groups' time of that kind.
fn share_cells(tallies: [Tally], id: GroupId, minutes_of: fn(Tally) -> Int) -> List<Text> {
  (own, total) = (minutes_of(tallies[id]), tallies.sum(minutes_of))
  [amount_text(own), if total == 0 { "-" } else { "{(200 * own + total) / (2 * total)}%" }]
}

// The first column holds names, and the rest hold numbers.
fn table_text(rows: [List<Text>]) -> Text {
  unicode.format_table(
    rows,
    [unicode.Align.left] + List.filled(rows[0].size - 1, unicode.Align.right),
  )
}

fn changes_text(rink: Rink, changed: Changes) -> Text {
  var lines = changed.lost.map(session => (session, "lost  "))
    + changed.gained.map(session => (session, "gained"))
  if lines.is_empty() { return "none\n" }
  lines.sort_by(((session, _)) => (session.group, session.at, session.start))

  var text = ""
  for own in lines.chunks_by(((session, _)) => session.group) {
    text += "{rink.groups[own[0].0.group].name}\n"
    for (session, what) in own { text += "  {what}  {occurrence_text(rink, session)}\n" }
  }

  text
}
