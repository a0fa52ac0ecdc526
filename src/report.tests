// Audits the printed report for generated towns, as a club's secretary would. The audit reads only
// the text and the generated values, and calls none of the program's rules.
import random
import ./audit/cancellation_checks { check_cancellations, check_cause, check_left_out, check_moves }
import ./audit/day_checks { check_dates, check_day, check_week }
import ./audit/drawn_games { draw_games, town_with_games, with_drawn_games, with_games }
import ./audit/game_checks { check_lost_to_games }
import ./audit/hand_over_checks { check_given, check_shortfalls }
import ./audit/ice_model {
  can_resurface, fits_among, game_bookings, has_room, has_room_without, is_lost_to_event, kinds_in,
}
import ./audit/make_up_checks { check_free_ice, check_moves_are_needed, has_to_stay }
import ./audit/reader { Booking, Line, PrintedDay, Report, Row, number_in, read_days }
import ./audit/revision_model { already_over, other_causes, split_published }
import ./audit/rotation_checks { check_rotation }
import ./audit/total_checks { check_hours, check_shares }
import ./audit/trade_checks { check_parts, check_trades }
import ./fixtures { plan_after_trades, plan_before_making_up, plan_before_trades, whole_report }
import ./make_up
import ./report_file
import ./revision { AlreadyOver }
import ./rink_file { FileError }
import ./towns { Event, Game, Town, Window, is_within, times }

fn audit_town(town: Town) {
  repeated = plan_before_making_up(town.rink())
  first = Report(town, repeated)
  check_left_out(first)
  check_lost_to_games(first)
  untraded = make_up.complete(repeated.season.rink, repeated)
  before = Report(town, untraded)
  check_shortfalls(before)
  report = Report(town, make_up.trade_for_better_hours(untraded.season.rink, untraded))
  check_week(report)
  check_rotation(report)
  check_dates(report)
  check_hours(report)
  check_shares(report)
  check_cancellations(report)
  check_moves(report)
  for row in report.canceled { check_cause(report, row) }
  check_free_ice(report, from: 0, may_stay: moved => has_to_stay(report, moved))
  check_moves_are_needed(report)
  check_trades(report, before)
  check_parts(report)
}

test "the printed report keeps every rule" (town: Town) {
  set_time_limit(120s)
  audit_town(with_games(town, town.games))
}

test "the report for a busy town keeps every rule" (seed: u32) {
  set_time_limit(120s)
  audit_town(towns.busy_town(seed))
}

test "the report for a town that rotates keeps every rule" (seed: u32, has_small_clubs: Bool) {
  set_time_limit(120s)
  town = if has_small_clubs { towns.town_with_small_clubs(seed) } else { towns.busy_town(seed) }
  audit_town(town.rotating(seed))
}

test "the report for a town with small clubs keeps every rule" (seed: u32) {
  set_time_limit(120s)
  audit_town(towns.town_with_small_clubs(seed))
}

test "the report for a town with games keeps every rule" (seed: u32) {
  set_time_limit(120s)
  audit_town(town_with_games(seed))
}

test "the report for a town with games on worn ice keeps every rule" (seed: u32) {
  set_time_limit(120s)
  audit_town(with_drawn_games(towns.town_with_worn_ice(seed), seed))
}

test "the report keeps every rule where a session that fits after all is worse than one left out" {
  audit_town(with_drawn_games(towns.town_with_worn_ice(158), 158))
}

// In these, a part of just over half a session was rounded down, a trade left room for a session
// that stayed given up, or a giver went back to a time and then gave that too.
test "the reports for towns whose trades once went wrong keep every rule" {
  audit_town(towns.town_with_small_clubs(each(6998, 40949, 31687)))
}

// In these, a hand-over cleared a session that wasn't in its way, freed ice near the date of a
// distant replacement, fell on the date that such a replacement would leave, gave a club back its
// own weekly time, made room for a session that had been moved, or had to clear a session that
// couldn't leave by itself.
test "the reports for towns whose hand-overs once went wrong keep every rule" {
  audit_town(towns.busy_town(each(614, 1121, 4344, 5046, 15590, 27221, 38429, 57531)))
}

// What should stay does, and any other ice is on or after `from`.
fn Report.check_kept(self, kept: [Booking], from: Int) {
  sessions = @sessions()
  expect kept.all(session => sessions.has(session))
  expect sessions.all(session => session.day >= from or kept.has(session))
}

// A published session that would fit among those that stay is lost only as one of the last of a
// club that has its whole entitlement.
fn Report.check_lost(self, published: [Booking]) {
  games = game_bookings(@town)
  stayed = @sessions().filter(session => published.has(session) or games.has(session))
  for lost in published.filter(each => not stayed.has(each) and fits_among(@town, stayed, each)) {
    own = stayed.filter(each => each.club == lost.club)
    expect (own.size + 1) * (lost.end - lost.start) > @town.entitlement(lost.club)
    expect own.all(each => games.has(each) or (each.day, each.start) < (lost.day, lost.start))
  }
}

fn Report.check_revised_row(self, row: Row, sent: Report, kept: [Booking], beyond: [Booking]) {
  Booking { day, start, end, .. } = row.session
  closures = @town.events_on(day)
    .filter(event => event.overlaps(start, end))
    .map(event => "closed{event.reason()}")
  earlier = sent.canceled.first_where(each => each.session == row.session) else {
    causes = if closures.is_empty() {
      other_causes(@town, row.session, sent.sessions(), kept, beyond)
    } else {
      closures
    }

    expect causes.has(row.cause)
    return
  }

  if earlier.cause.starts_with("clos") and not closures.has(earlier.cause) {
    expect if closures.is_empty() { row.cause == "closure lifted" } else { closures.has(row.cause) }
  } else {
    expect row.cause == earlier.cause
  }

  // A replacement that stays is still this row's, unless it has become a game.
  if earlier.moved_to is some(moved) and kept.has(moved) {
    expect (row.moved_to == moved) != game_bookings(@town).has(moved)
  }
}

fn Report.changes_since(self, sent: Report) -> Text {
  (before, after) = (sent.sessions(), @sessions())
  var text = ""
  for id in 0..4 {
    own = (before + after).filter(each => each.club == id and before.has(each) != after.has(each))
    if not own.is_empty() { text += "G{id}\n" }
    for session in own.sorted_by(each => (each.day, each.start)) {
      what = if before.has(session) { "lost  " } else { "gained" }
      text += "  {what}  {@town.heading(session.day)} {times(session.start, session.end)}\n"
    }
  }

  if text.is_empty() { "none\n" } else { text }
}

// Returns the revised plan and its whole report.
fn revise_report(town: Town, text: Str, from: Int) -> (Plan, Text) {
  published = report_file.parse(town.rink(), text)
  made = revision.revise(published, from)
  (made, sections_text(made, Section.all, changes.between(published.sessions, made.season)))
}

fn refusal(town: Town, text: Str, from: Int) -> Text {
  _ = revise_report(town, text, from) catch e {
    return match e {
      AlreadyOver(over) => "G{over.group} is over"
      FileError(mistake) => mistake.message
      report_file.ReportError(mistake) => mistake.message
    }
  }

  "accepted"
}

fn expect_no_change(town: Town, text: Str, from: Int) {
  expect revise_report(town, text, from).1 == text.cut_text("\nCHANGES").0 + "\nCHANGES\nnone\n"
}

// Publishes the town's season, and then edits the file and revises the last report three times.
// A town that starts with games gets new ones too.
fn audit_revisions(first: Town, seed: u32) {
  var town = copy first, rng = random.new(seed)
  original = plan_after_trades(town.rink())
  var sent = Report(town, original), text = whole_report(original)
  expect_no_change(town, text, 0)
  for _ in 0..3 {
    town = town.edited(edit rng)
    from = rng.below(town.day_count())
    new_games = if first.games.is_empty() {
      List<Game>()
    } else {
      draw_games(sent, from - 1, edit rng)
    }

    town = with_games(town, town.games + new_games)
    alone = sent.bookings(line => not line.is_half_ice())
    if game_bookings(town).any(game => game.day < from and not alone.has(game)) {
      expect refusal(town, text, from).starts_with("this game is before --from")
      continue
    }

    (kept, beyond) = split_published(town, sent.sessions())
    if beyond.first() is some(session) and session.day < from {
      if already_over(town, sent.sessions(), from) is some(club) {
        expect refusal(town, text, from) == "G{club} is over"
      } else {
        message = refusal(town, text, from)
        expect beyond.any(
          each => each.day < from and message.starts_with("this game takes G{each.club} past")
        )
      }

      continue
    }

    (made, printed) = revise_report(town, text, from)
    report = Report(town, made)
    expect report.week_section == sent.week_section
    check_dates(report)
    check_hours(report)
    check_shares(report)
    check_cancellations(report)
    check_moves(report)
    report.check_kept(kept, from)
    report.check_lost(sent.sessions())
    check_free_ice(report, from, may_stay: moved => kept.has(moved))
    for row in report.canceled { report.check_revised_row(row, sent, kept, beyond) }
    expect printed.cut_text("\nCHANGES\n").1 == report.changes_since(sent)
    expect_no_change(town, printed, from)
    sent = report
    text = printed
  }
}

test "a revised report keeps every rule, and what was published" (town: Town, seed: u32) {
  set_time_limit(120s)
  audit_revisions(with_games(town, town.games), seed)
}

test "a busy town's revision keeps every rule, and what was published" (seed: u32) {
  set_time_limit(120s)
  audit_revisions(towns.any_town(seed), seed)
}

test "a revision in which games come and go keeps every rule, and what was published" (seed: u32) {
  set_time_limit(120s)
  audit_revisions(town_with_games(seed), seed)
}

test "a revision with games on worn ice keeps every rule, and what was published" (seed: u32) {
  set_time_limit(120s)
  audit_revisions(with_drawn_games(towns.town_with_worn_ice(seed), seed), seed)
}

test "new games take only the published sessions that they have to" (seed: u32) {
  set_time_limit(120s)
  town = towns.town_with_worn_ice(seed)
  original = plan_before_trades(town.rink())
  (sent, text) = (Report(town, original), whole_report(original))
  var rng = random.new(seed)
  for _ in 0..5 {
    // The last week is where a club that's over its entitlement loses sessions too.
    edited = with_games(town, draw_games(sent, town.day_count() - 7, edit rng))
    Report(edited, revise_report(edited, text, 0).0).check_lost(sent.sessions())
  }
}

// Drops, repeats or moves a line about the ice, or gives it to another club.
fn tampered(text: Str, edit rng: random.Rng) -> Text {
  var lines = text.lines().map(line => "{line}")
  timed = List.filled_by(lines.size, at => at).filter(at => lines[at].contains(":"))
  (at, to) = (timed[rng.below(timed.size)], timed[rng.below(timed.size)])
  match rng.below(4) {
    0 => _ = lines.remove(at)
    1 => lines.insert(to, lines[at])
    2 => lines.swap(at, to)
    else => lines[at] = lines[at].replace("G{rng.below(4)}", "G{rng.below(4)}")
  }

  lines.join("\n")
}

test "a report that has been tampered with is refused, or revised by the rules" (
  seed: u32,
  has_games: Bool,
) {
  set_time_limit(120s)
  town = if has_games { town_with_games(seed) } else { towns.any_town(seed) }
  sent = whole_report(plan_before_trades(town.rink()))
  var rng = random.new(seed)
  for _ in 0..5 {
    (made, printed) = revise_report(
      town,
      tampered(sent, edit rng),
      0,
    ) catch report_file.ReportError(_) {
      continue
    }

    report = Report(town, made)
    for at, day in report.week { check_day(town, at % 7, [], day) }
    check_dates(report)
    check_hours(report)
    check_cancellations(report)
    check_moves(report)
    expect_no_change(town, printed, 0)
  }
}
