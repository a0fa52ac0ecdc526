// Audits the revisions of generated towns, after random edits to their files or their reports.
import random
import ../changes
import ../fixtures { plan_after_trades, plan_before_trades, whole_report }
import ../plan { Plan }
import ../report { Section, sections_text }
import ../report_file
import ../revision { AlreadyOver }
import ../rink_file { FileError }
import ../towns { Game, Town }
import ./cancellation_checks { check_cancellations, check_moves }
import ./day_checks { check_dates, check_day }
import ./drawn_games { draw_games, town_with_games, with_drawn_games, with_games }
import ./ice_model { game_bookings }
import ./make_up_checks { check_free_ice }
import ./reader { Report }
import ./revision_checks { changes_since, check_kept, check_lost, check_revised_row }
import ./revision_model { already_over, split_published }
import ./total_checks { check_hours, check_shares }

// Returns the revised plan and its whole report.
fn revise_report(town: Town, text: Str, from: Int) -> (Plan, Text) {
  published = report_file.parse(town.rink(), text)
  made = revision.revise(published, from)
  (made, sections_text(made, Section.all, changes.between(published.sessions, made.season)))
}

fn refusal(town: Town, text: Str, from: Int) -> Text {
  _ = revise_report(town, text, from) catch e {
    return match e {
      AlreadyOver(over) => "G{over.group} is over"
      FileError(mistake) => mistake.message
      report_file.ReportError(mistake) => mistake.message
    }
  }

  "accepted"
}

fn expect_no_change(town: Town, text: Str, from: Int) {
  expect revise_report(town, text, from).1 == text.cut_text("\nCHANGES").0 + "\nCHANGES\nnone\n"
}

// Publishes the town's season, and then edits the file and revises the last report three times.
// A town that starts with games gets new ones too.
fn audit_revisions(first: Town, seed: u32) {
  var town = copy first, rng = random.new(seed)
  original = plan_after_trades(town.rink())
  var sent = Report(town, original), text = whole_report(original)
  expect_no_change(town, text, 0)
  for _ in 0..3 {
    town = town.edited(edit rng)
    from = rng.below(town.day_count())
    new_games = if first.games.is_empty() {
      List<Game>()
    } else {
      draw_games(sent, from - 1, edit rng)
    }

    town = with_games(town, town.games + new_games)
    alone = sent.bookings(line => not line.is_half_ice())
    if game_bookings(town).any(game => game.day < from and not alone.has(game)) {
      expect refusal(town, text, from).starts_with("this game is before --from")
      continue
    }

    (kept, beyond) = split_published(town, sent.sessions())
    if beyond.first() is some(session) and session.day < from {
      if already_over(town, sent.sessions(), from) is some(club) {
        expect refusal(town, text, from) == "G{club} is over"
      } else {
        message = refusal(town, text, from)
        expect beyond.any(
          each => each.day < from and message.starts_with("this game takes G{each.club} past")
        )
      }

      continue
    }

    (made, printed) = revise_report(town, text, from)
    report = Report(town, made)
    expect report.week_section == sent.week_section
    check_dates(report)
    check_hours(report)
    check_shares(report)
    check_cancellations(report)
    check_moves(report)
    check_kept(report, kept, from)
    check_lost(report, sent.sessions())
    check_free_ice(report, from, may_stay: moved => kept.has(moved))
    for row in report.canceled { check_revised_row(report, row, sent, kept, beyond) }
    expect printed.cut_text("\nCHANGES\n").1 == changes_since(report, sent)
    expect_no_change(town, printed, from)
    sent = report
    text = printed
  }
}

test "a revised report keeps every rule, and what was published" (town: Town, seed: u32) {
  set_time_limit(120s)
  audit_revisions(with_games(town, town.games), seed)
}

test "a busy town's revision keeps every rule, and what was published" (seed: u32) {
  set_time_limit(120s)
  audit_revisions(towns.any_town(seed), seed)
}

test "a revision in which games come and go keeps every rule, and what was published" (seed: u32) {
  set_time_limit(120s)
  audit_revisions(town_with_games(seed), seed)
}

test "a revision with games on worn ice keeps every rule, and what was published" (seed: u32) {
  set_time_limit(120s)
  audit_revisions(with_drawn_games(towns.town_with_worn_ice(seed), seed), seed)
}

test "new games take only the published sessions that they have to" (seed: u32) {
  set_time_limit(120s)
  town = towns.town_with_worn_ice(seed)
  original = plan_before_trades(town.rink())
  (sent, text) = (Report(town, original), whole_report(original))
  var rng = random.new(seed)
  for _ in 0..5 {
    // The last week is where a club that's over its entitlement loses sessions too.
    edited = with_games(town, draw_games(sent, town.day_count() - 7, edit rng))
    check_lost(Report(edited, revise_report(edited, text, 0).0), sent.sessions())
  }
}

// Drops, repeats or moves a line about the ice, or gives it to another club.
fn tampered(text: Str, edit rng: random.Rng) -> Text {
  var lines = text.lines().map(line => "{line}")
  timed = List.filled_by(lines.size, at => at).filter(at => lines[at].contains(":"))
  (at, to) = (timed[rng.below(timed.size)], timed[rng.below(timed.size)])
  match rng.below(4) {
    0 => _ = lines.remove(at)
    1 => lines.insert(to, lines[at])
    2 => lines.swap(at, to)
    else => lines[at] = lines[at].replace("G{rng.below(4)}", "G{rng.below(4)}")
  }

  lines.join("\n")
}

test "a report that has been tampered with is refused, or revised by the rules" (
  seed: u32,
  has_games: Bool,
) {
  set_time_limit(120s)
  town = if has_games { town_with_games(seed) } else { towns.any_town(seed) }
  sent = whole_report(plan_before_trades(town.rink()))
  var rng = random.new(seed)
  for _ in 0..5 {
    (made, printed) = revise_report(
      town,
      tampered(sent, edit rng),
      0,
    ) catch report_file.ReportError(_) {
      continue
    }

    report = Report(town, made)
    for at, day in report.week { check_day(town, at % 7, [], day) }
    check_dates(report)
    check_hours(report)
    check_cancellations(report)
    check_moves(report)
    expect_no_change(town, printed, 0)
  }
}
