// Audits the printed report for generated towns, as a club's secretary would. The audit reads only
// the text and the generated values, and calls none of the program's rules.
import ./audit/cancellation_checks { check_cancellations, check_cause, check_left_out, check_moves }
import ./audit/day_checks { check_dates, check_day, check_week }
import ./audit/drawn_games { draw_games, town_with_games, with_drawn_games, with_games }
import ./audit/game_checks { check_lost_to_games }
import ./audit/hand_over_checks { check_given, check_shortfalls }
import ./audit/make_up_checks { check_free_ice, check_moves_are_needed, has_to_stay }
import ./audit/reader { Booking, Line, PrintedDay, Report, Row, number_in, read_days }
import ./audit/rotation_checks { check_rotation }
import ./audit/total_checks { check_hours, check_shares }
import ./audit/trade_checks { check_parts, check_trades }
import ./fixtures { plan_after_trades, plan_before_making_up, plan_before_trades, whole_report }
import ./make_up
import ./towns { Event, Game, Town, Window, is_within, times }

fn audit_town(town: Town) {
  repeated = plan_before_making_up(town.rink())
  first = Report(town, repeated)
  check_left_out(first)
  check_lost_to_games(first)
  untraded = make_up.complete(repeated.season.rink, repeated)
  before = Report(town, untraded)
  check_shortfalls(before)
  report = Report(town, make_up.trade_for_better_hours(untraded.season.rink, untraded))
  check_week(report)
  check_rotation(report)
  check_dates(report)
  check_hours(report)
  check_shares(report)
  check_cancellations(report)
  check_moves(report)
  for row in report.canceled { check_cause(report, row) }
  check_free_ice(report, from: 0, may_stay: moved => has_to_stay(report, moved))
  check_moves_are_needed(report)
  check_trades(report, before)
  check_parts(report)
}

test "the printed report keeps every rule" (town: Town) {
  set_time_limit(120s)
  audit_town(with_games(town, town.games))
}

test "the report for a busy town keeps every rule" (seed: u32) {
  set_time_limit(120s)
  audit_town(towns.busy_town(seed))
}

test "the report for a town that rotates keeps every rule" (seed: u32, has_small_clubs: Bool) {
  set_time_limit(120s)
  town = if has_small_clubs { towns.town_with_small_clubs(seed) } else { towns.busy_town(seed) }
  audit_town(town.rotating(seed))
}

test "the report for a town with small clubs keeps every rule" (seed: u32) {
  set_time_limit(120s)
  audit_town(towns.town_with_small_clubs(seed))
}

test "the report for a town with games keeps every rule" (seed: u32) {
  set_time_limit(120s)
  audit_town(town_with_games(seed))
}

test "the report for a town with games on worn ice keeps every rule" (seed: u32) {
  set_time_limit(120s)
  audit_town(with_drawn_games(towns.town_with_worn_ice(seed), seed))
}

test "the report keeps every rule where a session that fits after all is worse than one left out" {
  audit_town(with_drawn_games(towns.town_with_worn_ice(158), 158))
}

// In these, a part of just over half a session was rounded down, a trade left room for a session
// that stayed given up, or a giver went back to a time and then gave that too.
test "the reports for towns whose trades once went wrong keep every rule" {
  audit_town(towns.town_with_small_clubs(each(6998, 40949, 31687)))
}

// In these, a hand-over cleared a session that wasn't in its way, freed ice near the date of a
// distant replacement, fell on the date that such a replacement would leave, gave a club back its
// own weekly time, made room for a session that had been moved, or had to clear a session that
// couldn't leave by itself.
test "the reports for towns whose hand-overs once went wrong keep every rule" {
  audit_town(towns.busy_town(each(614, 1121, 4344, 5046, 15590, 27221, 38429, 57531)))
}
