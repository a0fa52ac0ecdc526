// Audits the printed report for generated towns, as a club's secretary would. The checks read only
// the text and the generated values, and call none of the program's rules. Each feature's checks
// have their own file in this folder.
import random
import ../fixtures { plan_before_making_up }
import ../make_up
import ../towns { Town }
import ./cancellation_checks { check_cancellations, check_cause, check_left_out, check_moves }
import ./day_checks { check_dates, check_week }
import ./drawn_games { town_with_games, with_drawn_games, with_games }
import ./game_checks { check_lost_to_games }
import ./hand_over_checks { check_shortfalls }
import ./make_up_checks { check_free_ice, check_moves_are_needed, has_to_stay }
import ./reader { Report }
import ./rotation_checks { check_rotation }
import ./total_checks { check_hours, check_shares }
import ./trade_checks { check_parts, check_trades }

// A step of the planning can undo what only the step before it promises, so the report is read
// after each one.
fn audit_town(town: Town) {
  rink = town.rink()

  // Hand-overs and trades move sessions. That can make room beside a game after all, or put an
  // evening on the list in place of a dawn that was left out.
  repeated = plan_before_making_up(rink)
  before_making_up = Report(town, repeated)
  check_left_out(before_making_up)
  check_lost_to_games(before_making_up)

  // A trade can make another hand-over possible, but none is made after it.
  made_up = make_up.complete(rink, repeated)
  before_trades = Report(town, made_up)
  check_shortfalls(before_trades)

  // All the rest holds of the report that the command prints.
  finished = Report(town, make_up.trade_for_better_hours(rink, made_up))
  check_week(finished)
  check_rotation(finished)
  check_dates(finished)
  check_hours(finished)
  check_shares(finished)
  check_cancellations(finished)
  check_moves(finished)
  for row in finished.canceled { check_cause(finished, row) }
  check_free_ice(finished, from: 0, may_stay: moved => has_to_stay(finished, moved))
  check_moves_are_needed(finished)
  check_trades(finished, before_trades)
  check_parts(finished)
}

test "the printed report keeps every rule" (town: Town) {
  set_time_limit(120s)
  audit_town(with_games(town, town.games))
}

test "the report for a busy town keeps every rule" (seed: u32) {
  set_time_limit(120s)
  audit_town(towns.busy_town(seed))
}

test "the report for a town that rotates keeps every rule" (seed: u32, has_small_clubs: Bool) {
  set_time_limit(120s)
  town = if has_small_clubs { towns.town_with_small_clubs(seed) } else { towns.busy_town(seed) }
  audit_town(town.rotating(seed))
}

test "the report for a town with small clubs keeps every rule" (seed: u32) {
  set_time_limit(120s)
  audit_town(towns.town_with_small_clubs(seed))
}

// The audit fails on `town_with_games(1320)` and `town_with_games(1411)`, both in `check_parts`.
// The usual runs try neither seed, but a longer search may find them or their like. In 1320, a
// small club misses a trade with a club that it shares with, which is a limit that README.md lists.
// 1411 looks like the same.
test "the report for a town with games keeps every rule" (seed: u32) {
  set_time_limit(120s)
  audit_town(town_with_games(seed))
}

test "the report for a town with games on worn ice keeps every rule" (seed: u32) {
  set_time_limit(120s)
  audit_town(with_drawn_games(towns.town_with_worn_ice(seed), seed))
}

test "the report keeps every rule where a session that fits after all is worse than one left out" {
  audit_town(with_drawn_games(towns.town_with_worn_ice(158), 158))
}

// In these, a part of just over half a session was rounded down, a trade left room for a session
// that stayed given up, or a giver went back to a time and then gave that too.
test "the reports for towns whose trades once went wrong keep every rule" {
  audit_town(towns.town_with_small_clubs(each(6998, 40949, 31687)))
}

// In these, a hand-over cleared a session that wasn't in its way, freed ice near the date of a
// distant replacement, fell on the date that such a replacement would leave, gave a club back its
// own weekly time, made room for a session that had been moved, or had to clear a session that
// couldn't leave by itself.
test "the reports for towns whose hand-overs once went wrong keep every rule" {
  audit_town(towns.busy_town(each(614, 1121, 4344, 5046, 15590, 27221, 38429, 57531)))
}
