// Builds the repeating week. Each round of the search takes some sessions off two days and puts
// them back where they do most good. Early rounds may keep a worse week, to get out of dead ends.
part draft, exchanges, rotation, settling, term_shares, undoing

import random
import ./day { Day, Session, Slot }
import ./fairness { Share, Stake, Tally, ice_score, least_gain }
import ./hours { Minute, Weekday }
import ./ice_rules { keeps_rules }
import ./layout
import ./placement { Placement, Request }
import ./rink { Group, GroupId, Rink }

// The search's rounds for each slot in the week.
pub const usual_effort = 1000

// A week with more slots than this gets fewer rounds, as each takes much longer.
const busy_week = 100

// The seed is fixed, so that a file always gives the same season.
const seed = 1

// The most points that the first round may lose. It falls to nothing by the last.
const first_tolerance = 100.0

// The slots of each weekday, from Monday.
pub type Week = List<List<Slot>>

// A season that doesn't rotate has one term.
pub type Weeks { pub readonly rink: Rink, pub readonly by_term: List<Week> }
  claim @by_term.size == @rink.term_count()
  claim every days in @by_term { is_legal_week(@rink, days) }

spec fn is_legal_week(rink: Rink, days: [List<Slot>]) -> Bool {
  days.size == 7
    and every weekday: Weekday { keeps_rules(rink, Day.weekly(weekday), days[weekday]) }
}

// Returns weeks with no sessions.
pub fn Weeks.new(rink: Rink) -> Weeks {
  Weeks { rink, by_term: List.filled(rink.term_count(), List.filled(7, List<Slot>())) }
}

pub fn Weeks.set_day(edit self, term: Size, weekday: Weekday, take slots: List<Slot>) {
  proved require keeps_rules(@rink, Day.weekly(weekday), slots)

  @by_term[term][weekday] = slots
}

pub fn Weeks.has_place_for(self, id: GroupId) -> Bool {
  @by_term.any(days => days.any(slots => slots.any(slot => slot.has(id))))
}

pub fn build(rink: Rink, effort: Size) -> Weeks {
  claim identical(result.rink, rink)

  weekdays = List.filled_by(min(rink.day_count(), 7), at => Day.on(rink.first_date + at).weekday)
  var rng = random.new(seed)
  var draft = Draft {
    days: List.filled(7, List<Slot>()),
    weekdays,
    targets: rink.groups.map(group => weekly_target(rink, group)),
  }

  draft.fill(rink, weekdays, edit rng)
  rounds = round_count(effort, draft.days.sum(slots => slots.size))
  for round in 0..rounds {
    tolerance = first_tolerance * (1.0 - F64(round) / F64(rounds)).powi(2)
    draft.try_change(rink, tolerance, edit rng)
  }

  draft.fill(rink, weekdays, edit rng)
  rotate(rink, draft, effort, rng)
}

fn round_count(effort: Size, slots: Int) -> Int {
  if slots <= busy_week { effort * slots } else { effort * busy_week.pow(3) / (slots * slots) }
}

// Returns the group's entitlement for one week, to the nearest whole session.
fn weekly_target(rink: Rink, group: Group) -> Int {
  sessions = group.entitlement / group.session
  days = rink.day_count()
  (2 * sessions * min(days, 7) + days) / (2 * days) * group.session
}

fn Draft.score(self, rink: Rink) -> F64 {
  var total = @days.sum(slots => fairness.day_score(rink, slots))
  for id, tally in @tallies(rink) {
    total += fairness.group_score(rink, rink.groups[id], tally, @targets[id])
  }

  total
}

fn Draft.try_change(edit self, rink: Rink, tolerance: F64, edit rng: random.Rng) {
  claim if is_legal_week(rink, old @days) { is_legal_week(rink, @days) }

  chosen = rng.sample(@weekdays, min(@weekdays.size, 2))
  saved = chosen.map(weekday => (weekday, @days[weekday]))
  before = @score(rink)
  for weekday in chosen { @remove_some(rink, weekday, edit rng) }

  // Leaning toward one end of the day packs sessions tightly, which can make room for another.
  lean = if rng.chance(0.2) { 40.0 * (rng.float() - 0.5) } else { 0.0 }
  @fill(rink, chosen, edit rng, lean)
  if @score(rink) < before - tolerance * rng.float() {
    for (weekday, slots) in take saved { @days[weekday] = slots }
  }
}
