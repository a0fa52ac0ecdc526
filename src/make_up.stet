// Finds single dates for the time that groups are still owed once the week has been repeated:
// replacements for canceled sessions, and extra sessions for what the week doesn't cover.
//
// For a new season, `complete` gives out the free ice, has better served groups hand over sessions
// to those that are still short, and tidies up. `trade_for_better_hours` follows it. A revision
// calls `top_up` instead, which only gives out free ice.
part free_ice, hand_overs, tidying, top_up, trades

import ./cancellation { Cancellation }
import ./day { Session, Slot }
import ./fairness { Tally, add_session, group_score, subtract_session, tally_of }
import ./games { without_games }
import ./placement { Placement, Request }
import ./plan { Plan }
import ./rink { Group, GroupId, Rink }
import ./season {
  DayIndex, Occurrence, Season, day_at, keeps_minutes, minutes_in, only_adds_from, sessions_in,
}

// The search looks this many days either side of the wanted date, and further only if it has to.
const first_reach = 7

// `tallies` has what each group holds in the plan's season. Only `top_up` sets the last two fields.
type Planner {
  plan: Plan,
  tallies: List<Tally>,
  from: DayIndex = 0,               // the first date that's offered
  urgent: Set<Occurrence> = Set(),  // canceled sessions to replace before their groups' others
}

// A session's origin, where a replacement has a position in the plan's cancellations.
type Purpose = weekly | replacing(Size) | extra

pub fn complete(rink: Rink, take plan: Plan) -> Plan {
  claim identical(result.weeks, (old plan).weeks)

  var planner = Planner(plan)

  // Free ice goes first. Handing a session over or moving one can leave some more, so this repeats.
  // It ends because each session that's given leaves the worse off of its groups better off than
  // the worse off was. In between, there are only so many cancellations to withdraw, and distant
  // replacements to move.
  loop {
    _ = planner.share_out_free_ice(rink)
    has_changed = planner.make_hand_overs(rink) or planner.tidy(rink)
    if not has_changed { return take planner.plan }
  }
}

fn Planner.new(take plan: Plan) -> Planner {
  Planner { tallies: fairness.season_tallies(plan.season), plan }
}

// Returns the part of its entitlement that a group has.
fn served(season: Season, id: GroupId) -> F64 {
  account = season.account(id)
  F64(account.allotted) / F64(account.entitled)
}

fn every_group(rink: Rink) -> List<GroupId> { List.filled_by(rink.groups.size, id => id) }

// Drops the groups that aren't owed a session, and returns the one of the rest that has the least
// of its entitlement.
fn Planner.neediest(self, edit waiting: List<GroupId>) -> GroupId? {
  waiting.retain(id => @plan.season.is_owed_a_session(id))
  waiting.min_by(id => served(@plan.season, id))
}

// Returns a position in the plan's cancellations.
fn Planner.first_unreplaced(self, id: GroupId) -> Size? {
  rows = @plan.cancellations
  rows.find_where(canceled => awaits_replacement(canceled, id) and @urgent.has(canceled.session))
    else rows.find_where(canceled => awaits_replacement(canceled, id))
}

fn awaits_replacement(canceled: Cancellation, id: GroupId) -> Bool {
  canceled.session.group == id
    and canceled.replacement is none
    and canceled.cause is not :beyond_entitlement
}

// Returns the date on which the group would like its next session.
fn Planner.wanted_date(self, rink: Rink, id: GroupId) -> DayIndex {
  if @first_unreplaced(id) is some(position) { return @plan.cancellations[position].session.at }
  @spread_date(rink, @tallies[id].minutes / rink.groups[id].session)
}

// Multiples of the golden ratio stay evenly spread, however many turns there come to be.
fn Planner.spread_date(self, rink: Rink, turn: Int) -> DayIndex {
  @from + turn * 618_034 % 1_000_000 * (rink.day_count() - @from) / 1_000_000
}

// Returns how many days either side of a date to look, at each try. The last covers the season.
fn reaches(rink: Rink) -> List<Int> {
  var all: List<Int> = [first_reach]
  while all.last() is some(reach) and reach < rink.day_count() { all.push(2 * reach) }
  all
}

// One of this group's sessions can't need both the first's time and any from this minute on.
fn out_of_reach(rink: Rink, first: Occurrence, id: GroupId) -> Int {
  first.start + rink.groups[first.group].session + rink.groups[id].session + 2 * rink.resurfacing
}

fn insist(is_done: Bool) {
  if not is_done { panic("an offer keeps the rules") }
}

// Books a session in place of one that its group has lost, or else as an extra one.
fn Planner.give(edit self, rink: Rink, session: Occurrence) {
  claim keeps_minutes((old @plan).season, @plan.season)
  claim only_adds_from((old @plan).season, @plan.season, session.at)

  lost = @first_unreplaced(session.group)
  insist(@book(session, if lost is some(position) { :replacing(position) } else { :extra }))
  add_session(edit @tallies, rink, session)
}

fn Planner.purpose_of(self, held: Occurrence) -> Purpose {
  if @plan.season.origin_of(held) is some(:weekly) { return :weekly }
  if @plan.find_replaced_by(held) is some(lost) { :replacing(lost) } else { :extra }
}

fn Planner.clear(edit self, held: Occurrence, purpose: Purpose, taker: GroupId) -> Bool {
  match purpose {
    :weekly => @plan.hand_over(held, taker)
    :replacing(lost) => @plan.remove_replacement(lost)
    :extra => @plan.remove_extra(held)
  }
}

fn Planner.book(edit self, session: Occurrence, purpose: Purpose) -> Bool {
  require if purpose is :replacing(lost) {
    @plan.cancellations[lost].session.group == session.group
  } else {
    true
  }

  claim identical(@plan.weeks, (old @plan).weeks)
  claim only_adds_from((old @plan).season, @plan.season, session.at)
  claim every id: Int {
    @plan.season.minutes_of(id)
      == (old @plan).season.minutes_of(id)
        + if result { minutes_in(@plan.season.rink, session.group, id) } else { 0 }
  }

  match purpose {
    :weekly => {
      position = @plan.cancellations.find_last_where(canceled => canceled.session == session)
      @plan.reinstate(position else panic("it was handed over"))
    }
    :replacing(lost) => @plan.add_replacement(lost, session)
    :extra => @plan.add_extra(session)
  }
}
