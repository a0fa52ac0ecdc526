// Repeats each term's week over that term, and records each weekly session that doesn't take place.
import time
import ./cancellation { Cancellation, Cause, are_new, blames_a_real_closure, times_listed }
import ./day { Origin, Slot }
import ./games { without_games }
import ./hours
import ./layout
import ./rink { Closure, GroupId, Rink }
import ./season { DayIndex, Occurrence, Season, day_at, have_same_sessions, sessions_in }
import ./surplus
import ./week { Weeks }

// Only this module can change a plan, so its claims hold however replacements are found.
pub type Plan {
  pub readonly weeks: Weeks,
  pub readonly season: Season,
  pub readonly cancellations: List<Cancellation>,
}
  claim identical(@season.rink, @weeks.rink)

  claim @season.holds_the_games()

  // On every date, each session of its term's week is a game, takes place as usual or is listed,
  // and only one of those.
  claim every session: Occurrence {
    @season.times_booked(session, :weekly) + times_listed(@cancellations, session)
      == if @weeks.rink.games.has(session) { 0 } else { times_planned(@weeks, session) }
  }

  // Each move that's listed is booked, and each replacement that's booked is listed.
  claim every session: Occurrence, date: time.DayNumber {
    @season.times_booked(session, :replacing(date))
      == times_moved(@cancellations, date - @weeks.rink.first_date, session)
  }

  claim every canceled in @cancellations {
    if canceled.replacement is some(moved) { moved.group == canceled.session.group }
  }

  claim every canceled in @cancellations { blames_a_real_closure(@weeks.rink, canceled) }

spec fn times_planned(weeks: Weeks, session: Occurrence) -> Int {
  if session.at >= weeks.rink.day_count() { return 0 }
  weekday = (weeks.rink.first_date + session.at + 3).floor_mod(7)
  term = if weeks.rink.rotation is some(count) { session.at / (7 * count) } else { 0 }
  weeks.by_term[term][weekday].sum(slot => times_in(slot, session))
}

spec fn times_in(slot: Slot, session: Occurrence) -> Int {
  slot.sessions.count(each => slot.start == session.start and each.group == session.group)
}

spec fn times_moved(cancellations: [Cancellation], from: Int, to: Occurrence) -> Int {
  cancellations.count(canceled => canceled.session.at == from and canceled.replacement == to)
}

pub fn repeat_weeks(weeks: Weeks) -> Plan {
  claim identical(result.weeks, weeks)

  var possible = List<Occurrence>(), cancellations = List<Cancellation>()
  for at in 0..weeks.rink.day_count() {
    invariant are_new(weeks.rink, cancellations)
    invariant every session: Occurrence {
      possible.count_of(session) + times_listed(cancellations, session)
        == if session.at < at { times_planned(weeks, session) } else { 0 }
    }

    (kept, closed) = split_by_closures(weeks, at)
    possible.append(kept)
    cancellations.append(closed)
  }

  if cancellations.any(canceled => weeks.rink.games.has(canceled.session)) {
    panic("the file has no game that a closure rules out")
  }

  // Leaving a session out can make room beside a game for another, whose group may then have too
  // many. This ends because `displaced` only shrinks.
  var displaced = games.find_displaced(weeks.rink, possible), left_out = Set<Occurrence>()
  loop {
    (clear, lost_to_games) = games.cancel_displaced(weeks.rink, possible, displaced)
    surplus.leave_out(weeks.rink, clear, edit left_out)
    (season, unbooked) = book_entitled(weeks.rink, clear, left_out)
    if not games.readmit_what_fits(edit displaced, season, possible) {
      return Plan { weeks, season, cancellations: cancellations + lost_to_games + unbooked }
    }
  }
}

// Returns the date's weekly sessions that can still take place, and those that can't.
fn split_by_closures(weeks: Weeks, at: DayIndex) -> (List<Occurrence>, List<Cancellation>) {
  require at < weeks.rink.day_count()
  claim are_new(weeks.rink, result.1)
  claim every each: Occurrence {
    result.0.count_of(each) + times_listed(result.1, each)
      == if each.at == at { times_planned(weeks, each) } else { 0 }
  }

  rink = weeks.rink
  day = day_at(rink, at)
  usual = weeks.by_term[rink.term_of(at)][day.weekday]
  var slots = List<Slot>(), possible = List<Occurrence>(), canceled = List<Cancellation>()
  for i, slot in usual {
    invariant every each: Occurrence {
      possible.count_of(each) + times_listed(canceled, each)
        == if each.at == at { usual[..i].sum(done => times_in(done, each)) } else { 0 }
    }

    for half, session in slot.sessions {
      invariant are_new(rink, canceled)
      invariant every each: Occurrence {
        possible.count_of(each) + times_listed(canceled, each)
          == if each.at == at {
            usual[..i].sum(done => times_in(done, each)) + slot.sessions[..half].count(
              done => slot.start == each.start and done.group == each.group
            )
          } else {
            0
          }
      }

      occurrence = Occurrence { at, start: slot.start, group: session.group }
      if layout.with_session(rink, day, slots, slot.start, session) is some(changed) {
        slots = changed
        possible.push(occurrence)
        continue
      }

      cause = closure_touching(rink, occurrence) else :no_time_to_resurface
      canceled.push(Cancellation { session: occurrence, cause })
    }
  }

  (possible, canceled)
}

// Blames the first closure that takes any of the session's time.
pub fn closure_touching(rink: Rink, session: Occurrence) -> Cause? {
  :closed((try rink.closures.first_where(closure => touches(rink, closure, session))).reason)
}

fn touches(rink: Rink, closure: Closure, session: Occurrence) -> Bool {
  end = session.start + rink.groups[session.group].session
  day_at(rink, session.at).is_closed_by(closure, session.start, end)
}

// The games among the sessions are booked, the rest are weekly or listed, and that's all there is.
spec fn are_booked_or_listed(
  sessions: [Occurrence],
  season: Season,
  canceled: [Cancellation],
) -> Bool {
  every each: Occurrence, origin: Origin {
    as_game = if season.rink.games.has(each) { sessions.count_of(each) } else { 0 }
    season.times_booked(each, origin) == match origin {
      :game => as_game
      :weekly => sessions.count_of(each) - as_game - times_listed(canceled, each)
      else => 0
    }
  }
}

// Books the games, and the other sessions that aren't left out. Cancels the rest.
fn book_entitled(
  rink: Rink,
  possible: [Occurrence],
  left_out: Set<Occurrence>,
) -> (Season, List<Cancellation>) {
  claim identical(result.0.rink, rink) and are_new(rink, result.1)
  claim are_booked_or_listed(possible, result.0, result.1)

  var season = Season(rink), canceled = List<Cancellation>()
  for i, session in possible {
    invariant identical(season.rink, rink) and are_new(rink, canceled)
    invariant are_booked_or_listed(possible[..i], season, canceled)

    if rink.games.has(session) {
      canceled.append(games.book_game(edit season, session, :weekly))
      continue
    }

    if left_out.has(session) {
      canceled.push(Cancellation { session, cause: :beyond_entitlement })
    } else if not season.book(session, :weekly) {
      // It fitted only after a session that has just been left out.
      canceled.push(Cancellation { session, cause: :no_time_to_resurface })
    }
  }

  (season, canceled)
}

// Returns the sessions that a date has in its term's week.
pub fn weekly_sessions(weeks: Weeks, at: DayIndex) -> List<Occurrence> {
  require at < weeks.rink.day_count()
  claim every each: Occurrence {
    result.count_of(each) == if each.at == at { times_planned(weeks, each) } else { 0 }
  }

  sessions_in(at, weeks.by_term[weeks.rink.term_of(at)][day_at(weeks.rink, at).weekday])
}

// Makes a plan around a season of games and extra sessions, without moving any. Extras at their
// weekly times become weekly. `known` says why each other weekly session is canceled, and which
// extra session replaces it, if that one is still booked.
pub fn around(weeks: Weeks, take season: Season, known: [Cancellation]) -> Plan {
  proved require identical(season.rink, weeks.rink)
  proved require season.has_only_extras_and_games() and season.holds_the_games()
  claim identical(result.weeks, weeks)
  claim have_same_sessions(result.season, old season)

  var positions = Map<Occurrence, Size>()
  for position, canceled in known { positions[canceled.session] = position }

  var missing = mark_weekly(edit season, without_games(weeks.rink, all_weekly_sessions(weeks)))
  missing.sort_by(session => (session.at, session.start, position_in(positions, session)))
  cancellations = missing.map(session => Cancellation {
    session,
    cause: current_cause(weeks.rink, session, known[position_in(positions, session)].cause),
  })

  // Without this step, the proof needs a long search.
  prove every each: Occurrence { times_listed(cancellations, each) == missing.count_of(each) }

  var plan = Plan { weeks, season, cancellations }
  for position, session in missing {
    moved = known[position_in(positions, session)].replacement else continue
    _ = plan.count_as_replacement(position, moved)
  }

  plan
}

fn position_in(positions: Map<Occurrence, Size>, session: Occurrence) -> Size {
  positions.get(session) else panic("a weekly session is booked or known to be canceled")
}

fn all_weekly_sessions(weeks: Weeks) -> List<Occurrence> {
  claim every each: Occurrence { result.count_of(each) == times_planned(weeks, each) }

  var sessions = List<Occurrence>()
  for at in 0..weeks.rink.day_count() {
    invariant every each: Occurrence {
      sessions.count_of(each) == if each.at < at { times_planned(weeks, each) } else { 0 }
    }

    sessions.append(weekly_sessions(weeks, at))
  }

  sessions
}

// Each planned session has become weekly or is missing, and the replacements are as they were.
spec fn are_marked(
  before: Season,
  after: Season,
  planned: [Occurrence],
  missing: [Occurrence],
) -> Bool {
  every each: Occurrence, origin: Origin {
    origin is :extra
      or after.times_booked(each, origin) - before.times_booked(each, origin)
        == if origin is :weekly { planned.count_of(each) - missing.count_of(each) } else { 0 }
  }
}

// Counts each extra session at a weekly time as weekly. Returns the weekly times that have none.
fn mark_weekly(edit season: Season, planned: [Occurrence]) -> List<Occurrence> {
  claim identical(season.rink, (old season).rink)
  claim have_same_sessions(season, old season)
  claim are_marked(old season, season, planned, result)

  var missing = List<Occurrence>()
  for i, session in planned {
    invariant are_marked(old season, season, planned[..i], missing)

    if not season.change_origin(session, :extra, :weekly) { missing.push(session) }
  }

  missing
}

// A cause stays as it was, unless it's about a closure that no longer touches the session.
fn current_cause(rink: Rink, session: Occurrence, cause: Cause) -> Cause {
  match cause {
    :closed(reason)
      if rink.closures.any(
        closure => closure.reason == reason and touches(rink, closure, session)
      ) => cause
    :closed(_) | :closure_lifted => closure_touching(rink, session) else :closure_lifted
    :no_time_to_resurface | :given_to(_) | :game_for(_) | :beyond_entitlement => cause
  }
}

// The origin of a session that makes up for this cancellation.
fn Plan.replacing(self, position: Size) -> Origin {
  :replacing(@season.rink.first_date + @cancellations[position].session.at)
}

// This and the methods below return false if the season refuses the change. A `position` is one in
// `cancellations`.
pub fn Plan.add_extra(edit self, session: Occurrence) -> Bool { @season.book(session, :extra) }

pub fn Plan.remove_extra(edit self, session: Occurrence) -> Bool {
  @season.release(session, :extra)
}

pub fn Plan.add_replacement(edit self, position: Size, session: Occurrence) -> Bool {
  require position < @cancellations.size, @cancellations[position].replacement is none
  require @cancellations[position].session.group == session.group

  if not @season.book(session, @replacing(position)) { return false }
  @cancellations[position].replacement = session
  true
}

pub fn Plan.remove_replacement(edit self, position: Size) -> Bool {
  require position < @cancellations.size

  moved = @cancellations[position].replacement else return false
  if not @season.release(moved, @replacing(position)) { return false }
  @cancellations[position].replacement = none
  true
}

// The cancellation goes last in the list.
pub fn Plan.hand_over(edit self, session: Occurrence, to: GroupId) -> Bool {
  if not @season.release(session, :weekly) { return false }
  @cancellations.push(Cancellation { session, cause: :given_to(to) })
  true
}

pub fn Plan.change_cause(edit self, position: Size, cause: Cause) {
  require position < @cancellations.size, cause is not :closed(_)

  @cancellations[position].cause = cause
}

// Lets a canceled session take place after all. Later cancellations move up by one position.
pub fn Plan.reinstate(edit self, position: Size) -> Bool {
  require position < @cancellations.size, @cancellations[position].replacement is none

  session = @cancellations[position].session
  if not @season.book(session, :weekly) { return false }
  _ = @cancellations.remove(position)
  true
}

// This and the two below only change what a booked session is for. Here, a replacement becomes an
// extra session.
pub fn Plan.count_as_extra(edit self, position: Size) -> Bool {
  require position < @cancellations.size

  moved = @cancellations[position].replacement else return false
  if not @season.change_origin(moved, @replacing(position), :extra) { return false }
  @cancellations[position].replacement = none
  true
}

pub fn Plan.count_as_replacement(edit self, position: Size, session: Occurrence) -> Bool {
  require position < @cancellations.size, @cancellations[position].replacement is none
  require @cancellations[position].session.group == session.group

  if not @season.change_origin(session, :extra, @replacing(position)) { return false }
  @cancellations[position].replacement = session
  true
}

// An extra session at the canceled one's own time becomes that session. Later cancellations move up
// by one position.
pub fn Plan.count_as_weekly(edit self, position: Size) -> Bool {
  require position < @cancellations.size, @cancellations[position].replacement is none

  if not @season.change_origin(@cancellations[position].session, :extra, :weekly) { return false }
  _ = @cancellations.remove(position)
  true
}

// Returns the position of the cancellation that this session makes up for.
pub fn Plan.find_replaced_by(self, session: Occurrence) -> Size? {
  @cancellations.find_where(canceled => canceled.replacement == session)
}

// Returns the groups that sessions were given to on this date.
pub fn Plan.takers_on(self, at: DayIndex) -> List<GroupId> {
  var takers = List<GroupId>()
  for canceled in @cancellations {
    if canceled.session.at == at and canceled.cause is :given_to(taker) { takers.push(taker) }
  }

  takers
}
