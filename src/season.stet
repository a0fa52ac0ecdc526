// The bookings for every date. Only this module can change them, so its claims hold however a
// season is planned.
import time
import ./day { Day, Origin, Session, Slot, minutes_skated, times_held, times_skated }
import ./hours { Minute }
import ./ice_rules { keeps_rules }
import ./layout
import ./rink { GroupId, Rink }

// A position in `Season.days`: the number of days since the season's first.
pub type DayIndex = Size

// A group's session on one date.
pub data Occurrence { at: DayIndex, start: Minute, group: GroupId }

pub type Season {
  pub readonly rink: Rink,
  pub readonly days: List<List<Slot>>,
  allotted: List<Int>,
}
  claim @days.size == @rink.day_count() and @allotted.size == @rink.groups.size
  claim every at in 0..@days.size { keeps_rules(@rink, day_at(@rink, at), @days[at]) }
  claim every id in 0..@allotted.size { @allotted[id] == minutes_in_season(@days, id) }
  claim every id in 0..@allotted.size { @allotted[id] <= @rink.groups[id].entitlement }

// These are in minutes.
pub data Account { entitled: Int, allotted: Int, shortfall: Int }

spec fn minutes_in_season(days: [List<Slot>], id: Int) -> Int {
  days.sum(slots => minutes_skated(slots, id))
}

pub fn day_at(rink: Rink, at: DayIndex) -> Day {
  require at < rink.day_count()

  Day.on(rink.first_date + at)
}

// Returns none if the date is outside the season.
pub fn index_of(rink: Rink, date: time.DayNumber) -> DayIndex? {
  if rink.first_date <= date <= rink.last_date { date - rink.first_date } else { none }
}

pub fn sessions_in(at: DayIndex, slots: [Slot]) -> List<Occurrence> {
  claim every each: Occurrence {
    result.count_of(each)
      == if each.at == at { times_skated(slots, each.start, each.group) } else { 0 }
  }

  slots.flat_map(slot => slot.sessions.map(session => Occurrence {
    at,
    start: slot.start,
    group: session.group,
  }))
}

// Returns its date's slots with this session among them as an extra one, or none if that would
// break a rule of the ice. Its group's entitlement doesn't count here.
pub fn Occurrence.added_to(self, rink: Rink, slots: [Slot]) -> List<Slot>? {
  layout.with_session(rink, day_at(rink, @at), slots, @start, Session(rink, @group, :extra))
}

pub fn Occurrence.fits_among(self, rink: Rink, slots: [Slot]) -> Bool {
  @added_to(rink, slots) is not none
}

// Returns its date's slots without this session, which the season has booked, or none if that would
// break a rule of the ice.
pub fn Occurrence.removed_from(self, season: Season, slots: [Slot]) -> List<Slot>? {
  rink = season.rink
  session = Session(rink, @group, season.origin_of(self) else panic("it's booked"))
  layout.without_session(rink, day_at(rink, @at), slots, @start, session)
}

pub fn Season.new(rink: Rink) -> Season {
  Season {
    rink,
    days: List.filled(rink.day_count(), List<Slot>()),
    allotted: List.filled(rink.groups.size, 0),
  }
}

pub fn Season.account(self, id: GroupId) -> Account {
  require id < @rink.groups.size

  // A group is charged for its own sessions and nothing else, and the rest is its shortfall.
  claim result.allotted == minutes_in_season(@days, id)
  claim result.entitled == @rink.groups[id].entitlement
  claim result.allotted + result.shortfall == result.entitled
  claim result.shortfall >= 0

  entitled = @rink.groups[id].entitlement
  Account { entitled, allotted: @allotted[id], shortfall: entitled - @allotted[id] }
}

pub spec fn Season.times_booked(self, session: Occurrence, origin: Origin) -> Int {
  if session.at >= @days.size { return 0 }
  times_held(@days[session.at], session.start, session.group, origin)
}

pub spec fn Season.minutes_of(self, id: Int) -> Int { minutes_in_season(@days, id) }

// The minutes that `id` gets from one of this group's sessions.
pub spec fn minutes_in(rink: Rink, group: Int, id: Int) -> Int {
  if id == group and 0 <= id < rink.groups.size { rink.groups[id].session } else { 0 }
}

pub spec fn keeps_minutes(before: Season, after: Season) -> Bool {
  every id: Int { after.minutes_of(id) >= before.minutes_of(id) }
}

// How many times the session is booked, whatever it's for.
pub spec fn Season.count_of(self, session: Occurrence) -> Int {
  if session.at >= @days.size { return 0 }
  times_skated(@days[session.at], session.start, session.group)
}

pub spec fn Season.has(self, session: Occurrence) -> Bool { @count_of(session) > 0 }

pub spec fn have_same_sessions(a: Season, b: Season) -> Bool {
  every session: Occurrence { a.count_of(session) == b.count_of(session) }
}

pub spec fn Season.has_only_extras_and_games(self) -> Bool {
  every session: Occurrence, origin: Origin {
    origin is :extra | :game or @times_booked(session, origin) == 0
  }
}

// Each of the file's games is booked as a game, and nothing else is.
pub spec fn Season.holds_the_games(self) -> Bool {
  every session: Occurrence {
    @times_booked(session, :game) == Int(@rink.games.has(session))
  }
}

// No session has gone, and none has been added before `from`.
pub spec fn only_adds_from(before: Season, after: Season, from: Int) -> Bool {
  every session: Occurrence {
    added = after.count_of(session) - before.count_of(session)
    if session.at < from { added == 0 } else { added >= 0 }
  }
}

pub fn Season.sessions(self) -> List<Occurrence> {
  claim every each: Occurrence { result.has(each) == @has(each) }

  var sessions = List<Occurrence>()
  for at, slots in @days {
    invariant every each: Occurrence {
      sessions.count_of(each) == if each.at < at { @count_of(each) } else { 0 }
    }

    sessions.append(sessions_in(at, slots))
  }

  sessions
}

// Returns none if the session isn't booked.
pub fn Season.origin_of(self, held: Occurrence) -> Origin? {
  slot = try @days[held.at].first_where(each => each.start == held.start)
  slot.sessions.first_where(session => session.group == held.group)?.origin
}

pub fn Season.is_owed_a_session(self, id: GroupId) -> Bool {
  @account(id).shortfall >= @rink.groups[id].session
}

// Returns false if the session would break a rule, or take the group past its entitlement.
pub fn Season.book(edit self, held: Occurrence, origin: Origin) -> Bool {
  require held.at < @days.size, held.group < @rink.groups.size
  claim result or identical(self, old self)
  claim identical(@rink, old @rink)
  claim every other: Occurrence, kind: Origin {
    @times_booked(other, kind)
      == (old self).times_booked(other, kind) + Int(result and other == held and kind == origin)
  }

  claim every other: Occurrence {
    @count_of(other) == (old self).count_of(other) + Int(result and other == held)
  }

  claim every each: Int {
    @minutes_of(each)
      == (old self).minutes_of(each) + if result { minutes_in(@rink, held.group, each) } else { 0 }
  }

  Occurrence { at, start, group } = held
  if not @is_owed_a_session(group) { return false }
  session = Session(@rink, group, origin)
  @days[at] =
    layout.with_session(@rink, day_at(@rink, at), @days[at], start, session) else return false
  @allotted[group] += session.minutes
  true
}

// Returns false if there's no such session, or the day would break a rule without it.
pub fn Season.release(edit self, held: Occurrence, origin: Origin) -> Bool {
  require held.at < @days.size, held.group < @rink.groups.size
  claim result or identical(self, old self)
  claim identical(@rink, old @rink)
  claim every other: Occurrence, kind: Origin {
    @times_booked(other, kind)
      == (old self).times_booked(other, kind) - Int(result and other == held and kind == origin)
  }

  claim every other: Occurrence {
    @count_of(other) == (old self).count_of(other) - Int(result and other == held)
  }

  claim every each: Int {
    @minutes_of(each)
      == (old self).minutes_of(each) - if result { minutes_in(@rink, held.group, each) } else { 0 }
  }

  Occurrence { at, start, group } = held
  session = Session(@rink, group, origin)
  @days[at] =
    layout.without_session(@rink, day_at(@rink, at), @days[at], start, session) else return false
  @allotted[group] -= session.minutes
  true
}

// Changes what a session is for, without moving it. Returns false if there's no such session.
pub fn Season.change_origin(edit self, held: Occurrence, from: Origin, to: Origin) -> Bool {
  require held.at < @days.size, held.group < @rink.groups.size
  claim result or identical(self, old self)
  claim identical(@rink, old @rink)
  claim every other: Occurrence, kind: Origin {
    @times_booked(other, kind)
      == (old self).times_booked(other, kind)
        + if result and other == held { Int(kind == to) - Int(kind == from) } else { 0 }
  }

  claim every each: Int { @minutes_of(each) == (old self).minutes_of(each) }
  claim have_same_sessions(self, old self)

  Occurrence { at, start, group } = held
  session = Session(@rink, group, from)
  @days[at] =
    layout.with_origin(@rink, day_at(@rink, at), @days[at], start, session, to) else return false
  true
}
