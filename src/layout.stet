// Adds a session to a day or removes one, and works out the day's resurfacing again.
import ./day { Day, Origin, Session, Slot, minutes_skated, times_held, times_skated }
import ./hours { Minute }
import ./ice_rules { is_legal, keeps_rules, may_follow }
import ./rink { GroupId, Rink }

// Returns whether `more` has just the sessions of `fewer`, and this one.
pub spec fn differ_by(more: [Slot], fewer: [Slot], start: Int, session: Session) -> Bool {
  every time: Minute, group: GroupId, origin: Origin {
    times_held(more, time, group, origin)
      == times_held(fewer, time, group, origin)
        + Int(time == start and group == session.group and origin == session.origin)
  }
    and every time: Minute, group: GroupId {
      times_skated(more, time, group)
        == times_skated(fewer, time, group) + Int(time == start and group == session.group)
    }
}

spec fn have_same_times(a: [Slot], b: [Slot]) -> Bool {
  every time: Minute, group: GroupId {
    times_skated(a, time, group) == times_skated(b, time, group)
  }
}

// Returns the slots with this session added, or none if the day would break a rule. If another
// session has the same start, the two share the ice.
pub fn with_session(
  rink: Rink,
  day: Day,
  slots: [Slot],
  start: Minute,
  session: Session,
) -> List<Slot>? {
  claim if result is some(changed) { keeps_rules(rink, day, changed) }
  claim if result is some(changed) { differ_by(changed, slots, start, session) }
  claim if result is some(changed) {
    every id: Int {
      minutes_skated(changed, id)
        == minutes_skated(slots, id) + if id == session.group { session.minutes } else { 0 }
    }
  }

  var draft = copy slots
  at = slots.find_where(slot => slot.start >= start) else slots.size
  if at < slots.size and slots[at].start == start {
    [partner] = slots[at].sessions else return none
    draft[at].sessions = [partner, session]
  } else {
    draft.insert(at, Slot { start, sessions: [session], is_resurfaced: false })
  }

  with_resurfacing(rink, day, draft)
}

// Returns the slots without this session at `start`. Even that can break a rule, if a short
// session was all that stood between two incompatible ones.
pub fn without_session(
  rink: Rink,
  day: Day,
  slots: [Slot],
  start: Minute,
  session: Session,
) -> List<Slot>? {
  claim if result is some(changed) { keeps_rules(rink, day, changed) }
  claim if result is some(changed) { differ_by(slots, changed, start, session) }
  claim if result is some(changed) {
    every id: Int {
      minutes_skated(changed, id)
        == minutes_skated(slots, id) - if id == session.group { session.minutes } else { 0 }
    }
  }

  var draft = copy slots
  at = try slots.find_where(slot => slot.start == start and slot.sessions.has(session))
  if slots[at].sessions is [first, second] {
    draft[at].sessions = [if first == session { second } else { first }]
  } else {
    _ = draft.remove(at)
  }

  with_resurfacing(rink, day, draft)
}

// Returns the slots with another origin for this session at `start`, or none if it isn't there.
pub fn with_origin(
  rink: Rink,
  day: Day,
  slots: [Slot],
  start: Minute,
  session: Session,
  origin: Origin,
) -> List<Slot>? {
  claim if result is some(changed) { keeps_rules(rink, day, changed) }
  claim if result is some(changed) { have_same_times(changed, slots) }
  claim if result is some(changed) {
    every time: Minute, group: GroupId, kind: Origin {
      times_held(changed, time, group, kind)
        == times_held(slots, time, group, kind)
          + if time == start and group == session.group {
            Int(kind == origin) - Int(kind == session.origin)
          } else {
            0
          }
    }
  }

  claim if result is some(changed) {
    every id: Int { minutes_skated(changed, id) == minutes_skated(slots, id) }
  }

  var draft = copy slots
  at = try slots.find_where(slot => slot.start == start and slot.sessions.has(session))
  marked = Session { ..session, origin }
  if slots[at].sessions is [first, second] {
    draft[at].sessions = if first == session { [marked, second] } else { [first, marked] }
  } else {
    draft[at].sessions = [marked]
  }

  with_resurfacing(rink, day, draft)
}

// Resurfaces as seldom as the rules allow, by putting it off until the last gap that will do.
fn with_resurfacing(rink: Rink, day: Day, take slots: List<Slot>) -> List<Slot>? {
  claim if result is some(changed) { keeps_rules(rink, day, changed) }
  claim if result is some(changed) { have_same_times(changed, old slots) }
  claim if result is some(changed) {
    every id: Int { minutes_skated(changed, id) == minutes_skated(old slots, id) }
  }

  claim if result is some(changed) {
    every time: Minute, group: GroupId, origin: Origin {
      times_held(changed, time, group, origin) == times_held(old slots, time, group, origin)
    }
  }

  ahead = minutes_until_gap(rink, slots)
  var wear = 0
  for at in 0..slots.size {
    is_needed = at == 0
      or wear + ahead[at] > rink.wear_limit
      or not may_follow(rink, day, slots[at - 1], slots[at])
    slots[at].is_resurfaced = is_needed
    wear = slots[at].minutes() + if is_needed { 0 } else { wear }
  }

  if is_legal(rink, day, slots) { slots } else { none }
}

// Returns, for each slot, the minutes skated from its start until there's next time to resurface.
fn minutes_until_gap(rink: Rink, slots: [Slot]) -> List<Int> {
  var minutes = slots.map(slot => Int(slot.minutes()))
  for at in reverse 1..slots.size {
    if slots[at].start - slots[at - 1].end() < rink.resurfacing { minutes[at - 1] += minutes[at] }
  }

  minutes
}
