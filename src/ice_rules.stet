// The rules that a day's slots have to keep. They say nothing about what's fair.
import ./day { Day, Session, Slot }
import ./hours { Minute }
import ./rink { Group, GroupId, Rink }

// Returns whether the group may have a session at `start`, supposing that the ice is free.
pub fn may_skate(rink: Rink, day: Day, group: Group, start: Minute) -> Bool {
  end = start + group.session
  rink.open.covers(day.weekday, start, end)
    and group.available.covers(day.weekday, start, end)
    and rink.age_rules.all(
      rule => group.youngest_age >= rule.under or rule.allowed.covers(day.weekday, start, end)
    )
    and not is_closed(rink, day, start, end)
}

pub fn is_closed(rink: Rink, day: Day, start: Int, end: Int) -> Bool {
  rink.closures.any(closure => day.is_closed_by(closure, start, end))
}

pub fn may_share(rink: Rink, a: GroupId, b: GroupId) -> Bool {
  a != b and agrees(rink, a, b) and agrees(rink, b, a)
}

fn agrees(rink: Rink, id: GroupId, partner: GroupId) -> Bool {
  id < rink.groups.size and rink.groups[id].shares_with.has(partner)
}

// Returns whether `later` can skate on the ice that `earlier` leaves.
pub fn is_compatible(rink: Rink, earlier: GroupId, later: GroupId) -> Bool {
  if earlier >= rink.groups.size or later >= rink.groups.size { return false }
  (from, to) = (rink.groups[earlier].activity, rink.groups[later].activity)
  from == to or rink.compatible.has((from, to))
}

// Returns whether `next` can do without resurfacing, unless the ice is too worn.
pub fn may_follow(rink: Rink, day: Day, previous: Slot, next: Slot) -> Bool {
  previous.sessions.all(
    earlier => next.sessions.all(later => is_compatible(rink, earlier.group, later.group))
  ) and not is_closed(rink, day, previous.end(), next.start)
}

fn is_legal_session(rink: Rink, day: Day, start: Minute, session: Session) -> Bool {
  session.group < rink.groups.size
    and session.minutes == rink.groups[session.group].session
    and may_skate(rink, day, rink.groups[session.group], start)
}

fn is_legal_alone(rink: Rink, day: Day, slot: Slot) -> Bool {
  slot.sessions.all(session => is_legal_session(rink, day, slot.start, session))
    and (slot.sessions.size == 1 or may_pair(rink, slot.sessions[0], slot.sessions[1]))
}

fn may_pair(rink: Rink, a: Session, b: Session) -> Bool {
  may_share(rink, a.group, b.group) and a.origin is not :game and b.origin is not :game
}

// Returns whether the ice is free for a slot and fit for it, leaving wear aside.
fn is_ready(rink: Rink, day: Day, slots: [Slot], at: Size) -> Bool {
  require at < slots.size

  slot = slots[at]
  free_from = if at == 0 { 0 } else { slots[at - 1].end() }
  if slot.is_resurfaced {
    from = slot.start - rink.resurfacing
    free_from <= from and not is_closed(rink, day, from, slot.start)
  } else {
    at > 0 and free_from <= slot.start and may_follow(rink, day, slots[at - 1], slot)
  }
}

// The minutes that have been skated since the last resurfacing, after the first `count` slots.
pub spec fn wear_after(slots: [Slot], count: Int) -> Int {
  claim result >= 0

  if count <= 0 or count > slots.size { return 0 }
  last = slots[count - 1]
  last.minutes() + if last.is_resurfaced { 0 } else { wear_after(slots, count - 1) }
}

pub spec fn keeps_rules(rink: Rink, day: Day, slots: [Slot]) -> Bool {
  every at in 0..slots.size {
    is_legal_alone(rink, day, slots[at])
      and is_ready(rink, day, slots, at)
      and (slots[at].is_resurfaced or wear_after(slots, at + 1) <= rink.wear_limit)
  }
}

pub fn is_legal(rink: Rink, day: Day, slots: [Slot]) -> Bool {
  claim result == keeps_rules(rink, day, slots)

  var wear = 0
  for at, slot in slots {
    invariant wear == wear_after(slots, at)

    wear = slot.minutes() + if slot.is_resurfaced { 0 } else { wear }
    if not slot.is_resurfaced and wear > rink.wear_limit { return false }
    if not (is_ready(rink, day, slots, at) and is_legal_alone(rink, day, slot)) { return false }
  }

  true
}
