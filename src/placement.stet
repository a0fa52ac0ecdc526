// Finds the best time in a day for one more session, without moving any other.
import ./day { Day, Session, Slot }
import ./fairness { Tally, day_score, group_score }
import ./hours { Hours, Minute }
import ./ice_rules { keeps_rules, may_share, may_skate }
import ./layout
import ./rink { Group, Rink }

// `slots` is the day with the session in it, and `gain` is how many points that adds.
pub data Placement { start: Minute, slots: List<Slot>, gain: F64 }

// A session that a group wants, with what the group has so far and the minutes it's meant to have.
pub data Request { session: Session, tally: Tally, target: Int }

// `bias` gives the caller's own points for a start.
pub fn best(
  rink: Rink,
  day: Day,
  slots: [Slot],
  request: Request,
  bias: fn(Minute) -> F64,
) -> Placement? {
  claim if result is some(found) { keeps_rules(rink, day, found.slots) }

  session = request.session
  group = rink.groups[session.group]
  starts = free_starts(rink, day, slots, session)
  if starts.is_empty() { return none }

  before = group_score(rink, group, request.tally, request.target) + day_score(rink, slots)
  placements = starts.filter_map(start => {
    changed = try layout.with_session(rink, day, slots, start, session)
    tally = request.tally.plus_session(rink, group, day.weekday, start)
    after = group_score(rink, group, tally, request.target) + day_score(rink, changed)
    Placement { start, slots: changed, gain: after - before + bias(start) }
  })

  placements.max_by(placement => placement.gain)
}

// Returns the starts that are worth trying, in order. Some may leave no time to resurface.
pub fn free_starts(rink: Rink, day: Day, slots: [Slot], session: Session) -> List<Minute> {
  if not has_room(rink, day, slots, session) { return [] }
  group = rink.groups[session.group]
  var starts = likely_starts(rink, day, slots, group)
  starts.retain(
    start => is_free(rink, slots, start, session) and may_skate(rink, day, group, start)
  )
  starts.sort()
  starts.dedup()
  starts
}

// A quick test that rules out a full day, which in a crowded rink is most of them.
fn has_room(rink: Rink, day: Day, slots: [Slot], session: Session) -> Bool {
  var free_from = 0
  for slot in slots {
    is_long_gap = slot.start - free_from >= session.minutes
      and rink.open.overlap(day.weekday, free_from, slot.start) >= session.minutes
    if is_long_gap or may_join(rink, slot, session) { return true }
    free_from = slot.end()
  }

  rink.open.overlap(day.weekday, free_from, hours.minutes_per_day) >= session.minutes
}

fn may_join(rink: Rink, slot: Slot, session: Session) -> Bool {
  slot.sessions is [partner] and may_share(rink, session.group, partner.group)
}

// A quick test that saves laying out the day for most starts. `slots` are in order.
fn is_free(rink: Rink, slots: [Slot], start: Minute, session: Session) -> Bool {
  next = slots.get(slots.partition_point(slot => slot.end() <= start)) else return true
  if next.start != start { return start + session.minutes <= next.start }
  may_join(rink, next, session)
}

// A session that fits can be slid until it touches something, so only those starts need trying.
fn likely_starts(rink: Rink, day: Day, slots: [Slot], group: Group) -> List<Minute> {
  (length, pause) = (group.session, rink.resurfacing)
  var starts: List<Int> = [pause]
  add_edges(edit starts, rink.open, day, length)
  add_edges(edit starts, rink.prime, day, length)
  add_edges(edit starts, rink.dawn, day, length)
  add_edges(edit starts, group.available, day, length)
  add_edges(edit starts, group.preferred, day, length)
  for rule in rink.age_rules {
    if group.youngest_age < rule.under { add_edges(edit starts, rule.allowed, day, length) }
  }

  for closure in rink.closures {
    if day.is_closed_by(closure, 0, hours.minutes_per_day) {
      starts.extend([closure.span.start - length, closure.span.end + pause])
    }
  }

  for slot in slots {
    starts.extend([slot.start - length - pause, slot.start - length, slot.start])
    starts.extend([slot.end(), slot.end() + pause])
  }

  starts.filter_map(start => Minute.of(start))
}

fn add_edges(edit starts: List<Int>, of: Hours, day: Day, length: Int) {
  for span in of.spans[day.weekday] {
    starts.extend([span.start - length, span.start, span.end - length, span.end])
  }
}
