// Finds the best time in a day for one more session, without moving any other.
import ./day { Day, Session, Slot }
import ./fairness { Tally, day_score, group_score }
import ./hours { Hours, Minute }
import ./ice_rules { keeps_rules, may_share, may_skate }
import ./layout
import ./rink { Group, GroupId, Rink }

// `slots` is the day with the session in it, and `gain` is how many points that adds.
pub data Placement { start: Minute, slots: List<Slot>, gain: F64 }

// A session that a group wants, with what the group has so far and the minutes it's meant to have.
pub data Request { session: Session, tally: Tally, target: Int }

// A request for one more session toward the group's entitlement for the season. What the session is
// for makes no difference to where it fits, so this serves for a replacement too.
pub fn Request.for_extra(rink: Rink, id: GroupId, tally: Tally) -> Request {
  Request { session: Session(rink, id, :extra), tally, target: rink.groups[id].entitlement }
}

// `bias` gives the caller's own points for a start.
pub fn best(
  rink: Rink,
  day: Day,
  slots: [Slot],
  request: Request,
  bias: fn(Minute) -> F64,
) -> Placement? {
  claim if result is some(found) { keeps_rules(rink, day, found.slots) }

  session = request.session
  group = rink.groups[session.group]
  starts = free_starts(rink, day, slots, session)
  if starts.is_empty() { return none }

  before = group_score(rink, group, request.tally, request.target) + day_score(rink, slots)
  placements = starts.filter_map(start => {
    changed = try layout.with_session(rink, day, slots, start, session)
    tally = request.tally.plus_session(rink, group, day.weekday, start)
    after = group_score(rink, group, tally, request.target) + day_score(rink, changed)
    Placement { start, slots: changed, gain: after - before + bias(start) }
  })

  placements.max_by(placement => placement.gain)
}

// Returns the starts that are worth trying, in order. Some may leave no time to resurface.
pub fn free_starts(rink: Rink, day: Day, slots: [Slot], session: Session) -> List<Minute> {
  ranges = openings(rink, day, slots, session)
  if ranges.is_empty() { return [] }  // In a crowded rink, most days are full.
  group = rink.groups[session.group]
  var starts = likely_starts(rink, day, slots, group).filter_map(start => {
    if not ranges.any(((first, last)) => first <= start <= last) { return none }
    minute = try Minute.of(start)
    if may_skate(rink, day, group, minute) { minute } else { none }
  })

  starts.sort()
  starts.dedup()
  starts
}

// Returns the first start and the last in each gap that's long enough, and of each slot that the
// session could join.
fn openings(rink: Rink, day: Day, slots: [Slot], session: Session) -> List<(Int, Int)> {
  var ranges = List<(Int, Int)>()
  for at in 0..=slots.size {
    from = if at == 0 { 0 } else { slots[at - 1].end() }
    to = if at == slots.size { hours.minutes_per_day } else { slots[at].start }
    if to - from >= session.minutes
        and rink.open.overlap(day.weekday, from, to) >= session.minutes {
      ranges.push((from, to - session.minutes))
    }

    if at < slots.size and may_join(rink, slots[at], session) { ranges.push((to, to)) }
  }

  ranges
}

fn may_join(rink: Rink, slot: Slot, session: Session) -> Bool {
  slot.sessions is [partner] and may_share(rink, session.group, partner.group)
}

// A session that fits can be slid until it touches something, so only those starts need trying.
fn likely_starts(rink: Rink, day: Day, slots: [Slot], group: Group) -> List<Int> {
  (length, pause) = (group.session, rink.resurfacing)
  var starts: List<Int> = [pause]
  starts.reserve(5 * slots.size + 32)
  add_edges(edit starts, rink.open, day, length)
  add_edges(edit starts, rink.prime, day, length)
  add_edges(edit starts, rink.dawn, day, length)
  add_edges(edit starts, group.available, day, length)
  add_edges(edit starts, group.preferred, day, length)
  for rule in rink.age_rules {
    if group.youngest_age < rule.under { add_edges(edit starts, rule.allowed, day, length) }
  }

  for closure in rink.closures {
    if day.is_closed_by(closure, 0, hours.minutes_per_day) {
      starts.extend([closure.span.start - length, closure.span.end + pause])
    }
  }

  for slot in slots {
    starts.extend([slot.start - length - pause, slot.start - length, slot.start])
    starts.extend([slot.end(), slot.end() + pause])
  }

  starts
}

fn add_edges(edit starts: List<Int>, of: Hours, day: Day, length: Int) {
  for span in of.spans[day.weekday] {
    starts.extend([span.start - length, span.start, span.end - length, span.end])
  }
}
