// What makes one schedule better than another. Scores are in points, and more is better.
import ./day { Slot }
import ./hours { Minute, Weekday }
import ./rink { Group, GroupId, Rink }
import ./season { Season, day_at }

// Each of these weighs the square of a group's minutes over its target. So a good minute is worth
// most to the group with the smallest part of them, and the best total has equal parts.
const ice_weight = 100.0
const dawn_weight = 6.0
const prime_weight = 4.0
const preference_weight = 1.0

// These are points for each minute. The first is large enough that any ice beats none.
const ice_value = 100.0
const same_day_cost = 30.0
const half_ice_cost = 1.0
const resurfacing_cost = 1.0

// A smaller difference between two scores may be only an error of rounding.
pub const least_gain = 1e-4

// The minutes that a group has, and how many of them are of each kind.
pub data Tally {
  minutes: Int = 0,
  prime: Int = 0,
  dawn: Int = 0,
  unwanted_dawn: Int = 0,
  preferred: Int = 0,
}

pub fn Tally.plus_session(
  self,
  rink: Rink,
  group: Group,
  weekday: Weekday,
  start: Minute,
) -> Tally {
  end = start + group.session
  dawn = rink.dawn.overlap(weekday, start, end)
  wanted_dawn = rink.dawn.spans[weekday].sum(
    span => group.preferred.overlap(weekday, max(start, span.start), min(end, span.end))
  )
  Tally {
    minutes: @minutes + group.session,
    prime: @prime + rink.prime.overlap(weekday, start, end),
    dawn: @dawn + dawn,
    unwanted_dawn: @unwanted_dawn + dawn - wanted_dawn,
    preferred: @preferred + group.preferred.overlap(weekday, start, end),
  }
}

pub fn Tally.minus(self, other: Tally) -> Tally {
  Tally {
    minutes: @minutes - other.minutes,
    prime: @prime - other.prime,
    dawn: @dawn - other.dawn,
    unwanted_dawn: @unwanted_dawn - other.unwanted_dawn,
    preferred: @preferred - other.preferred,
  }
}

// Adds a day's sessions to `tallies`, which has one for each group.
pub fn add_day(edit tallies: [Tally], rink: Rink, weekday: Weekday, slots: [Slot]) {
  for slot in slots {
    for session in slot.sessions {
      id = session.group
      tallies[id] = tallies[id].plus_session(rink, rink.groups[id], weekday, slot.start)
    }
  }
}

pub fn season_tallies(season: Season) -> List<Tally> {
  rink = season.rink
  var tallies = List.filled(rink.groups.size, Tally {})
  for at, slots in season.days { add_day(edit tallies, rink, day_at(rink, at).weekday, slots) }
  tallies
}

// Scores what a group has, where `target` is the minutes that it's meant to have.
pub fn group_score(rink: Rink, group: Group, tally: Tally, target: Int) -> F64 {
  if target == 0 { return 0.0 }

  ice_value * F64(tally.minutes)
    + ice_weight * benefit(tally.minutes, target)
    + (if wants_prime(rink, group) { prime_weight * benefit(tally.prime, target) } else { 0.0 })
    + preference_weight * benefit(tally.preferred, target)
    - dawn_weight * burden(tally.unwanted_dawn, target)
}

// A group that only asks for quiet hours isn't pushed into prime time.
pub fn wants_prime(rink: Rink, group: Group) -> Bool {
  group.preferred.is_empty() or group.preferred.intersects(rink.prime)
}

fn burden(minutes: Int, target: Int) -> F64 { F64(minutes) * F64(minutes) / F64(target) }

// This is the burden of missing all of the target, less the burden of what's still missing.
fn benefit(minutes: Int, target: Int) -> F64 { 2.0 * F64(minutes) - burden(minutes, target) }

// Scores how a day is arranged, whatever its hours. It's never above zero.
pub fn day_score(rink: Rink, slots: [Slot]) -> F64 {
  var cost = 0.0, counts = Map<GroupId, Int>()
  for slot in slots {
    if slot.is_resurfaced { cost += resurfacing_cost * F64(rink.resurfacing) }
    for session in slot.sessions {
      if slot.sessions.size > 1 { cost += half_ice_cost * F64(session.minutes) }

      // Each repeat costs more than the last, which spreads a group's sessions over the week.
      earlier = F64(counts.get(session.group) else 0)
      cost += same_day_cost * F64(session.minutes) * earlier / (earlier + 1.0)
      counts.increment(session.group)
    }
  }

  -cost
}
