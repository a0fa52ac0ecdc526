// What makes one schedule better than another. Scores are in points, and more is better.
import ./day { Slot }
import ./hours { Minute, Weekday }
import ./rink { Group, GroupId, Rink }
import ./season { Occurrence, Season, day_at }

// Each of these weighs the square of a group's minutes over its target. So a good minute is worth
// most to the group with the smallest part of them, and the best total has equal parts.
const ice_weight = 100.0
const dawn_weight = 6.0
const prime_weight = 4.0
const preference_weight = 1.0

// These are points for each minute. The first is large enough that any ice beats none.
const ice_value = 100.0
const same_day_cost = 30.0
const half_ice_cost = 1.0
const resurfacing_cost = 1.0

// A smaller difference between two scores may be only an error of rounding.
pub const least_gain = 1e-4

// The minutes that a group has, and how many of them are of each kind.
pub data Tally {
  minutes: Int = 0,
  prime: Int = 0,
  dawn: Int = 0,
  unwanted_dawn: Int = 0,
  preferred: Int = 0,
}

pub fn Tally.plus_session(
  self,
  rink: Rink,
  group: Group,
  weekday: Weekday,
  start: Minute,
) -> Tally {
  end = start + group.session
  dawn = rink.dawn.overlap(weekday, start, end)
  wanted_dawn = rink.dawn.spans[weekday].sum(
    span => group.preferred.overlap(weekday, max(start, span.start), min(end, span.end))
  )
  Tally {
    minutes: @minutes + group.session,
    prime: @prime + rink.prime.overlap(weekday, start, end),
    dawn: @dawn + dawn,
    unwanted_dawn: @unwanted_dawn + dawn - wanted_dawn,
    preferred: @preferred + group.preferred.overlap(weekday, start, end),
  }
}

pub fn Tally.plus(self, other: Tally, times: Int) -> Tally {
  Tally {
    minutes: @minutes + times * other.minutes,
    prime: @prime + times * other.prime,
    dawn: @dawn + times * other.dawn,
    unwanted_dawn: @unwanted_dawn + times * other.unwanted_dawn,
    preferred: @preferred + times * other.preferred,
  }
}

pub fn Tally.minus(self, other: Tally) -> Tally { @plus(other, -1) }

pub fn tally_of(rink: Rink, session: Occurrence) -> Tally {
  Occurrence { at, start, group } = session
  Tally {}.plus_session(rink, rink.groups[group], day_at(rink, at).weekday, start)
}

// Here and below, `tallies` has one for each group.
pub fn add_session(edit tallies: [Tally], rink: Rink, session: Occurrence) {
  tallies[session.group] = tallies[session.group].plus(tally_of(rink, session), 1)
}

pub fn subtract_session(edit tallies: [Tally], rink: Rink, session: Occurrence) {
  tallies[session.group] = tallies[session.group].minus(tally_of(rink, session))
}

pub fn add_day(edit tallies: [Tally], rink: Rink, weekday: Weekday, slots: [Slot]) {
  for slot in slots {
    for session in slot.sessions {
      id = session.group
      tallies[id] = tallies[id].plus_session(rink, rink.groups[id], weekday, slot.start)
    }
  }
}

pub fn season_tallies(season: Season) -> List<Tally> {
  rink = season.rink
  var tallies = List.filled(rink.groups.size, Tally {})
  for at, slots in season.days { add_day(edit tallies, rink, day_at(rink, at).weekday, slots) }
  tallies
}

// Scores what a group has, where `target` is the minutes that it's meant to have.
pub fn group_score(rink: Rink, group: Group, tally: Tally, target: Int) -> F64 {
  if target == 0 { return 0.0 }

  ice_score(tally.minutes, target)
    + (if wants_prime(rink, group) { prime_weight * benefit(tally.prime, target) } else { 0.0 })
    + preference_weight * benefit(tally.preferred, target)
    - dawn_weight * burden(tally.unwanted_dawn, target)
}

pub fn ice_score(minutes: Int, target: Int) -> F64 {
  ice_value * F64(minutes) + ice_weight * benefit(minutes, target)
}

// A group that only asks for quiet hours isn't pushed into prime time.
pub fn wants_prime(rink: Rink, group: Group) -> Bool {
  group.preferred.is_empty() or group.preferred.intersects(rink.prime)
}

fn burden(minutes: Int, target: Int) -> F64 { F64(minutes) * F64(minutes) / F64(target) }

// This is the burden of missing all of the target, less the burden of what's still missing.
fn benefit(minutes: Int, target: Int) -> F64 { 2.0 * F64(minutes) - burden(minutes, target) }

// A group that shares in the season's weeks. `entitled` is its minutes in whole sessions.
pub data Stake { id: GroupId, entitled: Int, wants_prime: Bool }

pub fn Stake.new(rink: Rink, id: GroupId) -> Stake {
  group = rink.groups[id]
  entitled = group.entitlement / group.session * group.session
  Stake { id, entitled, wants_prime: wants_prime(rink, group) }
}

// Returns whether the first tally has more ice, more prime time that's wanted, or less dawn.
pub fn Stake.is_better(self, tally: Tally, other: Tally) -> Bool {
  tally.minutes > other.minutes
    or (@wants_prime and tally.prime > other.prime)
    or tally.unwanted_dawn < other.unwanted_dawn
}

// Puts a group's sessions in order, from its worst to its best.
pub type Worth = (Int, Int, Int)

pub fn Stake.worth(self, session: Tally) -> Worth {
  (-session.unwanted_dawn, if @wants_prime { session.prime } else { 0 }, session.preferred)
}

// The parts of a group's entitlement that are in prime time, and at dawn that it doesn't prefer.
pub data Share { prime: F64, dawn: F64 }

// `worst` adds up the worst session of each week, as any beyond the entitlement will be like those.
pub fn Stake.share(self, season: Tally, worst: Tally) -> Share {
  surplus = season.minutes - @entitled
  left_out = if surplus > 0 { F64(surplus) / F64(worst.minutes) } else { 0.0 }
  Share {
    prime: (F64(season.prime) - left_out * F64(worst.prime)) / F64(@entitled),
    dawn: (F64(season.unwanted_dawn) - left_out * F64(worst.unwanted_dawn)) / F64(@entitled),
  }
}

// Returns the points by which a share misses the goal. If that's the best share that anyone has,
// the groups' total is least when their shares are equal, and wasting good ice never lowers it.
pub fn Stake.distance(self, share: Share, goal: Share) -> F64 {
  prime = if @wants_prime { (share.prime - goal.prime).powi(2) } else { 0.0 }
  F64(@entitled) * (prime_weight * prime + dawn_weight * (share.dawn - goal.dawn).powi(2))
}

// Scores how a day is arranged, whatever its hours. It's never above zero.
pub fn day_score(rink: Rink, slots: [Slot]) -> F64 {
  var cost = 0.0, counts = List.filled(rink.groups.size, 0)
  for slot in slots {
    if slot.is_resurfaced { cost += resurfacing_cost * F64(rink.resurfacing) }
    for session in slot.sessions {
      if slot.sessions.size > 1 { cost += half_ice_cost * F64(session.minutes) }

      // Each repeat costs more than the last, which spreads a group's sessions over the week.
      earlier = F64(counts[session.group])
      cost += same_day_cost * F64(session.minutes) * earlier / (earlier + 1.0)
      counts[session.group] += 1
    }
  }

  -cost
}
