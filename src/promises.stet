// The harms that no season can do, stated without the helpers in ice_rules.
import ./day { Slot }
import ./ice_rules
import ./rink { Rink }
import ./season { Season, day_at }

// Every minute that a group skates is one that its youngest child is allowed, that it can come, and
// that the rink is open and not taken.
pub proof fn nobody_skates_out_of_hours(
  season: Season,
  at: Size,
  i: Size,
  half: Size,
  minute: Int,
) {
  require at < season.days.size, i < season.days[at].size, half < season.days[at][i].sessions.size

  spec rink = season.rink
  spec slot = season.days[at][i]
  spec session = slot.sessions[half]
  spec weekday = day_at(rink, at).weekday

  require slot.start <= minute < slot.start + session.minutes

  claim every rule in rink.age_rules {
    if rink.groups[session.group].youngest_age < rule.under {
      rule.allowed.has_minute(weekday, minute)
    }
  }

  claim rink.groups[session.group].available.has_minute(weekday, minute)
  claim rink.open.has_minute(weekday, minute) and not is_taken(rink, at, minute)
}

spec fn is_taken(rink: Rink, at: Int, minute: Int) -> Bool {
  any closure in rink.closures {
    closure.first <= rink.first_date + at <= closure.last
      and closure.span.start <= minute < closure.span.end
  }
}

pub proof fn sharing_is_agreed(season: Season, at: Size, i: Size, a: Size, b: Size) {
  require at < season.days.size, i < season.days[at].size

  spec sessions = season.days[at][i].sessions

  require a < sessions.size, b < sessions.size, a != b

  claim season.rink.groups[sessions[a].group].shares_with.has(sessions[b].group)
}

// When a slot needs the ice, counting its resurfacing.
spec fn needed_from(rink: Rink, slot: Slot) -> Int {
  slot.start - if slot.is_resurfaced { rink.resurfacing } else { 0 }
}

// Everyone is off the ice before any later slot or its resurfacing begins.
pub proof fn nothing_overlaps(season: Season, at: Size, earlier: Size, later: Size) {
  require at < season.days.size, earlier < later < season.days[at].size

  spec slots = season.days[at]

  claim every session in slots[earlier].sessions {
    slots[earlier].start + session.minutes <= needed_from(season.rink, slots[later])
  }

  if earlier + 1 < later { nothing_overlaps(season, at, earlier, later - 1) }
}

// Every minute of a resurfacing falls on its own day, and outside any closure.
pub proof fn resurfacing_has_its_time(season: Season, at: Size, i: Size, minute: Int) {
  require at < season.days.size, i < season.days[at].size
  require needed_from(season.rink, season.days[at][i]) <= minute < season.days[at][i].start

  claim minute >= 0 and not is_taken(season.rink, at, minute)
}

// Ice that isn't resurfaced was last used by compatible groups, with no closure since.
pub proof fn nobody_gets_unfit_ice(season: Season, at: Size, i: Size) {
  require at < season.days.size, i < season.days[at].size, not season.days[at][i].is_resurfaced

  spec rink = season.rink
  spec slots = season.days[at]

  claim i > 0
  claim every earlier in slots[i - 1].sessions {
    every later in slots[i].sessions {
      (from, to) = (rink.groups[earlier.group].activity, rink.groups[later.group].activity)
      from == to or rink.compatible.has((from, to))
    }
  }

  claim every minute in slots[i - 1].end()..slots[i].start { not is_taken(rink, at, minute) }
}

// Slots that follow one another on one surface stay within the limit on wear.
pub proof fn nobody_gets_worn_ice(season: Season, at: Size, first: Size, last: Size) {
  require at < season.days.size, first < last < season.days[at].size

  spec slots = season.days[at]

  require every i in first + 1..last + 1 { not slots[i].is_resurfaced }

  claim slots[first..last + 1].sum(slot => slot.minutes()) <= season.rink.wear_limit

  wear_counts_the_run(slots, first, last)
}

proof fn wear_counts_the_run(slots: [Slot], first: Size, last: Size) {
  require first <= last < slots.size
  require every i in first + 1..last + 1 { not slots[i].is_resurfaced }
  claim slots[first..last + 1].sum(slot => slot.minutes()) <= ice_rules.wear_after(slots, last + 1)

  if first < last { wear_counts_the_run(slots, first, last - 1) }
}
