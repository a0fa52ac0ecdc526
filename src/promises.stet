// The harms that no day on the ice can do, stated without the helpers in ice_rules.
import ./day { Day, Slot }
import ./hours { Weekday }
import ./ice_rules { keeps_rules }
import ./plan { Plan }
import ./rink { Rink }
import ./season { Occurrence, Season }
import ./week { Weeks }

// Each promise below is about a day that keeps the rules. Every date of a season is one, with the
// weekday that the calendar gives it. Day 0 is January 1, 1970, which was a Thursday.
pub proof fn every_date_is_covered(season: Season, at: Size) {
  require at < season.days.size

  spec date = season.rink.first_date + at

  claim keeps_rules(season.rink, Day { weekday: (date + 3).floor_mod(7), date }, season.days[at])
}

// So is every day of every term's week.
pub proof fn every_weekday_is_covered(weeks: Weeks, term: Size, weekday: Weekday) {
  require term < weeks.by_term.size
  claim keeps_rules(weeks.rink, Day { weekday, date: none }, weeks.by_term[term][weekday])
}

// Every minute that a group skates is one that its youngest child is allowed, that it can come, and
// that the rink is open and not taken.
pub proof fn nobody_skates_out_of_hours(
  rink: Rink,
  day: Day,
  slots: [Slot],
  i: Size,
  half: Size,
  minute: Int,
) {
  require keeps_rules(rink, day, slots), i < slots.size, half < slots[i].sessions.size

  spec session = slots[i].sessions[half]

  require slots[i].start <= minute < slots[i].start + session.minutes

  claim every rule in rink.age_rules {
    if rink.groups[session.group].youngest_age < rule.under {
      rule.allowed.has_minute(day.weekday, minute)
    }
  }

  claim rink.groups[session.group].available.has_minute(day.weekday, minute)
  claim rink.open.has_minute(day.weekday, minute) and not is_taken(rink, day, minute)
}

spec fn is_taken(rink: Rink, day: Day, minute: Int) -> Bool {
  day.date is some(date) and any closure in rink.closures {
    closure.first <= date <= closure.last and closure.span.has(minute)
  }
}

pub proof fn sharing_is_agreed(rink: Rink, day: Day, slots: [Slot], i: Size, a: Size, b: Size) {
  require keeps_rules(rink, day, slots), i < slots.size

  spec sessions = slots[i].sessions

  require a < sessions.size, b < sessions.size, a != b

  claim rink.groups[sessions[a].group].shares_with.has(sessions[b].group)

  // A group that names itself isn't booked, and charged, for both halves.
  claim sessions[a].group != sessions[b].group
}

// A group is charged a session's minutes, so those can't be padded with resurfacing or cut for it.
pub proof fn sessions_are_whole(rink: Rink, day: Day, slots: [Slot], i: Size) {
  require keeps_rules(rink, day, slots), i < slots.size

  claim every session in slots[i].sessions { session.minutes == rink.groups[session.group].session }
}

// When a slot needs the ice, counting its resurfacing.
spec fn needed_from(rink: Rink, slot: Slot) -> Int {
  slot.start - if slot.is_resurfaced { rink.resurfacing } else { 0 }
}

// Everyone is off the ice before any later slot or its resurfacing begins.
pub proof fn nothing_overlaps(rink: Rink, day: Day, slots: [Slot], earlier: Size, later: Size) {
  require keeps_rules(rink, day, slots), earlier < later < slots.size

  claim every session in slots[earlier].sessions {
    slots[earlier].start + session.minutes <= needed_from(rink, slots[later])
  }

  if earlier + 1 < later { nothing_overlaps(rink, day, slots, earlier, later - 1) }
}

// In any plan, each of the file's games is at its date and time, whole, and on the whole ice. By
// the promise above, no other slot overlaps it.
pub proof fn every_game_is_held(plan: Plan, game: Occurrence) {
  require plan.season.rink.games.has(game)

  claim game.at < plan.season.days.size and any slot in plan.season.days[game.at] {
    slot.start == game.start
      and slot.sessions is [only]
      and only.origin is :game
      and only.group == game.group
      and only.minutes == plan.season.rink.groups[game.group].session
  }

  prove plan.season.times_booked(game, :game) == 1
}

// Every minute of a resurfacing falls on its own day, and outside any closure.
pub proof fn resurfacing_has_its_time(rink: Rink, day: Day, slots: [Slot], i: Size, minute: Int) {
  require keeps_rules(rink, day, slots), i < slots.size
  require needed_from(rink, slots[i]) <= minute < slots[i].start

  claim minute >= 0 and not is_taken(rink, day, minute)
}

// Ice that isn't resurfaced was last used by compatible groups, with no closure since.
pub proof fn nobody_gets_unfit_ice(rink: Rink, day: Day, slots: [Slot], i: Size) {
  require keeps_rules(rink, day, slots), i < slots.size, not slots[i].is_resurfaced

  claim i > 0
  claim every earlier in slots[i - 1].sessions {
    every later in slots[i].sessions {
      (from, to) = (rink.groups[earlier.group].activity, rink.groups[later.group].activity)
      from == to or rink.compatible.has((from, to))
    }
  }

  claim every minute in slots[i - 1].end()..slots[i].start { not is_taken(rink, day, minute) }
}

// Slots that follow one another on one surface stay within the limit on wear.
pub proof fn nobody_gets_worn_ice(rink: Rink, day: Day, slots: [Slot], first: Size, last: Size) {
  require keeps_rules(rink, day, slots), first < last < slots.size
  require every i in first + 1..last + 1 { not slots[i].is_resurfaced }

  claim slots[first..last + 1].sum(slot => slot.minutes()) <= rink.wear_limit

  wear_counts_the_run(slots, first, last)
}

proof fn wear_counts_the_run(slots: [Slot], first: Size, last: Size) {
  require first <= last < slots.size
  require every i in first + 1..last + 1 { not slots[i].is_resurfaced }
  claim slots[first..last + 1].sum(slot => slot.minutes()) <= ice_rules.wear_after(slots, last + 1)

  if first < last { wear_counts_the_run(slots, first, last - 1) }
}
