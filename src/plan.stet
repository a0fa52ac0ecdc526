// Repeats the week over the season, and records each weekly session that doesn't take place.
import ./day { Slot }
import ./layout
import ./rink { GroupId, Rink }
import ./season { DayIndex, Occurrence, Season, day_at }
import ./week { Week }

pub type Cause =
  | closed(reason: Text?)
  | no_time_to_resurface
  | given_to(GroupId)
  | beyond_entitlement  // Every week's session would add up to more than the group is entitled to.

pub data Cancellation { session: Occurrence, cause: Cause, replacement: Occurrence? = none }

pub data Plan { week: Week, season: Season, cancellations: List<Cancellation> }

pub fn repeat_week(week: Week) -> Plan {
  rink = week.rink
  var plan = Plan { week, season: Season(rink), cancellations: [] }
  var possible = List<Occurrence>()
  for at in 0..rink.day_count() { possible.append(plan.cancel_for_closures(rink, at)) }
  plan.book_entitled(rink, possible)
  plan
}

pub fn Plan.cancel(edit self, session: Occurrence, cause: Cause) {
  @cancellations.push(Cancellation { session, cause })
}

// Returns the date's weekly sessions that can still take place.
fn Plan.cancel_for_closures(edit self, rink: Rink, at: DayIndex) -> List<Occurrence> {
  day = day_at(rink, at)
  var slots = List<Slot>(), possible = List<Occurrence>()
  for slot in copy @week.days[day.weekday] {
    for session in slot.sessions {
      occurrence = Occurrence { at, start: slot.start, group: session.group }
      if layout.with_session(rink, day, slots, slot.start, session) is some(changed) {
        slots = changed
        possible.push(occurrence)
        continue
      }

      end = slot.start + session.minutes
      closure = rink.closures.first_where(each => day.is_closed_by(each, slot.start, end))
      @cancel(
        occurrence,
        if closure is some(found) { :closed(found.reason) } else { :no_time_to_resurface },
      )
    }
  }

  possible
}

// Books as many of each group's sessions as it's entitled to, spread evenly over the season.
fn Plan.book_entitled(edit self, rink: Rink, possible: [Occurrence]) {
  var totals = List.filled(rink.groups.size, 0), passed = List.filled(rink.groups.size, 0)
  for session in possible { totals[session.group] += 1 }

  for session in possible {
    id = session.group
    entitled = rink.groups[id].entitlement / rink.groups[id].session
    if not is_kept(passed[id], min(entitled, totals[id]), totals[id]) {
      @cancel(session, :beyond_entitlement)
    } else if not @season.book(session.at, session.start, id, :weekly) {
      // It fitted only after a session that has just been left out.
      @cancel(session, :no_time_to_resurface)
    }

    passed[id] += 1
  }
}

// Picks `wanted` of `total` positions at even intervals, beginning with the first.
fn is_kept(position: Int, wanted: Int, total: Int) -> Bool {
  i128(position) * wanted % total < wanted
}
