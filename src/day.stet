// What happens on the ice in one day.
import time
import ./hours { Length, Minute, Weekday }
import ./rink { Closure, GroupId, Rink }

// A day of the repeating week has no date, so no closure falls on it.
pub data Day { weekday: Weekday, date: time.DayNumber? }

pub type Origin =
  | weekly
  | replacing(time.DayNumber)  // in place of a session that was canceled on this date
  | extra                      // for entitled time that the repeating week doesn't cover
  | game                       // at a date and time that the file sets

// One group's time on the ice.
pub data Session { group: GroupId, minutes: Length, origin: Origin }

// One session on the whole ice, or two that start together on half each. If `is_resurfaced`, the
// resurfacing ends as the slot starts.
pub data Slot { start: Minute, sessions: Sessions, is_resurfaced: Bool }

pub type Sessions = List<Session> where 1 <= it.size <= 2

pub fn Day.weekly(weekday: Weekday) -> Day { Day { weekday, date: none } }

pub fn Day.on(date: time.DayNumber) -> Day {
  // Day 0 is January 1, 1970, which was a Thursday.
  claim result.weekday == (date + 3).floor_mod(7)
  claim result.date == date

  Day { weekday: time.Date.from_day_number(date).weekday() - 1, date }
}

// Returns whether the closure takes any of this day's time from `start` to `end`.
pub fn Day.is_closed_by(self, closure: Closure, start: Int, end: Int) -> Bool {
  @date is some(date)
    and closure.first <= date <= closure.last
    and start < closure.span.end
    and closure.span.start < end
}

pub fn Session.new(rink: Rink, group: GroupId, origin: Origin) -> Session {
  Session { group, minutes: rink.groups[group].session, origin }
}

pub fn Slot.minutes(self) -> Length {
  claim every session in @sessions { session.minutes <= result }
  claim any session in @sessions { session.minutes == result }

  max(@sessions[0].minutes, @sessions[@sessions.size - 1].minutes)
}

pub fn Slot.end(self) -> Int { @start + @minutes() }

pub fn Slot.has(self, group: GroupId) -> Bool { @sessions.any(session => session.group == group) }

pub spec fn Slot.minutes_for(self, group: Int) -> Int {
  @sessions.sum(session => if session.group == group { session.minutes } else { 0 })
}

pub spec fn minutes_skated(slots: [Slot], group: Int) -> Int {
  slots.sum(slot => slot.minutes_for(group))
}

// How many of a day's sessions have this start, group and origin.
pub spec fn times_held(slots: [Slot], start: Int, group: Int, origin: Origin) -> Int {
  slots.sum(
    slot => slot.sessions.count(
      session => slot.start == start and session.group == group and session.origin == origin
    )
  )
}

// The same, whatever their origins.
pub spec fn times_skated(slots: [Slot], start: Int, group: Int) -> Int {
  slots.sum(slot => slot.sessions.count(session => slot.start == start and session.group == group))
}
