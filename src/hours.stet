// Times of day, and sets of hours that repeat every week. All times are as on the rink's wall
// clock.

pub const minutes_per_day = 1440

// A time of day, in minutes since midnight.
pub type Minute = Int where 0 <= it <= minutes_per_day

// How many minutes something lasts, within one day.
pub type Length = Int where 1 <= it <= minutes_per_day

// Monday is 0.
pub type Weekday = Int where 0 <= it < 7

pub const weekday_names: [Str; 7] = [
  "Monday", "Tuesday", "Wednesday", "Thursday", "Friday", "Saturday", "Sunday",
]

// It includes its start and not its end.
pub data Span { start: Minute, end: Minute } where start < end

pub const whole_day = Span { start: 0, end: minutes_per_day }

// No two spans of a weekday overlap or touch.
pub type Hours { pub readonly spans: [List<Span>; 7] }

pub fn Hours.new() -> Hours { Hours { spans: [[], [], [], [], [], [], []] } }

pub fn Hours.daily(span: Span) -> Hours {
  var hours = Hours()
  for weekday in 0..7 { hours.add(weekday, span) }
  hours
}

// Joins the span to any that it touches, so that a session can run from one into the next.
pub fn Hours.add(edit self, weekday: Weekday, span: Span) {
  var joined = span, apart = List<Span>()
  for other in @spans[weekday] {
    if other.end < span.start or span.end < other.start {
      apart.push(other)
    } else {
      joined = Span { start: min(joined.start, other.start), end: max(joined.end, other.end) }
    }
  }

  apart.push(joined)
  @spans[weekday] = apart
}

pub fn Hours.is_empty(self) -> Bool { @spans.all(spans => spans.is_empty()) }

// Returns whether all of the time from `start` to `end` is within these hours.
pub fn Hours.covers(self, weekday: Weekday, start: Int, end: Int) -> Bool {
  claim if result {
    every minute in start..end { @has_minute(weekday, minute) }
  }

  @spans[weekday].any(span => span.start <= start and end <= span.end)
}

pub spec fn Hours.has_minute(self, weekday: Weekday, minute: Int) -> Bool {
  any span in @spans[weekday] { span.start <= minute < span.end }
}

// Returns how many of the minutes from `start` to `end` are within these hours.
pub fn Hours.overlap(self, weekday: Weekday, start: Int, end: Int) -> Int {
  @spans[weekday].sum(span => max(min(end, span.end) - max(start, span.start), 0))
}

pub fn Hours.intersects(self, other: Hours) -> Bool {
  for weekday, spans in @spans {
    if spans.any(span => other.overlap(weekday, span.start, span.end) > 0) { return true }
  }

  false
}
