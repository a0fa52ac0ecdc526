// Times of day, and sets of hours that repeat every week. All times are as on the rink's wall
// clock.

pub const minutes_per_day = 1440

// A time of day, in minutes since midnight.
pub type Minute = Int where 0 <= it <= minutes_per_day

// How many minutes something lasts, within one day.
pub type Length = Int where 1 <= it <= minutes_per_day

// Monday is 0.
pub type Weekday = Int where 0 <= it < 7

pub const weekday_names: [Str; 7] = [
  "Monday", "Tuesday", "Wednesday", "Thursday", "Friday", "Saturday", "Sunday",
]

// It includes its start and not its end.
pub data Span { start: Minute, end: Minute } where start < end

pub spec fn Span.has(self, minute: Int) -> Bool { @start <= minute < @end }

spec fn Span.is_apart_from(self, other: Span) -> Bool { @end < other.start or other.end < @start }

pub const whole_day = Span { start: 0, end: minutes_per_day }

pub type Hours { pub readonly spans: [List<Span>; 7] }
  claim every spans in @spans { are_apart(spans) }

// No two spans overlap or touch, so no minute is counted twice.
spec fn are_apart(spans: [Span]) -> Bool {
  every i in 0..spans.size {
    every j in 0..i { spans[i].is_apart_from(spans[j]) }
  }
}

pub fn Hours.new() -> Hours {
  claim every weekday: Weekday {
    every minute: Int { not result.has_minute(weekday, minute) }
  }

  Hours { spans: [[], [], [], [], [], [], []] }
}

pub fn Hours.daily(span: Span) -> Hours {
  claim every weekday: Weekday {
    every minute: Int { result.has_minute(weekday, minute) == span.has(minute) }
  }

  var hours = Hours()
  for weekday in 0..7 { hours.add(weekday, span) }
  hours
}

// Joins the span to any that it touches, so that a session can run from one into the next.
pub fn Hours.add(edit self, weekday: Weekday, span: Span) {
  // The span's minutes are added to that weekday, and no other minute is gained or lost.
  claim every day: Weekday {
    every minute: Int {
      @has_minute(day, minute)
        == ((old self).has_minute(day, minute) or (day == weekday and span.has(minute)))
    }
  }

  var joined = span, apart = List<Span>()
  spec spans = @spans[weekday]
  for at, other in @spans[weekday] {
    invariant joined.start <= span.start and span.end <= joined.end
    invariant every done in spans[..at] {
      apart.has(done) or (joined.start <= done.start and done.end <= joined.end)
    }

    invariant every minute in joined.start..joined.end {
      span.has(minute) or @has_minute(weekday, minute)
    }

    invariant every kept in apart { spans[..at].has(kept) and kept.is_apart_from(span) }
    invariant every held in spans { held.is_apart_from(span) == held.is_apart_from(joined) }

    if other.end < span.start or span.end < other.start {
      apart.push(other)
    } else {
      joined = Span { start: min(joined.start, other.start), end: max(joined.end, other.end) }
    }
  }

  apart.push(joined)
  @spans[weekday] = apart
}

pub fn Hours.is_empty(self) -> Bool { @spans.all(spans => spans.is_empty()) }

// Returns whether all of the time from `start` to `end` is within these hours.
pub fn Hours.covers(self, weekday: Weekday, start: Int, end: Int) -> Bool {
  claim if start < end {
    result == every minute in start..end { @has_minute(weekday, minute) }
  }

  // Spans don't touch, so the time can't run past the end of the one that it starts in.
  prove every span in @spans[weekday] { not @has_minute(weekday, span.end) }

  @spans[weekday].any(span => span.start <= start and end <= span.end)
}

pub spec fn Hours.has_minute(self, weekday: Weekday, minute: Int) -> Bool {
  any span in @spans[weekday] { span.has(minute) }
}

// Returns how many of the minutes from `start` to `end` are within these hours.
pub fn Hours.overlap(self, weekday: Weekday, start: Int, end: Int) -> Int {
  @spans[weekday].sum(span => max(min(end, span.end) - max(start, span.start), 0))
}

pub fn Hours.intersects(self, other: Hours) -> Bool {
  for weekday, spans in @spans {
    if spans.any(span => other.overlap(weekday, span.start, span.end) > 0) { return true }
  }

  false
}
