// How people write times, days, dates, ages and amounts of time.
import time
import ./hours { Hours, Minute, Span, Weekday, weekday_names, whole_day }

// The message is for the person who wrote the text.
pub data Mistake { message: Text }

pub fn expected(what: Str, found: Str) -> Mistake {
  if found.is_empty() { return Mistake { message: "expected {what}" } }
  Mistake { message: "expected {what}, but found \"{found}\"" }
}

// Returns the first word, and what follows it.
pub fn first_word(text: Str) -> (Str, Str) {
  (word, rest) = text.cut(' ')
  (word, rest else "")
}

fn number(text: Str) -> Size? { Size.of(try text.parse_digits(10)) }

fn time_of_day(text: Str) -> Minute? {
  (hour, some(minute)) = text.trim().cut(':') else return none
  if hour.size > 2 or minute.size != 2 { return none }
  minutes = try number(minute)
  if minutes >= 60 { return none }
  Minute.of((try number(hour)) * 60 + minutes)
}

// Reads "17:00-21:00".
pub fn read_span(text: Str) -> Span {
  (from, to) = text.cut('-')
  (some(start), some(end)) = (time_of_day(from), time_of_day(to else ""))
    else fail expected("times such as 17:00-21:00", text)

  if start >= end {
    fail Mistake { message: "{text} must end after it starts, on the same day" }
  }

  Span { start, end }
}

fn read_weekday(text: Str) -> Weekday {
  for weekday, name in weekday_names {
    if text.equals_no_case_ascii(name) or text.equals_no_case_ascii(name[..3]) { return weekday }
  }

  fail expected("days such as mon, tue-thu, weekdays, weekends or daily", text)
}

// Returns the first day and the last.
fn read_weekday_range(text: Str) -> (Weekday, Weekday) {
  match text.lower_ascii() {
    "daily" => (0, 6)
    "weekdays" => (0, 4)
    "weekends" => (5, 6)
    else => {
      (first, last) = text.cut('-')
      (read_weekday(first), read_weekday(last else first))
    }
  }
}

// Reads "mon,wed 17:00-21:00" or "fri-mon", and adds it to `hours`.
pub fn read_hours(text: Str, edit hours: Hours) {
  times_at = text.bytes.find_where(byte => byte.is_digit()) else text.size
  span = if times_at < text.size { read_span(text[times_at..]) } else { whole_day }
  for range in text[..times_at].split(',') {
    (first, last) = read_weekday_range(range.trim())
    for step in 0..=(last - first).floor_mod(7) { hours.add((first + step) % 7, span) }
  }
}

// Returns the minutes in an amount such as "1.25", if that's a whole number.
fn whole_minutes(amount: Str, minutes_per_unit: u8) -> Size? {
  (whole, fraction) = amount.cut('.')
  places = fraction else "0"
  scale = try Int(10).checked_pow(places.size)
  part = (try number(places)) * minutes_per_unit
  if part % scale != 0 { return none }
  Size.of((try number(whole)) * minutes_per_unit + part / scale)
}

// Reads "90 minutes" or "1.5 hours".
pub fn read_minutes(text: Str) -> Size {
  (amount, unit) = first_word(text)
  minutes = match unit {
    "minute" | "minutes" => whole_minutes(amount, 1)
    "hour" | "hours" => whole_minutes(amount, 60)
    else => none
  }

  minutes else fail expected("whole minutes, such as 90 minutes or 1.5 hours", text)
}

fn read_date(text: Str) -> time.DayNumber {
  date = time.Date.parse(text) else fail expected("a date such as 2027-10-04", text)
  date.day_number()
}

// Reads "2027-10-12 18:00".
pub fn read_date_and_time(text: Str) -> (time.DayNumber, Minute) {
  (date, clock) = first_word(text)
  start = time_of_day(clock) else fail expected("a date and time such as 2027-10-12 18:00", text)
  (read_date(date), start)
}

// Reads "2027-11-26" or "2027-11-26 to 2027-11-28" from the start of the text. Returns the first
// date, the last, and the text that follows.
pub fn read_dates(text: Str) -> (time.DayNumber, time.DayNumber, Str) {
  (from, rest) = first_word(text)
  first = read_date(from)
  (to, after) = first_word(rest.strip_prefix("to ") else return (first, first, rest))
  last = read_date(to)
  if last < first { fail Mistake { message: "{to} is before {from}" } }
  (first, last, after)
}

const punctuation = ascii_set(` ,.;:!?-()[]"'`)

// Returns the first word that's written like a date or a span, even an impossible one. As in
// `read_span`, a span may have spaces around its dash, and so be up to three words.
pub fn find_date_or_span(text: Str) -> Text? {
  words = text.words().list()
  for first in 0..words.size {
    for count in 1..=3 {
      phrase = words[first..].first_items(count).join(" ")
      bare = phrase.trim_chars(punctuation)
      if looks_like_date_or_span(bare) { return bare }
    }
  }

  none
}

fn looks_like_date_or_span(text: Str) -> Bool {
  var shape = ""
  for c in text.chars {
    shape.push_char(if c.is_digit() { '0' } else { c })
  }

  (from, to) = shape.cut('-')
  shape == "0000-00-00" or [from, to else ""].all(clock => clock.trim() is "0:00" | "00:00")
}

fn youngest_age(text: Str) -> Size? {
  if text == "all" { return 0 }
  if text.strip_suffix("+") is some(from) { return number(from) }
  (from, to) = text.cut('-')
  youngest = try number(from)
  if youngest <= try number(to else from) { youngest } else { none }
}

// Reads "6-8", "7", "18+" or "all".
pub fn read_youngest_age(text: Str) -> Size {
  youngest_age(text) else fail expected("ages such as 6-8, 18+ or all", text)
}

pub fn read_age(text: Str) -> Size { number(text) else fail expected("an age", text) }

pub fn clock_text(minute: Int) -> Text { "{(minute / 60).zero_pad(2)}:{(minute % 60).zero_pad(2)}" }

pub fn span_text(start: Int, end: Int) -> Text { "{clock_text(start)}-{clock_text(end)}" }

// Returns hours and minutes, as in "1:30".
pub fn amount_text(minutes: Int) -> Text { "{minutes / 60}:{(minutes % 60).zero_pad(2)}" }

// Returns text such as "Mon 2027-10-04".
pub fn date_text(day: time.DayNumber) -> Text {
  date = time.Date.from_day_number(day)
  "{weekday_names[date.weekday() - 1][..3]} {date}"
}
