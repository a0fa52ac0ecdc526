test "a span reads back as it's printed" (span: Span) {
  expect read_span(span_text(span.start, span.end)) == span
}

expect read_span("5:30-24:00") == Span { start: 330, end: 1440 }

test "a span has to be two times of one day, in order" {
  text = each("", "17:00", "17-18", "17:60-19:00", "23:00-24:01", "23:00-01:00", "9:00-9:00")
  expect read_span(text) fails Mistake { .. }
}

fn minutes_by_weekday(text: Str) -> List<Int> {
  var found = Hours()
  read_hours(text, edit found)
  List.filled_by(7, weekday => found.overlap(weekday, 0, 1440))
}

test "days are named singly, in lists and in ranges" {
  expect minutes_by_weekday("mon, Wednesday 17:00-18:00") == [60, 0, 60, 0, 0, 0, 0]
  expect minutes_by_weekday("sat-tue 17:00-17:05") == [5, 5, 0, 0, 0, 5, 5]
  expect minutes_by_weekday("weekdays,fri 17:00-17:05") == [5, 5, 5, 5, 5, 0, 0]
  expect minutes_by_weekday("daily 00:00-00:01") == [1, 1, 1, 1, 1, 1, 1]
  expect minutes_by_weekday("weekends") == [0, 0, 0, 0, 0, 1440, 1440]
  expect minutes_by_weekday(each("", "17:00-18:00", "mo", "mon,", "mon 5pm")) fails Mistake { .. }
}

test "an amount of time is a whole number of minutes" {
  expect read_minutes(each("75 minutes", "1.25 hours")) == 75
  expect read_minutes("1 hour") == 60
  text = each("60", "1.5 minutes", "0.01 hours", "-1 hours", "1. hours", "72057594037927936 hours")
  expect read_minutes(text) fails Mistake { .. }
}

test "dates stand alone or in a range" {
  expect read_dates("1970-01-02 for a party") == (1, 1, "for a party")
  expect read_dates("1970-01-02 to 1970-01-04") == (1, 3, "")
  expect read_dates(each("2027-02-29", "2027-02-02 to 2027-02-01")) fails Mistake { .. }
}

test "ages go by the youngest" {
  expect read_youngest_age(each("6-8", "6", "6+")) == 6
  expect read_youngest_age("all") == 0
  expect read_youngest_age(each("", "8-6", "6-", "six")) fails Mistake { .. }
}

expect date_text(0) == "Thu 1970-01-01"
expect amount_text(6005) == "100:05"
