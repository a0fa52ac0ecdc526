// Few values, so that spans often touch and overlap.
type Small = Int where 0 <= it <= 12

test "hours act as a set of minutes" (added: List<(Small, Small)>, start: Small, extra: Small) {
  var hours = Hours(), minutes = Set<Int>()
  for (from, more) in added {
    hours.add(2, Span { start: from, end: from + more + 1 })
    for minute in from..=from + more { minutes.add(minute) }
  }

  end = start + extra + 1
  inside = minutes.count(minute => start <= minute < end)
  expect hours.overlap(2, start, end) == inside
  expect hours.covers(2, start, end) == (inside == end - start)
  expect hours.intersects(Hours.daily(Span { start, end })) == (inside > 0)
  expect hours.overlap(3, start, end) == 0
  expect hours.is_empty() == added.is_empty()
}
