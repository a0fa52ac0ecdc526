import ./fixtures { league, mites, mixed_rink, squirts }

test "a group can book up to its entitlement, and again after giving a session back" {
  var season = Season(mixed_rink())
  expect season.book(Occurrence { at: 0, start: 600, group: league }, :weekly)
  expect season.account(league) == Account { entitled: 120, allotted: 60, shortfall: 60 }
  expect season.book(Occurrence { at: 27, start: 600, group: league }, :weekly)
  expect not season.book(Occurrence { at: 7, start: 600, group: league }, :weekly)
  expect not season.release(Occurrence { at: 7, start: 600, group: league }, :weekly)
  expect not season.release(Occurrence { at: 0, start: 600, group: league }, :extra)
  expect season.release(Occurrence { at: 0, start: 600, group: league }, :weekly)
  expect season.book(Occurrence { at: 7, start: 600, group: league }, :weekly)
  expect season.account(league) == Account { entitled: 120, allotted: 120, shortfall: 0 }
}

test "a group isn't charged for resurfacing, or for its partner's longer session" {
  var season = Season(mixed_rink())
  expect season.book(Occurrence { at: 0, start: 600, group: mites }, :weekly)
  expect season.book(Occurrence { at: 0, start: 600, group: squirts }, :weekly)
  expect season.account(mites).allotted == 45 and season.account(squirts).allotted == 60
}

test "a closure takes only its own date" {
  var season = Season(mixed_rink())
  expect not season.book(Occurrence { at: 1, start: 720, group: league }, :weekly)
  expect season.book(Occurrence { at: 8, start: 720, group: league }, :weekly)
}

test "a game shares the ice with nobody" {
  (first, second) = each((Origin.game, Origin.weekly), (Origin.extra, Origin.game))
  var season = Season(mixed_rink())
  expect season.book(Occurrence { at: 0, start: 600, group: mites }, first)
  expect not season.book(Occurrence { at: 0, start: 600, group: squirts }, second)
}
