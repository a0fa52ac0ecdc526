import ./fixtures { league, mites, mixed_rink, squirts }

test "a group can book up to its entitlement, and again after giving a session back" {
  var season = Season(mixed_rink())
  expect season.book(0, 600, league, :weekly)
  expect season.account(league) == Account { entitled: 120, allotted: 60, shortfall: 60 }
  expect season.book(27, 600, league, :weekly)
  expect not season.book(7, 600, league, :weekly)
  expect not season.release(7, 600, league, :weekly)
  expect not season.release(0, 600, league, :extra)
  expect season.release(0, 600, league, :weekly)
  expect season.book(7, 600, league, :weekly)
  expect season.account(league) == Account { entitled: 120, allotted: 120, shortfall: 0 }
}

test "a group isn't charged for resurfacing, or for its partner's longer session" {
  var season = Season(mixed_rink())
  expect season.book(0, 600, mites, :weekly)
  expect season.book(0, 600, squirts, :weekly)
  expect season.account(mites).allotted == 45 and season.account(squirts).allotted == 60
}

test "a closure takes only its own date" {
  var season = Season(mixed_rink())
  expect not season.book(1, 720, league, :weekly)
  expect season.book(8, 720, league, :weekly)
}

test "a game shares the ice with nobody" {
  (first, second) = each((Origin.game, Origin.weekly), (Origin.extra, Origin.game))
  var season = Season(mixed_rink())
  expect season.book(0, 600, mites, first)
  expect not season.book(0, 600, squirts, second)
}
