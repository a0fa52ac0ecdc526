// audit/game_checks.tests also checks the games of generated towns.
import ./fixtures {
  adults, ample_effort, bridged, plan_after_trades, plan_before_making_up, rink_with, rows,
}

// The cancellations before any are made up, in a rink that's open on Mondays.
fn rows_for(lines: [Text]) -> List<Text> {
  made = plan_before_making_up(rink_with(["open mon"] + lines), ample_effort)
  rows(made).map(row => "{row.trim_suffix(" not replaced")}")
}

// A group whose only hour is on Mondays.
fn weekly(name: Str, hour: Int, more: Str = "", activity: Str = "hockey") -> Text {
  adults(name, "1 hour a week", "available mon {hour}:00-{hour + 1}:00; {more}", activity)
}

// A group whose only ice is a game on Monday the 11th.
fn host(name: Str, start: Str) -> Text {
  adults(name, "1 hour a season", "game 2027-10-11 {start}")
}

test "a session is in a game's way if it leaves no time to resurface, before the game or after" {
  figure = weekly("F", 12, activity: "figure")
  for start in ["10:46", "11:30", "12:00", "12:59", "13:14"] {
    expect rows_for([figure, host("H", start)]) == ["Mon 11 12:00-13:00 F game for H"]
  }

  expect rows_for([figure, host("H", "10:45"), host("J", "13:15")]) == ["none"]
  expect rows_for([weekly("A", 12), host("H", each("11:00", "13:00"))]) == ["none"]
}

test "a session is in a game's way if the ice would be too worn" {
  pair = [weekly("A", 12), weekly("B", 13)].join(";")
  expect rows_for([pair, host("H", "14:00")]) == ["Mon 11 13:00-14:00 B game for H"]
  expect rows_for([pair, host("H", "11:00")]) == ["Mon 11 13:00-14:00 B game for H"]
  expect rows_for([weekly("A", 12), host("H", "13:00"), host("J", "14:00")])
    == ["Mon 11 12:00-13:00 A game for J"]
}

test "of two that share the ice before a game, only one may be in its way" {
  (a, f) = (weekly("A", 12, "shares with F"), weekly("F", 12, "shares with A", "figure"))
  rink = rink_with(["open mon", a, f, host("H", "13:00")])
  sessions = each([0, 1], [1, 0]).map(group => Occurrence { at: 7, start: 720, group })
  expect find_displaced(rink, sessions).keys() == [Occurrence { at: 7, start: 720, group: 1 }]
}

test "a group's own session is in its game's way if it starts at another time" {
  expect rows_for([adults("A", "1 hour a week", "prefers mon 18:00-19:00; game 2027-10-25 18:30")])
    == ["Mon 25 18:00-19:00 A game for A"]
}

test "a closure's reason comes before a game's" {
  groups = [weekly("A", 12), host("H", "12:30")].join(";")
  expect rows_for(["closed 2027-10-11 08:00-12:01", groups]) == ["Mon 11 12:00-13:00 A closed"]
  expect rows_for(["closed 2027-10-11 08:00-12:00", groups])
    == ["Mon 11 12:00-13:00 A no time to resurface"]
}

test "games use up the entitlement first, and sessions in their way don't count toward it" {
  three = adults("A", "3 hours a season", "available mon 12:00-13:00")
  expect rows_for([three]) == ["Mon 11 12:00-13:00 A beyond its entitlement"]
  expect rows_for([three, "game 2027-10-11 12:00"])
    == ["Mon 18 12:00-13:00 A beyond its entitlement"]
  expect rows_for([three, adults("H", "1 hour a season", "game 2027-10-25 12:00")])
    == ["Mon 25 12:00-13:00 A game for H"]
}

test "a session isn't in a game's way if it fits once those beyond an entitlement are left out" {
  three = adults("A", "3 hours a season", "available mon 12:00-13:00")
  expect rows_for([three, weekly("B", 13), host("H", each("11:00", "14:00"))])
    == ["Mon 11 12:00-13:00 A beyond its entitlement"]
}

test "a group that gets its sessions back leaves out any surplus evenly" {
  games = ["04", "11", "18", "25"].map(day => "game 2027-10-{day} 14:00").join(";")
  expect rows_for([
    adults("A", "1 hour a week", "prefers mon 12:00-13:00; {games}"),
    adults("B", "2 hours a season", "available mon 13:00-14:00"),
  ]).filter(row => row.contains(" B "))
    == [
      "Mon 11 13:00-14:00 B beyond its entitlement",
      "Mon 25 13:00-14:00 B beyond its entitlement",
    ]
}

test "a session stays before a game for as long as a very short one comes between them" {
  (entitled, expected) = each(
    ("40", "none"),
    ("30", "Mon 11 10:00-11:00 A game for C, Mon 11 11:00-11:10 B beyond its entitlement"),
  )
  expect rows_for(bridged("{entitled} minutes a season") + ["game 2027-10-11 11:10"]).join(", ")
    == expected
}

test "a half of the ice that a game can follow stays when the short session between them goes" {
  (first, second) = each(("a", "c"), ("c", "a"))
  expect rows_for([
    "compatible a then b; compatible c then b; compatible b then c",
    weekly(first, 10, "shares with {second}", first),
    weekly(second, 10, "shares with {first}", second),
    adults("B", "30 minutes a season", "session 10 minutes; available mon 11:00-11:10", "b"),
    adults("H", "30 minutes a week", "session 30 minutes; available mon 11:10-11:40", "c"),
    "game 2027-10-11 11:10",
  ]) == ["Mon 11 10:00-11:00 a game for H", "Mon 11 11:00-11:10 B beyond its entitlement"]
}

test "a game is neither handed over nor given in a trade" {
  dates = ["04", "11", "18", "25"].map(day => "game 2027-10-{day} 18:00").join(";")
  made = plan_after_trades(rink_with([
    "open mon 18:00-19:00",
    each("", "open tue 06:00-07:00"),
    adults("A", "1 hour a week", dates),
    adults("Small", "1 hour a season"),
  ]))
  expect rows(made) == ["none"]
  for at in [0, 7, 14, 21] {
    expect made.season.origin_of(Occurrence { at, start: 1080, group: 0 }) == :game
  }
}
