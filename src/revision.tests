import ./fixtures { adults, bridged, plan_after_trades, rink_with, rows, whole_report }

// The season is four weeks from Monday 4 October, and `from` is a day of that month.
fn revised(sent: Str, lines: [Text], from: Int) -> Plan {
  revise(report_file.parse(rink_with(lines), sent), from - 4)
}

fn sent_for(lines: [Text]) -> Text { whole_report(plan_after_trades(rink_with(lines))) }

// The group's weekly hour is on Mondays.
fn mondays(entitled: Str, more: Str = "") -> List<Text> {
  ["open mon 18:00-19:00", more, adults("A", "{entitled} hours a season")]
}

test "a new closure cancels what it touches or leaves no time for, even before --from" {
  closures = "closed 2027-10-04 18:59-20:00 for Cup; closed 2027-10-11 12:00-17:46"
  apart = "closed 2027-10-18 12:00-17:45; closed 2027-10-18 19:00-20:00"
  expect rows(revised(sent_for(mondays("4")), mondays("4", "{closures}; {apart}"), 31)) == [
    "Mon 04 18:00-19:00 A closed for Cup not replaced",
    "Mon 11 18:00-19:00 A no time to resurface not replaced",
  ]
}

test "a group that's over its entitlement loses its last sessions, after any closures" {
  sent = sent_for(mondays("4"))
  expect rows(revised(sent, mondays("2.5"), 18)) == [
    "Mon 18 18:00-19:00 A beyond its entitlement not replaced",
    "Mon 25 18:00-19:00 A beyond its entitlement not replaced",
  ]
  expect revised(sent, mondays("2.5"), 19) fails AlreadyOver { group: 0 }
  expect rows(revised(sent, mondays("2.5", "closed 2027-10-04"), 19)) == [
    "Mon 04 18:00-19:00 A closed not replaced",
    "Mon 25 18:00-19:00 A beyond its entitlement not replaced",
  ]
}

test "the last session that a group over its entitlement loses may be a replacement" {
  more = "open tue 10:00-11:00; closed 2027-10-25"
  expect rows(revised(sent_for(mondays("4", more)), mondays("3", more), 4))
    == ["Mon 25 18:00-19:00 A closed not replaced"]
}

test "a session is canceled with the short one that let it skip resurfacing" {
  expect rows(revised(sent_for(bridged("40 minutes a season")), bridged("30 minutes a season"), 4))
    == [
      "Mon 25 11:00-11:10 B beyond its entitlement not replaced",
      "Mon 25 11:10-11:40 C no time to resurface not replaced",
    ]
}

test "a row that blames a closure names one that touches it now" {
  var sent = sent_for(mondays("4", "closed 2027-10-04 for Cup"))
  for (closures, reason) in [
    ("closed 2027-10-04 for Flood; closed 2027-10-04 for Cup", "closed for Cup"),
    ("closed 2027-10-04 08:00-18:00 for Cup; closed 2027-10-04 for Flood", "closed for Flood"),
    ("closed 2027-10-04 08:00-18:00 for Flood", "closure lifted"),
    ("", "closure lifted"),
    ("closed 2027-10-04", "closed"),
  ] {
    made = revised(sent, mondays("4", closures), 5)
    expect rows(made) == ["Mon 04 18:00-19:00 A {reason} not replaced"]
    sent = whole_report(made)
  }
}

test "a row that doesn't blame a closure keeps its reason" {
  sent = sent_for(mondays("4", "closed 2027-10-04 08:00-18:00"))
  expect rows(revised(sent, mondays("4", each("", "closed 2027-10-04")), 5))
    == ["Mon 04 18:00-19:00 A no time to resurface not replaced"]
}

// Returns the days of October on which the group skates.
fn days_of(made: Plan, id: GroupId) -> List<Int> {
  List
    .filled_by(28, at => at + 4)
    .filter(day => made.season.days[day - 4].any(slot => slot.has(id)))
}

test "a canceled session takes place after all, if it's owed and on or after --from" {
  sent = sent_for(mondays("2"))
  expect days_of(revised(sent, mondays("2.9"), 4), 0) == [4, 18]
  expect days_of(revised(sent, mondays("3"), 11), 0) == [4, 11, 18]
  expect days_of(revised(sent, mondays("3"), 12), 0) == [4, 18, 25]
  expect rows(revised(sent, mondays("2", "closed 2027-10-18; open tue"), 12)) == [
    "Mon 11 18:00-19:00 A beyond its entitlement not replaced",
    "Mon 18 18:00-19:00 A closed not replaced",
  ]
}

test "a canceled session gets its own time back before a needier group can claim it" {
  sent = sent_for(mondays("4", "closed 2027-10-18"))
  made = revised(sent, [adults("New", "1 hour a week")] + mondays("4"), 4)
  expect days_of(made, 0) == [] and days_of(made, 1) == [4, 11, 18, 25]
}

test "a session comes back with the short one that lets it skip resurfacing" {
  sent = sent_for(bridged("30 minutes a season"))
  expect rows(revised(sent, bridged("40 minutes a season"), 4)) == ["none"]
}

test "a published replacement stays, though its own time or nearer ice comes free" {
  far = "open sun 10:00-11:00; closed 2027-10-04; closed 2027-10-04 to 2027-10-30 10:00-11:00"
  expect rows(revised(sent_for(mondays("4", far)), mondays("4", "open daily"), 4))
    == ["Mon 04 18:00-19:00 A closure lifted moved to Sun 31 10:00-11:00"]
}

const one_tuesday = "open tue 10:00-11:00; closed 2027-10-04 to 2027-10-25 10:00-11:00"

test "a short group that's given a moved session's own time keeps the replacement too" {
  sent = sent_for(mondays("4", "{one_tuesday}; closed 2027-10-25"))
  made = revised(sent, mondays("5", one_tuesday), 4)
  expect rows(made) == ["none"] and days_of(made, 0) == [4, 11, 18, 25, 26]
  expect rows(revised(sent, mondays("4", "{one_tuesday}; closed 2027-10-18"), 4))
    == ["Mon 18 18:00-19:00 A closed moved to Tue 26 10:00-11:00"]
}

test "the new ice for a lost replacement goes to its own row, and not an earlier one" {
  closed = "{one_tuesday}; closed 2027-10-25"
  first = revised(sent_for(mondays("4", closed)), mondays("4", "{closed}; closed 2027-10-04"), 5)
  more = "{closed}; closed 2027-10-04; closed 2027-10-26; open wed 10:00-11:00"
  expect rows(revised(whole_report(first), mondays("4", more), 5)) == [
    "Mon 04 18:00-19:00 A closed not replaced",
    "Mon 25 18:00-19:00 A closed moved to Wed 27 10:00-11:00",
  ]
}

test "new groups share the free ice from --from on, and nobody hands any over" {
  newcomers = [adults("B", "1 hour a week"), adults("C", "1 hour a week")]
  made = revised(sent_for(mondays("4")), mondays("4", "open tue 06:00-07:00") + newcomers, 19)
  expect List.filled_by(3, id => days_of(made, id)) == [[4, 11, 18, 25], [19], [26]]
}

test "extra sessions are spread over the rest of the season" {
  lines =
    mondays("4", "open daily 10:00-11:00") + [adults("B", "4 hours a season", activity: "figure")]
  expect days_of(revised(sent_for(mondays("4")), lines, 18), 1) == [18, 21, 26, 29]
}

// The group can also have games on Tuesdays at 10:00. Their lines are from 15 on.
fn with_games(entitled: Str, games: [Str], more: Str = "") -> List<Text> {
  mondays(entitled, "open tue 10:00-11:00") + games.map(game => "game 2027-10-{game}") + [more]
}

test "a group that a new game puts over its entitlement loses its last other session" {
  sent = sent_for(mondays("4"))
  expect days_of(revised(sent, with_games("4", ["12 10:00"]), 12), 0) == [4, 11, 12, 18]
  expect days_of(revised(sent, with_games("4", ["26 10:00"]), 25), 0) == [4, 11, 18, 26]
  expect rows(revised(sent, with_games("4", ["25 18:00", "26 10:00"]), 18))
    == ["Mon 18 18:00-19:00 A beyond its entitlement not replaced"]
}

test "a new game is refused if its group would have to lose a session before --from" {
  message = "this game takes A past its entitlement, with its sessions before --from"
  sent = sent_for(mondays("4"))
  (games, from) = each((["26 10:00", "04 18:00"], 26), (["19 10:00", "25 18:00"], 19))
  expect revised(sent, with_games("4", games), from) fails FileError { line: 15, message }
  expect revised(sent, with_games("2", ["18 18:00"]), 19) fails AlreadyOver { group: 0 }
}

test "a session before --from can be called a game only if it had the whole ice" {
  expect rows(revised(sent_for(mondays("4")), with_games("4", ["04 18:00"]), 31)) == ["none"]

  partner = ["shares with B", adults("B", "1 hour a week", "shares with A")].join(";")
  expect revised(
    sent_for(mondays("4") + [partner]),
    with_games("4", ["04 18:00"], partner),
    5,
  ) fails FileError { line: 15, .. }
}

test "a game at a weekly time is a weekly session again without its line" {
  sent = sent_for(mondays("4") + ["game 2027-10-11 18:00"])
  expect whole_report(revised(sent, mondays("4"), each(4, 31))) == sent_for(mondays("4"))
}

test "a game can be at a replacement's time, or at the time that it replaced" {
  closed = "closed 2027-10-25"
  sent = sent_for(mondays("4", "{one_tuesday}; {closed}"))
  expect rows(revised(sent, with_games("4", ["26 10:00"], closed), 4))
    == ["Mon 25 18:00-19:00 A closed not replaced"]
  expect rows(revised(sent, with_games("5", ["26 10:00"], closed), 4))
    == ["Mon 25 18:00-19:00 A closed moved to Tue 19 10:00-11:00"]

  made = revised(sent, with_games("4", ["25 18:00"]), 4)
  expect rows(made) == ["none"] and days_of(made, 0) == [4, 11, 18, 25]
}

test "the session before a game goes only with the short one that kept them apart" {
  game = "game 2027-10-25 11:10"
  sent = sent_for(bridged("40 minutes a season"))
  expect rows(revised(sent, bridged("40 minutes a season") + [game], 31)) == ["none"]
  expect rows(revised(sent, bridged("30 minutes a season") + [game], 4)) == [
    "Mon 25 10:00-11:00 A game for C not replaced",
    "Mon 25 11:00-11:10 B beyond its entitlement not replaced",
  ]
}

// A, B and C skate on Mondays at 12:00, 13:00 and 15:00, and B on Tuesdays too.
fn in_a_row(others: Str, more: Str = "") -> List<Text> {
  [
    "open mon 12:00-16:00; open tue 13:00-14:00",
    adults("A", others, "available mon 12:00-13:00"),
    adults("C", others, "available mon 15:00-16:00"),
    adults("B", "8 hours a season", "available daily 13:00-14:00"),
    more,
  ]
}

test "a session that fits beside a game after all comes before its group's later ones" {
  host = adults("H", "1 hour a season", "game 2027-10-25 14:00")
  lines = in_a_row("3 hours a season", host).map(line => line.replace("8 hours", "7 hours"))
  expect rows(revised(sent_for(in_a_row("4 hours a season")), lines, 4)) == [
    "Mon 25 12:00-13:00 A beyond its entitlement not replaced",
    "Mon 25 15:00-16:00 C beyond its entitlement not replaced",
    "Tue 26 13:00-14:00 B beyond its entitlement not replaced",
  ]
}
