import ./hours { Span }

const settings = """
  season 2027-10-04 to 2027-10-17  # two weeks
  open daily 06:00-22:00
  prime weekdays 17:00-21:00
  dawn daily 06:00-07:30
  under 9 daily 08:00-19:00
  resurfacing 15 minutes

  """

const everything = settings + """
  wear 2 hours
  rotate every 8 weeks
  under 9 sat 07:00-08:00
  compatible Figure then hockey

  #The clubs
  group Mites #2
    activity hockey
    ages 6-8
    entitled 1.5 hours a week
    session 45 minutes
    available mon-sat
    prefers mon 17:00-19:00
    shares with figure  club
    game 2027-10-12 18:15
  group Figure Club
    activity figure
    ages 12+
    entitled 5 hours a season
  closed 2027-10-09 to 2027-10-10 08:00-18:00 for Skate for Hope
  closed 2027-10-17
  """

test "every kind of line is read" {
  found = parse(each(everything, "\u{feff}" + everything.replace("\n", "\r\n")))
  expect (found.day_count(), found.resurfacing, found.wear_limit) == (14, 15, 120)
  expect found.rotation == 8
  expect found.open == Hours.daily(Span { start: 360, end: 1320 })
  expect found.dawn == Hours.daily(Span { start: 360, end: 450 })
  expect found.prime.covers(4, 1020, 1260) and not found.prime.covers(5, 1020, 1260)
  expect found.age_rules is [rule] and rule.under == 9 and rule.allowed.covers(5, 420, 1140)

  saturday = found.first_date + 5
  expect found.closures == [
    Closure {
      first: saturday,
      last: saturday + 1,
      span: Span { start: 480, end: 1080 },
      reason: "Skate for Hope",
    },
    Closure { first: found.last_date, last: found.last_date, span: whole_day, reason: none },
  ]

  [mites, figure] = found.groups else panic("there are two groups")
  expect found.compatible == [(figure.activity, mites.activity)]
  expect mites.activity != figure.activity
  expect mites is Group { name: "Mites #2", youngest_age: 6, entitlement: 180, session: 45, .. }
  expect figure is Group { youngest_age: 12, entitlement: 300, session: 60, .. }
  expect found.games == Map.of_pairs([(Occurrence { at: 8, start: 1095, group: 0 }, 21)])
  expect mites.shares_with == [1] and figure.shares_with.is_empty()
  expect mites.preferred.covers(0, 1020, 1140) and figure.preferred.is_empty()
  expect not mites.available.covers(6, 600, 660) and figure.available.covers(6, 0, 1440)
}

// Returns what's wrong when these lines follow the six lines of settings.
fn complaint(lines: Str) -> Text {
  _ = parse(settings + lines) catch e { return "{e.line else 0}: {e.message}" }
  "none"
}

test "a mistake is reported with its line" {
  expect complaint("") == "none"
  expect complaint("opens daily") == `7: a line can't begin with "opens"`
  expect complaint("resurfacing 10 minutes") == `7: "resurfacing" is given twice`
  expect complaint("wear 0 hours") == `7: expected 1 minute to 24 hours, but found "0 hours"`
  expect complaint("ages 7") == `7: "ages" must follow a group line`
  expect complaint("closed 2026-10-09") == "7: this closure is outside the season"
  expect complaint("compatible a then b") == `7: no group's activity is "a"`
  expect complaint("group") == "7: expected the group's name"
  expect complaint("group A\u{1b}") == "7: there's a control character in this line"
  expect complaint("group A\ngroup a") == `8: there's already a group named "a"`
  expect complaint("group A\nactivity x\nentitled 1 hour a week") == `7: A has no "ages" line`

  group = "group A\nactivity x\nages 7\n"
  expect complaint(group + "ages 18+") == `10: "ages" is given twice`
  expect complaint(group + "entitled 2 hours")
    == `10: expected AMOUNT a week or AMOUNT a season, but found "2 hours"`
  expect complaint(group + "entitled 72057594037927936 minutes a week")
    == "7: too many hours to count"
  expect complaint(group + "entitled 1 hour a week\nshares with B")
    == `11: there's no group named "B"`
}

test "a closure's parts, in any order, close all that they name or are refused" (
  span: Span,
  more_days: u8,
) {
  last = time.Date.from_day_number(parse(settings).first_date + more_days)
  times = notation.span_text(span.start, span.end).trim_prefix("0").replace("-", each("-", " - "))
  var parts: List<Text> = ["to {last}", times]
  parts.swap(0, each(0, 1))
  parts.insert(each(0..3), "for Cup")
  line = "closed 2027-10-04 {parts.join(" ")}{each("", ", finals", ".")}"
  found = parse(settings + line) catch e {
    expect e.line == 7 and parts != ["to {last}", times, "for Cup"]
    return
  }

  expect found.closures is [closure] and (closure.last, closure.span) == (last.day_number(), span)
}

test "a date or a span in a closure's name is refused, even in brackets or with a slip in it" {
  word = each("2027-10-10", "2027-10-32", "9:00-12:00", "19:00-16:00", "16:00 -25:00")
  expect complaint("closed 2027-10-08 for {each("{word}", "Cup ({word})", "Cup - {word}: finals")}")
    == "7: dates and times go before \"for\", but \"{word}\" is after it"
}

test "a closure's name may have other numbers" {
  name = each("Winter Cup 2027", "2027-28 Finals", "3-on-3", "Ages 10-12", "Gala at 18:00", "A - B")
  expect parse(settings + "closed 2027-10-08 for {name}").closures[0].reason == name
}

test "a rotation is given once, in whole weeks from 1 up" {
  expect complaint("rotate every {each("1 week", "1 weeks", "2 week", "72057594037927936 weeks")}")
    == "none"
  expect complaint("rotate every 4 weeks\nrotate every 8 weeks") == `8: "rotate" is given twice`

  wrong = each(
    "every 0 weeks",
    "every -1 weeks",
    "every 1.5 weeks",
    "every week",
    "every 8",
    "8 weeks",
    "every 8 days",
    "every 8 weeks or so",
  )
  expect complaint("rotate {wrong}")
    == "7: expected a whole number of weeks from 1 up, such as every 8 weeks, but found \"{wrong}\""
}

// A's lines are from line 12 on. B, whose own lines take five, agrees to share with it.
fn game_complaint(for_a: Str, for_b: Str = "") -> Text {
  a = "group A; activity x; ages 7; entitled 3 hours a season; shares with B"
  b = "group B; activity y; ages 18+; entitled 3 hours a season; shares with A"
  complaint("{a}; {for_a}; {b}; {for_b}".replace(";", "\n"))
}

test "a game's line has a date and a time, and follows a group's" {
  wrong = each(
    "2027-10-12",
    "18:00",
    "2027-10-12 6pm",
    "2027-10-12 18:60",
    "2027-10-12 18:00-19:00",
    "2027-10-12 18:00 away",
  )
  expect game_complaint("game {wrong}")
    == "12: expected a date and time such as 2027-10-12 18:00, but found \"{wrong}\""
  expect game_complaint("game 2027-10-32 18:00")
    == `12: expected a date such as 2027-10-04, but found "2027-10-32"`
  expect complaint("game 2027-10-12 18:00") == `7: "game" must follow a group line`
}

test "a game that can't be held is refused" {
  expect game_complaint("game 2027-10-04 08:00; game 2027-10-17 18:00") == "none"
  for (lines, message) in [
    ("2027-10-03 18:00", "this game is outside the season"),
    ("2027-10-18 18:00", "this game is outside the season"),
    ("2027-10-12 21:01", "this game is outside the open hours"),
    ("2027-10-12 24:00; open daily", "this game is outside the open hours"),
    ("2027-10-12 18:01", "this game is outside the hours allowed for the children in A"),
    ("2027-10-12 18:00; available mon", "this game is outside the hours when A is available"),
    ("2027-10-12 18:00; closed 2027-10-12 18:59-20:00", "the rink is closed during this game"),
    (
      "2027-10-12 18:00; closed 2027-10-12 17:00-17:46",
      "there's no time to resurface before this game",
    ),
    ("2027-10-12 00:14; open tue; under 9 tue", "there's no time to resurface before this game"),
  ] {
    expect game_complaint("game {lines}") == "12: {message}"
  }

  expect game_complaint("game 2027-10-12 12:00; game 2027-10-05 12:00; session 91 minutes")
    == "13: this game takes A past its entitlement"
}

test "of two games that clash, the later line is refused" {
  noon = "game 2027-10-12 12:00"
  expect game_complaint("{noon}; {noon}") == "13: this game overlaps the game at line 12"
  expect game_complaint(noon, "game 2027-10-12 {each("11:01", "12:00", "12:59")}")
    == "18: this game overlaps the game at line 12"
  expect game_complaint(noon, "game 2027-10-12 {each("10:46", "13:00")}")
    == "18: there's no time to resurface between this game and the game at line 12"
  expect game_complaint(noon, "game 2027-10-12 10:45; game 2027-10-12 13:15") == "none"

  three = "{noon}; game 2027-10-12 13:00; game 2027-10-12 14:00"
  expect game_complaint(three) == "none"
  expect game_complaint("{three}; wear 2 hours")
    == "14: there's no time to resurface between this game and the game at line 13"
}

test "children's hours can't be left out" {
  expect parse(settings.replace("under", "# under")) fails FileError {
    line: none,
    message: `there's no "under" line`,
  }
}

test "a damaged file is read or refused, without a panic" (position: u16, new_byte: u8?) {
  var input = copy everything.bytes
  index = Int(position) % input.size
  if new_byte is some(byte) { input[index] = byte } else { input.truncate(index) }
  _ = parse(input.utf8_lossy()) catch e { expect not e.message.is_empty() }
}
