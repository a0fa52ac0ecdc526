// Rinks for the other tests.
import ./make_up
import ./plan { Plan }
import ./report
import ./rink { Rink }
import ./rink_file
import ./week

// Each of these seasons begins on the same Monday.
pub const one_week = "2027-10-04 to 2027-10-10"
pub const two_weeks = "2027-10-04 to 2027-10-17"
pub const three_weeks = "2027-10-04 to 2027-10-24"
pub const four_weeks = "2027-10-04 to 2027-10-31"
pub const whole_winter = "2027-10-04 to 2028-03-19"  // 24 weeks

pub const usual_rules = """
  prime weekdays 17:00-21:00; dawn daily 00:00-07:00
  under 9 daily 08:00-19:00; under 13 daily 07:00-21:00
  resurfacing 15 minutes; wear 2 hours
  """

// Returns the season, the rules and then these lines, with a line break for each semicolon.
pub fn file_with(season: Str, rules: Str, lines: [Text]) -> Text {
  "season {season};{rules};{lines.join(";")}".replace(";", "\n")
}

pub fn rink_with(lines: [Text], season: Str = four_weeks) -> Rink {
  rink_file.parse(file_with(season, usual_rules, lines))
}

pub fn adults(name: Str, entitled: Str, more: Str = "", activity: Str = "hockey") -> Text {
  "group {name}; activity {activity}; ages 18+; entitled {entitled}; {more}"
}

pub const mites = 0
pub const squirts = 1
pub const league = 2
pub const figure = 3
pub const public = 4

// Mites and Squirts agree to share. League would share with Mites, who haven't agreed.
pub fn mixed_rink() -> Rink {
  rink_with([
    "open daily 00:00-23:00; compatible figure then public; closed 2027-10-05 12:00-14:00",
    "group Mites; activity hockey; ages 8-10; entitled 2 hours a week; session 45 minutes",
    "shares with Squirts",
    "group Squirts; activity hockey; ages 9-10; entitled 2 hours a week; shares with Mites",
    adults("League", "2 hours a season", "shares with Mites; shares with League"),
    adults("Figure", "2 hours a week", "available weekdays", "figure"),
    adults("Public", "2 hours a week", activity: "public"),
  ])
}

// A skates on Mondays at 10:00, B at 11:00 and C at 11:10. C needs no resurfacing only while B's
// ten minutes come between it and A, and there's no time for one. `entitled` is B's.
pub fn bridged(entitled: Str) -> List<Text> {
  [
    "open mon; compatible a then b; compatible b then c",
    adults("A", "1 hour a week", "available mon 10:00-11:00", "a"),
    adults("B", entitled, "session 10 minutes; available mon 11:00-11:10", "b"),
    adults("C", "30 minutes a week", "session 30 minutes; available mon 11:10-11:40", "c"),
  ]
}

// Enough rounds for the search to find a small town's best week. The command tries far more.
pub const ample_effort = 50

// This is for tests that any week will do for.
const low_effort = 2

// These three take the command's steps in order, each going one further than the last. This one
// builds the weeks and repeats them, around any closures and games.
pub fn plan_before_making_up(rink: Rink, effort: Size = low_effort) -> Plan {
  plan.repeat_weeks(week.build(rink, effort))
}

pub fn plan_before_trades(rink: Rink, effort: Size = low_effort) -> Plan {
  make_up.complete(rink, plan_before_making_up(rink, effort))
}

pub fn plan_after_trades(rink: Rink) -> Plan {
  make_up.trade_for_better_hours(rink, plan_before_trades(rink))
}

pub fn whole_report(made: Plan) -> Text { report.sections_text(made, report.usual_sections) }

// Returns the printed cancellations, without their year, month or padding.
pub fn rows(made: Plan) -> List<Text> {
  text = report.sections_text(made, [:canceled]).replace("2027-10-", "")
  text.lines()[1..].map(line => line.words().list().join(" "))
}
