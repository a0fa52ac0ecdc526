// Reads the manager's file. README.md describes its lines.
part game_lines

import time
import unicode
import ./hours { Hours, Length, Minute, minutes_per_day, whole_day }
import ./ice_rules { is_closed, may_skate }
import ./notation { Mistake, expected, first_word, read_dates, read_hours, read_minutes }
import ./rink { ActivityId, AgeRule, Closure, Group, GroupId, Rink, WeekCount }
import ./season { Occurrence, Season, day_at }

// `line` is none if the problem is with the file as a whole.
pub data FileError { line: Int?, message: Text }

const required_for_rink: List<Text> = ["season", "open", "prime", "dawn", "under", "resurfacing"]
const required_for_group: List<Text> = ["activity", "ages", "entitled"]

const given_once: List<Text> = [
  "season", "resurfacing", "wear", "rotate", "activity", "ages", "entitled", "session",
]

// A name that can't be looked up until the whole file has been read.
type Mention { line: Int, name: Text }

// In a draft, a required line's field holds a placeholder until its keyword is in `seen`.
type GroupDraft {
  line: Int,
  name: Text,
  seen: Set<Text> = Set(),
  activity: Text = "",
  youngest_age: Size = 0,
  entitled: Size = 0,
  is_entitled_weekly: Bool = false,
  session: Length = 60,
  available: Hours = Hours(),
  preferred: Hours = Hours(),
  shares_with: List<Mention> = [],
  games_by_line: Map<Int, (time.DayNumber, Minute)> = Map(),
}

type Draft {
  seen: Set<Text> = Set(),
  first_date: time.DayNumber = 0,
  last_date: time.DayNumber = 0,
  rotation: WeekCount? = none,
  open: Hours = Hours(),
  prime: Hours = Hours(),
  dawn: Hours = Hours(),
  hours_by_age: Map<Size, Hours> = Map(),
  resurfacing: Length = 1,
  wear_limit: Length = minutes_per_day,
  compatible: List<(Mention, Mention)> = [],
  closures_by_line: Map<Int, Closure> = Map(),
  groups: List<GroupDraft> = [],
  ids_by_name: Map<Text, GroupId> = Map(),
}

pub fn parse(text: Str) -> Rink {
  var draft = Draft {}
  for index, line in text.trim_prefix("\u{feff}").lines() {
    draft.read_line(index + 1, line) catch mistake {
      fail FileError { line: index + 1, message: mistake.message }
    }
  }

  var rink = draft.finish()
  for id, group in draft.groups { add_games(edit rink, id, group) }
  check_games_together(rink)
  rink
}

// Drops any comment, and leaves one space between words. The # in "Squirts #2" isn't a comment.
fn content_of(line: Str) -> Text {
  if line.trim_start().starts_with("#") { return "" }
  words = line.words().list()
  words[..words.find("#") else words.size].join(" ")
}

fn Draft.read_line(edit self, line: Int, text: Str) {
  content = content_of(text)
  if content.chars.any(c => c.is_unsafe_to_print()) {
    fail Mistake { message: "there's a control character in this line" }
  }

  (keyword, rest) = first_word(content)
  match keyword {
    "" => {}
    "group" => @start_group(line, rest)
    "activity" | "ages" | "entitled" | "session" | "available" | "prefers" | "shares" | "game" => {
      if @groups.is_empty() {
        fail Mistake { message: "\"{keyword}\" must follow a group line" }
      }

      @groups[@groups.size - 1].read_setting(line, keyword, rest)
    }
    else => @read_setting(line, keyword, rest)
  }
}

fn mark_seen(edit seen: Set<Text>, keyword: Str) {
  if seen.has(keyword) and given_once.has(keyword) {
    fail Mistake { message: "\"{keyword}\" is given twice" }
  }

  seen.add(keyword)
}

fn Draft.read_setting(edit self, line: Int, keyword: Str, rest: Str) {
  mark_seen(edit @seen, keyword)
  match keyword {
    "season" => {
      (first, last, extra) = read_dates(rest)
      if not extra.is_empty() or not rest.contains(" to ") { fail expected("DATE to DATE", rest) }
      @first_date = first
      @last_date = last
    }
    "rotate" => @rotation = read_rotation(rest)
    "open" => read_hours(rest, edit @open)
    "prime" => read_hours(rest, edit @prime)
    "dawn" => read_hours(rest, edit @dawn)
    "under" => {
      (age, allowed) = first_word(rest)
      read_hours(allowed, edit @hours_by_age.get_or_insert(notation.read_age(age), Hours()))
    }
    "resurfacing" => @resurfacing = read_length(rest)
    "wear" => @wear_limit = read_length(rest)
    "compatible" => {
      (earlier, some(later)) =
        rest.cut_text(" then ") else fail expected("ACTIVITY then ACTIVITY", rest)

      @compatible.push((Mention { line, name: earlier }, Mention { line, name: later }))
    }
    "closed" => @closures_by_line[line] = read_closure(rest)
    else => fail Mistake { message: "a line can't begin with \"{keyword}\"" }
  }
}

fn Draft.start_group(edit self, line: Int, name: Str) {
  key = unicode.name_key(name)
  if key.is_empty() { fail expected("the group's name", name) }
  if @ids_by_name.has(key) {
    fail Mistake { message: "there's already a group named \"{name}\"" }
  }

  @ids_by_name[key] = @groups.size
  @groups.push(GroupDraft { line, name })
}

fn GroupDraft.read_setting(edit self, line: Int, keyword: Str, rest: Str) {
  mark_seen(edit @seen, keyword)
  match keyword {
    "activity" => {
      @activity = unicode.name_key(rest)
      if @activity.is_empty() { fail expected("an activity, such as hockey", rest) }
    }
    "ages" => @youngest_age = notation.read_youngest_age(rest)
    "entitled" => {
      @is_entitled_weekly = rest.ends_with(" a week")
      amount = rest.strip_suffix(" a week") else rest.strip_suffix(" a season")
      @entitled = read_minutes(amount else fail expected("AMOUNT a week or AMOUNT a season", rest))
    }
    "session" => @session = read_length(rest)
    "available" => read_hours(rest, edit @available)
    "prefers" => read_hours(rest, edit @preferred)
    "shares" => {
      name = rest.strip_prefix("with ") else fail expected("with GROUP", rest)
      @shares_with.push(Mention { line, name })
    }
    "game" => @games_by_line[line] = notation.read_date_and_time(rest)
    else => panic("read_line passes on only a group's keywords")
  }
}

fn read_length(text: Str) -> Length {
  Length.of(read_minutes(text)) else fail expected("1 minute to 24 hours", text)
}

// Reads "every 8 weeks".
fn read_rotation(text: Str) -> WeekCount {
  mistake = expected("a whole number of weeks from 1 up, such as every 8 weeks", text)
  ["every", count, "week" | "weeks"] = text.words().list() else fail mistake
  WeekCount.of(count.parse_digits(10) else fail mistake) else fail mistake
}

// Reads "DATE [to DATE] [TIMES] [for REASON]".
fn read_closure(text: Str) -> Closure {
  (first, last, rest) = read_dates(text)
  (times, reason) = rest.cut_text("for ")
  if notation.find_date_or_span(reason else "") is some(found) {
    fail Mistake { message: "dates and times go before \"for\", but \"{found}\" is after it" }
  }

  span = if times.is_empty() { whole_day } else { notation.read_span(times.trim()) }
  Closure { first, last, span, reason }
}

fn Draft.finish(self) -> Rink {
  if required_for_rink.first_where(keyword => not @seen.has(keyword)) is some(missing) {
    fail FileError { line: none, message: "there's no \"{missing}\" line" }
  }

  // Such a closure probably has the wrong year, and ignoring it would book over a tournament.
  for line, closure in @closures_by_line {
    if closure.last < @first_date or @last_date < closure.first {
      fail FileError { line, message: "this closure is outside the season" }
    }
  }

  Rink {
    first_date: @first_date,
    last_date: @last_date,
    rotation: @rotation,
    open: @open,
    prime: @prime,
    dawn: @dawn,
    age_rules: @hours_by_age.map((under, allowed) => AgeRule { under, allowed }),
    resurfacing: @resurfacing,
    wear_limit: @wear_limit,
    groups: @groups.map(group => @finish_group(group)),
    compatible: @compatible.map(((earlier, later)) => (@activity_id(earlier), @activity_id(later))),
    closures: @closures_by_line.values(),
    games: Map(),
  }
}

fn Draft.finish_group(self, group: GroupDraft) -> Group {
  line = group.line
  if required_for_group.first_where(keyword => not group.seen.has(keyword)) is some(missing) {
    fail FileError { line, message: "{group.name} has no \"{missing}\" line" }
  }

  days = @last_date - @first_date + 1
  minutes = if group.is_entitled_weekly {
    i128(group.entitled) * days / 7
  } else {
    i128(group.entitled)
  }

  Group {
    name: group.name,
    activity: @activity_id(Mention { line, name: group.activity }),
    youngest_age: group.youngest_age,
    entitlement: Size.of(minutes) else fail FileError { line, message: "too many hours to count" },
    session: group.session,
    available: if group.available.is_empty() { Hours.daily(whole_day) } else { group.available },
    preferred: group.preferred,
    shares_with: group.shares_with.map(partner => @group_id(partner)),
  }
}

fn Draft.group_id(self, mention: Mention) -> GroupId {
  @ids_by_name.get(unicode.name_key(mention.name))
    else fail FileError { line: mention.line, message: "there's no group named \"{mention.name}\"" }
}

// An activity's id is the position of the first group that has it.
fn Draft.activity_id(self, mention: Mention) -> ActivityId {
  key = unicode.name_key(mention.name)
  @groups.find_where(group => group.activity == key)
    else fail FileError { line: mention.line, message: "no group's activity is \"{mention.name}\"" }
}
