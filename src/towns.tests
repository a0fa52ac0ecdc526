// Generated towns for the audit in audit/. A town writes its own file, and says what that
// file allows without calling the program.
import random
import time
import ./rink { Rink }
import ./rink_file

pub type Choice = Int where 0 <= it < 4
pub type WideChoice = Int where 0 <= it < 7

// Club n is named Gn. It agrees to share with each club whose bit is set in `partners`.
pub data Club {
  age: Choice,
  activity: Choice,
  length: Choice,
  entitled: u8,
  is_weekly: Bool,
  partners: u8,
  comes: Choice,
  prefers: Choice,
}

pub data Event { day: u8, dates: Choice, from: u8, length: u8, kind: Choice }

pub type Start = Int where 0 <= it < 1440
pub data Game { day: u8, start: Start, club: Choice }

pub data Town {
  clubs: [Club; 4],
  events: List<Event>,
  monday: Choice,
  first_weekday: WideChoice,
  length: WideChoice,
  opens: Choice,
  open_days: Choice,
  children: Choice,
  resurfacing: Choice,
  has_second_pair: Bool,
  rotates_every: WideChoice = 0,  // weeks, or 0 if it doesn't rotate
  games: List<Game> = [],
}

// The same minutes on each weekday from `first` to `last`, which may run past Sunday.
pub type Window { first: Int, last: Int, start: Int, end: Int }

const day_names: [Str; 7] = ["Mon", "Tue", "Wed", "Thu", "Fri", "Sat", "Sun"]

// `from` and `to` are as on a clock, so 1730 is 17:30.
fn window(first: Int, last: Int, from: Int, to: Int) -> Window {
  Window { first, last, start: from / 100 * 60 + from % 100, end: to / 100 * 60 + to % 100 }
}

fn daily(from: Int, to: Int) -> Window { window(0, 6, from, to) }

pub fn is_within(windows: [Window], weekday: Int, minute: Int) -> Bool {
  windows.any(
    hours => hours.start <= minute < hours.end
      and (weekday - hours.first).floor_mod(7) <= (hours.last - hours.first).floor_mod(7)
  )
}

pub const any_time: List<Window> = [daily(0, 2400)]
pub const prime: List<Window> = [daily(1700, 2000), window(5, 6, 900, 1730)]
pub const dawn: List<Window> = [daily(500, 700), window(6, 6, 700, 800)]

pub fn Club.minutes(self) -> Int { [60, 45, 130, 15][@length] }
fn Club.youngest(self) -> Int { [8, 9, 12, 13][@age] }

// It's empty if the club can always come.
fn Club.available(self) -> List<Window> {
  match @comes {
    0 | 1 => []
    2 => [daily(1730, 2400)]
    else => [window(0, 0, 0, 1800), window(4, 1, 1745, 2400)]
  }
}

pub fn Club.preferred(self) -> List<Window> {
  match @prefers {
    0 => [daily(1800, 2200)]
    1 => [window(0, 0, 1700, 1830), window(6, 1, 1800, 1900)]
    2 => [window(0, 4, 600, 830)]
    else => []
  }
}

pub fn Club.wants_prime(self) -> Bool { @prefers != 2 }

fn Event.is_all_day(self) -> Bool { @kind == 3 }

pub fn Event.start(self) -> Int {
  if @is_all_day() { 0 } else { 300 + 4 * Int(@from) }
}

pub fn Event.end(self) -> Int {
  if @is_all_day() { 1440 } else { min(@start() + 3 * Int(@length) + 1, 1440) }
}

pub fn Event.overlaps(self, start: Int, end: Int) -> Bool { start < @end() and @start() < end }

pub fn Event.reason(self) -> Text {
  if @kind == 0 { "" } else { " for Cup {@day}" }
}

pub fn Town.day_count(self) -> Int { [16, 30, 1, 3, 7, 23, 42][@length] }
pub fn Town.pause(self) -> Int { [15, 10, 12, 20][@resurfacing] }

// Seasons cross a leap day, the start of 1970, and a century's February that has no leap day.
fn Town.date(self, day: Int) -> time.Date {
  monday = time.Date.parse(["2027-10-04", "2028-02-21", "1969-12-22", "2100-02-22"][@monday])
  monday?.plus_days(@first_weekday + day) else panic("these are dates")
}

// Here and below, `day` counts from the season's first.
pub fn Town.weekday(self, day: Int) -> Int { (@first_weekday + day) % 7 }
pub fn Town.heading(self, day: Int) -> Text { "{day_names[@weekday(day)]} {@date(day)}" }

pub fn Town.term(self, day: Int) -> Int {
  if @rotates_every == 0 { 0 } else { day / 7 / @rotates_every }
}

// A town that doesn't rotate has none.
pub fn Town.term_headings(self) -> List<Text> {
  if @rotates_every == 0 { return [] }
  List
    .filled_by(@day_count(), day => day)
    .chunks_by(day => @term(day))
    .map(
      days => "Term {@term(days[0]) + 1}: {@heading(days[0])} to {@heading(days[days.size - 1])}"
    )
}

// Returns an event's first day and its last. Either may be outside the season.
fn Town.days_of(self, event: Event) -> (Int, Int) {
  day = Int(event.day) % @day_count()
  (day - [0, 0, 1, 2][event.dates], day + [0, 0, 1, 7][event.dates])
}

pub fn Town.events_on(self, day: Int) -> List<Event> {
  @events.filter(event => @days_of(event).0 <= day <= @days_of(event).1)
}

pub fn Town.entitlement(self, id: Int) -> Int {
  club = @clubs[id]
  if club.is_weekly { Int(club.entitled) * @day_count() / 7 } else { 5 * Int(club.entitled) }
}

fn Town.open(self) -> List<Window> {
  (from, to) = [(1700, 1900), (1600, 2200), (530, 1000), (500, 2300)][@opens]
  match @open_days {
    0 => [window(6, 1, from, to)]
    1 => [window(0, 0, from, to)]
    2 => [window(2, 4, from, to), window(4, 4, 0, 100), window(4, 4, 2200, 2400)]
    else => [window(4, 4, from, to), window(5, 5, 900, 1115)]
  }
}

// Returns each age, with the hours of the children under it.
fn Town.age_rules(self) -> List<(Int, List<Window>)> {
  match @children {
    0 => [(9, [daily(800, 1900)]), (13, [daily(700, 2100)])]
    1 => [(9, [window(0, 4, 1600, 1830), window(5, 6, 800, 1200)]), (13, [daily(700, 2100)])]
    2 => [(13, [window(1, 5, 630, 2000)]), (9, [window(4, 1, 600, 2100)])]
    else => [(10, [daily(900, 1730), window(0, 0, 1730, 1900), window(4, 5, 1700, 2000)])]
  }
}

// Returns whether the club may be on the ice at this minute, if there's no event.
pub fn Town.allows(self, id: Int, weekday: Int, minute: Int) -> Bool {
  club = @clubs[id]
  is_within(@open(), weekday, minute)
    and (club.available().is_empty() or is_within(club.available(), weekday, minute))
    and @age_rules()
      .all(((age, hours)) => club.youngest() >= age or is_within(hours, weekday, minute))
}

// Returns each minute at which the club could start a session, if it had the rink to itself.
pub fn Town.starts(self, id: Int, weekday: Int) -> List<Int> {
  var starts = List<Int>(), allowed_ahead = 0
  for minute in reverse 0..1440 {
    allowed_ahead = if @allows(id, weekday, minute) { allowed_ahead + 1 } else { 0 }
    if allowed_ahead >= @clubs[id].minutes() { starts.push(minute) }
  }

  starts
}

fn Town.agrees(self, id: Int, other: Int) -> Bool { (@clubs[id].partners >> other) % 2 == 1 }

pub fn Town.may_share(self, clubs: [Int]) -> Bool {
  clubs.size == 1 or (clubs is [a, b] and a != b and @agrees(a, b) and @agrees(b, a))
}

fn Town.compatible(self) -> List<(Choice, Choice)> {
  List.filled_by(
    if @has_second_pair { 2 } else { 1 },
    id => (@clubs[id].activity, @clubs[id + 1].activity),
  )
}

pub fn Town.can_follow(self, earlier: Int, later: Int) -> Bool {
  pair = (@clubs[earlier].activity, @clubs[later].activity)
  pair.0 == pair.1 or @compatible().has(pair)
}

pub fn Town.can_all_follow(self, earlier: [Int], later: [Int]) -> Bool {
  earlier.all(first => later.all(second => @can_follow(first, second)))
}

pub fn times(start: Int, end: Int) -> Text {
  [start, end].map(minute => "{(minute / 60).zero_pad(2)}:{(minute % 60).zero_pad(2)}").join("-")
}

fn lines_for(keyword: Str, windows: [Window]) -> Text {
  var text = ""
  for hours in windows {
    days = "{day_names[hours.first]}-{day_names[hours.last]}"
    text += "{keyword} {days} {times(hours.start, hours.end)}\n"
  }

  text
}

pub fn Town.file(self) -> Text {
  var text = "season {@date(0)} to {@date(@day_count() - 1)}\n"
  text += lines_for("open", @open()) + lines_for("prime", prime) + lines_for("dawn", dawn)
  text += "resurfacing {@pause()} minutes\nwear 2 hours\n"
  if @rotates_every > 0 { text += "rotate every {@rotates_every} weeks\n" }
  for (age, hours) in @age_rules() { text += lines_for("under {age}", hours) }
  for (earlier, later) in @compatible() { text += "compatible a{earlier} then a{later}\n" }
  for event in @events {
    (first, last) = @days_of(event)
    text += "closed {@date(first)}"
    if last > first { text += " to {@date(last)}" }
    if not event.is_all_day() { text += " {times(event.start(), event.end())}" }
    text += "{event.reason()}\n"
  }

  for id, club in @clubs {
    text += "group G{id}\nactivity a{club.activity}\nages {club.youngest()}+\n"
    text += if club.is_weekly {
      "entitled {club.entitled} minutes a week\n"
    } else {
      "entitled {@entitlement(id)} minutes a season\n"
    }

    text += "session {club.minutes()} minutes\n"
    text += lines_for("prefers", club.preferred()) + lines_for("available", club.available())
    for other in 0..4 {
      if @agrees(id, other) { text += "shares with G{other}\n" }
    }

    for game in @games.filter(game => game.club == id) {
      text += "game {@date(game.day)} {times(game.start, game.start)[..5]}\n"
    }
  }

  text
}

// The file as the program reads it. That's for planning a season, and never for checking one.
pub fn Town.rink(self) -> Rink { rink_file.parse(@file()) }

// Generated values lean toward small numbers, and so toward idle rinks. This draws a town evenly,
// so that its clubs usually compete for the ice.
pub fn busy_town(seed: u32) -> Town {
  var rng = random.new(seed)
  Town {
    clubs: [any_club(edit rng), any_club(edit rng), any_club(edit rng), any_club(edit rng)],
    events: List.filled_by(rng.below(5), _ => Event {
      day: u8(rng.below(256)),
      dates: rng.below(4),
      from: u8(rng.below(256)),
      length: u8(rng.below(256)),
      kind: rng.below(4),
    }),
    monday: rng.below(4),
    first_weekday: rng.below(7),
    length: rng.below(7),
    opens: rng.below(4),
    open_days: rng.below(4),
    children: rng.below(4),
    resurfacing: rng.below(4),
    has_second_pair: rng.chance(0.5),
  }
}

// Here two weekly clubs want most of the good hours, and two have too little time for a place in
// the week.
pub fn town_with_small_clubs(seed: u32) -> Town {
  var town = Town { ..busy_town(seed), length: 6 }
  town.opens = if town.opens < 2 { 1 } else { 3 }
  town.open_days = if town.open_days < 3 { 1 } else { 3 }
  for id, edit club in town.clubs {
    club.is_weekly = id < 2
    club.entitled = if club.is_weekly { club.entitled | 128 } else { u8(2 * club.minutes() / 5) }
  }

  town
}

// Here clubs of one activity skate back to back, so that wear decides what fits beside a game, and
// most have more weekly sessions than they're entitled to.
pub fn town_with_worn_ice(seed: u32) -> Town {
  var town = Town { ..busy_town(seed), length: 5, opens: 1, open_days: 1 }
  for edit club in town.clubs {
    club = Club { ..club, age: 3, activity: 0, comes: 0, length: club.length % 2, is_weekly: true }
    club.entitled = 30 + club.entitled % 60
  }

  town
}

// It has several terms, and the last is often shorter.
pub fn Town.rotating(self, seed: u32) -> Town {
  Town { ..self, length: [0, 1, 5, 6][seed % 4], rotates_every: [1, 1, 2][seed % 3] }
}

// Two in five have small clubs, and two in seven rotate.
pub fn any_town(seed: u32) -> Town {
  town = if seed % 5 < 2 { town_with_small_clubs(seed) } else { busy_town(seed) }
  if seed % 7 < 2 { town.rotating(seed) } else { town }
}

// Adds and lifts events, changes entitlements, opens more hours and drops games, as a manager
// might.
pub fn Town.edited(self, edit rng: random.Rng) -> Town {
  other = busy_town(u32(rng.below(1 << 32)))
  var town = copy self
  town.events = (other.events + @events).filter(_ => rng.chance(0.6))
  if rng.chance(0.2) { town.opens = 3 }
  for id, edit club in town.clubs {
    if rng.chance(0.3) { club.entitled = other.clubs[id].entitled }
  }

  town.games.retain(_ => rng.chance(0.7))
  town
}

fn any_club(edit rng: random.Rng) -> Club {
  Club {
    age: rng.below(4),
    activity: rng.below(4),
    length: rng.below(4),
    entitled: u8(rng.below(256)),
    is_weekly: rng.chance(0.5),
    partners: u8(rng.below(16)),
    comes: rng.below(4),
    prefers: rng.below(4),
  }
}
