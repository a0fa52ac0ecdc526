// Everything that the manager enters.
import time
import ./hours { Hours, Length, Span }
import ./season { Occurrence }

// A position in `Rink.groups`.
pub type GroupId = Size

// Groups with the same activity have the same id.
pub type ActivityId = Size

pub type WeekCount = Size where it >= 1

pub data Group {
  name: Text,
  activity: ActivityId,
  youngest_age: Size,
  entitlement: Size,  // minutes, over the whole season
  session: Length,
  available: Hours,
  preferred: Hours,
  shares_with: List<GroupId>,  // These groups may not have agreed in return.
}

// Children younger than `under` may skate only in these hours.
pub data AgeRule { under: Size, allowed: Hours }

// The rink is taken for `span` on each date from `first` to `last`.
pub data Closure { first: time.DayNumber, last: time.DayNumber, span: Span, reason: Text? }

pub data Rink {
  first_date: time.DayNumber,
  last_date: time.DayNumber,
  rotation: WeekCount?,  // the length of a term, if the season is cut into any
  open: Hours,
  prime: Hours,
  dawn: Hours,
  age_rules: List<AgeRule>,
  resurfacing: Length,
  wear_limit: Length,  // the most minutes that sessions in a row may skate on one surface
  compatible: List<(ActivityId, ActivityId)>,  // The second can use the ice that the first leaves.
  closures: List<Closure>,
  groups: List<Group>,
  games: Map<Occurrence, Int>,  // each game, with its line in the file
} where first_date <= last_date

pub fn Rink.day_count(self) -> Size { @last_date - @first_date + 1 }

// The last term may be shorter.
pub fn Rink.days_per_term(self) -> Int {
  if @rotation is some(weeks) { 7 * weeks } else { @day_count() }
}

// `at` counts days from the season's first, and the first term is 0.
pub fn Rink.term_of(self, at: Size) -> Size { at / @days_per_term() }

pub fn Rink.term_count(self) -> Size { @term_of(@day_count() - 1) + 1 }

// Returns the term's first date and its last.
pub fn Rink.dates_of(self, term: Size) -> (time.DayNumber, time.DayNumber) {
  require term < @term_count()

  first = @first_date + term * @days_per_term()
  (first, min(first + @days_per_term() - 1, @last_date))
}
