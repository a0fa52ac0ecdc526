// Everything that the manager enters.
import time
import ./hours { Hours, Length, Span }

// A position in `Rink.groups`.
pub type GroupId = Size

// Groups with the same activity have the same id.
pub type ActivityId = Size

pub data Group {
  name: Text,
  activity: ActivityId,
  youngest_age: Size,
  entitlement: Size,  // minutes, over the whole season
  session: Length,
  available: Hours,
  preferred: Hours,
  shares_with: List<GroupId>,  // These groups may not have agreed in return.
}

// Children younger than `under` may skate only in these hours.
pub data AgeRule { under: Size, allowed: Hours }

// The rink is taken for `span` on each date from `first` to `last`.
pub data Closure { first: time.DayNumber, last: time.DayNumber, span: Span, reason: Text? }

pub data Rink {
  first_date: time.DayNumber,
  last_date: time.DayNumber,
  open: Hours,
  prime: Hours,
  dawn: Hours,
  age_rules: List<AgeRule>,
  resurfacing: Length,
  wear_limit: Length,  // the most minutes that sessions in a row may skate on one surface
  compatible: List<(ActivityId, ActivityId)>,  // The second can use the ice that the first leaves.
  closures: List<Closure>,
  groups: List<Group>,
} where first_date <= last_date

pub fn Rink.day_count(self) -> Size { @last_date - @first_date + 1 }
