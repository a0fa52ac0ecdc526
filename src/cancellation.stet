// A session that doesn't take place, why not, and what makes up for it.
import ./rink { GroupId, Rink }
import ./season { Occurrence }

pub type Cause =
  | closed(reason: Text?)
  | closure_lifted  // It was published as closed, and no closure touches it now.
  | no_time_to_resurface
  | given_to(GroupId)
  | game_for(GroupId)
  | beyond_entitlement  // Every week's session would add up to more than the group is entitled to.

pub data Cancellation { session: Occurrence, cause: Cause, replacement: Occurrence? = none }

// Returns whether it was given to this session's group, on this session's date.
pub fn Cancellation.is_given_for(self, taken: Occurrence) -> Bool {
  @session.at == taken.at and @cause == :given_to(taken.group)
}

pub spec fn times_listed(cancellations: [Cancellation], session: Occurrence) -> Int {
  cancellations.count(canceled => canceled.session == session)
}

pub spec fn blames_a_real_closure(rink: Rink, canceled: Cancellation) -> Bool {
  Occurrence { at, start, group } = canceled.session
  :closed(reason) = canceled.cause else return true
  group < rink.groups.size and any closure in rink.closures {
    closure.reason == reason
      and closure.first <= rink.first_date + at <= closure.last
      and start < closure.span.end
      and closure.span.start < start + rink.groups[group].session
  }
}

// This is what's known of the cancellations while the week is being repeated.
pub spec fn are_new(rink: Rink, cancellations: [Cancellation]) -> Bool {
  every canceled in cancellations {
    canceled.replacement is none and blames_a_real_closure(rink, canceled)
  }
}
