// Makes up lost time in a revision. Groups are counting on their published sessions, so this uses
// only free ice.
part of make_up

// Gives short groups the ice that's free on or after `from`, and moves no session. Canceled ones
// take place after all where they can, and then those in `urgent` are the first to be replaced.
pub fn top_up(rink: Rink, take plan: Plan, from: DayIndex, take urgent: Set<Occurrence>) -> Plan {
  claim identical(result.weeks, (old plan).weeks)
  claim only_adds_from((old plan).season, result.season, from)

  var planner = Planner { ..Planner(plan), from, urgent }

  // This repeats because a very short session can let the next one do without resurfacing.
  while planner.reinstate_unreplaced(rink)
    or planner.share_out_free_ice(rink)
    or planner.withdraw_cancellations() {}

  take planner.plan
}

// Returns whether there were any whose own time was free, and whose group was owed a session.
fn Planner.reinstate_unreplaced(edit self, rink: Rink) -> Bool {
  claim only_adds_from((old @plan).season, @plan.season, @from)

  count = @plan.cancellations.size
  var position = 0
  while position < @plan.cancellations.size {
    Cancellation { session, replacement, .. } = @plan.cancellations[position]
    if replacement is none and session.at >= @from and @plan.reinstate(position) {
      add_session(edit @tallies, rink, session)
    } else {
      position += 1
    }
  }

  @plan.cancellations.size < count
}
