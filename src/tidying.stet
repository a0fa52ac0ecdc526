// Tidies the cancellations and their replacements, after other changes have freed some ice. No
// group loses any minutes by it.
part of make_up

// Returns whether it changed anything.
fn Planner.tidy(edit self, rink: Rink) -> Bool {
  @withdraw_cancellations() or @move_back(rink) or @bring_nearer(rink)
}

// A group can be given the very time that it had lost, and then that session isn't canceled after
// all. Returns whether there were any.
fn Planner.withdraw_cancellations(edit self) -> Bool {
  claim keeps_minutes((old @plan).season, @plan.season)
  claim only_adds_from((old @plan).season, @plan.season, @from)

  count = @plan.cancellations.size
  for position in reverse 0..count {
    Cancellation { session, replacement, .. } = @plan.cancellations[position]
    if @plan.season.origin_of(session) is none { continue }
    if replacement is not none { insist(@plan.count_as_extra(position)) }

    // If that time made up for another cancellation, this one's replacement does so instead.
    if @plan.find_replaced_by(session) is some(other) {
      insist(@plan.count_as_extra(other))
      if replacement is some(spare) { insist(@plan.count_as_replacement(other, spare)) }
    }

    insist(@plan.count_as_weekly(position))
  }

  @plan.cancellations.size < count
}

// Lets moved sessions take place at their own times, where a later hand-over has made room. Returns
// whether there were any.
fn Planner.move_back(edit self, rink: Rink) -> Bool {
  claim keeps_minutes((old @plan).season, @plan.season)

  count = @plan.cancellations.size
  for position in reverse 0..count {
    Cancellation { session, replacement, .. } = @plan.cancellations[position]
    moved = replacement else continue
    if @plan.takers_on(moved.at).has(moved.group) { continue }
    if not @plan.remove_replacement(position) { continue }
    if @plan.reinstate(position) {
      subtract_session(edit @tallies, rink, moved)
      add_session(edit @tallies, rink, session)
    } else {
      insist(@plan.add_replacement(position, moved))
    }
  }

  @plan.cancellations.size < count
}

// Moves distant replacements to ice that has since come free near their dates. Returns whether it
// moved any.
fn Planner.bring_nearer(edit self, rink: Rink) -> Bool {
  claim keeps_minutes((old @plan).season, @plan.season)

  var has_moved = false
  for position in 0..@plan.cancellations.size {
    Occurrence { at: wanted, group, .. } = @plan.cancellations[position].session
    far = @plan.cancellations[position].replacement else continue
    if (far.at - wanted).abs() <= first_reach { continue }
    offer = @best_free_ice(rink, group, wanted, first_reach) else continue
    if is_behind_a_hand_over(@plan, far) { continue }
    if not @plan.remove_replacement(position) { continue }
    insist(@plan.add_replacement(position, offer.session))
    subtract_session(edit @tallies, rink, far)
    add_session(edit @tallies, rink, offer.session)
    has_moved = true
  }

  has_moved
}

// Returns whether a session would have been given up for nothing, if this one left its date.
fn is_behind_a_hand_over(plan: Plan, leaving: Occurrence) -> Bool {
  season = plan.season
  rest = leaving.removed_from(season, season.days[leaving.at]) else return false
  plan.cancellations.any(
    canceled => canceled.session.at == leaving.at
      and canceled.cause is :given_to(taker)
      and (taker == leaving.group or canceled.session.fits_among(season.rink, rest))
  )
}
