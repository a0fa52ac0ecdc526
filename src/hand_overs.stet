// In a hand-over, better served groups give up sessions on one date, for a short group that no free
// ice fits.
part of make_up

// The offer holds only once the displaced sessions have gone.
type HandOver { offer: Offer, displaced: List<Occurrence> }

// Gives one session at a time to the neediest group that others can make room for. Returns whether
// it gave any.
fn Planner.make_hand_overs(edit self, rink: Rink) -> Bool {
  var waiting = every_group(rink), has_given = false
  while @neediest(edit waiting) is some(id) {
    // An earlier hand-over may have freed more ice than its taker needed.
    is_served = if @has_free_ice(rink, id) {
      @give_free_ice(rink, id)
    } else {
      @hand_over_to(rink, id)
    }

    if is_served { has_given = true } else { waiting.retain(each => each != id) }
  }

  has_given
}

// Gives the group one session. Returns false if nobody can make room for it.
fn Planner.hand_over_to(edit self, rink: Rink, id: GroupId) -> Bool {
  wanted = @wanted_date(rink, id)
  for reach in reaches(rink) {
    hand_over = @best_hand_over(rink, id, wanted, reach) else continue
    @accept_hand_over(rink, hand_over)
    return true
  }

  false
}

// Looks at the dates up to `reach` days either side of the wanted one.
fn Planner.best_hand_over(
  self,
  rink: Rink,
  id: GroupId,
  wanted: DayIndex,
  reach: Int,
) -> HandOver? {
  request = Request.for_extra(rink, id, @tallies[id])
  var options = List<HandOver>()
  for at in max(wanted - reach, @from)..min(wanted + reach + 1, rink.day_count()) {
    held = displaceable_on(@plan, at)
    for first in 0..held.size {
      options.push(
        hand_over_in_place_of(@plan.season, held[first..], request, wanted) else continue
      )
    }
  }

  options.max_by(option => @rank_hand_over(option))
}

// The best one displaces the fewest sessions, and then those of the groups that are best served.
// Then it gains the most, less what those groups lose.
fn Planner.rank_hand_over(self, hand_over: HandOver) -> (Int, F64, F64) {
  HandOver { offer, displaced } = hand_over
  (
    -displaced.size,
    displaced.sum(held => served(@plan.season, held.group)),
    offer.gain - displaced.sum(held => @points_lost_with(held)),
  )
}

fn Planner.points_lost_with(self, held: Occurrence) -> F64 {
  rink = @plan.season.rink
  (group, tally) = (rink.groups[held.group], @tallies[held.group])
  group_score(rink, group, tally, group.entitlement)
    - group_score(rink, group, tally.minus(tally_of(rink, held)), group.entitlement)
}

// A game stays. So does a replacement or an extra if a session was given up for it, as that would
// have been for nothing.
fn displaceable_on(plan: Plan, at: DayIndex) -> List<Occurrence> {
  takers = plan.takers_on(at)
  plan.season.days[at].flat_map(
    slot => slot.sessions
      .filter(session => session.origin is not :game)
      .filter(session => session.origin is :weekly or not takers.has(session.group))
      .map(session => Occurrence { at, start: slot.start, group: session.group })
  )
}

// Clears a day's sessions from the start of `run` until there's room for the one that's requested.
fn hand_over_in_place_of(
  season: Season,
  run: [Occurrence],
  request: Request,
  wanted: DayIndex,
) -> HandOver? {
  if not can_give_up(season, run[..1], request.session.group) { return none }  // This saves a copy.
  rink = season.rink
  first = run[0]
  too_late = out_of_reach(rink, first, request.session.group)
  var rest = copy season.days[first.at], displaced = List<Occurrence>()
  for last, held in run {
    if held.start >= too_late or not can_give_up(season, run[..last + 1], request.session.group) {
      break
    }

    // A very short session that keeps two others apart may be able to leave once the later one has.
    for leaving in reverse run[..last + 1] {
      if displaced.has(leaving) { continue }
      rest = leaving.removed_from(season, rest) else continue
      displaced.push(leaving)
    }

    if offer_among(rink, held.at, rest, request, wanted) is some(offer) {
      return HandOver { offer, displaced }
    }
  }

  none
}

// Groups give up sessions only if they stay better served than the needy one is now. If they never
// did, a group that missed the last place in the week would get nothing all season, and a
// tournament would fall only on the groups that skate on its days.
fn can_give_up(season: Season, sessions: [Occurrence], needy: GroupId) -> Bool {
  sessions.all(held => {
    account = season.account(held.group)
    lost =
      sessions.count(other => other.group == held.group) * season.rink.groups[held.group].session
    F64(account.allotted - lost) / F64(account.entitled) > served(season, needy)
  })
}

fn Planner.accept_hand_over(edit self, rink: Rink, hand_over: HandOver) {
  taken = hand_over.offer.session
  var cleared = List<(Occurrence, Purpose)>()
  for held in hand_over.displaced {
    purpose = @purpose_of(held)
    insist(@clear(held, purpose, taken.group))
    cleared.push((held, purpose))
  }

  @give(rink, taken)

  // A whole run of sessions is cleared, and some of them may not have been in the way.
  for (held, purpose) in cleared.sorted_by(((each, _)) => each.start) {
    if not @book(held, purpose) { subtract_session(edit @tallies, rink, held) }
  }
}
