// Sees that a change to a term's week leaves no session at a worse hour while a better one is free.
part of week

// Moves sessions to free ice until none has a better hour to go to. Returns whether it moved any.
fn Rotation.settle(self, at: Size, edit draft: Draft) -> Bool {
  claim if is_legal_week(@rink, (old draft).days) { is_legal_week(@rink, draft.days) }

  var has_moved = false
  while @misplaced(at, draft) is some((from, to)) {
    if not (draft.remove(@rink, from) and draft.add(@rink, to)) { panic("the move was tried") }
    has_moved = true
  }

  has_moved
}

// Returns a session that the draft leaves with a better hour free, and that hour. The term had
// none, so one of the two is on a day that has changed.
fn Rotation.misplaced(self, at: Size, draft: Draft) -> (Spot, Spot)? {
  changed = draft.weekdays.filter(weekday => draft.days[weekday] != @terms[at].days[weekday])
  for spot in spots_in(draft.days) {
    if @excused.has(spot) or not draft.weekdays.has(spot.weekday) { continue }
    weekdays = if changed.has(spot.weekday) { draft.weekdays[..] } else { changed[..] }
    if draft.better_spot(@rink, spot, weekdays) is some(better) { return (spot, better) }
  }

  none
}

// Returns the best free time on these days with more prime time or less dawn, and neither worse. A
// session that has a day to itself doesn't go to one when its group already skates.
fn Draft.better_spot(self, rink: Rink, spot: Spot, weekdays: [Weekday]) -> Spot? {
  (stake, held) = (Stake(rink, spot.group), spot.tally(rink))
  if not stake.is_better(Tally { prime: held.minutes }, held) { return none }
  session = Session(rink, spot.group, :weekly)
  rest = try layout.without_session(
    rink,
    Day.weekly(spot.weekday),
    @days[spot.weekday],
    spot.start,
    session,
  )
  is_repeat = rest.any(slot => slot.has(spot.group))
  var options = List<Spot>()
  for weekday in weekdays {
    slots = if weekday == spot.weekday { rest[..] } else { @days[weekday][..] }
    if is_repeat or not slots.any(slot => slot.has(spot.group)) {
      options.append(spot.better_on(rink, weekday, slots))
    }
  }

  options.max_by(other => stake.worth(other.tally(rink)))
}

// Returns the free times among these slots with more prime time or less dawn, and neither worse.
fn Spot.better_on(self, rink: Rink, weekday: Weekday, slots: [Slot]) -> List<Spot> {
  (day, session) = (Day.weekly(weekday), Session(rink, @group, :weekly))
  (stake, held) = (Stake(rink, @group), @tally(rink))
  placement.free_starts(rink, day, slots, session)
    .map(start => Spot { weekday, start, group: @group })
    .filter(other => {
      offered = other.tally(rink)
      stake.is_better(offered, held)
        and not stake.is_better(held, offered)
        and layout.with_session(rink, day, slots, other.start, session) is not none
    })
}
