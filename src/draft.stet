// Edits a repeating week. No edit leaves a day that breaks a rule of the ice.
part of week

type Draft {
  days: Week,
  weekdays: List<Weekday>,  // A very short season doesn't have all seven.
  targets: List<Int>,       // each group's minutes in a full week
}

// A session of a repeating week.
type Spot { weekday: Weekday, start: Minute, group: GroupId }

fn spots_in(days: Week) -> List<Spot> {
  var spots = List<Spot>()
  for weekday, slots in days {
    for slot in slots {
      for session in slot.sessions {
        spots.push(Spot { weekday, start: slot.start, group: session.group })
      }
    }
  }

  spots
}

fn Spot.tally(self, rink: Rink) -> Tally {
  Tally {}.plus_session(rink, rink.groups[@group], @weekday, @start)
}

fn Draft.tallies(self, rink: Rink) -> List<Tally> {
  var tallies = List.filled(rink.groups.size, Tally {})
  for weekday, slots in @days { fairness.add_day(edit tallies, rink, weekday, slots) }
  tallies
}

fn Draft.add(edit self, rink: Rink, spot: Spot) -> Bool {
  claim if is_legal_week(rink, old @days) { is_legal_week(rink, @days) }

  session = Session(rink, spot.group, :weekly)
  day = Day.weekly(spot.weekday)
  @days[spot.weekday] =
    layout.with_session(rink, day, @days[spot.weekday], spot.start, session) else return false
  true
}

// Returns false if the day would break a rule without the session.
fn Draft.remove(edit self, rink: Rink, spot: Spot) -> Bool {
  claim if is_legal_week(rink, old @days) { is_legal_week(rink, @days) }

  session = Session(rink, spot.group, :weekly)
  day = Day.weekly(spot.weekday)
  @days[spot.weekday] =
    layout.without_session(rink, day, @days[spot.weekday], spot.start, session) else return false
  true
}

// Finds a new time for a session that has been removed. `tally` is what its group had before that.
fn Draft.place(
  edit self,
  rink: Rink,
  weekdays: [Weekday],
  spot: Spot,
  tally: Tally,
  edit rng: random.Rng,
) -> Bool {
  claim if is_legal_week(rink, old @days) { is_legal_week(rink, @days) }

  request = Request {
    session: Session(rink, spot.group, :weekly),
    tally: tally.minus(spot.tally(rink)),
    target: @targets[spot.group],
  }

  (weekday, found) = @best_place(rink, weekdays, request, 0.0, edit rng) else return false
  @days[weekday] = found.slots
  true
}

// Empties a run of slots, which is usually short.
fn Draft.remove_some(edit self, rink: Rink, weekday: Weekday, edit rng: random.Rng) {
  claim if is_legal_week(rink, old @days) { is_legal_week(rink, @days) }

  day = Day.weekly(weekday)
  edit slots = @days[weekday]
  count = rng.between(0, if rng.chance(0.1) { slots.size } else { min(slots.size, 3) })
  first = rng.between(0, slots.size - count)
  for slot in copy slots[first..first + count] {
    for session in slot.sessions {
      slots = layout.without_session(rink, day, slots, slot.start, session) else continue
    }
  }
}

// Gives a session to each group that wants one, in a random order, until no more fit on these days.
// `lean` is the points for each minute that a session starts later.
fn Draft.fill(edit self, rink: Rink, weekdays: [Weekday], edit rng: random.Rng, lean: F64 = 0.0) {
  claim if is_legal_week(rink, old @days) { is_legal_week(rink, @days) }

  var tallies = @tallies(rink)
  var waiting: List<GroupId> = List.filled_by(rink.groups.size, id => id)
  while not waiting.is_empty() {
    rng.shuffle(edit waiting)
    for id in replace(edit waiting, []) {
      if tallies[id].minutes >= @targets[id] { continue }
      group = rink.groups[id]
      session = Session { group: id, minutes: group.session, origin: :weekly }
      request = Request { session, tally: tallies[id], target: @targets[id] }
      (weekday, found) = @best_place(rink, weekdays, request, lean, edit rng) else continue
      tallies[id] = tallies[id].plus_session(rink, group, weekday, found.start)
      @days[weekday] = found.slots
      waiting.push(id)
    }
  }
}

fn Draft.best_place(
  self,
  rink: Rink,
  weekdays: [Weekday],
  request: Request,
  lean: F64,
  edit rng: random.Rng,
) -> (Weekday, Placement)? {
  claim if result is some((weekday, found)) { keeps_rules(rink, Day.weekly(weekday), found.slots) }

  var options = List<(Weekday, Placement)>()
  for weekday in weekdays {
    // The random point breaks ties.
    found = placement.best(
      rink,
      Day.weekly(weekday),
      @days[weekday],
      request,
      start => lean * F64(start) + rng.float(),
    )
    options.push((weekday, found else continue))
  }

  options.max_by(((_, found)) => found.gain)
}
