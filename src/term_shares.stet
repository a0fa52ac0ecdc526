// Accounts for what each group holds in each term and in the season, and says how much fairer a
// change to a term would be.
part of week

const days_per_week = 7

// What a group has in a term or a season. `worst` is its week's worst session, once for each day,
// so that no weekday gains by coming once more. `ice` counts its weekly minutes in the same way.
type Holding { total: Tally = Tally {}, worst: Tally = Tally {}, ice: Int = 0 }

// What a change to a term would leave each group with, if that differs from what it has.
type Outcome = List<(GroupId, Holding)>

// `dates` has how many of each weekday there are in the term. `weekly` has each group's tally for
// one week.
type Term {
  days: Week,
  dates: List<Int>,
  weekly: List<Tally>,
  holdings: List<Holding>,
  outcomes: Map<(Spot, Spot), Outcome?> = Map(),  // of exchanges, and none if one is impossible
}

fn Term.new(rink: Rink, stakes: [Stake], take days: Week, dates: [Int]) -> Term {
  claim identical(result.days, old days)

  var weekly = List.filled(rink.groups.size, Tally {}), total = copy weekly, worst = copy weekly
  for spot in spots_in(days) {
    (id, own) = (spot.group, spot.tally(rink))
    weekly[id] = weekly[id].plus(own, 1)
    total[id] = total[id].plus(own, dates[spot.weekday])
    worst[id] = worse_of(stakes[id], worst[id], own)
  }

  holdings = List.filled_by(rink.groups.size, id => Holding {
    total: total[id],
    worst: Tally {}.plus(worst[id], dates.sum()),
    ice: weekly[id].minutes * dates.sum(),
  })

  Term { days, dates, weekly, holdings }
}

// `so_far` is empty if there has been no session yet.
fn worse_of(stake: Stake, so_far: Tally, session: Tally) -> Tally {
  if so_far.minutes > 0 and stake.worth(so_far) <= stake.worth(session) { so_far } else { session }
}

fn Holding.plus(self, other: Holding, times: Int) -> Holding {
  Holding {
    total: @total.plus(other.total, times),
    worst: @worst.plus(other.worst, times),
    ice: @ice + times * other.ice,
  }
}

fn Term.outcome(self, next: Term) -> Outcome {
  var outcome = Outcome()
  for id, holding in next.holdings {
    if holding != @holdings[id] { outcome.push((id, holding)) }
  }

  outcome
}

// Counts the sessions that aren't their group's first of the day.
fn Term.repeats(self) -> Int {
  spots = spots_in(@days)
  spots.size - Set.of(spots.map(spot => (spot.weekday, spot.group))).size
}

// Returns whether any group has more ice, more prime time or less dawn in this week than the other.
fn Term.helps_anyone(self, other: Term, stakes: [Stake]) -> Bool {
  stakes.any(stake => stake.is_better(@weekly[stake.id], other.weekly[stake.id]))
}

// Returns what a group would have in the season, with this in one term.
fn Rotation.holding_with(self, at: Size, id: GroupId, next: Holding) -> Holding {
  @holdings[id].plus(@terms[at].holdings[id], -1).plus(next, 1)
}

fn Rotation.distance(self, id: GroupId, holding: Holding) -> F64 {
  @stakes[id].distance(@stakes[id].share(holding.total, holding.worst), @goal)
}

// Returns the points by which the season would be fairer with this in place of a term. Preferred
// hours and resurfacing don't count, so they can't keep the shares from coming out even.
fn Rotation.gain(self, at: Size, outcome: Outcome) -> F64 {
  var gain = 0.0, is_ice_lost = false, is_ice_gained = false
  for (id, next) in outcome {
    (before, after) = (@holdings[id], @holding_with(at, id, next))
    gain += @distance(id, before) - @distance(id, after)
    if before.ice == after.ice { continue }
    if after.ice < before.ice { is_ice_lost = true } else { is_ice_gained = true }
    gain += @gain_in_ice(id, before, after)
  }

  // No gain in prime time or dawn makes up for a session that goes to nobody.
  if is_ice_lost and not is_ice_gained { -F64.infinity() } else { gain }
}

// A holding's `ice` has a whole week's minutes for each day, so it's seven times what the group
// skates. The target is scaled up to match, and the points are scaled back down, to weigh as usual
// against prime time and dawn. The weekly target is rounded, and so can be above the entitlement.
fn Rotation.gain_in_ice(self, id: GroupId, before: Holding, after: Holding) -> F64 {
  target = max(days_per_week * @rink.groups[id].entitlement, @targets[id] * @rink.day_count())
  (ice_score(after.ice, target) - ice_score(before.ice, target)) / F64(days_per_week)
}

// Returns the points gained if the spot's group had `taken`, on this weekday, in place of `held`.
// `worst_other` is the worst of its other sessions in the week.
fn Rotation.gain_from_move(
  self,
  at: Size,
  spot: Spot,
  held: Tally,
  worst_other: Tally,
  weekday: Weekday,
  taken: Tally,
) -> F64 {
  (id, dates) = (spot.group, @terms[at].dates)
  var next = @terms[at].holdings[id]
  next.total = next.total.plus(held, -dates[spot.weekday]).plus(taken, dates[weekday])
  next.worst = Tally {}.plus(worse_of(@stakes[id], worst_other, taken), dates.sum())
  @distance(id, @holdings[id]) - @distance(id, @holding_with(at, id, next))
}

// Brings the goal down to the best shares that any group has. A goal at the mean would reward
// taking good ice from those above it and leaving it empty. One that stayed high would favor the
// groups that fit most minutes into a good hour. Returns whether it changed.
fn Rotation.lower_goal(edit self) -> Bool {
  shares = @stakes
    .filter(stake => @targets[stake.id] > 0)
    .map(stake => (stake, stake.share(@holdings[stake.id].total, @holdings[stake.id].worst)))
  most_prime =
    shares.filter(((stake, _)) => stake.wants_prime).map(((_, share)) => share.prime).max() else 0.0
  least_dawn = shares.map(((_, share)) => share.dawn).min() else 0.0
  before = @goal
  @goal = Share { prime: min(before.prime, most_prime), dawn: max(before.dawn, least_dawn) }
  @goal != before
}
