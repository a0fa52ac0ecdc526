// A group with no place in the week has only extra sessions, on whatever ice was left. It trades
// single dates with other groups until it has its part of prime time, and no more than its part of
// dawn.
part of make_up

// The points for each minute of progress, which outweigh all else about a start.
const progress_value = 1e6

// The most points lost for each minute that's taken from a group that has given some already.
const asking_again_cost = 3.0

// What a small group is due, in minutes. If `may_exceed`, it can go past `most_prime` to leave
// dawn.
type Due { prime: Int, most_prime: Int, dawn: Int, may_exceed: Bool = false }

type Move { from: Occurrence, to: Occurrence } where from.group == to.group

// A small group's move, and then those of the sessions that make way for it. `days` has the dates
// that it changes, and `tallies` is what each group would have.
type Trade { moves: List<Move> = [], days: Map<DayIndex, List<Slot>> = Map(), tallies: List<Tally> }

pub fn trade_for_better_hours(rink: Rink, take plan: Plan) -> Plan {
  claim identical(result.weeks, (old plan).weeks)

  // Trading costs no group any of its minutes.
  claim keeps_minutes((old plan).season, result.season)

  var planner = Planner(plan)

  // A trade can leave free ice, which is used as any is. But no hand-over follows, since then the
  // trade would have cost its giver a session. This ends because each trade raises the small
  // groups' total score.
  while planner.serve_small_groups(rink) {
    while planner.share_out_free_ice(rink) or planner.tidy(rink) {}
  }

  take planner.plan
}

// Makes one trade at a time for whoever is furthest from its due. Returns whether it made any.
fn Planner.serve_small_groups(edit self, rink: Rink) -> Bool {
  claim keeps_minutes((old @plan).season, @plan.season)

  var waiting = every_group(rink), has_traded = false
  waiting.retain(id => not @plan.weeks.has_place_for(id) and @tallies[id].minutes > 0)
  loop {
    neediest = waiting.find_max_by(
      id => F64(@due(rink, id).missed_by(@tallies[id])) / F64(rink.groups[id].entitlement)
    ) else return has_traded

    if @find_trade(rink, waiting[neediest]) is some(trade) {
      @accept_trade(rink, trade.moves)
      has_traded = true
    } else {
      _ = waiting.remove(neediest)
    }
  }
}

// Returns the group's part of the prime time and dawn that are given out, to the nearest session.
fn Planner.due(self, rink: Rink, id: GroupId) -> Due {
  group = rink.groups[id]
  prime = if fairness.wants_prime(rink, group) { @tallies.sum(tally => tally.prime) } else { 0 }
  most_prime = half_a_session_over_part(rink, group, prime)
  most_dawn = half_a_session_over_part(rink, group, @tallies.sum(tally => tally.dawn))
  Due {
    prime: most_prime / group.session * group.session,
    most_prime,
    dawn: most_dawn / group.session * group.session,
  }
}

fn half_a_session_over_part(rink: Rink, group: Group, minutes: Int) -> Int {
  entitled = rink.groups.sum(each => i128(each.entitlement))
  Int((2 * i128(minutes) * group.entitlement + entitled * group.session) / (2 * entitled))
}

fn Due.missed_by(self, tally: Tally) -> Int {
  max(@prime - tally.prime, 0) + max(tally.unwanted_dawn - @dawn, 0)
}

fn Due.is_exceeded(self, before: Tally, after: Tally) -> Bool {
  after.prime > max(@most_prime, before.prime)
}

// Returns how many minutes nearer to its due a change brings the group.
fn Due.progress(self, before: Tally, after: Tally) -> Int {
  if @is_exceeded(before, after) and not @may_exceed { return 0 }
  @missed_by(before) - @missed_by(after)
}

fn Planner.find_trade(self, rink: Rink, id: GroupId) -> Trade? {
  due = @due(rink, id)
  if @nearest_trade(rink, id, due) is some(trade) { return trade }
  if @tallies[id].unwanted_dawn <= due.dawn { return none }
  @nearest_trade(rink, id, Due { ..due, may_exceed: true })
}

fn Planner.nearest_trade(self, rink: Rink, id: GroupId, due: Due) -> Trade? {
  var sessions = @sessions_to_leave(rink, id, due), reach = first_reach
  loop {
    for leaving in sessions {
      if @best_trade(rink, leaving, reach, due) is some(trade) { return trade }
    }

    if reach >= rink.day_count() { return none }
    reach *= 2

    // No giver from further off can use the ice that's left, so one session of each kind will do.
    sessions.retain(session => not @plan.takers_on(session.at).has(id))
    sessions.dedup_by(session => tally_of(rink, session))
  }
}

// Returns the group's sessions that it would gain by leaving, with those that it should leave first
// at the front. It keeps the dawn that's its part, and the hours that it prefers, if it can.
fn Planner.sessions_to_leave(self, rink: Rink, id: GroupId, due: Due) -> List<Occurrence> {
  (group, tally) = (rink.groups[id], @tallies[id])
  taken = @plan.cancellations.count(canceled => canceled.cause == :given_to(id))

  // Each group starts at another turn, so that they don't all trade in the same weeks.
  wanted = @spread_date(rink, id * (tally.minutes / group.session) + taken)
  var ranked = List<((Int, Int, Int, Int, Int), Occurrence)>()
  for at, slots in @plan.season.days {
    for slot in slots {
      if not slot.has(id) { continue }

      // With two sessions on a date, there's no telling which of them another was given up for.
      if slots.count(each => each.has(id)) > 1 and @plan.takers_on(at).has(id) { continue }
      session = Occurrence { at, start: slot.start, group: id }
      if rink.games.has(session) { continue }
      own = tally_of(rink, session)
      rest = tally.minus(own)
      missed = due.missed_by(Tally { ..rest, prime: rest.prime + group.session })
      if missed < due.missed_by(tally) {
        rank = (missed, own.unwanted_dawn, own.prime, own.preferred, (at - wanted).abs())
        ranked.push((rank, session))
      }
    }
  }

  ranked.sorted_by(((rank, _)) => rank).map(((_, session)) => session)
}

// Looks at the dates up to `reach` days either side of the session that the group would leave.
fn Planner.best_trade(self, rink: Rink, leaving: Occurrence, reach: Int, due: Due) -> Trade? {
  var start = Trade { tallies: @tallies }
  if not start.lift(@plan.season, leaving) { return none }
  var trades = List<Trade>()
  for at in max(leaving.at - reach, 0)..min(leaving.at + reach + 1, rink.day_count()) {
    // A session stays if another was given up for it, as that would be for nothing.
    takers = @plan.takers_on(at)
    held = without_games(rink, sessions_in(at, start.slots_on(@plan.season, at)))
      .filter(session => session.group != leaving.group and not takers.has(session.group))
    for first in 0..=held.size {
      trades.push(@trade_in_place_of(rink, start, leaving, at, held[first..], due) else continue)
    }
  }

  trades.max_by(trade => @rank_trade(rink, trade, due))
}

// Clears a day's sessions from the start of `run` until there's a better time for the small group,
// and finds other times for them. An empty run offers the day's free ice.
fn Planner.trade_in_place_of(
  self,
  rink: Rink,
  start: Trade,
  leaving: Occurrence,
  at: DayIndex,
  run: [Occurrence],
  due: Due,
) -> Trade? {
  var trade = copy start, count = 0
  loop {
    if count < run.size {
      if not trade.lift(@plan.season, run[count]) { return none }
      count += 1
    }

    if @better_time(rink, trade, leaving.group, at, due) is some(found) {
      trade.land(rink, leaving, at, found)
      break
    }

    if count == run.size or run[count].start >= out_of_reach(rink, run[0], leaving.group) {
      return none
    }
  }

  // Each session that's cleared has to be in the way, and those given up before have to stay so.
  if run[..count].any(held => trade.has_room_for(rink, held)) { return none }

  // If sessions were given up for the one that's left, the first giver has to take its place.
  was_handed = @plan.takers_on(leaving.at).has(leaving.group)
  if was_handed and count == 0 { return none }
  for i, held in run[..count] {
    (date, found) =
      try @other_time(rink, trade, held, if was_handed and i == 0 { leaving } else { none })
    trade.land(rink, held, date, found)
  }

  is_wasteful = @plan.cancellations.any(
    canceled => canceled.cause is :given_to(_) and trade.has_room_for(rink, canceled.session)
  )
  if @is_fair(rink, trade, due) and not is_wasteful { trade } else { none }
}

// Returns the day's time that brings the small group nearest to its due, if any brings it nearer.
fn Planner.better_time(
  self,
  rink: Rink,
  trade: Trade,
  id: GroupId,
  at: DayIndex,
  due: Due,
) -> Placement? {
  (day, request) = (day_at(rink, at), Request.for_extra(rink, id, trade.tallies[id]))
  found = try placement.best(rink, day, trade.slots_on(@plan.season, at), request, start => {
    tally = request.tally.plus_session(rink, rink.groups[id], day.weekday, start)
    progress_value * F64(due.progress(@tallies[id], tally))
  })

  tally = request.tally.plus_session(rink, rink.groups[id], day.weekday, found.start)
  if due.progress(@tallies[id], tally) > 0 { found } else { none }
}

// Returns the best free time for a session that makes way, within a week of the date it's for. If
// there's a `place`, no other time will do.
fn Planner.other_time(
  self,
  rink: Rink,
  trade: Trade,
  held: Occurrence,
  place: Occurrence?,
) -> (DayIndex, Placement)? {
  wanted = if @purpose_of(held) is :replacing(lost) {
    @plan.cancellations[lost].session.at
  } else {
    held.at
  }

  request = Request.for_extra(rink, held.group, trade.tallies[held.group])
  var options = List<(DayIndex, Placement)>()
  for at in max(wanted - first_reach, 0)..min(wanted + first_reach + 1, rink.day_count()) {
    slots = trade.slots_on(@plan.season, at)
    found = if place is some(left) {
      if at != left.at { continue }
      changed = try Occurrence { ..left, group: held.group }.added_to(rink, slots)
      Placement { start: left.start, slots: changed, gain: 0.0 }
    } else {
      best_time_on(rink, at, slots, request, wanted) else continue
    }

    to = Occurrence { at, start: found.start, group: held.group }
    if @can_be_listed(Move { from: held, to }, trade.moves[0].from) { options.push((at, found)) }
  }

  options.max_by(((_, found)) => found.gain)
}

// A weekly session can go back to a time that its group had lost, and then takes that one's place
// among the cancellations. Returns whether the list would still be true after the move.
fn Planner.can_be_listed(self, move: Move, leaving: Occurrence) -> Bool {
  @plan.cancellations.all(canceled => {
    is_for_leaving = canceled.is_given_for(leaving) and canceled.session.group == move.to.group
    if canceled.session != move.to { return not is_for_leaving }
    is_near = canceled.replacement.map(moved => (moved.at - move.from.at).abs() <= first_reach)
    (is_for_leaving or canceled.cause is :beyond_entitlement)
      and @purpose_of(move.from) is :weekly
      and (is_near else true)
  })
}

// The small groups have to gain as a whole, so one takes from another only if it needs the hours
// more. And it goes past its part of prime time only if no giver ends up with more dawn than it
// had.
fn Planner.is_fair(self, rink: Rink, trade: Trade, due: Due) -> Bool {
  id = trade.moves[0].from.group
  groups = trade.groups()
  gain = groups
    .filter(each => not @plan.weeks.has_place_for(each))
    .sum(each => @gain_from(rink, trade, each))
  gain > fairness.least_gain
    and (not due.is_exceeded(@tallies[id], trade.tallies[id])
      or groups.all(each => dawn_rate(trade.tallies[each]) < dawn_rate(@tallies[id])))
}

fn dawn_rate(tally: Tally) -> F64 { F64(tally.unwanted_dawn) / F64(tally.minutes) }

fn Planner.gain_from(self, rink: Rink, trade: Trade, id: GroupId) -> F64 {
  group = rink.groups[id]
  group_score(rink, group, trade.tallies[id], group.entitlement)
    - group_score(rink, group, @tallies[id], group.entitlement)
}

// The best trade makes the most progress with the fewest moves, on a date when the small group has
// no other session. Then it gains the most, less what the givers lose.
fn Planner.rank_trade(self, rink: Rink, trade: Trade, due: Due) -> (Int, Int, Int, F64, Int) {
  Occurrence { at, group, .. } = trade.moves[0].to
  (
    due.progress(@tallies[group], trade.tallies[group]),
    -trade.moves.size,
    -trade.days[at].count(slot => slot.has(group)),
    trade.groups().sum(id => @gain_from(rink, trade, id))
      - trade.moves[1..].sum(move => @cost_of_asking(rink, move.from.group)),
    -trade.moves.sum(move => (move.to.at - move.from.at).abs()),
  )
}

// This spreads the trades among groups that can spare the hours about as well. It levels off, so
// that one with far more than its part still gives most.
fn Planner.cost_of_asking(self, rink: Rink, id: GroupId) -> F64 {
  given =
    F64(@plan.cancellations.count(each => each.session.group == id and each.cause is :given_to(_)))
  asking_again_cost * F64(rink.groups[id].session) * given / (given + 1.0)
}

fn Trade.groups(self) -> List<GroupId> { Set.of(@moves.map(move => move.from.group)).keys() }

fn Trade.slots_on(self, season: Season, at: DayIndex) -> [Slot] {
  if @days.get(at) is some(changed) { changed } else { season.days[at] }
}

// Returns false for a date that the trade leaves alone.
fn Trade.has_room_for(self, rink: Rink, added: Occurrence) -> Bool {
  slots = @days.get(added.at) else return false
  added.fits_among(rink, slots)
}

// Takes a session off its date. Returns false if the day would break a rule without it.
fn Trade.lift(edit self, season: Season, held: Occurrence) -> Bool {
  rest = held.removed_from(season, @slots_on(season, held.at)) else return false
  @days[held.at] = rest
  subtract_session(edit @tallies, season.rink, held)
  true
}

// Puts a session that has been lifted at its new time.
fn Trade.land(edit self, rink: Rink, from: Occurrence, at: DayIndex, found: Placement) {
  to = Occurrence { at, start: found.start, group: from.group }
  @moves.push(Move { from, to })
  @days[at] = found.slots
  add_session(edit @tallies, rink, to)
}

spec fn minutes_moved(rink: Rink, moves: [Move], id: Int) -> Int {
  moves.sum(move => minutes_in(rink, move.from.group, id))
}

fn Planner.accept_trade(edit self, rink: Rink, moves: [Move]) {
  claim keeps_minutes((old @plan).season, @plan.season)

  leaving = moves[0].from
  for position in 0..@plan.cancellations.size {
    if @plan.cancellations[position].is_given_for(leaving) {
      @plan.change_cause(position, :given_to(moves[1].to.group))
    }
  }

  var needs = List<Purpose>()
  for i, move in moves {
    invariant every id: Int {
      @plan.season.minutes_of(id)
        == (old @plan).season.minutes_of(id) - minutes_moved(@plan.season.rink, moves[..i], id)
    }

    purpose = @purpose_of(move.from)
    insist(@clear(move.from, purpose, leaving.group))
    needs.push(if purpose is :weekly { :replacing(@plan.cancellations.size - 1) } else { purpose })
    subtract_session(edit @tallies, rink, move.from)
  }

  for i, move in moves {
    invariant every id: Int {
      @plan.season.minutes_of(id)
        == (old @plan).season.minutes_of(id)
          - minutes_moved(@plan.season.rink, moves, id)
          + minutes_moved(@plan.season.rink, moves[..i], id)
    }

    insist(@book(move.to, needs[i]))
    add_session(edit @tallies, rink, move.to)

    // A giver that goes back to a date beyond its entitlement has only left out another instead.
    was_left_out =
      @plan.cancellations.has(Cancellation { session: move.to, cause: :beyond_entitlement })
    if was_left_out and needs[i] is :replacing(lost) {
      @plan.change_cause(lost, :beyond_entitlement)
    }
  }

  _ = @withdraw_cancellations()
}
