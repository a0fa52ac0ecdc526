// Finds single dates for the time that groups are still owed once the week has been repeated:
// replacements for canceled sessions, and extra sessions for what the week doesn't cover.
part tidying, top_up, trades

import ./cancellation { Cancellation }
import ./day { Session, Slot }
import ./fairness { Tally, add_session, group_score, subtract_session, tally_of }
import ./games { without_games }
import ./placement { Placement, Request }
import ./plan { Plan }
import ./rink { Group, GroupId, Rink }
import ./season {
  DayIndex, Occurrence, Season, day_at, keeps_minutes, minutes_in, only_adds_from, sessions_in,
}

// The search looks this many days either side of the wanted date, and further only if it has to.
const first_reach = 7

// The points lost for each minute of a session, for each day that it's from the wanted date.
const distance_cost = 0.25

type Planner {
  plan: Plan,
  tallies: List<Tally>,
  from: DayIndex = 0,               // the first date that's offered
  urgent: Set<Occurrence> = Set(),  // canceled sessions to replace before their groups' others
}

type Offer { session: Occurrence, gain: F64, displaced: List<Occurrence> = [] }

// A session's origin, where a replacement has a position in the plan's cancellations.
type Purpose = weekly | replacing(Size) | extra

pub fn complete(rink: Rink, take plan: Plan) -> Plan {
  claim identical(result.weeks, (old plan).weeks)

  var planner = Planner(plan)

  // Free ice goes first. Handing a session over or moving one can leave some more, so this repeats.
  // It ends because each session that's given leaves the worse off of its groups better off than
  // the worse off was. In between, there are only so many cancellations to withdraw, and distant
  // replacements to move.
  loop {
    _ = planner.serve_neediest(rink, may_displace: false)
    has_changed = planner.serve_neediest(rink, may_displace: true) or planner.tidy(rink)
    if not has_changed { return take planner.plan }
  }
}

fn Planner.new(take plan: Plan) -> Planner {
  Planner { tallies: fairness.season_tallies(plan.season), plan }
}

// Returns the part of its entitlement that a group has.
fn served(season: Season, id: GroupId) -> F64 {
  account = season.account(id)
  F64(account.allotted) / F64(account.entitled)
}

// Gives one session at a time to whoever has the least of their entitlement. Returns whether it
// gave any.
fn Planner.serve_neediest(edit self, rink: Rink, may_displace: Bool) -> Bool {
  claim may_displace or keeps_minutes((old @plan).season, @plan.season)
  claim may_displace or only_adds_from((old @plan).season, @plan.season, @from)

  var has_given = false
  var waiting: List<GroupId> = List.filled_by(rink.groups.size, id => id)
  loop {
    waiting.retain(id => @plan.season.is_owed_a_session(id))
    neediest = waiting.find_min_by(id => served(@plan.season, id)) else return has_given
    id = waiting[neediest]
    if @nearest_offer(rink, id, may_displace and not @has_free_ice(rink, id)) is some(offer) {
      @accept(rink, offer)
      has_given = true
    } else {
      _ = waiting.remove(neediest)
    }
  }
}

// Returns a position in the plan's cancellations.
fn Planner.first_unreplaced(self, id: GroupId) -> Size? {
  rows = @plan.cancellations
  rows.find_where(canceled => awaits_replacement(canceled, id) and @urgent.has(canceled.session))
    else rows.find_where(canceled => awaits_replacement(canceled, id))
}

fn awaits_replacement(canceled: Cancellation, id: GroupId) -> Bool {
  canceled.session.group == id
    and canceled.replacement is none
    and canceled.cause is not :beyond_entitlement
}

// Returns the date on which the group would like its next session.
fn Planner.wanted_date(self, rink: Rink, id: GroupId) -> DayIndex {
  if @first_unreplaced(id) is some(position) { return @plan.cancellations[position].session.at }
  @spread_date(rink, @tallies[id].minutes / rink.groups[id].session)
}

// Multiples of the golden ratio stay evenly spread, however many turns there come to be.
fn Planner.spread_date(self, rink: Rink, turn: Int) -> DayIndex {
  @from + turn * 618_034 % 1_000_000 * (rink.day_count() - @from) / 1_000_000
}

fn Planner.has_free_ice(self, rink: Rink, id: GroupId) -> Bool {
  request = Request.for_extra(rink, id, @tallies[id])
  for at, slots in @plan.season.days {
    if offer_among(rink, at, slots, request, cost: 0.0) is not none { return true }
  }

  false
}

fn Planner.nearest_offer(self, rink: Rink, id: GroupId, may_displace: Bool) -> Offer? {
  claim if result is some(found) { may_displace or found.displaced.is_empty() }
  claim if result is some(found) { may_displace or found.session.at >= @from }

  wanted = @wanted_date(rink, id)
  request = Request.for_extra(rink, id, @tallies[id])
  var reach = first_reach
  loop {
    offer = @best_offer(request, wanted, reach, may_displace)
    if offer is not none or reach >= rink.day_count() { return offer }
    reach *= 2
  }
}

// Looks at the dates up to `reach` days either side of the wanted one.
fn Planner.best_offer(
  self,
  request: Request,
  wanted: DayIndex,
  reach: Int,
  may_displace: Bool,
) -> Offer? {
  claim if result is some(found) { may_displace or found.displaced.is_empty() }
  claim if result is some(found) { may_displace or found.session.at >= @from }

  var offers = List<Offer>()
  for at in max(wanted - reach, @from)..min(wanted + reach + 1, @plan.season.days.size) {
    cost = distance_cost * F64(request.session.minutes * (at - wanted).abs())
    offers.append(offers_on(@plan, at, request, cost, may_displace))
  }

  offers.max_by(offer => @rank(offer))
}

// The best offer displaces the fewest sessions, and then those of the groups that are best served.
// Then it gains the most, less what those groups lose.
fn Planner.rank(self, offer: Offer) -> (Int, F64, F64) {
  (
    -offer.displaced.size,
    offer.displaced.sum(held => served(@plan.season, held.group)),
    offer.gain - offer.displaced.sum(held => @points_lost_with(held)),
  )
}

// Returns the points that a group would lose with this session.
fn Planner.points_lost_with(self, held: Occurrence) -> F64 {
  rink = @plan.season.rink
  (group, tally) = (rink.groups[held.group], @tallies[held.group])
  group_score(rink, group, tally, group.entitlement)
    - group_score(rink, group, tally.minus(tally_of(rink, held)), group.entitlement)
}

// Offers the day's best free time, or failing that, each time that other groups could give up.
fn offers_on(
  plan: Plan,
  at: DayIndex,
  request: Request,
  cost: F64,
  may_displace: Bool,
) -> List<Offer> {
  claim every found in result { may_displace or found.displaced.is_empty() }
  claim every found in result { may_displace or found.session.at == at }

  season = plan.season
  slots = season.days[at]
  if offer_among(season.rink, at, slots, request, cost) is some(free) { return [free] }
  if not may_displace { return [] }

  // A replacement or an extra stays if a session was given up for it, as that would be for nothing.
  takers = plan.takers_on(at)
  held = slots.flat_map(
    slot => slot.sessions
      .filter(session => session.origin is not :game)
      .filter(session => session.origin is :weekly or not takers.has(session.group))
      .map(session => Occurrence { at, start: slot.start, group: session.group })
  )
  var offers = List<Offer>()
  for first in 0..held.size {
    offers.push(offer_in_place_of(season, held[first..], request, cost) else continue)
  }

  offers
}

// Clears a day's sessions from the start of `run` until there's room for the one that's requested.
fn offer_in_place_of(season: Season, run: [Occurrence], request: Request, cost: F64) -> Offer? {
  if not can_give_up(season, run[..1], request.session.group) { return none }  // This saves a copy.
  rink = season.rink
  first = run[0]
  too_late = out_of_reach(rink, first, request.session.group)
  var rest = copy season.days[first.at], displaced = List<Occurrence>()
  for last, held in run {
    if held.start >= too_late or not can_give_up(season, run[..last + 1], request.session.group) {
      break
    }

    // A very short session that keeps two others apart may be able to leave once the later one has.
    for leaving in reverse run[..last + 1] {
      if displaced.has(leaving) { continue }
      rest = leaving.removed_from(season, rest) else continue
      displaced.push(leaving)
    }

    if offer_among(rink, held.at, rest, request, cost) is some(offer) {
      return Offer { ..offer, displaced }
    }
  }

  none
}

// One of this group's sessions can't need both the first's time and any from this minute on.
fn out_of_reach(rink: Rink, first: Occurrence, id: GroupId) -> Int {
  first.start + rink.groups[first.group].session + rink.groups[id].session + 2 * rink.resurfacing
}

fn offer_among(rink: Rink, at: DayIndex, slots: [Slot], request: Request, cost: F64) -> Offer? {
  found = try placement.best(rink, day_at(rink, at), slots, request, _ => -cost)
  Offer {
    session: Occurrence { at, start: found.start, group: request.session.group },
    gain: found.gain,
  }
}

// Groups give up sessions only if they stay better served than the needy one is now. If they never
// did, a group that missed the last place in the week would get nothing all season, and a
// tournament would fall only on the groups that skate on its days.
fn can_give_up(season: Season, sessions: [Occurrence], needy: GroupId) -> Bool {
  sessions.all(held => {
    account = season.account(held.group)
    lost =
      sessions.count(other => other.group == held.group) * season.rink.groups[held.group].session
    F64(account.allotted - lost) / F64(account.entitled) > served(season, needy)
  })
}

fn insist(is_done: Bool) {
  if not is_done { panic("an offer keeps the rules") }
}

fn Planner.accept(edit self, rink: Rink, offer: Offer) {
  claim if offer.displaced.is_empty() { keeps_minutes((old @plan).season, @plan.season) }
  claim if offer.displaced.is_empty() {
    only_adds_from((old @plan).season, @plan.season, offer.session.at)
  }

  taker = offer.session.group
  var cleared = List<(Occurrence, Purpose)>()
  for held in offer.displaced {
    purpose = @purpose_of(held)
    insist(@clear(held, purpose, taker))
    cleared.push((held, purpose))
  }

  need: Purpose = if @first_unreplaced(taker) is some(lost) { :replacing(lost) } else { :extra }
  insist(@book(offer.session, need))
  add_session(edit @tallies, rink, offer.session)

  // An offer clears a whole run of sessions, and some of them may not have been in the way.
  for (held, purpose) in cleared.sorted_by(((each, _)) => each.start) {
    if not @book(held, purpose) { subtract_session(edit @tallies, rink, held) }
  }
}

fn Planner.purpose_of(self, held: Occurrence) -> Purpose {
  if @plan.season.origin_of(held) is some(:weekly) { return :weekly }
  if @plan.find_replaced_by(held) is some(lost) { :replacing(lost) } else { :extra }
}

fn Planner.clear(edit self, held: Occurrence, purpose: Purpose, taker: GroupId) -> Bool {
  match purpose {
    :weekly => @plan.hand_over(held, taker)
    :replacing(lost) => @plan.remove_replacement(lost)
    :extra => @plan.remove_extra(held)
  }
}

fn Planner.book(edit self, session: Occurrence, purpose: Purpose) -> Bool {
  require if purpose is :replacing(lost) {
    @plan.cancellations[lost].session.group == session.group
  } else {
    true
  }

  claim identical(@plan.weeks, (old @plan).weeks)
  claim only_adds_from((old @plan).season, @plan.season, session.at)
  claim every id: Int {
    @plan.season.minutes_of(id)
      == (old @plan).season.minutes_of(id)
        + if result { minutes_in(@plan.season.rink, session.group, id) } else { 0 }
  }

  match purpose {
    :weekly => {
      position = @plan.cancellations.find_last_where(canceled => canceled.session == session)
      @plan.reinstate(position else panic("it was handed over"))
    }
    :replacing(lost) => @plan.add_replacement(lost, session)
    :extra => @plan.add_extra(session)
  }
}
