// Finds single dates for the time that groups are still owed once the week has been repeated:
// replacements for canceled sessions, and extra sessions for what the week doesn't cover.
import ./day { Origin, Session }
import ./fairness { Tally }
import ./placement { Request }
import ./plan { Occurrence, Plan }
import ./rink { GroupId, Rink }
import ./season { DayIndex, Season, day_at }

// The search looks this many days either side of the wanted date, and further only if it has to.
const first_reach = 7

// The points lost for each minute of a session, for each day that it's from the wanted date.
const distance_cost = 0.25

type Search {
  plan: Plan,
  tallies: List<Tally>,
  unreplaced: List<Deque<Size>>,  // for each group, positions in the plan's cancellations
}

type Offer { session: Occurrence, gain: F64 }

pub fn complete(rink: Rink, take plan: Plan) -> Plan {
  var search = Search(rink, plan)
  search.serve_neediest(rink)
  take search.plan
}

fn Search.new(rink: Rink, take plan: Plan) -> Search {
  var unreplaced = List.filled(rink.groups.size, Deque<Size>())
  for position, canceled in plan.cancellations {
    if canceled.cause is not :beyond_entitlement {
      unreplaced[canceled.session.group].push_back(position)
    }
  }

  Search { tallies: fairness.season_tallies(plan.season), plan, unreplaced }
}

// Returns the part of its entitlement that a group has.
fn served(season: Season, id: GroupId) -> F64 {
  account = season.account(id)
  F64(account.allotted) / F64(account.entitled)
}

// Gives one session at a time to whoever has the least of their entitlement.
fn Search.serve_neediest(edit self, rink: Rink) {
  var waiting: List<GroupId> = List.filled_by(rink.groups.size, id => id)
  loop {
    waiting.retain(id => @plan.season.is_owed_a_session(id))
    neediest = waiting.find_min_by(id => served(@plan.season, id)) else return
    if @nearest_offer(rink, waiting[neediest]) is some(offer) {
      @accept(rink, offer)
    } else {
      _ = waiting.remove(neediest)
    }
  }
}

// Returns the date on which the group would like its next session, and what that session is for.
fn Search.next_need(self, rink: Rink, id: GroupId) -> (DayIndex, Origin) {
  if @unreplaced[id].first() is some(position) {
    at = @plan.cancellations[position].session.at
    return (at, :replacing(rink.first_date + at))
  }

  // Multiples of the golden ratio stay evenly spread, however many sessions turn out to fit.
  sessions = @tallies[id].minutes / rink.groups[id].session
  (sessions * 618_034 % 1_000_000 * rink.day_count() / 1_000_000, :extra)
}

fn Search.nearest_offer(self, rink: Rink, id: GroupId) -> Offer? {
  (wanted, origin) = @next_need(rink, id)
  request = Request {
    session: Session { group: id, minutes: rink.groups[id].session, origin },
    tally: @tallies[id],
    target: rink.groups[id].entitlement,
  }

  var reach = first_reach
  loop {
    var offers = List<Offer>()
    for at in max(wanted - reach, 0)..min(wanted + reach + 1, rink.day_count()) {
      cost = distance_cost * F64(request.session.minutes * (at - wanted).abs())
      offers.append(offers_on(@plan.season, at, request, cost))
    }

    if not offers.is_empty() or reach >= rink.day_count() {
      return offers.max_by(offer => offer.gain)
    }

    reach *= 2
  }
}

fn offers_on(season: Season, at: DayIndex, request: Request, cost: F64) -> List<Offer> {
  rink = season.rink
  slots = season.days[at]
  group = request.session.group
  found = placement.best(rink, day_at(rink, at), slots, request, _ => -cost) else return []
  [Offer { session: Occurrence { at, start: found.start, group }, gain: found.gain }]
}

fn Search.accept(edit self, rink: Rink, offer: Offer) {
  Occurrence { at, start, group } = offer.session
  (_, origin) = @next_need(rink, group)
  if not @plan.season.book(at, start, group, origin) { panic("an offer keeps the rules") }
  @tallies[group] =
    @tallies[group].plus_session(rink, rink.groups[group], day_at(rink, at).weekday, start)
  if @unreplaced[group].pop_front() is some(position) {
    @plan.cancellations[position].replacement = offer.session
  }
}
