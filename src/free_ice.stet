// Gives short groups the ice that's free, as near as it can to the dates that they want.
part of make_up

// The points lost for each minute of a session, for each day that it's from the wanted date.
const distance_cost = 0.25

// A time for a session, and the points that it gains, less those for its distance.
type Offer { session: Occurrence, gain: F64 }

// Gives one session at a time to the neediest group that there's ice for. Returns whether it gave
// any.
fn Planner.share_out_free_ice(edit self, rink: Rink) -> Bool {
  claim keeps_minutes((old @plan).season, @plan.season)
  claim only_adds_from((old @plan).season, @plan.season, @from)

  var waiting = every_group(rink), has_given = false
  while @neediest(edit waiting) is some(id) {
    if @give_free_ice(rink, id) { has_given = true } else { waiting.retain(each => each != id) }
  }

  has_given
}

// Gives the group one session. Returns false if there's no free ice for it.
fn Planner.give_free_ice(edit self, rink: Rink, id: GroupId) -> Bool {
  claim keeps_minutes((old @plan).season, @plan.season)
  claim only_adds_from((old @plan).season, @plan.season, @from)

  wanted = @wanted_date(rink, id)
  for reach in reaches(rink) {
    offer = @best_free_ice(rink, id, wanted, reach) else continue
    @give(rink, offer.session)
    return true
  }

  false
}

// Looks at the dates up to `reach` days either side of the wanted one.
fn Planner.best_free_ice(self, rink: Rink, id: GroupId, wanted: DayIndex, reach: Int) -> Offer? {
  claim if result is some(found) { found.session.at >= @from }

  request = Request.for_extra(rink, id, @tallies[id])
  var offers = List<Offer>()
  for at in max(wanted - reach, @from)..min(wanted + reach + 1, rink.day_count()) {
    offers.push(offer_among(rink, at, @plan.season.days[at], request, wanted) else continue)
  }

  offers.max_by(offer => offer.gain)
}

fn Planner.has_free_ice(self, rink: Rink, id: GroupId) -> Bool {
  request = Request.for_extra(rink, id, @tallies[id])
  for at, slots in @plan.season.days {
    if offer_among(rink, at, slots, request, wanted: at) is not none { return true }
  }

  false
}

// Offers the best time that's free among a date's slots.
fn offer_among(
  rink: Rink,
  at: DayIndex,
  slots: [Slot],
  request: Request,
  wanted: DayIndex,
) -> Offer? {
  claim if result is some(offer) { offer.session.at == at }

  found = try best_time_on(rink, at, slots, request, wanted)
  Offer {
    session: Occurrence { at, start: found.start, group: request.session.group },
    gain: found.gain,
  }
}

// The placement's gain is less for each day that its date is from the wanted one.
fn best_time_on(
  rink: Rink,
  at: DayIndex,
  slots: [Slot],
  request: Request,
  wanted: DayIndex,
) -> Placement? {
  cost = distance_cost * F64(request.session.minutes * (at - wanted).abs())
  placement.best(rink, day_at(rink, at), slots, request, _ => -cost)
}
