// Varies the week from term to term. Every term begins with the usual week, which is the one that a
// season of one term would have. A change is tried on a draft of the term's week, and is kept only
// if it makes the whole season fairer.
part of week

// More terms than this get no more rounds in all, since any of them can even out the season.
const many_terms = 24

// `holdings` are for the whole season. `excused` has the sessions that the usual week keeps from a
// better hour, as it may to give a group one that it prefers.
type Rotation {
  rink: Rink,
  targets: List<Int>,  // each group's minutes in a full week
  rng: random.Rng,
  terms: List<Term>,
  holdings: List<Holding>,
  stakes: List<Stake>,
  goal: Share = Share { prime: F64.infinity(), dawn: 0.0 },
  excused: Set<Spot>,
  pair_work: Int = 0,  // the sessions in each term that's been searched for a second exchange
}
  claim @terms.size == @rink.term_count()
  claim every term in @terms { is_legal_week(@rink, term.days) }
  claim every method { identical(@rink, old @rink) }

fn rotate(rink: Rink, usual: Draft, effort: Size, take rng: random.Rng) -> Weeks {
  proved require is_legal_week(rink, usual.days)
  claim identical(result.rink, rink)

  if rink.term_count() == 1 { return Weeks { rink, by_term: [usual.days] } }
  var rotation = Rotation(rink, usual, rng)
  while rotation.lower_goal() { rotation.even_out_season() }

  // Exchanges do most of the work, so this needs fewer rounds than building the week did.
  rounds = round_count(effort, usual.days.sum(slots => slots.size)) / 4
  for round in 0..max(rounds, effort * min(rink.term_count(), many_terms)) {
    rotation.try_change(round % rink.term_count())
  }

  rotation.even_out_season()
  while rotation.lower_goal() { rotation.even_out_season() }
  rotation.put_like_terms_together(usual.days)
  while rotation.undo_needless_changes(usual.days) {}
  Weeks { rink, by_term: rotation.terms.map(term => term.days) }
}

fn Rotation.new(rink: Rink, usual: Draft, take rng: random.Rng) -> Rotation {
  proved require is_legal_week(rink, usual.days)
  claim identical(result.rink, rink)

  stakes = List.filled_by(rink.groups.size, id => Stake(rink, id))
  terms = List.filled_by(rink.term_count(), term => {
    (first, last) = rink.dates_of(term)
    var dates = List.filled(7, 0)
    for date in first..=last { dates[Day.on(date).weekday] += 1 }
    Term(rink, stakes, copy usual.days, dates)
  })

  weekly = terms[0].weekly
  var holdings = List.filled(rink.groups.size, Holding {})
  for id, group in rink.groups {
    for term in terms { holdings[id] = holdings[id].plus(term.holdings[id], 1) }
    if usual.targets[id] == 0 { continue }

    // Time that the weeks don't cover will be in extra sessions, on the best ice that's left.
    extras = max(group.entitlement - holdings[id].total.minutes, 0) / group.session
    request = Request.for_extra(rink, id, weekly[id])
    (weekday, found) = usual.best_place(rink, usual.weekdays, request, 0.0, edit rng) else continue
    extra = Spot { weekday, start: found.start, group: id }.tally(rink)
    holdings[id].total = holdings[id].total.plus(extra, extras)
  }

  excused =
    spots_in(usual.days).filter(spot => usual.better_spot(rink, spot, usual.weekdays) is not none)
  Rotation { rink, targets: usual.targets, rng, terms, holdings, stakes, excused: Set.of(excused) }
}

// Returns a copy of the term's week to try a change on. The last term may be too short to have
// every weekday.
fn Rotation.draft_of(self, at: Size) -> Draft {
  claim is_legal_week(@rink, result.days)

  var weekdays: List<Weekday> = List.filled_by(7, weekday => weekday)
  weekdays.retain(weekday => @terms[at].dates[weekday] > 0)
  Draft { days: @terms[at].days, weekdays, targets: @targets }
}

// Returns the term with the draft as its week, unless more sessions would fall on a day that
// their group already skates.
fn Rotation.term_with(self, at: Size, draft: Draft) -> Term? {
  proved require is_legal_week(@rink, draft.days)
  claim if result is some(drafted) { is_legal_week(@rink, drafted.days) }

  next = Term(@rink, @stakes, draft.days, @terms[at].dates)
  if next.repeats() <= @terms[at].repeats() { next } else { none }
}

// Puts `next` in the term's place, if that gains `least` or more.
fn Rotation.keep(edit self, at: Size, take next: Term, least: F64) -> Bool {
  proved require is_legal_week(@rink, next.days)

  if @gain(at, @terms[at].outcome(next)) < least { return false }
  @adopt(at, next)
  true
}

fn Rotation.adopt(edit self, at: Size, take next: Term) {
  proved require is_legal_week(@rink, next.days)

  for id in 0..@holdings.size { @holdings[id] = @holding_with(at, id, next.holdings[id]) }
  @terms[at] = next
}

// Refills parts of a few days at random. That finds what no exchange does, such as a long session
// in place of two short ones, or a turn for a group that had no place.
fn Rotation.try_change(edit self, at: Size) {
  var draft = @draft_of(at)
  spots = spots_in(draft.days).filter(spot => draft.weekdays.has(spot.weekday))
  for spot in @rng.sample(spots, min(spots.size, @rng.between(2, 4))) {
    draft.remove_some(@rink, spot.weekday, edit @rng)
  }

  draft.fill(@rink, copy draft.weekdays, edit @rng)
  var next = @term_with(at, draft) else return
  if @gain(at, @terms[at].outcome(next)) < least_gain { return }
  if @settle(at, edit draft) { next = @term_with(at, draft) else return }
  if next.helps_anyone(@terms[at], @stakes) { _ = @keep(at, next, least_gain) }
}
