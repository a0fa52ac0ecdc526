// Varies the week from term to term. Every term begins with the week that a season of one term
// would have, and a change is kept only if it makes the whole season fairer.
part of week

// More terms than this get no more rounds in all, since any of them can even out the season.
const many_terms = 24

// `holdings` are for the whole season. `excused` has the sessions that the usual week keeps from a
// better hour, as it may to give a group one that it prefers.
type Rotation {
  rink: Rink,
  targets: List<Int>,  // each group's minutes in a full week
  rng: random.Rng,
  terms: List<Term>,
  holdings: List<Holding>,
  stakes: List<Stake>,
  goal: Share = Share { prime: F64.infinity(), dawn: 0.0 },
  excused: Set<Spot>,
  pair_work: Int = 0,  // the sessions in each term that's been searched for a second exchange
}
  claim @terms.size == @rink.term_count()
  claim every term in @terms { is_legal_week(@rink, term.days) }
  claim every method { identical(@rink, old @rink) }

fn rotate(rink: Rink, usual: Draft, effort: Size, take rng: random.Rng) -> Weeks {
  proved require is_legal_week(rink, usual.days)
  claim identical(result.rink, rink)

  if rink.term_count() == 1 { return Weeks { rink, by_term: [usual.days] } }
  var rotation = Rotation(rink, usual, rng)
  while rotation.lower_goal() { rotation.even_out_season() }

  // Exchanges do most of the work, so this needs fewer rounds than building the week did.
  rounds = round_count(effort, usual.days.sum(slots => slots.size)) / 4
  for round in 0..max(rounds, effort * min(rink.term_count(), many_terms)) {
    rotation.try_change(round % rink.term_count())
  }

  rotation.even_out_season()
  while rotation.lower_goal() { rotation.even_out_season() }
  rotation.put_like_terms_together(usual.days)
  while rotation.undo_needless_changes(usual.days) {}
  Weeks { rink, by_term: rotation.terms.map(term => term.days) }
}

fn Rotation.new(rink: Rink, usual: Draft, take rng: random.Rng) -> Rotation {
  proved require is_legal_week(rink, usual.days)
  claim identical(result.rink, rink)

  stakes = List.filled_by(rink.groups.size, id => Stake(rink, id))
  terms = List.filled_by(rink.term_count(), term => {
    (first, last) = rink.dates_of(term)
    var dates = List.filled(7, 0)
    for date in first..=last { dates[Day.on(date).weekday] += 1 }
    Term(rink, stakes, copy usual.days, dates)
  })

  weekly = terms[0].weekly
  var holdings = List.filled(rink.groups.size, Holding {})
  for id, group in rink.groups {
    for term in terms { holdings[id] = holdings[id].plus(term.holdings[id], 1) }
    if usual.targets[id] == 0 { continue }

    // Time that the weeks don't cover will be in extra sessions, on the best ice that's left.
    extras = max(group.entitlement - holdings[id].total.minutes, 0) / group.session
    request = Request.for_extra(rink, id, weekly[id])
    (weekday, found) = usual.best_place(rink, usual.weekdays, request, 0.0, edit rng) else continue
    extra = Spot { weekday, start: found.start, group: id }.tally(rink)
    holdings[id].total = holdings[id].total.plus(extra, extras)
  }

  excused =
    spots_in(usual.days).filter(spot => usual.better_spot(rink, spot, usual.weekdays) is not none)
  Rotation { rink, targets: usual.targets, rng, terms, holdings, stakes, excused: Set.of(excused) }
}

// Returns a copy of the term's week to try a change on. The last term may be too short to have
// every weekday.
fn Rotation.draft_of(self, at: Size) -> Draft {
  claim is_legal_week(@rink, result.days)

  var weekdays: List<Weekday> = List.filled_by(7, weekday => weekday)
  weekdays.retain(weekday => @terms[at].dates[weekday] > 0)
  Draft { days: @terms[at].days, weekdays, targets: @targets }
}

// Returns the term with the draft as its week, unless more sessions would fall on a day that
// their group already skates.
fn Rotation.term_with(self, at: Size, draft: Draft) -> Term? {
  proved require is_legal_week(@rink, draft.days)
  claim if result is some(drafted) { is_legal_week(@rink, drafted.days) }

  next = Term(@rink, @stakes, draft.days, @terms[at].dates)
  if next.repeats() <= @terms[at].repeats() { next } else { none }
}

// Puts `next` in the term's place, if that gains `least` or more.
fn Rotation.keep(edit self, at: Size, take next: Term, least: F64) -> Bool {
  proved require is_legal_week(@rink, next.days)

  if @gain(at, @terms[at].outcome(next)) < least { return false }
  @adopt(at, next)
  true
}

fn Rotation.adopt(edit self, at: Size, take next: Term) {
  proved require is_legal_week(@rink, next.days)

  for id in 0..@holdings.size { @holdings[id] = @holding_with(at, id, next.holdings[id]) }
  @terms[at] = next
}

// Refills parts of a few days at random. That finds what no exchange does, such as a long session
// in place of two short ones, or a turn for a group that had no place.
fn Rotation.try_change(edit self, at: Size) {
  var draft = @draft_of(at)
  spots = spots_in(draft.days).filter(spot => draft.weekdays.has(spot.weekday))
  for spot in @rng.sample(spots, min(spots.size, @rng.between(2, 4))) {
    draft.remove_some(@rink, spot.weekday, edit @rng)
  }

  draft.fill(@rink, copy draft.weekdays, edit @rng)
  var next = @term_with(at, draft) else return
  if @gain(at, @terms[at].outcome(next)) < least_gain { return }
  if @settle(at, edit draft) { next = @term_with(at, draft) else return }
  if next.helps_anyone(@terms[at], @stakes) { _ = @keep(at, next, least_gain) }
}

// Terms of the same length can come in any order, so each is the one most like the one before.
fn Rotation.put_like_terms_together(edit self, usual: Week) {
  for at in 0..@terms.size {
    previous = Set.of(spots_in(if at == 0 { usual } else { @terms[at - 1].days }))
    nearest = @terms[at..].find_min_by(
      term => (
        term.dates != @terms[at].dates,
        spots_in(term.days).count(spot => not previous.has(spot)),
      )
    )

    @terms.swap(at, at + (nearest else panic("it has this term at least")))
  }
}

// Gives groups back their times from the term before, wherever the season is no less fair for it.
// The first term goes back toward the usual week. Returns whether it changed anything.
fn Rotation.undo_needless_changes(edit self, usual: Week) -> Bool {
  proved require is_legal_week(@rink, usual)

  var has_changed = false
  for at in 0..@terms.size {
    previous = if at == 0 { usual } else { @terms[at - 1].days }
    if @terms[at].days == previous { continue }
    if @keep_if_as_fair(at, Draft { ..@draft_of(at), days: previous }) { has_changed = true }
    for id in 0..@rink.groups.size {
      if @give_back(at, previous, id) { has_changed = true }
    }
  }

  has_changed
}

fn Rotation.keep_if_as_fair(edit self, at: Size, draft: Draft) -> Bool {
  proved require is_legal_week(@rink, draft.days)

  next = @term_with(at, draft) else return false
  if @gain(at, @terms[at].outcome(next)) < -least_gain or @misplaced(at, draft) is not none {
    return false
  }

  @adopt(at, next)
  true
}

// Tries to give a group all of its previous times, or else any one of them.
fn Rotation.give_back(edit self, at: Size, previous: Week, id: GroupId) -> Bool {
  had = spots_in(previous).filter(spot => spot.group == id)
  has = spots_in(@terms[at].days).filter(spot => spot.group == id)
  (lost, gained) = (had.filter(spot => not has.has(spot)), has.filter(spot => not had.has(spot)))
  if lost.is_empty() { return false }
  if @try_returning(at, previous, gained, lost) { return true }
  for leaving in gained {
    for returning in lost {
      if @try_returning(at, previous, [leaving], [returning]) { return true }
    }
  }

  false
}

// Sessions that are new this term make way, and go to the best time that's left.
fn Rotation.try_returning(
  edit self,
  at: Size,
  previous: Week,
  leaving: [Spot],
  returning: [Spot],
) -> Bool {
  var draft = @draft_of(at)
  for spot in leaving {
    if not draft.remove(@rink, spot) { return false }
  }

  kept = spots_in(previous)
  var displaced = List<Spot>()
  for spot in returning {
    while not draft.add(@rink, spot) {
      nearest = spots_in(draft.days)
          .filter(other => other.weekday == spot.weekday and not kept.has(other))
          .min_by(other => (other.start - spot.start).abs())
        else return false
      if not draft.remove(@rink, nearest) { return false }
      displaced.push(nearest)
    }
  }

  for spot in displaced {
    _ = draft.place(@rink, copy draft.weekdays, spot, @terms[at].weekly[spot.group], edit @rng)
  }

  @keep_if_as_fair(at, draft)
}
