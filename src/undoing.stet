// Undoes needless changes once the shares have been evened out, so that a term's week differs from
// the one before only to make the season fairer.
part of week

// Terms of the same length can come in any order, so each is the one most like the one before.
fn Rotation.put_like_terms_together(edit self, usual: Week) {
  for at in 0..@terms.size {
    previous = Set.of(spots_in(if at == 0 { usual } else { @terms[at - 1].days }))
    nearest = @terms[at..].find_min_by(
      term => (
        term.dates != @terms[at].dates,
        spots_in(term.days).count(spot => not previous.has(spot)),
      )
    )

    @terms.swap(at, at + (nearest else panic("it has this term at least")))
  }
}

// Gives groups back their times from the term before, wherever the season is no less fair for it.
// The first term goes back toward the usual week. Returns whether it changed anything.
fn Rotation.undo_needless_changes(edit self, usual: Week) -> Bool {
  proved require is_legal_week(@rink, usual)

  var has_changed = false
  for at in 0..@terms.size {
    previous = if at == 0 { usual } else { @terms[at - 1].days }
    if @terms[at].days == previous { continue }
    if @keep_if_as_fair(at, Draft { ..@draft_of(at), days: previous }) { has_changed = true }
    for id in 0..@rink.groups.size {
      if @give_back(at, previous, id) { has_changed = true }
    }
  }

  has_changed
}

fn Rotation.keep_if_as_fair(edit self, at: Size, draft: Draft) -> Bool {
  proved require is_legal_week(@rink, draft.days)

  next = @term_with(at, draft) else return false
  if @gain(at, @terms[at].outcome(next)) < -least_gain or @misplaced(at, draft) is not none {
    return false
  }

  @adopt(at, next)
  true
}

// Tries to give a group all of its previous times, or else any one of them.
fn Rotation.give_back(edit self, at: Size, previous: Week, id: GroupId) -> Bool {
  had = spots_in(previous).filter(spot => spot.group == id)
  has = spots_in(@terms[at].days).filter(spot => spot.group == id)
  (lost, gained) = (had.filter(spot => not has.has(spot)), has.filter(spot => not had.has(spot)))
  if lost.is_empty() { return false }
  if @try_returning(at, previous, gained, lost) { return true }
  for leaving in gained {
    for returning in lost {
      if @try_returning(at, previous, [leaving], [returning]) { return true }
    }
  }

  false
}

// Sessions that are new this term make way, and go to the best time that's left.
fn Rotation.try_returning(
  edit self,
  at: Size,
  previous: Week,
  leaving: [Spot],
  returning: [Spot],
) -> Bool {
  var draft = @draft_of(at)
  for spot in leaving {
    if not draft.remove(@rink, spot) { return false }
  }

  kept = spots_in(previous)
  var displaced = List<Spot>()
  for spot in returning {
    while not draft.add(@rink, spot) {
      nearest = spots_in(draft.days)
          .filter(other => other.weekday == spot.weekday and not kept.has(other))
          .min_by(other => (other.start - spot.start).abs())
        else return false
      if not draft.remove(@rink, nearest) { return false }
      displaced.push(nearest)
    }
  }

  for spot in displaced {
    _ = draft.place(@rink, copy draft.weekdays, spot, @terms[at].weekly[spot.group], edit @rng)
  }

  @keep_if_as_fair(at, draft)
}
