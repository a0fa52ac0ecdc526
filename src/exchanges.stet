// Evens out the season by exchanges, in which one group takes another's time in a term's week.
part of week

// In a week of more sessions than this, there are too many pairs of exchanges to try those whose
// first is a loss.
const small_week = 30

// Where shares can't come out even, pairs of exchanges can go on gaining next to nothing for
// minutes.
const most_pair_work = 200_000

// The taker's group would like the giver's time. `gain` supposes that they just change places, and
// so does `preferred`, the minutes of preferred hours that they gain.
type Exchange { taker: Spot, giver: Spot, gain: F64, preferred: Int }

// Goes round the terms until no exchange is left that makes the season fairer.
fn Rotation.even_out_season(edit self) {
  var has_changed = true
  while has_changed {
    has_changed = false
    for at in 0..@terms.size {
      if @improve_term(at, least_gain, _ => true) { has_changed = true }
    }

    has_changed = has_changed or @improve_in_two_steps()
  }
}

// Makes the best exchange that's possible, and others about as good between other groups. Lesser
// ones wait, as they would move groups that already have their part. Returns whether it made any.
fn Rotation.improve_term(edit self, at: Size, least: F64, is_chosen: fn(GroupId) -> Bool) -> Bool {
  var moved = Set<GroupId>(), worthwhile = least
  for exchange in @ranked_exchanges(at, least, is_chosen) {
    if exchange.gain < worthwhile { break }
    if moved.has(exchange.taker.group) or moved.has(exchange.giver.group) { continue }
    pair = (exchange.taker, exchange.giver)
    if @terms[at].outcomes.get(pair) is some(known) {
      if @gain(at, known else continue) < least { continue }
    }

    drafted = @term_after(at, exchange)
    @terms[at].outcomes[pair] = drafted.map(term => @terms[at].outcome(term))
    next = drafted else continue
    if not @keep(at, next, least) { continue }
    moved.extend([exchange.taker.group, exchange.giver.group])
    worthwhile = max(worthwhile, exchange.gain / 2.0)
  }

  not moved.is_empty()
}

// Two exchanges can gain where neither does alone. A third group may have to carry a difference
// from one that has too much to one that has too little, or a long term may be traded for a short
// one. Returns whether it found such a pair.
fn Rotation.improve_in_two_steps(edit self) -> Bool {
  var tried = Set<(GroupId, GroupId, Int, Int)>()
  for at in 0..@terms.size {
    saved = @terms[at]
    size = spots_in(saved.days).size
    least = if size <= small_week { -F64.infinity() } else { -least_gain }
    for first in @ranked_exchanges(at, least, _ => true) {
      if first.gain >= least_gain { continue }
      if @pair_work > most_pair_work { return false }
      next = @term_after(at, first) else continue
      (a, b) = (first.taker.group, first.giver.group)
      change = next.holdings[a].total.minus(saved.holdings[a].total)
      if not tried.add((a, b, change.prime, change.unwanted_dawn)) { continue }
      needed = least_gain + max(-@gain(at, @terms[at].outcome(next)), 0.0)
      if not @keep(at, next, -F64.infinity()) { continue }
      for other in 0..@terms.size {
        @pair_work += size
        if @improve_term(other, needed, id => id == a or id == b) { return true }
      }

      @adopt(at, saved)
    }
  }

  false
}

// Returns the term's exchanges that involve a chosen group and gain `least` or more, best first.
fn Rotation.ranked_exchanges(
  self,
  at: Size,
  least: F64,
  is_chosen: fn(GroupId) -> Bool,
) -> List<Exchange> {
  dates = @terms[at].dates
  spots = spots_in(@terms[at].days).filter(spot => dates[spot.weekday] > 0)
  held = spots.map(spot => spot.tally(@rink))
  worst_other = spots.map(spot => {
    var worst = Tally {}
    for j, other in spots {
      if other.group != spot.group or other == spot { continue }
      worst = worse_of(@stakes[spot.group], worst, held[j])
    }

    worst
  })

  var exchanges = List<Exchange>()
  for i, taker in spots {
    for j, giver in spots {
      (a, b) = (taker.group, giver.group)
      is_better = held[j].prime > 0 or held[i].unwanted_dawn > 0
      if a == b or not is_better or not (is_chosen(a) or is_chosen(b)) { continue }
      taken = Spot { ..giver, group: a }.tally(@rink)
      if taken.prime <= held[i].prime and taken.unwanted_dawn >= held[i].unwanted_dawn { continue }
      left = Spot { ..taker, group: b }.tally(@rink)
      gain = @gain_from_move(at, taker, held[i], worst_other[i], giver.weekday, taken)
        + @gain_from_move(at, giver, held[j], worst_other[j], taker.weekday, left)
      preferred = taken.preferred + left.preferred - held[i].preferred - held[j].preferred
      if gain >= least { exchanges.push(Exchange { taker, giver, gain, preferred }) }
    }
  }

  exchanges.sort_by(exchange => (-(exchange.gain / least_gain).round(), -exchange.preferred))
  exchanges
}

// Returns the term as the exchange would leave it, or none if that's impossible or helps nobody.
// The taker gets the best time on the giver's day, and then the giver the best that's left. Any
// group that shares the ice with either has to find a time too.
fn Rotation.term_after(edit self, at: Size, exchange: Exchange) -> Term? {
  claim if result is some(changed) { is_legal_week(@rink, changed.days) }

  Exchange { taker, giver, .. } = exchange
  var moving: List<Spot> = [taker, giver]
  for spot in [taker, giver] {
    // It may have moved with a partner since the exchanges were listed.
    slot = try @terms[at].days[spot.weekday].first_where(each => each.start == spot.start)
    for session in slot.sessions { moving.push_unique(Spot { ..spot, group: session.group }) }
  }

  // In a full week most takers don't fit, and this finds that out from one day.
  rest = @terms[at].days[giver.weekday].filter(
    slot => not moving.any(spot => spot.weekday == giver.weekday and spot.start == slot.start)
  )
  if taker.better_on(@rink, giver.weekday, rest).is_empty() { return none }

  var draft = @draft_of(at)
  for spot in moving {
    if not draft.remove(@rink, spot) { return none }
  }

  (givers_day, any_day) = ([giver.weekday], copy draft.weekdays)
  for spot in moving {
    weekdays = if spot == taker { givers_day[..] } else { any_day[..] }
    if not draft.place(@rink, weekdays, spot, @terms[at].weekly[spot.group], edit @rng) {
      return none
    }
  }

  _ = @settle(at, edit draft)
  next = try @term_with(at, draft)
  if next.helps_anyone(@terms[at], @stakes) { next } else { none }
}
