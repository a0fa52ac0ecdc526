// Makes way for the file's games. A new season and a revision take the same steps:
// 1. `find_displaced` finds the sessions that are in a game's way.
// 2. `cancel_displaced` cancels those, and puts the games among the rest.
// 3. The caller books what its groups are entitled to, with `book_game` for each game.
// 4. Leaving sessions out can make room beside a game. If `readmit_what_fits` finds that it has,
//    the caller starts again from step 2.
//
// A date is booked in order of time, with its games among the other sessions, since a very short
// one may be all that lets a game follow the one before.
import ./cancellation { Cancellation, are_new, times_listed }
import ./day { Origin }
import ./hours { minutes_per_day }
import ./rink { GroupId, Rink }
import ./season { DayIndex, Occurrence, Season, sessions_in }

// Each session that's in a game's way, with the group whose game it is.
pub type Displaced = Map<Occurrence, GroupId>

// A session that starts when one of its group's games does is that game.
pub fn without_games(rink: Rink, sessions: [Occurrence]) -> List<Occurrence> {
  claim every each: Occurrence {
    result.count_of(each) == if rink.games.has(each) { 0 } else { sessions.count_of(each) }
  }

  sessions.filter(session => not rink.games.has(session))
}

// Returns these sessions and every game, in order of time. A game goes first at its start.
fn with_games(rink: Rink, sessions: [Occurrence]) -> List<Occurrence> {
  claim every each: Occurrence {
    result.count_of(each) == if rink.games.has(each) { 1 } else { sessions.count_of(each) }
  }

  (rink.games.keys() + without_games(rink, sessions)).sorted_by(each => (each.at, each.start))
}

// Books the games' dates in a trial season, to see which of these sessions are in a game's way.
// Those that don't fit even on an empty day are left out of it, so that their closures get the
// blame.
pub fn find_displaced(rink: Rink, sessions: [Occurrence]) -> Displaced {
  dates = Set.of(rink.games.map((game, _) => game.at))
  var trial = Season(with_ample_entitlements(rink)), displaced = Displaced()
  var last_host: GroupId? = none
  for session in with_games(
    rink,
    sessions.filter(each => dates.has(each.at) and each.fits_among(rink, [])),
  ) {
    if rink.games.has(session) {
      for cleared in clear_and_book(edit trial, session, :extra) {
        displaced[cleared] = session.group
      }

      last_host = session.group
    } else if not trial.book(session, :extra) {
      // Only a game before it can have taken its room, and the latest is blamed.
      displaced[session] = last_host else panic("the sessions fit together if there's no game")
    }
  }

  // One half of the ice may have been cleared only to get at the other.
  _ = readmit_what_fits(edit displaced, trial, sessions)
  displaced
}

// A season turns down a session that's beyond its group's entitlement, and the trial would blame
// that on a game. Those can't be left out first, since a displaced session uses no entitlement. So
// in the trial, every group is entitled to all the time there is.
fn with_ample_entitlements(take rink: Rink) -> Rink {
  whole_season = rink.day_count() * minutes_per_day
  for edit group in rink.groups { group.entitlement = whole_season }
  rink
}

pub spec fn has_each_game(rink: Rink, sessions: [Occurrence]) -> Bool {
  every each: Occurrence {
    if rink.games.has(each) { sessions.count_of(each) == 1 }
  }
}

// Returns the games and the sessions that aren't in their way, in order, and cancels the rest.
pub fn cancel_displaced(
  rink: Rink,
  sessions: [Occurrence],
  displaced: Displaced,
) -> (List<Occurrence>, List<Cancellation>) {
  claim are_new(rink, result.1) and has_each_game(rink, result.0)
  claim every each: Occurrence {
    result.0.count_of(each) + times_listed(result.1, each)
      == if rink.games.has(each) { 1 } else { sessions.count_of(each) }
  }

  others = without_games(rink, sessions)
  var clear = List<Occurrence>(), canceled = List<Cancellation>()
  for i, session in others {
    invariant every each: Occurrence {
      clear.count_of(each) + times_listed(canceled, each) == others[..i].count_of(each)
    }

    if displaced.get(session) is some(host) {
      canceled.push(Cancellation { session, cause: :game_for(host) })
    } else {
      clear.push(session)
    }
  }

  (with_games(rink, clear), canceled)
}

// Books a game, and returns a cancellation for each session that had to make way for it. The date's
// other sessions so far have to be games, or booked with this origin. Usually none has to go, as
// the displaced ones aren't booked. But one does if a very short session between it and the game
// has been left out.
pub fn book_game(edit season: Season, game: Occurrence, origin: Origin) -> List<Cancellation> {
  claim identical(season.rink, (old season).rink) and are_new(season.rink, result)
  claim every each: Occurrence {
    season.count_of(each) <= (old season).count_of(each) + Int(each == game)
  }

  claim every each: Occurrence, kind: Origin {
    season.times_booked(each, kind) - (old season).times_booked(each, kind)
      == Int(kind is :game and each == game)
        - if kind == origin { times_listed(result, each) } else { 0 }
  }

  // One half of the ice may have been cleared only to get at the other.
  cleared = clear_and_book(edit season, game, origin).reversed()
  spec held = season
  var canceled = List<Cancellation>()
  for i, session in cleared {
    invariant every each: Occurrence {
      season.count_of(each) <= held.count_of(each) + cleared[..i].count_of(each)
    }

    invariant every each: Occurrence, kind: Origin {
      season.times_booked(each, kind) - held.times_booked(each, kind)
        == if kind == origin {
          cleared[..i].count_of(each) - times_listed(canceled, each)
        } else {
          0
        }
    }

    if not season.book(session, origin) {
      canceled.push(Cancellation { session, cause: :game_for(game.group) })
    }
  }

  canceled
}

// Books a game, after clearing its date's other sessions from the last until it fits. Returns the
// ones that were cleared, which had been booked with this origin.
fn clear_and_book(edit season: Season, game: Occurrence, origin: Origin) -> List<Occurrence> {
  claim identical(season.rink, (old season).rink)
  claim every each: Occurrence {
    season.count_of(each) + result.count_of(each) <= (old season).count_of(each) + Int(each == game)
  }

  claim every each: Occurrence, kind: Origin {
    season.times_booked(each, kind) - (old season).times_booked(each, kind)
      == Int(kind is :game and each == game)
        - if kind == origin { result.count_of(each) } else { 0 }
  }

  var waiting: List<Occurrence> = [game], cleared = List<Occurrence>(), was_game = false
  while waiting.last() is some(next) {
    invariant every each: Occurrence {
      season.count_of(each) + waiting.count_of(each) + cleared.count_of(each)
        <= (old season).count_of(each) + Int(each == game)
    }

    invariant every each: Occurrence, kind: Origin {
      season.times_booked(each, kind) - (old season).times_booked(each, kind)
        == (if kind is :game { Int(each == game) - waiting.count_of(each) } else { 0 })
          - if kind == origin { cleared.count_of(each) } else { 0 }
    }

    if not was_game and season.book(next, :game) {
      _ = waiting.pop()
      continue
    }

    // Only a day's last session is sure to be free to leave, so an earlier game steps aside until
    // a session before it has gone.
    last = last_to_end(season, game.at) else panic("the file's games fit by themselves")
    was_game = season.rink.games.has(last)
    if not season.release(last, if was_game { :game } else { origin }) {
      panic("a day's last session can leave")
    }

    if was_game { waiting.push(last) } else { cleared.push(last) }
  }

  cleared
}

fn last_to_end(season: Season, at: DayIndex) -> Occurrence? {
  sessions_in(at, season.days[at])
    .max_by(each => each.start + season.rink.groups[each.group].session)
}

// Lets each displaced session that the season has room for stay after all, by taking it out of
// `displaced`. It goes in the order of `sessions`, whatever a group is owed, and books nothing.
// Returns whether there were any.
pub fn readmit_what_fits(
  edit displaced: Displaced,
  season: Season,
  sessions: [Occurrence],
) -> Bool {
  (rink, count) = (season.rink, displaced.size)
  var days = copy season.days
  for session in sessions.filter(each => displaced.has(each)) {
    days[session.at] = session.added_to(rink, days[session.at]) else continue
    _ = displaced.swap_remove(session)
  }

  displaced.size < count
}
