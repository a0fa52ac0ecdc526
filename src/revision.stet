// Fits a published season to the file as it is now, and changes no more than it has to.
import ./cancellation { Cancellation, Cause }
import ./games
import ./make_up
import ./plan { Plan }
import ./report_file { Published }
import ./rink { GroupId, Rink }
import ./rink_file { FileError }
import ./season { DayIndex, Occurrence, Season }

// The group's remaining sessions before the first date that may change exceed its entitlement.
pub data AlreadyOver { group: GroupId }

// They leave too little of it for the group's games.
data NoTimeForGame { group: GroupId }

// `from` is the first date on which ice may still be given out.
pub fn revise(published: Published, from: DayIndex) -> Plan {
  claim if succeeds { identical(result.weeks, published.weeks) }

  // No ice is given out before `from`.
  claim if succeeds {
    every each: Occurrence {
      if result.season.has(each) and each.at < from { published.sessions.has(each) }
    }
  }

  rink = published.weeks.rink
  check_past_games(rink, published.sessions, from)
  (kept, lost) = keep_beside_games(rink, published.sessions, from) catch NoTimeForGame(e) {
    fail no_time_for_game(rink, published.sessions, from, e.group)
  }

  standing = plan.around(published.weeks, kept, published.cancellations + lost)
  unsettled = published.cancellations
    .filter(
      row => row.replacement is some(moved)
        and standing.season.origin_of(moved) is none | some(:game)
    )
    .map(row => row.session)
  make_up.top_up(rink, standing, from, urgent: Set.of(unsettled))
}

// A game before `from` can only be ice that its group already had to itself.
fn check_past_games(rink: Rink, published: [Occurrence], from: DayIndex) {
  claim if succeeds {
    every game, _ in rink.games { game.at >= from or published.has(game) }
  }

  for game, line in rink.games {
    if game.at >= from { continue }
    skaters = published.count(session => session.at == game.at and session.start == game.start)
    if not published.has(game) or skaters > 1 {
      message =
        "this game is before --from, and the report doesn't give its group the whole ice then"
      fail FileError { line, message }
    }
  }
}

// Blames the last line among the group's games to come, and a new game if there's one.
fn no_time_for_game(rink: Rink, published: [Occurrence], from: DayIndex, id: GroupId) -> FileError {
  blamed = rink.games.keys()
    .filter(game => game.group == id and game.at >= from)
    .max_by(game => (not published.has(game), rink.games[game]))
  FileError {
    line: rink.games[blamed else panic("there was no time for one of them")],
    message: "this game takes {rink.groups[id].name} past its entitlement, with its sessions before --from",
  }
}

// Returns the games with the published sessions that stay, and those that are lost. Losing one can
// make room beside a game for another, whose group may then be over its entitlement.
fn keep_beside_games(
  rink: Rink,
  published: [Occurrence],
  from: DayIndex,
) -> (Season, List<Cancellation>) {
  claim if succeeds {
    identical(result.0.rink, rink)
      and result.0.has_only_extras_and_games()
      and result.0.holds_the_games()
      and every each: Occurrence {
        if result.0.has(each) { published.has(each) or rink.games.has(each) }
      }
  }

  var displaced = games.find_displaced(rink, published), rows = Map<Occurrence, Cancellation>()
  loop {
    (clear, lost_to_games) = games.cancel_displaced(rink, published, displaced)
    (kept, lost) = keep_sessions(rink, clear, from)

    // A session keeps its first reason, though another may since have been given its room.
    for row in lost { _ = rows.get_or_insert(row.session, row) }
    if not games.readmit_what_fits(edit displaced, kept, published) {
      return (kept, lost_to_games + rows.values())
    }
  }
}

// Books the games, and the published sessions as extra ones, and returns those that are lost too.
// They come in order, so a group that's over its entitlement loses its last that aren't games.
fn keep_sessions(
  rink: Rink,
  sessions: [Occurrence],
  from: DayIndex,
) -> (Season, List<Cancellation>) {
  proved require games.has_each_game(rink, sessions)
  claim if succeeds {
    identical(result.0.rink, rink)
      and is_kept_from(result.0, sessions)
      and result.0.holds_the_games()
  }

  var games_left = List.filled(rink.groups.size, 0)
  for game, _ in rink.games { games_left[game.group] += 1 }

  var kept = Season(rink), lost = List<Cancellation>()
  for i, session in sessions {
    invariant identical(kept.rink, rink) and is_kept_from(kept, sessions)
    invariant every each: Occurrence {
      kept.times_booked(each, :game)
        == if rink.games.has(each) { sessions[..i].count_of(each) } else { 0 }
    }

    id = session.group
    if rink.games.has(session) {
      if not kept.is_owed_a_session(id) {
        if session.at < from { fail AlreadyOver { group: id } }
        fail NoTimeForGame { group: id }
      }

      lost.append(games.book_game(edit kept, session, :extra))
      games_left[id] -= 1
      continue
    }

    // A session before `from` has been skated, so it can't be given up for a later game.
    reserved = if session.at < from { 0 } else { games_left[id] }
    is_owed = kept.account(id).shortfall / rink.groups[id].session > reserved
    if is_owed and kept.book(session, :extra) { continue }
    cause = why_lost(kept, session)
    if cause is :beyond_entitlement and session.at < from { fail AlreadyOver { group: id } }
    lost.push(Cancellation { session, cause })
  }

  (kept, lost)
}

spec fn is_kept_from(kept: Season, sessions: [Occurrence]) -> Bool {
  kept.has_only_extras_and_games() and every each: Occurrence {
    if kept.has(each) { sessions.has(each) }
  }
}

fn why_lost(kept: Season, session: Occurrence) -> Cause {
  if plan.closure_touching(kept.rink, session) is some(closed) { return closed }
  fits = session.fits_among(kept.rink, kept.days[session.at])
  if fits { :beyond_entitlement } else { :no_time_to_resurface }
}
