// Chooses the sessions that a group leaves out of a new season, when its games and its weekly
// sessions add up to more than its entitlement.
import ./fairness { Worth, tally_of }
import ./games { without_games }
import ./rink { Rink }
import ./season { Occurrence }

// Each week loses as many as evenly spaced sessions would take from it, and those are its worst.
// The sessions are in order of date.
pub fn left_out(rink: Rink, sessions: [Occurrence]) -> Set<Occurrence> {
  var chosen = Set<Occurrence>()
  for id, own in without_games(rink, sessions).group_by(session => session.group) {
    group = rink.groups[id]
    wanted = group.entitlement / group.session - rink.games.count((game, _) => game.group == id)
    var spaced = Set<Occurrence>()
    for position, session in own {
      if not is_kept(position, min(wanted, own.size), own.size) { spaced.add(session) }
    }

    for week in own.chunks_by(week_of) {
      worst_first = week.sorted_by(session => (worth(rink, session), not spaced.has(session)))
      chosen.extend(worst_first[..week.count(session => spaced.has(session))])
    }
  }

  chosen
}

// Picks `wanted` of `total` positions at even intervals, beginning with the first.
fn is_kept(position: Int, wanted: Int, total: Int) -> Bool {
  i128(position) * wanted % total < wanted
}

// Weeks count from the season's first date, as terms do.
fn week_of(session: Occurrence) -> Int { session.at / 7 }

fn worth(rink: Rink, session: Occurrence) -> Worth {
  fairness.Stake(rink, session.group).worth(tally_of(rink, session))
}
