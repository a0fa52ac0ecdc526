// Chooses the sessions that a group leaves out of a new season, when its games and its weekly
// sessions add up to more than its entitlement.
import ./fairness { Worth, tally_of }
import ./games { without_games }
import ./rink { Rink }
import ./season { Occurrence }

// Adds to `left_out` until no group has too many of these sessions, which are in order of date.
// Each week loses as many as evenly spaced sessions would take from it, and those are its worst. If
// it has lost more already, later weeks lose fewer.
pub fn leave_out(rink: Rink, sessions: [Occurrence], edit left_out: Set<Occurrence>) {
  for id, own in without_games(rink, sessions).group_by(session => session.group) {
    group = rink.groups[id]
    wanted = group.entitlement / group.session - rink.games.count((game, _) => game.group == id)
    var spaced = Set<Occurrence>()
    for position, session in own {
      if not is_kept(position, min(wanted, own.size), own.size) { spaced.add(session) }
    }

    for week in own.chunks_by(week_of) { leave_out_any_worse(rink, week, edit left_out) }

    var surplus = spaced.size - own.count(session => left_out.has(session)), due = 0
    for week in own.chunks_by(week_of) {
      due += week.count(session => spaced.has(session))
        - week.count(session => left_out.has(session))
      for worst in week.sorted_by(session => (worth(rink, session), not spaced.has(session))) {
        if due > 0 and surplus > 0 and left_out.add(worst) {
          due -= 1
          surplus -= 1
        }
      }
    }
  }
}

// A session that turns out to fit beside a game may be worse than one that its week has lost.
fn leave_out_any_worse(rink: Rink, week: [Occurrence], edit left_out: Set<Occurrence>) {
  lost = week.filter(session => left_out.has(session)).map(session => worth(rink, session))
  best = lost.max() else return
  left_out.extend(week.filter(session => worth(rink, session) < best))
}

// Picks `wanted` of `total` positions at even intervals, beginning with the first.
fn is_kept(position: Int, wanted: Int, total: Int) -> Bool {
  i128(position) * wanted % total < wanted
}

// Weeks count from the season's first date, as terms do.
fn week_of(session: Occurrence) -> Int { session.at / 7 }

fn worth(rink: Rink, session: Occurrence) -> Worth {
  fairness.Stake(rink, session.group).worth(tally_of(rink, session))
}
