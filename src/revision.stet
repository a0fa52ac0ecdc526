// Fits a published season to the file as it is now, and changes no more than it has to.
import ./day { Session }
import ./layout
import ./make_up
import ./plan { Cancellation, Cause, Plan }
import ./report_file { Published }
import ./rink { GroupId, Rink }
import ./season { DayIndex, Occurrence, Season, day_at }

// The group's remaining sessions before the first date that may change exceed its entitlement.
pub data AlreadyOver { group: GroupId }

// `from` is the first date on which ice may still be given out.
pub fn revise(published: Published, from: DayIndex) -> Plan {
  claim if succeeds { identical(result.weeks, published.weeks) }

  // No ice is given out before `from`.
  claim if succeeds {
    every each: Occurrence {
      if result.season.has(each) and each.at < from { published.sessions.has(each) }
    }
  }

  rink = published.weeks.rink
  (kept, lost) = keep_sessions(rink, published.sessions, from)
  standing = plan.around(published.weeks, kept, published.cancellations + lost)
  unsettled = published.cancellations
    .filter(row => row.replacement is some(moved) and standing.season.origin_of(moved) is none)
    .map(row => row.session)
  make_up.top_up(rink, standing, from, urgent: Set.of(unsettled))
}

// Books the published sessions as extra ones, and returns those that are lost too. They come in
// order, so a group that's over its entitlement loses its last.
fn keep_sessions(
  rink: Rink,
  sessions: [Occurrence],
  from: DayIndex,
) -> (Season, List<Cancellation>) {
  claim if succeeds {
    identical(result.0.rink, rink) and are_extras_among(result.0, sessions)
  }

  var kept = Season(rink), lost = List<Cancellation>()
  for session in sessions {
    invariant identical(kept.rink, rink) and are_extras_among(kept, sessions)

    if kept.book(session.at, session.start, session.group, :extra) { continue }
    cause = why_lost(kept, session)
    if cause is :beyond_entitlement and session.at < from {
      fail AlreadyOver { group: session.group }
    }

    lost.push(Cancellation { session, cause })
  }

  (kept, lost)
}

spec fn are_extras_among(kept: Season, sessions: [Occurrence]) -> Bool {
  kept.has_only_extras() and every each: Occurrence {
    if kept.has(each) { sessions.has(each) }
  }
}

fn why_lost(kept: Season, session: Occurrence) -> Cause {
  Occurrence { at, start, group } = session
  rink = kept.rink
  if plan.closure_touching(rink, session) is some(closed) { return closed }
  added = Session(rink, group, :extra)
  fits = layout.with_session(rink, day_at(rink, at), kept.days[at], start, added) is not none
  if fits { :beyond_entitlement } else { :no_time_to_resurface }
}
