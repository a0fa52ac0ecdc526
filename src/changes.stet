// The dated sessions that are in only one of two seasons.
import ./season { Occurrence, Season }

pub data Changes { lost: List<Occurrence> = [], gained: List<Occurrence> = [] }

pub fn between(published: [Occurrence], revised: Season) -> Changes {
  claim every each: Occurrence {
    result.lost.has(each) == (published.has(each) and not revised.has(each))
      and result.gained.has(each) == (revised.has(each) and not published.has(each))
  }

  // A club that corrects its calendar by the list has just its new sessions.
  claim every each: Occurrence {
    revised.has(each)
      == ((published.has(each) and not result.lost.has(each)) or result.gained.has(each))
  }

  sessions = revised.sessions()
  Changes { lost: without(published, sessions), gained: without(sessions, published) }
}

fn without(sessions: [Occurrence], others: [Occurrence]) -> List<Occurrence> {
  left_out = Set.of(others)
  sessions.filter(session => not left_out.has(session))
}
