// The dated sessions that are in only one of two seasons.
import ./season { Occurrence, Season }

pub data Changes { lost: List<Occurrence> = [], gained: List<Occurrence> = [] }

pub fn between(published: [Occurrence], revised: Season) -> Changes {
  sessions = revised.sessions()
  Changes { lost: without(published, sessions), gained: without(sessions, published) }
}

fn without(sessions: [Occurrence], others: [Occurrence]) -> List<Occurrence> {
  left_out = Set.of(others)
  sessions.filter(session => not left_out.has(session))
}
