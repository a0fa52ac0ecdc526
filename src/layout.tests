import ./fixtures { bridged, figure, league, mites, mixed_rink, public, rink_with, squirts }

const monday = Day { weekday: 0, date: none }

fn session_of(rink: Rink, group: GroupId) -> Session {
  Session { group, minutes: rink.groups[group].session, origin: :weekly }
}

fn booked(rink: Rink, wanted: [(Minute, GroupId)]) -> List<Slot>? {
  var slots = List<Slot>()
  for (start, group) in wanted {
    slots = try with_session(rink, monday, slots, start, session_of(rink, group))
  }

  slots
}

fn resurfacing_of(wanted: [(Minute, GroupId)]) -> List<Bool>? {
  (try booked(mixed_rink(), wanted)).map(slot => slot.is_resurfaced)
}

test "resurfacing goes between incompatible groups, or the session is refused" {
  expect resurfacing_of([(600, figure), (660, public)]) == [true, false]
  expect resurfacing_of([(675, figure), (600, public)]) == [true, true]
  expect resurfacing_of([(674, figure), (600, public)]) is none
}

test "the ice is resurfaced early if there's no later chance" {
  expect resurfacing_of([(600, league), (675, league)]) == [true, false]
  expect resurfacing_of([(600, league), (675, league), (735, league)]) == [true, true, false]
  expect resurfacing_of([(600, league), (660, league), (720, league)]) is none
}

test "two groups share a slot, and one stays when the other leaves" {
  rink = mixed_rink()
  expect booked(rink, [(600, mites), (600, squirts), (600, mites)]) is none
  shared = booked(rink, [(600, mites), (600, squirts)]) else panic("they agree")
  expect shared is [slot] and slot.end() == 660
  expect without_session(rink, monday, shared, 600, session_of(rink, squirts))
    == booked(rink, [(600, mites)])
  expect without_session(rink, monday, shared, 600, session_of(rink, league)) is none
}

test "a session can't leave if that needs resurfacing for which there's no time" {
  rink = rink_with(bridged("40 minutes a season"))
  slots = booked(rink, [(600, 0), (660, 1), (670, 2)]) else panic("each may follow the last")
  expect without_session(rink, monday, slots, 660, session_of(rink, 1)) is none
}

// Tries every way of resurfacing the day.
fn fewest_resurfacings(rink: Rink, day: Day, slots: [Slot]) -> Int? {
  var counts = List<Int>()
  for choice in 0..(1 << slots.size) {
    tried =
      List.filled_by(slots.size, at => Slot { ..slots[at], is_resurfaced: (choice >> at) % 2 == 1 })
    if is_legal(rink, day, tried) { counts.push(tried.count(slot => slot.is_resurfaced)) }
  }

  counts.min()
}

type Quarter = Int where 0 <= it < 28
type AnyGroup = Int where 0 <= it < 5

test "a session fits if any resurfacing would do, and gets the least" (
  wanted: List<(Quarter, AnyGroup)>,
  has_closure: Bool,
) {
  rink = mixed_rink()
  day = Day.on(rink.first_date + if has_closure { 1 } else { 0 })
  var slots = List<Slot>()
  for (quarter, group) in wanted {
    (start, session) = (540 + 15 * quarter, session_of(rink, group))
    if slots.any(slot => slot.start == start) { continue }
    draft = slots + [Slot { start, sessions: [session], is_resurfaced: false }]
    found = with_session(rink, day, slots, start, session)
    expect found.map(changed => Int(changed.count(slot => slot.is_resurfaced)))
      == fewest_resurfacings(rink, day, draft.sorted_by(slot => slot.start))
    if found is some(changed) { slots = changed }
  }
}
