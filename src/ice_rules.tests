import ./fixtures { figure, league, mites, mixed_rink, public, squirts }

// A slot as a test writes it. `clock` is 1730 for 17:30.
type Entry { clock: Int, groups: List<GroupId>, is_resurfaced: Bool }

fn fresh(clock: Int, groups: [GroupId]) -> Entry { Entry { clock, groups, is_resurfaced: true } }
fn used(clock: Int, groups: [GroupId]) -> Entry { Entry { clock, groups, is_resurfaced: false } }

fn allows(entries: [Entry], days_after_monday: Int = 0) -> Bool {
  rink = mixed_rink()
  slots = entries.map(entry => Slot {
    start: entry.clock / 100 * 60 + entry.clock % 100,
    sessions: entry.groups.map(group => Session {
      group,
      minutes: rink.groups[group].session,
      origin: :weekly,
    }),
    is_resurfaced: entry.is_resurfaced,
  })

  is_legal(rink, Day.on(rink.first_date + days_after_monday), slots)
}

test "a group keeps the hours of its youngest, to the minute" {
  expect allows([fresh(each(800, 1815), [mites])])
  expect not allows([fresh(each(759, 1816), [mites])])
  expect allows([fresh(each(700, 2000), [squirts])])
  expect not allows([fresh(each(659, 2001), [squirts])])
  expect not allows([fresh(1900, [squirts, mites])])
}

test "the rink has to be open, and the group available" {
  expect allows([fresh(2200, [league])]) and not allows([fresh(2201, [league])])
  expect allows([fresh(1000, [figure])], 4) and not allows([fresh(1000, [figure])], 5)
}

test "sharing takes two groups that both agree" {
  expect allows([fresh(1000, [mites, squirts])])
  expect not allows([fresh(1000, [mites, league])])
  expect not allows([fresh(1000, [league, each(mites, league)])])
  expect not allows([fresh(1000, [league]), used(1059, [squirts])])
}

test "the day begins with resurfacing, which can't reach back into yesterday" {
  expect not allows([used(1000, [league])])
  expect allows([fresh(15, [league])]) and not allows([fresh(14, [league])])
}

test "only compatible groups skip resurfacing, and only in the order given" {
  expect allows([fresh(1000, [league]), used(1100, [squirts])])
  expect allows([fresh(1000, [figure]), used(1100, [public])])
  expect not allows([fresh(1000, [public]), used(each(1100, 1500), [figure])])
  expect not allows([fresh(1000, [public]), fresh(1114, [figure])])
  expect allows([fresh(1000, [public]), fresh(1115, [figure])])
}

test "worn ice has to be resurfaced, however long it rests" {
  expect not allows([fresh(900, [league]), used(1000, [squirts]), used(each(1100, 1600), [mites])])
  expect allows([fresh(900, [league]), fresh(1015, [squirts]), used(1115, [mites])])
}

test "a closure keeps out skaters and the resurfacer, and leaves used ice" {
  expect allows([fresh(1100, [league]), fresh(1415, [squirts])], 1)
  expect not allows([fresh(each(1101, 1230, 1414), [league])], 1)
  expect not allows([fresh(1100, [league]), used(1415, [squirts])], 1)
  expect allows([fresh(1230, [league])], each(0, 2))
}
