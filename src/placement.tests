import ./fixtures { adults, mixed_rink, rink_with }

fn request_for(rink: Rink, group: Size) -> Request {
  session = Session { group, minutes: rink.groups[group].session, origin: :weekly }
  Request { session, tally: Tally {}, target: 120 }
}

fn first_choice(wishes: Str) -> Minute? {
  rink = rink_with(["open daily 05:00-23:00", adults("A", "2 hours a week", wishes)])
  best(rink, Day.on(rink.first_date), [], request_for(rink, 0), _ => 0.0)?.start
}

test "on an empty day, a group gets the time that suits it best" {
  expect first_choice("") == 17 * 60
  expect first_choice("prefers mon 18:00-19:00") == 18 * 60
  expect first_choice("prefers mon 10:00-11:00") == 10 * 60
  expect first_choice("prefers mon 06:00-07:00") == 6 * 60
  expect first_choice("available mon 05:00-08:00") == 7 * 60
}

type Daytime = Int where 420 <= it <= 1140
type AnyGroup = Int where 0 <= it < 5

test "a time is found whenever any minute would do" (
  taken: List<(Daytime, AnyGroup)>,
  group: AnyGroup,
) {
  rink = mixed_rink()
  day = Day.on(rink.first_date + 1)
  var slots = List<Slot>()
  for (start, other) in taken {
    slots =
      layout.with_session(rink, day, slots, start, request_for(rink, other).session) else continue
  }

  request = request_for(rink, group)
  while best(rink, day, slots, request, _ => 0.0) is some(found) { slots = found.slots }
  for start in 0..1440 {
    expect layout.with_session(rink, day, slots, start, request.session) is none
  }
}
