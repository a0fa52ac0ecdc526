# Reviews

## 2027-01-08, at ff4097d
Tried: 8,000 random towns with games, closures, sharing, wear and rotation, each revised up to three
times, against an audit written apart from the project's. By hand: bad and clashing `game` lines, weekly
games, many small groups, odd names, zero and huge entitlements, a ten-year season, and reports that were
cut, doubled, piped or linked. Nothing panicked, every game was held, and no rule on children's hours,
sharing, resurfacing or entitlements was broken.

The small files below all begin with these lines, and `;` stands for a new line. Each of their groups
also has `ages 18+`, and `activity hockey` unless another is given.

    season 2027-10-04 to 2027-10-24; resurfacing 15 minutes
    prime daily 17:00-21:00; dawn daily 05:00-07:00; under 9 daily 08:00-19:00

### Bug 1: a game every week can cost a team all its prime time, and leave it all the dawn

    open mon,thu 06:00-07:00; open tue,wed 18:00-19:00; open sat 13:00-15:00
    group A; entitled 2 hours a week; available mon,wed,sat
    game 2027-10-09 13:00; game 2027-10-16 13:00; game 2027-10-23 13:00
    group B; entitled 2 hours a week; available tue,thu,sat
    game 2027-10-09 14:00; game 2027-10-16 14:00; game 2027-10-23 14:00
    group C; entitled 2 hours a week; available sat

- **Right:** A and B have about equal shares, as they do without the games. SPEC.md asks for fair shares,
  which NOTES.md says are in proportion to entitlement.
- **Seen:** A has 0% of prime time and 100% of dawn, and B the reverse. Every Wednesday evening of A's is
  canceled as "beyond its entitlement", and that ice stays empty while A skates every Monday at 06:00.
- It also shows in example.rink without its closures, if Adult League has a game at 12:30 on all 24
  Saturdays. It loses all 24 Tuesday evenings, keeps all its dawn, and goes from 14% of prime time to 8%.

### Bug 2: a game takes away a session that isn't in its way

    open mon 17:00-20:00; wear 2 hours; closed 2027-10-04 to 2027-10-11 18:00-20:00
    group C; entitled 0 hours a season; available mon 18:00-19:00
    group B; entitled 1 hour a season; available mon 18:00-19:00
    group A; entitled 1 hour a week; prefers mon 17:00-18:00

Publish that. On 2027-10-18, A skates at 17:00 and B at 18:00. Now give A `game 2027-10-18 19:00`, raise C
to 1 hour, and revise with `--from 2027-10-05`.

- **Right:** A loses 17:00, as it's over its entitlement. B keeps 18:00, since it and the game are within
  the limit on wear. A revision "takes away only what it has to" (README.md, and NOTES.md's rule 10).
- **Seen:** A loses 17:00. But B loses its only session too, and **C is given that very hour**, for the
  same activity and length. Without C, and without B's `available` line, B is moved to 17:00 for nothing.
- A new season can likewise list a session as `game for A` when it would fit in the day that's printed.

### Bug 3: many small groups with half-hour sessions take minutes
Add 50 groups to example.rink, `Coach 1` to `Coach 50`, each with `activity figure`, `ages 18+`,
`session 30 minutes` and `entitled 5 hours a season`.

- **Right:** seconds. These are 57 groups for 24 weeks, and README.md gave under ten seconds for a whole
  year of 60 groups.
- **Seen:** 161 seconds on an idle machine, where the example takes 0.8. With 40 coaches it's 22 seconds.

### Bug 4: a cancellation blames the wrong team's game

    open mon 17:00-21:00; wear 2 hours
    group A; entitled 1 hour a season; game 2027-10-11 17:00
    group B; activity ringette; entitled 1 hour a season; game 2027-10-11 19:10
    group C; entitled 1 hour a week; available mon 18:00-19:00
    group D; entitled 1 hour a week; available mon 19:00-20:00

- **Right:** D's 19:00-20:00 is canceled as `game for B`, which overlaps it (TICKET.md).
- **Seen:** `game for A`, though A's game ends at 18:00 and nobody skates in between.

### Bug 5: a report can't be revised if a group's name looks like a closure
This is unlikely to matter. In example.rink, rename High School to `~ closed for X`, publish, and revise
with no edit.

- **Right:** no changes (NOTES.md's rule 11), or the name refused at the start.
- **Seen:** exit 1, with "the season doesn't show this replacement".

### For the owner to decide
I tried each of these. They follow README.md or NOTES.md, but could hurt a user.

- **A postponed game keeps its old ice.** In the example, move a published High School game from
  2027-10-12 18:00 to the 19th, and revise. The team keeps the 12th as well, and loses a practice in March
  for it. The three groups that it displaced on the 12th stay displaced.
- **A revision can halve a group's ice without telling it.** If a short partner joins a published session,
  `changes` lists only the partner's gain.
- **Some edits can't be made in midseason.** Narrowing a group's `available` hours or removing a group that
  has folded is refused, even for sessions already skated. Planning afresh may change everyone's week.
- **In a revision, a closure falls on whoever had that day.** One snow day in the example, on 2027-10-12,
  leaves the Peewees an hour short, as nobody hands over ice.
- **Whatever follows `for` is a closure's name.** `closed 2028-01-14 for Winter Cup to 2028-01-16` closes
  only the Friday, and books the weekend with no warning.
- **A small group can miss a trade with its partner,** as NOTES.md says. The project's own audit still
  fails on `audit_town(town_with_games(1320))`.
