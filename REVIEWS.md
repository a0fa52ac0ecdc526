# Reviews
Bugs 1, 2, 6, 8 and 9 have since been fixed, and a closure's name can no longer hold dates or times. The
other findings stand. The town that `rotate` leaves short now shows that with terms of 2 weeks, not 8.

## 2027-01-08, at ff4097d
Tried: 8,000 random towns with games, closures, sharing, wear and rotation, each revised up to three
times, against an audit written apart from the project's. By hand: bad and clashing `game` lines, weekly
games, many small groups, odd names, zero and huge entitlements, a ten-year season, and reports that were
cut, doubled, piped or linked. Nothing panicked, every game was held, and no rule on children's hours,
sharing, resurfacing or entitlements was broken.

The small files below all begin with these lines, and `;` stands for a new line. Each of their groups
also has `ages 18+`, and `activity hockey` unless another is given.

    season 2027-10-04 to 2027-10-24; resurfacing 15 minutes
    prime daily 17:00-21:00; dawn daily 05:00-07:00; under 9 daily 08:00-19:00

### Bug 1: a game every week can cost a team all its prime time, and leave it all the dawn

    open mon,thu 06:00-07:00; open tue,wed 18:00-19:00; open sat 13:00-15:00
    group A; entitled 2 hours a week; available mon,wed,sat
    game 2027-10-09 13:00; game 2027-10-16 13:00; game 2027-10-23 13:00
    group B; entitled 2 hours a week; available tue,thu,sat
    game 2027-10-09 14:00; game 2027-10-16 14:00; game 2027-10-23 14:00
    group C; entitled 2 hours a week; available sat

- **Right:** A and B have about equal shares, as they do without the games. SPEC.md asks for fair shares,
  which NOTES.md says are in proportion to entitlement.
- **Seen:** A has 0% of prime time and 100% of dawn, and B the reverse. Every Wednesday evening of A's is
  canceled as "beyond its entitlement", and that ice stays empty while A skates every Monday at 06:00.
- It also shows in example.rink without its closures, if Adult League has a game at 12:30 on all 24
  Saturdays. It loses all 24 Tuesday evenings, keeps all its dawn, and goes from 14% of prime time to 8%.

### Bug 2: a game takes away a session that isn't in its way

    open mon 17:00-20:00; wear 2 hours; closed 2027-10-04 to 2027-10-11 18:00-20:00
    group C; entitled 0 hours a season; available mon 18:00-19:00
    group B; entitled 1 hour a season; available mon 18:00-19:00
    group A; entitled 1 hour a week; prefers mon 17:00-18:00

Publish that. On 2027-10-18, A skates at 17:00 and B at 18:00. Now give A `game 2027-10-18 19:00`, raise C
to 1 hour, and revise with `--from 2027-10-05`.

- **Right:** A loses 17:00, as it's over its entitlement. B keeps 18:00, since it and the game are within
  the limit on wear. A revision "takes away only what it has to" (README.md, and NOTES.md's rule 10).
- **Seen:** A loses 17:00. But B loses its only session too, and **C is given that very hour**, for the
  same activity and length. Without C, and without B's `available` line, B is moved to 17:00 for nothing.
- A new season can likewise list a session as `game for A` when it would fit in the day that's printed.

### Bug 3: many small groups with half-hour sessions take minutes
Add 50 groups to example.rink, `Coach 1` to `Coach 50`, each with `activity figure`, `ages 18+`,
`session 30 minutes` and `entitled 5 hours a season`.

- **Right:** seconds. These are 57 groups for 24 weeks, and README.md gave under ten seconds for a whole
  year of 60 groups.
- **Seen:** 161 seconds on an idle machine, where the example takes 0.8. With 40 coaches it's 22 seconds.

### Bug 4: a cancellation blames the wrong team's game

    open mon 17:00-21:00; wear 2 hours
    group A; entitled 1 hour a season; game 2027-10-11 17:00
    group B; activity ringette; entitled 1 hour a season; game 2027-10-11 19:10
    group C; entitled 1 hour a week; available mon 18:00-19:00
    group D; entitled 1 hour a week; available mon 19:00-20:00

- **Right:** D's 19:00-20:00 is canceled as `game for B`, which overlaps it (TICKET.md).
- **Seen:** `game for A`, though A's game ends at 18:00 and nobody skates in between.

### Bug 5: a report can't be revised if a group's name looks like a closure
This is unlikely to matter. In example.rink, rename High School to `~ closed for X`, publish, and revise
with no edit.

- **Right:** no changes (NOTES.md's rule 11), or the name refused at the start.
- **Seen:** exit 1, with "the season doesn't show this replacement".

### For the owner to decide
I tried each of these. They follow README.md or NOTES.md, but could hurt a user.

- **A postponed game keeps its old ice.** In the example, move a published High School game from
  2027-10-12 18:00 to the 19th, and revise. The team keeps the 12th as well, and loses a practice in March
  for it. The three groups that it displaced on the 12th stay displaced.
- **A revision can halve a group's ice without telling it.** If a short partner joins a published session,
  `changes` lists only the partner's gain.
- **Some edits can't be made in midseason.** Narrowing a group's `available` hours or removing a group that
  has folded is refused, even for sessions already skated. Planning afresh may change everyone's week.
- **In a revision, a closure falls on whoever had that day.** One snow day in the example, on 2027-10-12,
  leaves the Peewees an hour short, as nobody hands over ice.
- **Whatever follows `for` is a closure's name.** `closed 2028-01-14 for Winter Cup to 2028-01-16` closes
  only the Friday, and books the weekend with no warning.
- **A small group can miss a trade with its partner,** as NOTES.md says. The project's own audit still
  fails on `audit_town(town_with_games(1320))`.

## 2027-01-08, at 56d6460: a second look, at fairness and rotation
Tried: 2,000 small towns made of identical groups, and 160 of 5 to 22 groups on the example's hours. Each
was planned with and without `rotate`, to compare shares, ice and time. By hand: entitlements of a session
and a half, long closures, and late revisions. Nothing panicked, identical groups' allotted hours were
always within a session of each other, and revising the 320 larger reports with no edit changed nothing.

None of these bugs needs a game. The small files are written as in the review above, except that the
season is `2027-10-04 to 2028-03-19`, which is 24 weeks.

### Bug 6: `rotate` leaves prime time empty, and sends teams to dawn or late at night

    rotate every 8 weeks; open mon 18:00-23:00; open weekends 08:00-10:00
    group A; entitled 2 hours a week
    group B; entitled 2 hours a week
    group K; entitled 4 hours a week; available weekends

- **Right:** A and B divide all 72 prime hours, as 40 and 32. NOTES.md: "No session is left at a worse
  hour, with a better one free, to make the shares look even."
- **Seen:** they get 24 each. **20:00-21:00 is empty on all 24 Mondays**, while B skates at 21:00 and A at
  22:00. Without `rotate` they get 48 and 24, so nobody has gained.
- Add C and D before K, both like A, and replace the Monday line with `open mon,wed 16:00-20:00` and
  `open weekdays 06:00-07:00`. `rotate` then cuts prime time from 144 hours to 96, and raises **dawn from
  none to 48 hours**. Again nobody gains.
- It shows at full size. To example.rink add `group Night Owls; activity hockey; ages 18+;
  entitled 5 hours a week; available weekdays 20:30-22:30`. Rotating every 4 weeks cuts the prime time
  that's given out from 566:45 to 483:15. Of the 160 larger towns, 57 lost a fifth or more of theirs.

### Bug 7: one of two equal teams hands over its evening every week, and skates only at dawn

    rotate every 8 weeks; open weekdays 06:00-07:00; open sat 18:00-20:00
    group A; entitled 1 hour a week
    group B; entitled 1 hour a week
    group X; entitled 8 hours a season; ages 6-8
    group Y; entitled 8 hours a season; ages 6-8
    group Z; entitled 8 hours a season; ages 6-8

- **Right:** the children need every Saturday at 18:00, so A and B take turns at 19:00 and at dawn, 16
  weeks to 8. The terms are meant to share both over the whole season (README.md). With one children's
  group of 24 hours in place of the three, and terms of 4 weeks, A and B do get 12 hours of each.
- **Seen:** A has 24 prime hours and no dawn, and **B has no prime time and 24 hours of dawn**. Every term's
  week shows B on Saturday at 18:00, where it never skates.

### Bug 8: an hour and a half a week always drops the same session

    open mon,thu 06:00-07:00; open tue,wed 18:00-19:00
    group A; entitled 1.5 hours a week
    group B; entitled 1.5 hours a week

- **Right:** equal shares. The groups are identical, and each has one evening and one dawn in the week.
- **Seen:** A has 67% of prime time and 33% of dawn, and B the reverse, with `rotate every 4 weeks` too. All
  12 sessions that are "beyond its entitlement" are dawns for A, and evenings for B, which stay empty.
  This looks like bug 1, so a fix for that should be tried here too.

### Bug 9: fifteen teams that rotate weekly take over two minutes
Take example.rink down to its `wear` line, and add `rotate every 1 week` and groups `T1` to `T15`, each with
`activity hockey`, `ages 18+` and `entitled 2 hours a week`. Their sessions are 50, 60, 90, 50, 60, 90…
minutes, and T1 alone has `available daily 05:30-08:00`.

- **Right:** seconds. README.md gives about 30 for a whole year of 60 groups that rotate weekly.
- **Seen:** 133 seconds on an idle machine. It's 5 without T1's `available` line, and 0.5 without `rotate`.
  Unlike in bug 3, the rink is about half empty and has no small groups.

### For the owner to decide
I tried each of these. An owner could have wanted them, but they could hurt a user.

- **`rotate` can leave everyone short.** With `open tue-thu 06:00-07:00; open thu 17:00-20:00`, three hockey
  groups of 26 hours a season and two figure groups of 33 get all their ice. Rotating every 8 weeks, the
  shares are fairer, but all five are short, by 16 hours in all.
- **Nothing limits a child's skating in a day.** With `open daily 08:00-22:00` and one group of ages 6-8 on
  3 hours a week, close 2028-02-21 to 2028-03-18 and revise from the 21st. It gets 11 hours on 2028-03-19.
- **A weekly entitlement that's changed in a revision counts from the season's start.** In that rink, with no
  closure, a new group of ages 4-5 on 2 hours a week, from 2028-03-06, gets 48 hours in two weeks. In the
  example, cutting the Mites from 3 hours to 2, from 2028-01-03, leaves them no ice from 24 January on.
- **Rotating every week needn't mean weekly turns.** Three groups on an hour a week, with only
  `open wed 18:00-19:00`, each skate 8 weeks in a row and have no ice in the other 16. Without `rotate`,
  their dates are mixed over the season.
- **A `closed` line under a group closes the whole rink,** with no warning. A manager might indent one under
  High School for its school break.
