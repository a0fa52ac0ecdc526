# icetime

icetime is a command for the manager of a town's only rink, where every club wants six in the evening.
You list the rink's hours and its groups in a text file, and icetime prints a schedule for the season. It
shares the good and bad hours fairly, resurfaces the ice only where that's needed, and finds replacements
for sessions that a closure or a home game cancels. If things change after you've sent the schedule out,
it can revise the season and leave the other sessions where they are.

## Planning a season
Run `stet build`, which writes the program to tmp/main. Then save this as `town.rink`. It describes a
season of three weeks, in which two groups are each entitled to an hour a week.

```rink
season 2027-10-04 to 2027-10-24
open mon,tue 18:00-19:00
open thu 06:00-07:00
prime weekdays 17:00-20:30
dawn daily 05:30-07:00
under 9 daily 08:00-19:00
resurfacing 15 minutes

group Mites
  activity hockey
  ages 6-8
  entitled 1 hour a week
  prefers mon

group Figure Club
  activity figure
  ages 13+
  entitled 1 hour a week
  prefers tue
```

Plan the season, and save the report that you'll send to the clubs. It begins with the week that repeats
all season.

```console
$ tmp/main town.rink > sent.txt
$ head -n 7 sent.txt
REPEATING WEEK
Monday
  17:45-18:00  ~ resurfacing
  18:00-19:00  Mites
Tuesday
  17:45-18:00  ~ resurfacing
  18:00-19:00  Figure Club
```

The option `--only` prints one section of the report. This one shows that both groups have all their hours.

```console
$ tmp/main town.rink --only hours
HOURS
Group        Entitled  Allotted  Shortfall  Half ice
Mites            3:00      3:00       0:00      0:00
Figure Club      3:00      3:00       0:00      0:00
Resurfacing takes 1:30, and compatible groups save 0:00.
```

## Revising a season
Suppose that on October 8 you learn that the rink has to close for two days. Add the closure to the file,
and revise the report that you sent. `--from` is the first date on which ice may still be given out, and
it has to be in the season.

```console
$ echo "closed 2027-10-11 to 2027-10-12 for Repairs" >> town.rink
$ tmp/main town.rink --revise sent.txt --from 2027-10-08 > revised.txt
$ tail -n 6 revised.txt
CHANGES
Mites
  lost    Mon 2027-10-11 18:00-19:00
Figure Club
  lost    Tue 2027-10-12 18:00-19:00
  gained  Thu 2027-10-14 06:00-07:00
```

The Figure Club makes up its hour on Thursday morning. That's too early for children under 9, so the Mites
are left an hour short. Keep the whole of revised.txt, since the next revision starts from it.

## How the ice is divided
A group's **entitlement** is the time that it should get, and its **shortfall** is what it doesn't get of
that. You say which hours are good, called **prime time**, and which are bad, called **dawn**. A group's
**part** of each goes by the size of its entitlement. A new season is planned in these steps.

1. icetime builds a repeating week. If the file has a `rotate` line, the season is cut into **terms** of
   that many weeks. Each term has its own repeating week, so that groups take turns at the good hours.
   Without `rotate`, the whole season is one term.
2. It repeats each week over its term, and cancels the sessions that closures and home games rule out.
3. It gives free ice to the groups that are short. Such a session is a **replacement** if it makes up for
   a canceled one, and otherwise it's an **extra** session.
4. If no free ice fits a short group, a group that has more of its entitlement gives it a session on a
   single date. That's a **hand-over**, and it can leave the giver short too.
5. A **small group**, which has no place in any repeating week, has so far taken what was left. To get its
   part of the good hours, it takes another group's time on a single date, and that group moves to free
   ice within a week. That's a **trade**, and it costs nobody any minutes.

The report lists a weekly session that's handed over or traded as canceled, and as `given to` its taker.

## The report
| Section | What it shows |
|-|-|
| `week` | the repeating week, or each term's week after a line with the term's dates |
| `season` | every date, with its closures, games, replacements and extra sessions |
| `canceled` | each weekly session that doesn't take place, why, and where it moved |
| `hours` | each group's entitled time, allotted time and shortfall, as hours:minutes |
| `shares` | each group's share of all the ice, prime time and dawn time that was given out, and its time in hours that it prefers |
| `changes` | in a revision only, the dated sessions that each group has lost and gained |

The exit code is 0 even if a group is short, 1 for a mistake in the file or a revision that's refused, 2
for a wrong option or a file that can't be read, 3 if output was lost, and 141 if its reader went away,
as `head` does.

## The file
[example.rink](example.rink) describes a full-sized town. A `#` begins a comment if it starts a line or
stands between spaces. Lines marked * are required, and those marked + may be repeated.

| A line for the rink | | Meaning |
|-|-|-|
| `season 2027-10-04 to 2028-03-19` | * | the first and last dates |
| `open weekdays 15:30-22:30` | *+ | when there's ice to give out |
| `prime weekdays 17:00-20:30` | *+ | the good hours |
| `dawn daily 05:30-07:00` | *+ | the bad hours |
| `under 9 daily 08:00-19:00` | *+ | when children under that age may skate. A group keeps to the hours of every age that applies to it |
| `resurfacing 15 minutes` | * | how long resurfacing takes |
| `wear 2.5 hours` | | the most that sessions in a row may skate on one surface |
| `compatible figure then public` | + | the second activity can follow the first without resurfacing. Each can follow itself |
| `rotate every 8 weeks` | | cuts the season into terms of that many weeks, each with its own repeating week |
| `closed 2027-11-26 to 2027-11-28 08:00-18:00 for Cup` | + | a closure, at those times on each date. Only the first date is needed. The name comes last, and a date or a range of times in it is a mistake |

| A line for a group | | Meaning |
|-|-|-|
| `group Mites` | * | begins a group |
| `activity hockey` | * | any name that you choose |
| `ages 6-8` | * | or `18+`, or `all` |
| `entitled 3 hours a week` | * | or `70 hours a season` |
| `session 45 minutes` | | the length of each session, which is otherwise an hour |
| `prefers mon,wed 17:00-19:00` | + | the hours that it would like |
| `available weekends` | + | the only hours when it can come |
| `shares with Squirts` | + | agrees to half ice with that group, which has to agree too |
| `game 2027-10-12 18:00` | + | a home game: one session of its usual length, starting then, on the whole ice |

Days are `mon` to `sun`, ranges such as `tue-thu`, `weekdays`, `weekends` or `daily`. With no times,
they mean all day.

## Home games
A game reads `Mites (game)` in `season`, and is never moved, handed over or traded. It leaves each term's
week alone. If its group's weekly session starts just then, that session is the game. Any other session
that overlaps it, or leaves no time to resurface, is canceled as `game for Mites` and made up as usual.

**A game comes out of its group's entitlement.** To give it on top of the usual sessions, raise `entitled`.
A group with too many sessions, from games or from rounding, leaves some out. In a new season they're
spread over the weeks, and are its worst of each: dawn first, and prime time last.

A game is a mistake in the file if it's outside the season, the open hours or its group's own hours, in
a closure or on top of another game, if there's no time to resurface for it, or if its group's games add
up to more than the entitlement.

## What a revision changes
You can revise a season after you add or lift closures, change entitlements, open more hours, or add
groups or games.

Each term's week stays, and so does each dated session, unless a closure touches it, it's in a game's way,
it's left with no time to resurface, or it's among the last of a group that's over its entitlement. Groups
that are short get their canceled sessions back where they can, and then other free ice. Nobody hands over
or trades a session, so in a full rink a group stays short. A published game whose line you've removed
stays, as a weekly or extra session. [NOTES.md](NOTES.md#revisions) has the details.

**A revision can't move a session that the file now forbids.** If you change hours, a session's length,
sharing, resurfacing or anything else so that a published session isn't allowed, even a past one, the
revision is refused with that session's line in the report. Undo the edit, or plan the season afresh.

It's also refused if the report isn't whole or disagrees with itself, if its season or terms aren't the
file's, if it names a group that the file lacks, or if a group's remaining sessions before `--from`
exceed its entitlement. A game is refused, with its line, if those sessions leave no entitlement for it,
or if it's before `--from` and the report doesn't give its group the whole ice then.

## What you could run into
**Fairness**
- When small groups need a weekly team's evening, one of two equal teams can give it up all season and
  skate at dawn, even with `rotate`.
- `rotate` can leave groups short that had all their ice without it. And turns come in blocks, so rotating
  weekly in a full rink can leave a group with no ice for months.
- A group that shares the ice can get more than its part of prime time, by joining its partner's evenings.
- A small group can miss a trade for better hours with a group that it shares with.
- Nothing limits how long a child skates in a day, so make-up sessions can pile up on one.

**Revisions**
- A postponed game keeps its old ice too, and the groups that it displaced stay displaced.
- A closure falls on whoever had that day, as nobody hands over ice.
- If a partner joins a group's session, `changes` doesn't say that the group now has half the ice.
- A new or changed weekly entitlement counts from the season's start. Late in the season that can cram
  months of ice into two weeks, or leave a group none.
- You can't remove a group, or narrow its hours past sessions that it has already skated.
- A report can't be revised if a group's name reads like `~ closed for X`.

**Other**
- A `closed` line closes the whole rink, even under a group.
- With two games on a date, a cancellation can name the wrong one.
- A full rink with dozens of small groups on half-hour sessions can take minutes to plan.

## What's proved, and what's tested
The proofs hold for any rink, and for a revised season as for a new one. They begin after the file and
any published report have been read, and end before the report is printed. They don't say that the
schedule is fair or full.

### Proved
These rules are proved of each term's repeating week and of every date of the season, in src/promises.stet.
The search only proposes sessions. Each booking is checked as it's made, and one that would break a rule
is turned down.
- Every minute that a group skates is within the hours allowed for its youngest child, while the
  group is available, and while the rink is open and has no closure. Each date goes by its true
  weekday. A repeating week has no closures.
- Two groups share only if each has named the other. No other sessions overlap, and no group is on
  both halves at once.
- Every session is just as long as its group's sessions are meant to be.
- The ice is resurfaced before a day's first session, after a closure, between incompatible groups,
  and before sessions in a row pass the limit on wear. Each resurfacing has its full time, clear of
  every session and closure.

These are proved in src/hours.stet, src/season.stet, src/plan.stet and src/trades.stet.
- A set of hours, such as a child's, holds just the minutes that were added to it, on just those
  weekdays. Getting them from the file's lines is only tested.
- A group's allotted minutes are those of its own sessions, so they include no resurfacing. Those
  plus its shortfall equal its entitlement, and the shortfall is never negative.
- Each of the file's games is at its date and time, with the ice to itself, and nothing else is marked
  as a game. That's checked as each game is booked, and it's proved that nothing afterwards undoes it.
- On each of its dates, a weekly session either takes place, perhaps as a game, or is listed as
  canceled. Nothing else is on that list.
- Each move on that list is booked as a replacement, for the right group and date, and each replacement
  is on the list.
- If a cancellation blames a closure, that closure overlaps the session. The other reasons are only
  tested.
- After the trades for better hours, every group has at least the minutes that it had before them.

These are proved of a revision, in src/revision.stet, src/top_up.stet and src/changes.stet. Here a session
is only its group, date and time, so one that goes from the whole ice to half counts as unchanged.
- Each term's week is the published one, and every session before `--from` is a published one.
- Making up for lost time takes no session away. Which published sessions are lost in the first place
  is only tested.
- `changes` lists every session that was lost or gained, and nothing else.

### Only tested
The rest is tested but not proved, and has the exceptions under "What you could run into".
- The file and a published report are read correctly, and the report is printed with the right dates,
  shares and totals.
- The ice is resurfaced no more than a day's order requires.
- Closures and games leave each term's week alone.
- A game is refused only if it can't be held, and displaces only sessions that are in its way.
- No group is booked at a time that's listed as canceled for it. The proof above counts only weekly
  sessions.
- The search ends, finds ice and shares it fairly. It may miss the fairest or fullest schedule.

These are tested of a new season.
- A group with too many sessions leaves out each week's worst, and about as many in each week.
- The terms together share prime time and dawn evenly, and a week differs from the one before only to make
  them more even. The search can miss the most even shares, mostly where groups' hours differ or the last
  term is short.
- `rotate` leaves no session at a worse hour while a better one is free in its term's week, unless the
  week without `rotate` does too. The prime time given out can still fall a little, as when a short
  session takes its turn in a long one's place, or two groups share fewer evenings.
- Nobody is short while free ice would do, and free ice is used before another group's session.
- A replacement is within a week of its date when one fits there, and no session is moved while its own
  time is free. [NOTES.md](NOTES.md#replacements) has two exceptions to each.
- Before any trades, nobody is short while better served groups could make room.
  [NOTES.md](NOTES.md#hand-overs) says when they have to.
- A small group gets its part of prime time and dawn, and a trade moves its giver by a week at most.
  [NOTES.md](NOTES.md#trades) describes a trade that's missed.

These are tested of a revision.
- It takes away only what it has to, and earlier cancellations keep their reasons.
- It leaves nobody short while there's free ice from `--from` on.
- It changes nothing if the file hasn't changed. [NOTES.md](NOTES.md#rules-that-must-always-hold) has one
  exception, for an earlier `--from`.

The tests in src/audit check the printed report for generated towns of four clubs, with seasons of up to
six weeks. They follow the week and each date a minute at a time, work out every figure again, and check
each cancellation's reason. They do the same for revisions after random edits to the file, and also try
reports that have been tampered with. src/audit/new_season.tests names two towns that are known to fail.

### Checked as it runs
The command stops without printing a schedule if it can't book a game that it accepted in the file, or a
replacement, a hand-over or a trade that the search has settled on.

## How long it takes
Planning example.rink takes about a second, and fifteen teams that rotate weekly take under ten. A whole
year for 60 groups takes about 10 seconds. That year takes about 25 seconds if it rotates every 4 weeks,
and about a minute if it rotates every week. Revising it takes under a second, or a few seconds if most of
the year's ice is given out anew.

## Working on the code
`stet test` runs the tests, and `stet prove` proves the claims. `stet test --scripts` also tries the built
program, on large rinks and on this page's example. src/main.stet calls the steps in order.

| Subject | Where it is in src |
|-|-|
| Reading and printing | `rink_file` reads the file, `report` prints a report, and `report_file` reads one back. |
| The rules | `ice_rules` says what a day may hold. `layout`, `season` and `plan` refuse a change that breaks a rule. |
| The repeating week | `week` searches for it by editing a `draft`. `placement` finds times, and `fairness` scores them. |
| Terms | `rotation` leads, with `term_shares`, `exchanges`, `settling` and `undoing`. |
| Cancellations | `plan` repeats the weeks, `games` makes way for games, and `surplus` leaves sessions out. |
| Making up time | `make_up` leads, with `free_ice`, `hand_overs`, `tidying` and `trades`. |
| Revisions | `revision` keeps what was published, `top_up` makes up lost time, and `changes` lists the difference. |
| Tests | Most are beside their modules, and share `fixtures` and `towns`. audit/ has a file of checks for each feature. |
