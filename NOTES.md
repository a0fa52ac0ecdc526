# Notes

## Open questions
None.

## Rules that must always hold
1. Young children never get ice outside their allowed hours.
2. Groups share the ice only when both agree, and never more than two at once.
3. Required resurfacing is never squeezed out, or charged as skating time.
4. Each group's allotted minutes plus its reported shortfall equal its entitlement, and nobody gets more than that.
5. Nobody is sent to a rink that's closed or taken, or at a time when they said they can't come.
6. Each session of a term's week takes place on each of its dates in that term, or is listed as canceled, and no group is booked at a time that's listed as canceled for it.
7. What the rules above say of a week holds of each term's week, and what they say of a season holds of a revised one, whatever its report says.
8. No session is left at a worse hour, with a better one free, to make the shares look even.
9. A trade costs no group any of its allotted minutes.
10. In any season that's printed, each of the file's games is at its date and time, with the ice to itself. Games never change a term's week.
11. A session is lost to a game only if it can't be held beside that game, among the sessions that stay. Those beyond an entitlement don't count.
12. A revision gives out no ice before `--from`. It takes away a published session only for a closure, for a game, for lack of time to resurface, or as one of the last of a group that's over its entitlement.
13. With an unchanged file, a revision changes nothing, unless `--from` is earlier than it was for the report that's revised. A short group may then get free ice between the two dates.
14. The published sessions, less those listed as lost, plus those listed as gained, are exactly the revised season's.

## Other rules
These are the rules that neither SPEC.md nor README.md gives.

### The file
- Names of groups and activities match whatever their case.
- Times are as on the wall clock, with no allowance for daylight saving. Nothing runs past midnight.
- Any number above 2^56 is refused. A `rotate` line needs its number, even for one week.
- `ages all` includes the youngest children, so a public skate keeps their hours.
- A closure that's wholly outside the season is refused, as it's probably a wrong year.
- A date or a range of times in a closure's name is refused even if it's impossible, or has brackets or other punctuation around it. A single time is allowed. The names in a published report aren't checked.

### Sharing and resurfacing
- Groups that agree to share do so only when it gains ice or better hours. They start together and may end apart, and half the ice counts in full for both. A replacement or an extra session may join a partner's weekly session.
- Each `compatible` pair is judged by itself: only the session just before counts.
- Resurfacing ends as its session starts, and may fall outside open hours. A single session longer than the limit on wear isn't interrupted.
- A closure's hours include making the tournament's own ice. Nobody uses the ice while it's merely not open, so that calls for no resurfacing.
- The resurfacing time that the report calls saved is measured against resurfacing before every session.

### Entitlements
- A weekly entitlement counts a part of a week by its days, rounded down to the minute. What's left of any entitlement after the last whole session is shortfall.
- The week has each group's entitlement to the nearest session. If that's too many for the season, some are canceled as "beyond its entitlement". If it's too few, extra sessions are added.
- For leaving sessions out, weeks count from the season's first date, and of two with the same dawn and prime time, the less preferred goes first. A week that has only an evening left can lose it, and a trade can later put an evening on the list.
- A cancellation keeps the reason that it had when it was made, so a group that has since given up sessions can be short although one is listed as beyond its entitlement.

### The repeating week
- Fair means prime time, dawn and any shortfall in proportion to entitlement, as nearly as whole sessions and each group's hours allow. Without `rotate`, a group with one session a week keeps its good or bad hour all season.
- A minute of dawn is no burden to a group that prefers that minute, and a group that prefers only hours outside prime time doesn't compete for prime time. The report counts both by the clock.
- A group's sessions go on different days where they can.
- A file always gives the same season, but any edit to the hours or groups may give a different week, and a new closure may move other replacements.

### Terms
- Terms count from the season's first date, and the last may be shorter. A new time in a new term isn't a cancellation.
- The terms start from the week that the file would give without `rotate`, and a single term keeps it. Terms that are alike come together, however short they are.
- Between terms, even shares come before preferred hours and saved resurfacing, but not before keeping a group's sessions on different days. If the week has too few places, groups take turns to have one.
- A better hour has more prime time or less dawn, and neither worse. The free half of a partner's ice counts as free.
- A group's extra sessions count toward its part, as if on the best ice that the week leaves. Closures don't, so they can leave the season's shares a little uneven.

### Replacements
- A new season is planned all at once, with no regard to today's date, and entitlements cover the whole of it. So a replacement may come before the date that it replaces, or fall in another term.
- The group with the least of its entitlement chooses first. If no free ice fits within a week of its date, a replacement can be anywhere in the season.
- If nearer ice comes free later in the planning, a distant replacement moves there. The two exceptions are when another session would then have been given up for nothing, and when the next session would be left with no time to resurface.
- A moved session goes back to its own time if that comes free. The two exceptions are when its group was given another's session on the date that it moved to, and when the next session there would be left with no time to resurface.
- If a group is given the very time that it had lost, that session isn't canceled after all. A session that it made up for is then listed as not replaced, although the group has the time.

### Hand-overs
- A group hands over a session only if it's in the taker's way, and the giver keeps a larger part of its entitlement than the taker had. The giver then gets a replacement if one fits, which may be at dawn.
- A replacement or an extra session is handed over as a weekly one is, unless its group was given a weekly session on that date.
- The choice of session weighs what the giver loses in prime time and preferred hours, and is spared in dawn, against what the taker gains.
- A hand-over isn't undone if other ice comes free later in the planning.

### Trades
- A small group trades until it has its part of prime time, and no more than its part of dawn. Its part is all the time of that kind that's given out, times its entitlement over everyone's, to the nearest session. It makes no trade only for hours that it prefers, and keeps any more prime time that free ice or a hand-over gave it.
- A small group trades past its part of prime time only if no other hours get it down to its part of dawn, and only while the giver is left with a smaller part of its ice at dawn. If nobody else skates at dawn, all of its ice may then be in prime time.
- Replacements and extra sessions can be given in a trade too. Each session that's given needs free ice within a week of the date that it's for, which may be the ice that the small group leaves. If there's none, there's no trade.
- Trades are spread over the season, and go to the groups that lose least by them. One that has given before is less likely to be asked again. One small group takes from another only if it gains more than the other loses.
- A small group can trade away a session that it was handed, if it's its only one that day and the giver takes that very time. The earlier row then names the giver as its taker.
- A giver can go back to a time that it had handed to the small group, or left out as beyond its entitlement. That time is then no longer listed, and the session that it gives is listed in its place, with the same reason and the same replacement, if any.
- Ice that a trade frees can go to a group that's short, but no further hand-over is made.
- A trade with a partner is missed when the small group could join that partner's session, but half the ice isn't worth the move.

### Games
- Two games need time to resurface without counting on a session between them.
- If a group's games alone exceed its entitlement, the first line that does so is the one that's refused.
- A group's own sessions can be in its game's way, and so can one that leaves no time to resurface for wear. Where wear is the trouble, the last session before the game goes, or the first after it that would get worn ice.
- A session that fits beside a game once others are left out counts toward its entitlement like any other, and so may be beyond it. No session is left out just to make that room.
- A session that a closure cancels anyway keeps that reason, though a game is in its way too.
- A game is never listed as a replacement, so a group whose game fills its entitlement can have a session that's "not replaced".

### Revisions
- Closures cancel sessions first, even before `--from`, and games next. Then a group that's over its entitlement loses its last sessions that aren't games. If one of those was all that let the next group skip resurfacing, that group's session is canceled too, or if it's a game, the session before.
- A published session that becomes a game, or stops being one, isn't listed as a change. If it was a replacement, its row is treated as having lost it.
- Canceled sessions with no replacement take place after all, earliest first and whatever their reasons, before anyone gets other free ice.
- A new group or a larger entitlement gets only single dates. A group's new ice makes up first for a replacement that it has just lost, and then for its earliest cancellation that has none. Its extra sessions are spread over the dates from `--from` on.
- A published replacement isn't moved back or brought nearer. If its group is short and is given the session's own time, that row goes, and the replacement stays as an extra session or for another row.
- A row keeps the closure that it names while that one touches it. One that reads "closure lifted" names a closure again if one comes to touch it. Other reasons stay even when they're out of date.

### Reading a published report
- A report's resurfacing, closures, hours and shares are worked out again from the file, so its own figures aren't checked. A longer resurfacing is accepted if every published session has time for it, even after a closure that was published and still stands.
- A session that the file forbids is refused even if it would have been canceled anyway.
- A report may have Windows line ends, a byte-order mark or blank lines at its end. One that's cut between two lines of its changes, or just before them, can pass as whole, since nothing is taken from that section.
