# Notes

## Open questions
None.

## Rules that must always hold
1. Young children never get ice outside their allowed hours.
2. Groups share the ice only when both agree, and never more than two at once.
3. Required resurfacing is never squeezed out.
4. Resurfacing is never charged as skating time.
5. Each group's allotted minutes plus its reported shortfall equal its entitlement, and nobody gets more than that.
6. Nobody is sent to a rink that's closed or taken, or at a time when they said they can't come.
7. Each session of a term's week takes place on each of its dates in that term, or is listed as canceled, and no group is booked at a time that's listed as canceled for it.
8. A trade for better hours costs no group any of its allotted minutes.
9. Every rule that holds of the repeating week holds of each term's week. Without `rotate`, the season is one term.
10. A revision gives out no ice before `--from`. It takes away a published session only for a closure, for a game, for lack of time to resurface, or as one of the last of a group that's over its entitlement.
11. With an unchanged file, a revision changes nothing, unless `--from` is earlier than it was for the report that's revised. A short group may then get free ice between the two dates.
12. The published sessions, less those listed as lost, plus those listed as gained, are exactly the revised season's.
13. Every rule above that holds of a season holds of a revised one, whatever the report says.
14. In any season that's printed, each of the file's games is at its date and time, with the ice to itself.
15. Games never change a term's week. Where neither the file nor a revised report has one, the rules for games change no answer.
16. A session is lost to a game only if it can't be held beside that game, among the sessions that stay. Those beyond an entitlement don't count.
17. No session is left at a worse hour, with a better one free, to make the shares look even.

## Other rules
- Half the ice counts in full, for both groups.
- A group goes by its youngest skater, so an all-ages public skate keeps children's hours. A file that gives no children's hours is refused.
- A closure's hours include making the tournament's own ice. Nobody uses the ice while it's merely not open, so that calls for no resurfacing.
- Each `compatible` pair is judged by itself: only the session just before counts.
- Fair means prime time, dawn and any shortfall in proportion to entitlement, as nearly as whole sessions and each group's hours allow. Without `rotate`, a group with one session a week keeps its good or bad hour all season.
- With `rotate`, the season is cut into terms from its first date, and the last may be shorter. Together their weeks share prime time and dawn over the whole season, and a term's week differs from the one before only to make that fairer.
- The terms start from the week that the file would give without `rotate`, and a single term keeps it. Terms that are alike come together, so a team may keep its hour for several terms in a row, however short they are.
- Between terms, even shares come before preferred hours and saved resurfacing, but not before keeping a group's sessions on different days. If the week has too few places, groups take turns to have one.
- Where shares can't come out even, they stay uneven and the ice is used. A short session may still take its turn in a longer one's place.
- A better hour has more prime time or less dawn, and neither worse. The free half of a partner's ice counts, so a group that shares can end up with more than its part of prime time.
- A group's extra sessions count toward its part, as if on the best ice that the week leaves. Closures don't, so they can leave the season's shares a little uneven.
- A `rotate` line needs its number, even for one week. Like any number in the file, it's refused above 2^56.
- A new time in a new term isn't a cancellation. Entitlements cover the whole season, and a replacement may fall in another term.
- A short group that no free ice fits may take another's weekly session for a single date, if the other keeps a larger part of its entitlement than the short group had. The other then gets a replacement if one fits, which may be at dawn.
- A hand-over isn't undone if other ice comes free later in the planning.
- A file always gives the same season, but any edit to the hours or groups may give a different week. Closures never change any term's week, though a new one may move other replacements.
- Without `--revise`, the whole season is planned at once, with no regard to today's date. A replacement may come before the date that it replaces.
- A replacement is on free ice within a week of its date if any fits, and otherwise anywhere in the season. The group with the least of its entitlement chooses first. If nearer ice comes free later in the planning, a distant replacement moves there, unless another session would then have been given up for nothing, or the next session would be left with no time to resurface.
- A short group can take another's replacement or extra session on the same terms as a weekly one, unless the other was given a weekly session on that date. Only weekly sessions are listed as canceled.
- Among sessions that could be handed over, the choice weighs what the giver loses in prime time and preferred hours, and is spared in dawn, against what the taker gains.
- A group gives up a session only if it's in the way of the one that takes its place. A cancellation keeps the reason that it had when it was made, so a group that has since given up sessions can be short although one is listed as beyond its entitlement.
- A moved session goes back to its own time if that comes free, unless its group was given another's session on the date it moved to, or the next session there would be left with no time to resurface.
- If a group is given the very time that it had lost, that session isn't canceled after all. A session that it made up for is then listed as not replaced, although the group has the time.
- A group with no place in any term's week trades single dates until it has its part of prime time, and no more than its part of dawn. Its part is all the time of that kind that's given out, times its entitlement over everyone's, to the nearest session. It makes no trade only for hours that it prefers, and keeps any more prime time that free ice or a hand-over gave it.
- Each session that's given in a trade moves to free ice within a week of the date that it's for, which may be the ice that the small group leaves. If there's none, there's no trade. Replacements and extra sessions can be given too.
- A small group can trade away a session that it was handed, if it's its only one that day and the giver takes that very time. The earlier row then names the giver as its taker.
- A giver can go back to a time that it had handed to the small group, or left out as beyond its entitlement. That time is then no longer listed, and the session that it gives is listed in its place, with the same reason and the same replacement, if any.
- Trades are spread over the season, and go to the groups that lose least by them. One that has given before is less likely to be asked again. One small group takes from another only if it gains more than the other loses.
- A small group goes past its part of prime time only if no other hours get it down to its part of dawn, and only while the giver is left with a smaller part of its ice at dawn. If nobody else skates at dawn, all of its ice may then be in prime time.
- A small group can miss a trade with a group that it has agreed to share with, when it could join that session but half the ice isn't worth the move.
- Trades come after all hand-overs. Ice that a trade frees can go to a group that's short, but no further hand-over is made.
- Sessions are always whole. What's left of an entitlement after the last whole session is shortfall.
- A weekly entitlement counts a part of a week by its days, rounded down to the minute.
- The week has each group's entitlement to the nearest session. If that's too many for the season, some are canceled as "beyond its entitlement". If it's too few, extra sessions are added.
- Those left out are spread evenly over the weeks, which count from the season's first date. Within a week the one with most dawn goes first, then the one with least prime time, then the least preferred. So a week that has only an evening left can lose it, and a trade can later put an evening on the list.
- A session is canceled whole if a closure touches it, or leaves no time to resurface before it.
- Groups that agree to share do so only when it gains ice or better hours. They start together, and may end apart. A replacement or an extra session may join a partner's weekly session.
- A group's sessions go on different days where they can.
- A minute of dawn is no burden to a group that prefers that minute, and a group that prefers only hours outside prime time doesn't compete for prime time. The report counts both by the clock.
- Resurfacing ends as its session starts, and may fall outside open hours. A single session longer than the limit on wear isn't interrupted.
- Times are as on the wall clock, with no allowance for daylight saving. Nothing runs past midnight.
- A closure that's wholly outside the season is refused, as it's probably a wrong year.
- A date or a range of times in a closure's name is refused even if it's impossible, or has brackets or other punctuation around it. A single time is allowed. The names in a published report aren't checked.
- Names of groups and activities match whatever their case.
- The resurfacing time that the report calls saved is measured against resurfacing before every session.

## Other rules for games
- A game is refused if it's outside its children's hours or its group's available hours, or has no time for its resurfacing. Two games need that time without counting on a session between them.
- Games use up the entitlement first, so they can put weekly sessions beyond it. If a group's games alone exceed it, the first line that does so is refused.
- A session is in a game's way if it overlaps the game, or if the two leave no time for a resurfacing that's required, even for wear. That goes for the group's own sessions too. Where wear is the trouble, the last session before the game goes, or the first after it that would get worn ice.
- A session that fits beside a game once others are left out counts toward its entitlement like any other, and so may be beyond it. No session is left out just to make that room.
- A session that a closure cancels anyway keeps that reason, though a game is in its way too.
- A game is never listed as a replacement, so a group whose game fills its entitlement can have a session that's "not replaced".

## Other rules for a revision
- Each term's week stays as published, so a new group or a larger entitlement gets only single dates. Nothing is handed over, traded, moved back or brought nearer.
- Closures cancel sessions first, even before `--from`, and games next. Then a group that's over its entitlement loses its last sessions that aren't games. If one of those was all that let the next group skip resurfacing, that group's session is canceled too, or if it's a game, the session before.
- A game before `--from` is refused unless its group was published at that time on the whole ice. So is a game that the group's sessions before `--from` leave no entitlement for.
- A published session that becomes a game, or stops being one, isn't listed as a change. If it was a replacement, its row is treated as having lost it.
- Changing a game's line is removing one game and adding another, so the old time stays as an ordinary session.
- Canceled sessions with no replacement take place after all, earliest first and whatever their reasons, before anyone gets other free ice.
- A group's new ice makes up first for a replacement that it has just lost, and then for its earliest cancellation that has none. Its extra sessions are spread over the dates from `--from` on.
- New ice may join a partner's published session, which then has half the ice. That isn't listed as a change.
- A short group can be given the own time of a session that was moved. That row then goes, and its published replacement stays, as an extra session or for another row.
- A replacement or an extra session that's lost has no row of its own among the cancellations.
- A row keeps the closure that it names while that one touches it. One that reads "closure lifted" names a closure again if one comes to touch it. Other reasons stay even when they're out of date.
- A report's resurfacing, closures, hours and shares are worked out again from the file, so its own figures aren't checked. A longer resurfacing is accepted if every published session has time for it, even after a closure that was published and still stands.
- A session that the file forbids is refused even if it's before `--from`, or would have been canceled anyway.
- A report may have Windows line ends, a byte-order mark or blank lines at its end. One that's cut between two lines of its changes, or just before them, can pass as whole, since nothing is taken from that section.
