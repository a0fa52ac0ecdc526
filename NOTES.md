# Notes

## Open questions
- **Does half the ice count as a full hour?** It does here, for both groups, since both agreed to it. The report shows each group's half-ice time.
- **Who is a young child, and what are their hours?** The manager says, and the file is refused if it doesn't. A group goes by its youngest skater, so an all-ages public skate keeps children's hours.
- **When is resurfacing required?** Before the day's first session, after a closure, between different activities unless the manager calls them compatible, and before the ice passes the manager's limit on wear. A closure's hours are taken to include making the tournament's own ice.
- **What is fair?** Prime time, dawn and any shortfall in proportion to entitlement, as nearly as whole sessions and each group's hours allow.

## Rules that must always hold
1. Young children never get ice outside their allowed hours.
2. Groups share the ice only when both agree, and never more than two at once.
3. Required resurfacing is never squeezed out.
4. Resurfacing is never charged as skating time.
5. Each group's allotted minutes plus its reported shortfall equal its entitlement, and nobody gets more than that.
6. Nobody is sent to a rink that's closed or taken, or at a time when they said they can't come.
7. No weekly session disappears without the report saying so.
