# Reviews

## 2027-01-07, of e7673a5

**No bug found.**

### What I tried, on the built server
- 10,000 random steps of lineups, instructions, trades, handovers, new teams, nights and seasons,
  with 53 kills, against a model written for this review. It rechecked every line of 2,777 games,
  and compared fatigue, roles, totals, standings and who sees which trade. Every game read the same
  at the end as on its own night.
- The largest league's longest season, with 100 instructions a team and a rotation of one, killed
  eight times while playing. No night that had been answered was lost, and the books added up.
- Eight requests at once for one night, seven approvals for one player racing a night, a repeated
  request, and a stranger, a rival and the commissioner asking for a plan.
- A night by the real clock, with the server up and with it down at the hour, and a year of nights
  in eight time zones.
- Misspelled, repeated and missing fields, extreme numbers, odd names, and the README's example.
- Damaged data files, data reached through a link, and two servers on one folder.

### For the owner to decide
I saw each of these. They're deliberate, or the server library's doing, but could hurt someone.

1. **A leaked commissioner's password works for good.** Restarting with a new
   `COMMISSIONER_PASSWORD` changes nothing, and a new `COMMISSIONER_NAME` only adds a second
   commissioner. The old account could still play a night. Should there be a way to shut it out?
2. **A data file that's cut short after a crash opens with nights missing.** After a kill I cut the
   journal in half, and the server started with 13 of its 29 nights and without an accepted trade.
   It logged only that it had removed an incomplete line. After a clean stop, the same damage is
   refused. README.md doesn't say how to make a backup. Should it?
3. **The pitcher shown often isn't the one who starts after a night off.** With three teams on the
   standard plan, `starts_next` moved during 7 of 29 nights off. Beginning a season moves it too.
   This is the second open question in NOTES.md.
4. **Play stops once memory is full, and no old season can be removed.** With `STET_MEMORY=512M`,
   the largest league got 507 on night 25 of its fourth longest season. An office league is far
   from that.
5. **Handing a team away and back wipes its plan,** and the manager isn't told, so a commissioner's
   slip costs someone up to 100 instructions. Should the plan come back with its manager?
6. **A few names get past the rule for teams.** `IŞIK` and `Işık` count as different, and a name of
   just U+1D159, a blank music symbol, is accepted. Only the commissioner names teams.

### What's called proved
In a copy I made the three slips below, and `stet prove` still passed all 185 claims. A test caught
each, and the committed program has none of them.
- `decline` accepts the offer.
- The first two batters swap places, though the scorebook lists the saved order.
- New instructions are added to the old ones, in place of replacing them.
