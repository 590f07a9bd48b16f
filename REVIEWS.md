# Reviews

The owner has answered every question in the two reviews of 2027-01-07. NOTES.md and README.md say
what holds today.

## 2027-01-07, of e7673a5

**No bug found.**

### What I tried, on the built server
- 10,000 random steps of lineups, instructions, trades, handovers, new teams, nights and seasons,
  with 53 kills, against a model written for this review. It rechecked every line of 2,777 games,
  and compared fatigue, roles, totals, standings and who sees which trade. Every game read the same
  at the end as on its own night.
- The largest league's longest season, with 100 instructions a team and a rotation of one, killed
  eight times while playing. No night that had been answered was lost, and the books added up.
- Eight requests at once for one night, seven approvals for one player racing a night, a repeated
  request, and a stranger, a rival and the commissioner asking for a plan.
- A night by the real clock, with the server up and with it down at the hour, and a year of nights
  in eight time zones.
- Misspelled, repeated and missing fields, extreme numbers, odd names, and the README's example.
- Damaged data files, data reached through a link, and two servers on one folder.

### For the owner to decide
I saw each of these. They're deliberate, or the server library's doing, but could hurt someone.

1. **A leaked commissioner's password works for good.** Restarting with a new
   `COMMISSIONER_PASSWORD` changes nothing, and a new `COMMISSIONER_NAME` only adds a second
   commissioner. The old account could still play a night. Should there be a way to shut it out?
2. **A data file that's cut short after a crash opens with nights missing.** After a kill I cut the
   journal in half, and the server started with 13 of its 29 nights and without an accepted trade.
   It logged only that it had removed an incomplete line. After a clean stop, the same damage is
   refused. README.md doesn't say how to make a backup. Should it?
3. **The pitcher shown often isn't the one who starts after a night off.** With three teams on the
   standard plan, `starts_next` moved during 7 of 29 nights off. Beginning a season moves it too.
   This is the second open question in NOTES.md.
4. **Play stops once memory is full, and no old season can be removed.** With `STET_MEMORY=512M`,
   the largest league got 507 on night 25 of its fourth longest season. An office league is far
   from that.
5. **Handing a team away and back wipes its plan,** and the manager isn't told, so a commissioner's
   slip costs someone up to 100 instructions. Should the plan come back with its manager?
6. **A few names get past the rule for teams.** `IŞIK` and `Işık` count as different, and a name of
   just U+1D159, a blank music symbol, is accepted. Only the commissioner names teams.

### What's called proved
In a copy I made the three slips below, and `stet prove` still passed all 185 claims. A test caught
each, and the committed program has none of them.
- `decline` accepts the offer.
- The first two batters swap places, though the scorebook lists the saved order.
- New instructions are added to the old ones, in place of replacing them.

## 2027-01-07, of 4baf93d

**One bug found.** It takes a script to set it off, and it loses no data.

### Bug: a flood of offers breaks its victim's list of trades for good
**Input.** With the default settings, the Owls' manager sends the Moles this offer 200,000 times.
That took 34 seconds over ten connections, and each got 201. Use any five numbers with no namesake.

    POST /trades {"to": MOLES_ID, "swaps": [{"give": 1, "get": 1}, … {"give": 5, "get": 5}]}

The commissioner then hands the Owls to another account, which is the cure in NOTES.md. A third
team makes the Moles an ordinary offer, and the Moles' manager sends `GET /trades`.

**Right answer.** 200, with the third team's offer first. README.md says that the route lists the
trades that you may see, newest first. The owner left offers unlimited because the commissioner can
take a team from a manager who floods the others, so the victim should be able to trade after that.

**What it did.** 507, `over_memory`, "ask for less at a time". There's no way to ask for less. It
was still so after the handover, the season's end and a restart with `STET_MEMORY=16G`. The new
offer can be read by its id, but only the list would have told the Moles of it. They got a list
again only when their team was handed to a new account, which wipes their plan and voids their offers.
- If the Moles accept all of the offers, everyone gets 507, including the commissioner and an
  account that's made afterward. Then nobody can list the trades that await approval.
- The list first failed at 130,000 to 150,000 offers of five swaps, and once that was with 500,
  `over_cpu`. With one swap each it failed at 280,000. slow/many_offers.py stops at 100,000.

### What else I tried, on the built server
I looked where the first review didn't, and all of this was right.
- 300 overdue nights in the largest league, with three kills, three clean stops, trades and early
  plays during the catch-up, and a season ended in the middle of one. A scratch copy saved the
  backdated seasons, and the committed program played them.
- The text of those 9,600 play-by-plays, with up to 21 innings and plans that empty the bench. From
  the words alone I rebuilt the line scores, the wins and most of the totals' columns.
- Data that d81e675 and 0b69878 saved before being killed in mid-season, then traded in and played
  on. The first had names and an instruction that are now refused. Both refuse the upgraded data.
- Writes that fail as on a full disk, both for an early night and for the nightly job.
- Accounts: odd names, asking for a role, logging out before a kill, and someone else's
  idempotency key. The log had none of the plans, passwords or tokens that I searched it for.
- The schedule for 2 to 64 teams: each pair meets once a round, and home games even out.
- Nights in 598 time zones, against Python. 13 names differed, all in Canada, Cuba, Morocco and
  Western Sahara. The program's zone data is newer (2026f, against 2025b), which is the likely
  reason, but I couldn't check that.

### For the owner to decide
I saw each of these. They're deliberate, or the server library's doing, but could hurt someone.

1. **An instruction can't ask how tired the incoming player is.** In 300 nights of two teams on the
   standard plan, 357 of 1,195 relievers came in already past 40, where they fade, and one at 72.
   An absent manager can't say "bring in 21 only if rested". Should there be such a condition?
2. **A forgotten offer can be taken up seasons later.** One was accepted after three whole seasons,
   and its maker then got 409 for withdrawing it. Only a veto could have stopped it. Should offers
   lapse when a season ends?
3. **A team can't be renamed or retired.** A typing slip in its name is there for good, and a team
   whose manager has left is in every later season.
4. **Anyone can take a coworker's name first, or one that looks like it.** `Mary Ann` with two spaces
   and `kenesaw` with a Cyrillic `е` both signed up beside the real ones. The commissioner hands out
   teams by name, and can't list the accounts.
5. **When the disk is full the nights stop, and `/healthz` still says `ok`.** The log says why.
   They're all played once there's room.
