# Notes

## Open questions about the spec
None.

## Rules that must always hold
1. The first of my standing instructions that applies and is legal is the one used.
2. A player who was replaced never returns in the same game.
3. In every inning, each batter is out, scored or left on base, and nobody bats after three outs.
4. Tonight's work is still in my players' arms and legs tomorrow, less one night's rest.
5. Each game is played once, and its result never changes, whatever happens to the server. The games
   with results are exactly those of the nights played. Only damaged or lost data can break this,
   and the service doesn't guess what's missing.
6. The scores, the standings and the player totals agree with the play-by-play, and no trade changes
   who did what in any of them.
7. Nobody but me reads my lineup and instructions, or changes them while the team is mine. What the
   unused ones say stays secret after a game, and none pass to the team's next manager.
8. Every player is on exactly one team, and changes teams only when both managers agreed to trade
   that very player and the commissioner approved. No trade makes, loses or alters a player, and one
   happens wholly or not at all, whatever happens to the server.
9. A trade that was never accepted is seen only by the two people who managed its teams when it was
   offered. However many trades there are, reading page after page gives me each one that I may see,
   once, newest first, and tells me nothing of the others.
10. The roles and slots that I'm shown are the team's real ones, so it starts that batting order and
    pitcher on the next night if nothing changes. A night off or a new season counts as a change.
11. Once a commissioner has been replaced, only the new one has a commissioner's powers, and no
    restart leaves the league without one.

## Other rules that a user would notice

### Accounts and teams
- A server holds one league. An account's name goes to whoever signs up with it first, even if it
  looks like someone else's.
- Accounts and teams are never removed or renamed, and a team is never retired. Nobody can change a
  password, so the cure for a lost one is to hand the team to a new account.
- If an earlier version left several commissioners, and dismissing all but the one who is named
  can't be saved, the service doesn't start.
- Teams' names match whatever their case, spaces and invisible characters, which include the blank
  Braille cell U+2800 and the blank music symbol U+1D159. I, i, İ and ı are one letter, and the dot
  is ignored even beside another accent. Look-alike letters of other alphabets do differ. A league
  keeps any names that it already had.
- Handing a team away and back wipes its plan, and its manager isn't told.

### Plans
- A plan can be changed until the moment that its game is played.
- An instruction is refused if it names the wrong kind of player, replaces a player with the same
  one, or has a range that its action could never meet, such as a pinch runner with nobody on base.
  One that brings in a starter is accepted, since the lineup may change, and is passed over as
  illegal.

### Seasons and games
- A team that's added during a season first plays in the next. With an odd number of teams, one has
  each night off, and rests as usual.
- Playing a night early doesn't move the later nights. Missed nights are played in order, with a
  night's rest after each.
- A roster shows the fatigue that its players will bring to the next night, after their rest.
- A game has nine innings, and as many more as it takes to break a tie. The home team stops batting
  once it leads in the ninth or later. All the runs on a walk-off count, so a double can win by three.
- There are no fielding positions, errors, bunts or steals, and pitchers don't bat.
- A substitute can be replaced in turn. A pinch runner who scores is credited with the run.
- A run is charged to the pitcher who let the runner on. None is batted in by a double play.
- The standings go by wins less losses, and then by run difference. Teams still level share a place.

### Trades
- Offers aren't limited and never expire, even when a season ends. The same one can be made twice,
  and every one is kept for good. The commissioner can take a team from a manager who floods others.
- An offer's refusals come in this order: 400 for its swaps, 403 for having no team, 400 for the
  other team, 409 for the season, and 409 for a shared name.
- Players' names are compared as the rosters would be after the whole trade, so two namesakes can be
  swapped for each other. Accepting doesn't compare them, and a refused approval can be tried again.
- Once a team has changed hands, its former manager gets 409 for answering one of its open trades,
  and its new one 403 or 404.
- A trade keeps its place in the list, which goes by when it was offered. So one that's accepted
  while others are reading pages may appear on a page that they've passed.
- A trade belongs to the season that's under way when it's approved. If that season is then ended
  early, its totals stay as they were, with the newcomers at zero.
- A player who returns to a team starts a new line of totals. A departed player's line stays only if
  it has a game in it. Those lines follow the team's batters or pitchers, in order of leaving, and by
  number within one trade.
