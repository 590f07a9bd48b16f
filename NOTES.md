# Notes

## Open questions about the spec
None.

## Rules that must always hold
1. The first of my standing instructions that applies and is legal is the one used.
2. A player who was replaced never returns in the same game.
3. In every inning, each batter is out, scored or left on base, and nobody bats after three outs.
4. Tonight's work is still in my players' arms and legs tomorrow, less one night's rest.
5. Each game is played once, and its result never changes, whatever happens to the server. The games
   with results are exactly those of the nights played. Data that's damaged or lost is the limit of
   this: the service doesn't guess what's missing, and README.md says how to restore a backup.
6. The scores, the standings and the player totals agree with the play-by-play.
7. Nobody but me reads my lineup and instructions, or changes them while the team is mine. What the
   unused ones say stays secret after a game, and none pass to the team's next manager.
8. Every player is on exactly one team. No trade makes, loses or alters a player, and one happens
   wholly or not at all, whatever happens to the server.
9. A player changes teams only when both managers agreed to trade that very player and the
   commissioner approved.
10. No trade changes who did what in a game already played, in its account or in the totals.
11. A trade that was never accepted is seen only by the two people who managed its teams when it was
    offered.
12. The roles and slots that I'm shown are the team's real ones at that moment.
13. If the team plays the next night with nothing changed in between, it starts the batting order
    and the pitcher that I was shown. A night off or a new season counts as a change.
14. However many trades there are, reading page after page gives me each one that I may see, once,
    newest first, and tells me nothing of the others.
15. Once a commissioner has been replaced, only the new one has a commissioner's powers, and no
    restart leaves the league without one.

## Other rules that a user would notice
- A server holds one league, with up to 64 teams and one season under way, of up to 366 nights.
- Anyone who can reach the service may sign up and read about the league. Only the commissioner
  hands out teams, and may manage one too. Nobody can change a password or close an account, so the
  cure for a lost password is to hand the team to a new account.
- A league that an earlier version left with several commissioners keeps them all, until it's
  started under one of their names or a new one. If it's one of theirs, and dismissing the others
  can't be saved, the service doesn't start.
- A coworker manages one team at most, and may leave up to 100 instructions.
- In a team's name, a dot above an i is ignored even if the i has another accent too.
- Teams, accounts and seasons are never removed, and a team is never renamed or retired.
- A team that changes hands goes back to the standard plan, so that the commissioner can't read a
  plan by taking its team. Handing a team away and back wipes its plan too, and its manager isn't
  told.
- An account's name goes to whoever signs up with it first, even if it looks like someone else's.
- A team that's added during a season first plays in the next. Everyone begins a season rested.
- With an odd number of teams, one has each night off, and its players rest as usual.
- A plan can be changed until the moment that its game is played.
- An instruction is refused if it names the wrong kind of player, replaces a player with the same
  one, or has a range that its action could never meet, such as a pinch runner with nobody on base.
  One that brings in a starter is accepted, since the lineup may change, and is passed over as
  illegal.
- Each team uses one instruction at most before each batter, so it can't pinch-hit and pinch-run
  before the same one.
- A game shows everyone the lineup that played, and the number of each instruction used. So "by
  instruction 5" tells rivals that four others come before it, though not what they say.
- An instruction can't ask how tired the incoming player is.
- Nobody is replaced without an instruction, however tired. A substitute can be replaced in turn.
- Playing a night early doesn't move the later nights.
- Nights that pass while the service is down are played in order as soon as it's back, with a
  night's rest after each.
- A roster shows the fatigue that its players will bring to the next night, after their rest.
- A game has nine innings, and as many more as it takes to break a tie. The home team stops batting
  once it leads in the ninth or later. All the runs on a walk-off count, so a double can win by three.
- There are no fielding positions, errors, bunts or steals, and pitchers don't bat.
- A pinch runner takes over the batter's trip, and is credited with the run.
- A run is charged to the pitcher who let the runner on. None is batted in by a double play.
- The standings go by wins less losses, and then by run difference. Teams still level share a place.
- A trade's two managers are the people who had its teams when it was offered. So once a team has
  changed hands, its former manager gets 409 for answering, and its new one 403 or 404.
- An offer's refusals come in this order: 400 for its swaps, 403 for having no team, 400 for the
  other team, 409 for the season, and 409 for a shared name.
- Names are compared as the rosters would be after the whole trade, so two namesakes can be swapped
  for each other. Accepting doesn't compare them, and a refused approval can be tried again.
- Offers aren't limited, and every one is kept for good. The commissioner can take a team from a
  manager who floods the others.
- A trade keeps its place in the list, which goes by when it was offered. So one that's accepted
  while others are reading pages may appear on a page that they've passed.
- An offer never expires, even when a season ends, and the same one can be made twice.
- A trade belongs to the season that's under way when it's approved. If that season is then ended
  early, its totals stay as they were, with the newcomers at zero.
