# Notes

## Open questions about the spec
- **Is "the one used" one instruction for each batter, or one for each kind of move?** One for each
  team before each batter. So a team can't pinch-hit and pinch-run before the same batter.
- **May rivals read a team's lineup and instructions?** No, and nor may the commissioner, who may
  manage a team too. A game shows the lineup that played, and the number of each instruction used.
  So "by instruction 5" tells rivals that four others come before it, though not what they say.
  The alternative is to show that number only to the manager who wrote the instruction.
- **May the commissioner wipe a rival's plan?** They can, by handing the team to someone and back,
  and its manager isn't told. The alternative is to keep each manager's plan for their return.
- **Do all the runs on a walk-off count?** Yes, so a double can win by three, which shows in the
  totals and the standings' run difference. In real baseball that's so only for a home run.
- **What happens to nights that pass while the service is down?** They're played in order as soon
  as it's back, with a night's rest after each.
- **Who counts as a coworker?** Anyone who can reach the service may sign up and read about the
  league. Only the commissioner hands out teams. Nobody can change a password or close an account,
  so the cure for a lost password is to hand the team to a new account.

## Rules that must always hold
1. The first of my standing instructions that applies and is legal is the one used.
2. A player who was replaced never returns in the same game.
3. In every inning, each batter is out, scored or left on base, and nobody bats after three outs.
4. Tonight's work is still in my players' arms and legs tomorrow, less one night's rest.
5. Each game is played once, and its result never changes, whatever happens to the server. The games
   with results are exactly those of the nights played.
6. The scores, the standings and the player totals agree with the play-by-play.
7. Nobody but me reads my lineup and instructions, or changes them while the team is mine. What the
   unused ones say stays secret after a game, and none pass to the team's next manager.

## Other rules that a user would notice
- A server holds one league, with up to 64 teams and one season under way, of up to 366 nights.
- A coworker manages one team at most, and may leave up to 100 instructions.
- A team's name has 1 to 40 characters, and can't be invisible or match another's, whatever the
  case, the spaces and any invisible characters. Look-alike letters of other alphabets do differ.
- Teams and accounts are never deleted. A team that changes hands goes back to the standard plan, so
  that the commissioner can't read a plan by taking its team.
- A team that's added during a season first plays in the next. Everyone begins a season rested.
- With an odd number of teams, one has each night off, and its players rest as usual.
- A plan can be changed until the moment that its game is played.
- An instruction is refused if it names the wrong kind of player, replaces a player with the same
  one, or has a range that its action could never meet, such as a pinch runner with nobody on base.
  One that brings in a starter is accepted, since the lineup may change, and is passed over as
  illegal.
- Nobody is replaced without an instruction, however tired. A substitute can be replaced in turn.
- Playing a night early doesn't move the later nights.
- A roster shows the fatigue that its players will bring to the next night, after their rest.
- A game has nine innings, and as many more as it takes to break a tie. The home team stops batting
  once it leads in the ninth or later.
- There are no fielding positions, errors, bunts or steals, and pitchers don't bat.
- A pinch runner takes over the batter's trip, and is credited with the run.
- A run is charged to the pitcher who let the runner on. None is batted in by a double play.
- The standings go by wins less losses, and then by run difference. Teams still level share a place.
