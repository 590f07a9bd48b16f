# Notes

## Open questions about the spec
- **Is "the one used" one instruction for each batter, or one for each kind of move?** One for each
  team before each batter. So a team can't pinch-hit and pinch-run before the same batter.
- **May rivals read a team's lineup and instructions?** No, and nor may the commissioner, who may
  manage a team too.
- **What happens to nights that pass while the service is down?** They're played in order as soon
  as it's back, with a night's rest after each.
- **Who counts as a coworker?** Anyone who can reach the service may sign up and read about the
  league. Only the commissioner hands out teams.

## Rules that must always hold
1. The first of my standing instructions that applies and is legal is the one used.
2. A player who was replaced never returns in the same game.
3. In every inning, each batter is out, scored or left on base, and nobody bats after three outs.
4. Tonight's work is still in my players' arms and legs tomorrow, less one night's rest.
5. Each game is played once, and its result never changes, whatever happens to the server.
6. The standings and the player totals agree with the play-by-play.
7. Nobody but me reads or changes my team's lineup and instructions.
