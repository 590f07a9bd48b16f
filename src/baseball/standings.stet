// Ranks the teams by their results.
import json { Json }

pub data Record is Json { wins: Int = 0, losses: Int = 0, runs_for: Int = 0, runs_against: Int = 0 }

pub fn Record.add_game(edit self, scored: Int, allowed: Int) {
  require scored != allowed

  if scored > allowed { @wins += 1 } else { @losses += 1 }
  @runs_for += scored
  @runs_against += allowed
}

// The greater of these ranks higher.
fn Record.merit(self) -> (Int, Int) { (@wins - @losses, @runs_for - @runs_against) }

pub type GamesBehind = Decimal(1)

// Teams that can't be told apart share a place.
pub fn Record.place(self, league: [Record]) -> Int {
  1 + league.count(other => other.merit() > @merit())
}

pub fn Record.games_behind(self, league: [Record]) -> GamesBehind {
  best = league.map(it => it.wins - it.losses).max() else panic("the league includes this team")
  GamesBehind.units(5 * (best - (@wins - @losses)))
}
