// Who plays whom on each night. In a round, every team plays every other once.

pub type TeamCount = Size where it >= 2

// The teams are known by their positions in a list.
pub data Pairing { away: Int, home: Int }

// With an odd number of teams, one has each night off.
pub fn nights_per_round(teams: TeamCount) -> Int { teams.round_up(2) - 1 }

// Returns a night's games, counting the nights from 1. The teams stand in a circle, and each plays
// the one who's as far from tonight's pivot on the other side. The pivot has the night off, or
// plays the one team that stands outside the circle if their number is even.
pub fn pairings(teams: TeamCount, night: Int) -> List<Pairing> {
  require night >= 1

  circle = nights_per_round(teams)
  pivot = (night - 1) % circle
  round = (night - 1) / circle
  var games = List<Pairing>()
  if teams > circle { games.push(take_turns(pivot, circle, pivot + round)) }
  for step in 1..=circle / 2 {
    games.push(take_turns((pivot + step) % circle, (pivot - step).floor_mod(circle), step + round))
  }

  games
}

// The home team bats last, so the teams take turns at it.
fn take_turns(one: Int, other: Int, turn: Int) -> Pairing {
  if turn % 2 == 0 {
    Pairing { away: one, home: other }
  } else {
    Pairing { away: other, home: one }
  }
}
