// Who plays whom on each night. In a round, every team plays every other once.

pub type TeamCount = Size where it >= 2

// The teams are known by their positions in a list.
pub data Pairing { away: Int, home: Int }

spec fn Pairing.has(self, team: Int) -> Bool { @away == team or @home == team }

// With an odd number of teams, one has each night off.
pub fn nights_per_round(teams: TeamCount) -> Int { teams.round_up(2) - 1 }

// Returns a night's games, counting the nights from 1. The teams stand in a circle, and each plays
// the one who's as far from tonight's pivot on the other side. The pivot has the night off, or
// plays the one team that stands outside the circle if their number is even.
pub fn pairings(teams: TeamCount, night: Int) -> List<Pairing> {
  require night >= 1
  claim result.size == teams / 2
  claim every game in result {
    0 <= game.away < teams and 0 <= game.home < teams and game.away != game.home
  }

  // Nobody plays twice in a night.
  claim every later in 0..result.size {
    every earlier in 0..later {
      not result[earlier].has(result[later].away) and not result[earlier].has(result[later].home)
    }
  }

  circle = nights_per_round(teams)
  pivot = (night - 1) % circle
  round = (night - 1) / circle
  var games = List<Pairing>()
  if teams > circle { games.push(take_turns(pivot, circle, pivot + round)) }
  for step in 1..=circle / 2 {
    invariant games.size == step - 1 + teams - circle
    invariant every game in games {
      is_within(game.away, step - 1, pivot, circle, teams)
        and is_within(game.home, step - 1, pivot, circle, teams)
        and game.away != game.home
    }

    invariant every later in 0..games.size {
      every earlier in 0..later {
        not games[earlier].has(games[later].away) and not games[earlier].has(games[later].home)
      }
    }

    games.push(take_turns((pivot + step) % circle, (pivot - step).floor_mod(circle), step + round))
  }

  games
}

// Whether the team is outside the circle, or at most this many steps from the pivot.
spec fn is_within(team: Int, steps: Int, pivot: Int, circle: Int, teams: Int) -> Bool {
  apart = (team - pivot).abs()
  0 <= team < teams and (team == circle or apart <= steps or circle - apart <= steps)
}

// The home team bats last, so the teams take turns at it.
fn take_turns(one: Int, other: Int, turn: Int) -> Pairing {
  if turn % 2 == 0 {
    Pairing { away: one, home: other }
  } else {
    Pairing { away: other, home: one }
  }
}
