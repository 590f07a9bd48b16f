// Terms for the claims on a new season's games.
part of seasons

spec fn is_new(before: Games, after: Games, key: GameKey) -> Bool {
  before.row(key) is none and after.row(key) is not none
}

spec fn is_fixture(games: Games, key: GameKey, teams: [Text]) -> Bool {
  games.row(key) is some(game)
    and game.score is none
    and game.away != game.home
    and teams.has(game.away)
    and teams.has(game.home)
}

spec fn are_new_games_apart(before: Games, after: Games) -> Bool {
  every key: GameKey {
    every other: GameKey {
      if is_new(before, after, key) and is_new(before, after, other) {
        state.are_apart(after, key, other)
      }
    }
  }
}

spec fn adds_nights(before: Games, after: Games, number: Int, teams: [Text], nights: Int) -> Bool {
  after.has_same_origin(before)
    and (every night in 1..=nights { after.row((number, night, 1)) is not none })
    and are_new_games_apart(before, after)
    and every key: GameKey {
      if is_new(before, after, key) {
        key.0 == number and 1 <= key.1 <= nights and is_fixture(after, key, teams)
      } else {
        identical(after.row(key), before.row(key))
      }
    }
}

// These teams are rested, and have empty totals for this season. Nobody else's have changed.
spec fn are_fresh(before: State, after: State, season: Int, teams: [Text]) -> Bool {
  (every team: Text {
    if teams.has(team) {
      state.is_fresh(before, after, team)
    } else {
      after.rosters.row(team) == before.rosters.row(team)
    }
  })
    and every key: (Int, Text) {
      if key.0 == season and teams.has(key.1) {
        after.totals.row(key) == Totals {}
      } else {
        after.totals.row(key) == before.totals.row(key)
      }
    }
}
