// What's true of all the stored rows together. A new league starts this way, and `State.rules`
// proves that every change keeps it so. Nothing here runs.
part of state

pub spec fn State.is_valid(self) -> Bool {
  (every number: Int {
    if @seasons.row(number) is some(season) { @has_schedule(number, season) }
  })
    and (every number: Int { @is_in_sequence(number) })
    and (every key: GameKey { @has_one_result(key) })
    and (every key: GameKey { @is_in_season(key) })
    and every key: GameKey {
      every other: GameKey { are_apart(@games, key, other) }
    }
}

pub proof fn new_state_is_valid() { claim State {}.is_valid() }

pub spec fn State.has_schedule(self, number: Int, season: Season) -> Bool {
  season.teams.all_distinct(team => team)
    and season.nights_played <= season.nights.size
    and every night in 1..=season.nights.size { @games.row((number, night, 1)) is not none }
}

// Only the latest season can be under way, so no team plays or rests for two at once.
pub spec fn State.is_in_sequence(self, number: Int) -> Bool {
  season = @seasons.row(number) else return true
  latest = @seasons.count_in(:all)
  number == latest or (number < latest and season.nights_played == season.nights.size)
}

// A game has a score just if it has a scorebook, and then the score is the runs in that book.
pub spec fn State.has_one_result(self, key: GameKey) -> Bool {
  match (@games.row(key)?.score, @scorebooks.row(key)) {
    (some(score), some(book)) => book.is_final(score)
    (none, none) => true
    else => false
  }
}

// A game is between two of its season's teams, and has a score just if its night has been played.
pub spec fn State.is_in_season(self, key: GameKey) -> Bool {
  game = @games.row(key) else return true
  season = @seasons.row(key.0) else return false
  1 <= key.1 <= season.nights.size
    and (game.score is not none) == (key.1 <= season.nights_played)
    and game.away != game.home
    and season.teams.has(game.away)
    and season.teams.has(game.home)
}

// Two games on one night have no team in common.
pub spec fn are_apart(games: Games, key: GameKey, other: GameKey) -> Bool {
  if key.0 != other.0 or key.1 != other.1 or key.2 == other.2 { return true }
  game = games.row(key) else return true
  second = games.row(other) else return true
  not second.has(game.away) and not second.has(game.home)
}

pub spec fn Game.has(self, team: Text) -> Bool { @away == team or @home == team }
