// What a change may do to the rosters and the totals. `State.rules` proves these of every change
// but a trade's approval, which trade_rules.stet covers. Nothing here runs.
part of state

// Fatigue changes only when a team's season begins, or one of its nights is played.
pub spec fn carries_fatigue(before: State, after: State) -> Bool {
  (every number: Int {
    if after.seasons.row(number) is some(season) {
      every team in season.teams {
        (if begins(before, after, number) { is_fresh(before, after, team) })
          and if plays_night(before, after, number) {
            has_slept(before, after, number, season.nights_played, team)
          }
      }
    }
  })
    and every team: Text {
      if before.rosters.row(team) is some(roster) and after.rosters.row(team) != roster {
        any number: Int {
          (begins(before, after, number) or plays_night(before, after, number))
            and after.seasons.row(number) is some(season)
            and season.teams.has(team)
        }
      }
    }
}

spec fn begins(before: State, after: State, season: Int) -> Bool {
  before.seasons.row(season) is none and after.seasons.row(season) is not none
}

spec fn plays_night(before: State, after: State, season: Int) -> Bool {
  before.seasons.row(season) is some(was)
    and after.seasons.row(season) is some(now)
    and now.nights_played != was.nights_played
}

pub spec fn is_fresh(before: State, after: State, team: Text) -> Bool {
  before.rosters.row(team) is some(was)
    and after.rosters.row(team) is some(now)
    and now.differs_only_in_fatigue(was)
    and every number: Number { now.fatigue_of(number) == 0 }
}

// The team has done the work in its scorebook for this night, if it played, and then rested once.
pub spec fn has_slept(before: State, after: State, season: Int, night: Int, team: Text) -> Bool {
  was = before.rosters.row(team) else return false
  now = after.rosters.row(team) else return false
  (if after.is_idle(season, night, team) { now.is_rested_from(was) }) and every index: Int {
    key = (season, night, index)
    if after.games.row(key) is some(game) and game.has(team) {
      after.scorebooks.row(key) is some(book)
        and scorebook.is_morning_after(book.halves, game.club_of(team), was, now)
    }
  }
}

// A team's totals start empty, and change only by adding its game on a night that's played.
pub spec fn keeps_totals(before: State, after: State) -> Bool {
  every number: Int {
    every team: Text {
      if after.seasons.row(number) is some(season)
          and season.teams.has(team)
          and begins(before, after, number) {
        after.totals.row((number, team)) == Totals {}
      } else if after.seasons.row(number) is some(season)
          and plays_night(before, after, number)
          and not after.is_idle(number, season.nights_played, team) {
        every index: Int {
          has_counted(before, after, (number, season.nights_played, index), team)
        }
      } else {
        after.totals.row((number, team)) == before.totals.row((number, team))
      }
    }
  }
}

// If the team is in this game, its totals have gained just what's in the game's scorebook.
pub spec fn has_counted(before: State, after: State, key: GameKey, team: Text) -> Bool {
  game = after.games.row(key) else return true
  if not game.has(team) { return true }
  after.scorebooks.row(key) is some(book)
    and adds_to_totals(before, after, key.0, team, book, game.club_of(team))
}

pub spec fn adds_to_totals(
  before: State,
  after: State,
  season: Int,
  team: Text,
  book: Scorebook,
  club: Club,
) -> Bool {
  before.totals.row((season, team)) is some(was)
    and after.totals.row((season, team)) is some(now)
    and now.adds_game(was, book, club)
}

pub spec fn State.is_idle(self, season: Int, night: Int, team: Text) -> Bool {
  every index: Int {
    if @games.row((season, night, index)) is some(game) { not game.has(team) }
  }
}

pub spec fn Game.club_of(self, team: Text) -> Club {
  if team == @away { :away } else { :home }
}
