// Terms for the claims on what a night's games change.
part of nights

// Nothing has changed but results, rosters and this season's totals.
spec fn has_same_league(before: State, after: State, season: Int) -> Bool {
  identical(after.teams, before.teams)
    and identical(after.plans, before.plans)
    and identical(after.seasons, before.seasons)
    and after.games.has_same_origin(before.games)
    and after.scorebooks.has_same_origin(before.scorebooks)
    and every key: (Int, Text) {
      key.0 == season or after.totals.row(key) == before.totals.row(key)
    }
}

spec fn is_played(before: State, after: State, key: GameKey) -> Bool {
  before.games.row(key) is some(was)
    and after.games.row(key) is some(now)
    and now.away == was.away
    and now.home == was.home
    and before.scorebooks.row(key) is none
    and now.score is not none
    and after.has_one_result(key)
}

spec fn is_untouched(before: State, after: State, key: GameKey) -> Bool {
  identical(after.games.row(key), before.games.row(key))
    and identical(after.scorebooks.row(key), before.scorebooks.row(key))
}

spec fn plays_in(league: State, key: GameKey, team: Text) -> Bool {
  league.games.row(key) is some(game) and game.has(team)
}

// Both teams in this game, if there is one, started it by their plans, and are tired by its
// scorebook and credited with it.
spec fn teams_match_scorebook(before: State, after: State, key: GameKey) -> Bool {
  game = before.games.row(key) else return true
  book = after.scorebooks.row(key) else return false
  has_started(before, after, key)
    and is_tired(before, after, game.away, book, :away)
    and is_tired(before, after, game.home, book, :home)
    and adds_to_totals(before, after, key.0, game.away, book, :away)
    and adds_to_totals(before, after, key.0, game.home, book, :home)
}

// Both teams in this game, if there is one, started those whom their lineups called for, going by
// their fatigue beforehand.
spec fn has_started(before: State, after: State, key: GameKey) -> Bool {
  game = before.games.row(key) else return true
  book = after.scorebooks.row(key) else return false
  are_starters_of(before, game.away, book.away_starters)
    and are_starters_of(before, game.home, book.home_starters)
}

spec fn are_starters_of(league: State, team: Text, starters: Starters) -> Bool {
  league.rosters.row(team) is some(roster) and every plan: Plan {
    if league.plans.row(team) == Private(team, plan) { plan.lineup.calls_for(roster, starters) }
  }
}

spec fn is_tired(before: State, after: State, team: Text, book: Scorebook, club: Club) -> Bool {
  before.rosters.row(team) is some(was)
    and after.rosters.row(team) is some(now)
    and scorebook.is_tired_by(book.halves, club, was, now)
}

spec fn is_left_alone(before: State, after: State, season: Int, team: Text) -> Bool {
  after.rosters.row(team) == before.rosters.row(team)
    and after.totals.row((season, team)) == before.totals.row((season, team))
}

spec fn have_rested(before: State, after: State, teams: [Text]) -> Bool {
  every team: Text {
    if teams.has(team) {
      before.rosters.row(team) is some(was)
        and after.rosters.row(team) is some(now)
        and now.is_rested_from(was)
    } else {
      after.rosters.row(team) == before.rosters.row(team)
    }
  }
}

// No two of a night's games share a team, so playing one leaves what the others did alone.
proof fn one_more_game(start: State, before: State, after: State, done: [GameKey], key: GameKey) {
  require start.is_valid(), start.games.row(key) is not none, is_untouched(start, before, key)
  require identical(before.plans, start.plans)
  require every earlier in done {
    earlier.0 == key.0
      and earlier.1 == key.1
      and earlier.2 != key.2
      and teams_match_scorebook(start, before, earlier)
      and is_untouched(before, after, earlier)
  }

  require every team: Text {
    if every earlier in done { not plays_in(start, earlier, team) } {
      is_left_alone(start, before, key.0, team)
    }
  }

  require every team: Text {
    plays_in(before, key, team) or is_left_alone(before, after, key.0, team)
  }

  require teams_match_scorebook(before, after, key)
  claim teams_match_scorebook(start, after, key)
    and every earlier in done { teams_match_scorebook(start, after, earlier) }
}
