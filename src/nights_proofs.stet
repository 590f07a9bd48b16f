// Terms for the claims on what a night's games change.
part of nights

spec fn has_same_league(before: State, after: State) -> Bool {
  identical(after.teams, before.teams)
    and identical(after.plans, before.plans)
    and identical(after.seasons, before.seasons)
    and after.games.has_same_origin(before.games)
    and after.scorebooks.has_same_origin(before.scorebooks)
}

spec fn is_played(before: State, after: State, key: GameKey) -> Bool {
  before.games.row(key) is some(was)
    and after.games.row(key) is some(now)
    and now.away == was.away
    and now.home == was.home
    and before.scorebooks.row(key) is none
    and now.score is not none
    and after.has_one_result(key)
}

spec fn is_untouched(before: State, after: State, key: GameKey) -> Bool {
  identical(after.games.row(key), before.games.row(key))
    and identical(after.scorebooks.row(key), before.scorebooks.row(key))
}
