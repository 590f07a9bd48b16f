// Holds every change to the rules, whichever route or job made it.
//
// A guard tests a rule as a change is saved, and saves nothing if it's broken. A proof shows,
// before a release, that no change can break it. A rule gets both where it can, since a proof has
// to assume that what earlier versions saved is valid, and a guard only notices a bug once it has
// happened. Each group in `rules` says why it's enforced as it is.
part of state

pub State is saved_state.Stored {
  keeps_members = true

  fn rules(before: State, after: State, edit tx: Tx) {
    // A new table won't compile until it's listed here, so think then about what rules it needs.
    State {
      teams: _,
      rosters: _,
      former_rosters: _,
      plans: _,
      seasons: _,
      games: _,
      scorebooks: _,
      totals: _,
      trades: _,
      turnovers: _,
    } = after

    // Guarded and proved. These depend only on rows that a change reads, so they're proved whatever
    // else has been saved, and `keeps_rule` does both jobs.
    by_commissioner = are_teams_by_commissioner(before, after, tx.role)
    kept_teams = tx.keeps_rule("only the commissioner hands out teams", by_commissioner)
    proved require kept_teams

    names_differ = do_new_names_differ(before, after)
    kept_names =
      tx.keeps_rule("a team's new name can be seen, and told from the others", names_differ)
    proved require kept_names

    by_manager = are_plans_by_managers(before, after, tx.user_id)
    kept_plans =
      tx.keeps_rule("while a team keeps its manager, nobody else changes its plan", by_manager)
    proved require kept_plans

    starts_afresh = do_new_managers_start_afresh(before, after)
    kept_fresh_start = tx.keeps_rule("a new manager starts with the standard plan", starts_afresh)
    proved require kept_fresh_start

    in_order = after.seasons.all_changes(before.seasons, (_, was, now) => is_next_step(was, now))
    kept_order =
      tx.keeps_rule("a season keeps its teams, and goes forward a night at a time", in_order)
    proved require kept_order

    by_consent = are_trades_by_consent(before, after, tx.user_id, tx.role)
    kept_consent =
      tx.keeps_rule("a trade keeps its terms, and each step is its own person's", by_consent)
    proved require kept_consent

    // Guarded here, and proved below. These depend on rows that a change doesn't read, so their
    // proofs have to start from `is_valid`, which `keeps_rule` can't assume.
    results_stand = do_results_stand(before, after)
    tx.guard_rule("a game that has been played never changes", results_stand)

    scores_match = do_scores_match(before, after)
    tx.guard_rule("a game's score is that of its scorebook", scores_match)

    nights_match = do_nights_match(before, after)
    tx.guard_rule("the games with scores are those of the nights played", nights_match)

    // Only a test that breaks a rule on purpose skips its proof.
    if not tx.skips_proof {
      proved require if before.is_valid() { results_stand }
      proved require if before.is_valid() { scores_match }
      proved require if before.is_valid() { nights_match }

      // Only proved. These speak of every row, changed or not, so they're spec functions, which
      // can't run. They're in valid_state.stet, change_rules.stet and trade_rules.stet.
      proved require if before.is_valid() { after.is_valid() }
      proved require if before.is_valid() {
        makes_trade(before, after) or carries_fatigue(before, after)
      }

      proved require if before.is_valid() {
        makes_trade(before, after) or keeps_totals(before, after)
      }

      proved require makes_trade(before, after)
        or identical(after.former_rosters, before.former_rosters)
      proved require carries_out_trades(before, after)
      proved require offers_name_their_players(before, after)
      proved require counts_turnovers(before, after)
    }
  }
}

fn are_teams_by_commissioner(before: State, after: State, role: Int) -> Bool {
  after.teams.all_changes(before.teams, (_, _, _) => access.is_commissioner(role))
}

fn do_new_names_differ(before: State, after: State) -> Bool {
  after.teams.all_new_values(
    before.teams,
    team => team_names.comparison_key(team.name),
    key => not key.is_empty() and after.teams.count_by(it => it.name, key) == 1,
  )
}

fn are_plans_by_managers(before: State, after: State, user_id: Str) -> Bool {
  after.plans.all_changes(before.plans, (id, _, _) => {
    manager = before.teams.get(id)?.manager
    manager == user_id or manager != after.teams.get(id)?.manager
  })
}

// This goes by the teams, since a plan that's left as it was would pass to the new manager.
fn do_new_managers_start_afresh(before: State, after: State) -> Bool {
  after.teams.all_changes(before.teams, (id, was, now) => {
    was?.manager == now?.manager or after.plans.get(id) == Private(id, plan.standard())
  })
}

fn is_next_step(before: Season?, after: Season?) -> Bool {
  now = after else return false
  was = before else return now.nights_played == 0
  now.teams == was.teams
    and now.nights_played - was.nights_played is 0 | 1
    and now.nights_played <= now.nights.size
}

fn are_trades_by_consent(before: State, after: State, user_id: Str, role: Int) -> Bool {
  after.trades.all_changes(before.trades, (_, was, now) => match (was, now) {
    (none, some(made)) => before.is_new_offer(made, user_id)
    (some(earlier), some(later)) => before.is_answer(earlier, later, user_id, role)
    else => false
  })
}

fn State.is_new_offer(self, trade: Trade, user_id: Str) -> Bool {
  Offer { from, to, .. } = trade.offer
  trade.stage is :offered
    and from.manager == user_id
    and @teams.get(from.team)?.manager == from.manager
    and @teams.get(to.team)?.manager == to.manager
}

fn State.is_answer(self, was: Trade, now: Trade, user_id: Str, role: Int) -> Bool {
  is_theirs = match (@status_of(was), now.stage) {
    (:offered, :withdrawn) => user_id == was.offer.from.manager
    (:offered, :declined | :accepted) => user_id == was.offer.to.manager
    (:accepted, :vetoed | :done) => access.is_commissioner(role)
    else => false
  }

  is_theirs and now.offer == was.offer
}

fn do_results_stand(before: State, after: State) -> Bool {
  after.games.all_old_rows(before.games, game => game.score is none)
    and after.scorebooks.all_old_rows(before.scorebooks, _ => false)
}

fn do_scores_match(before: State, after: State) -> Bool {
  after.games.all_changes(before.games, (key, _, _) => after.has_one_score(key))
    and after.scorebooks.all_changes(before.scorebooks, (key, _, _) => after.has_one_score(key))
}

// A game has both a score and a scorebook, which agree, or it has neither.
fn State.has_one_score(self, key: GameKey) -> Bool {
  @games.get(key)?.score == @scorebooks.read(key, book => book.score())
}

fn do_nights_match(before: State, after: State) -> Bool {
  after.games.all_changes(before.games, (key, _, _) => after.fits_season(key))
    and after.seasons.all_changes(
      before.seasons,
      (number, was, now) => now is some(season) and after.fits_games(number, was, season),
    )
}

// A game has a score once its night is played, and is only dropped if that night is called off.
fn State.fits_season(self, key: GameKey) -> Bool {
  claim if @is_valid() and @games.row(key) is not none { result }
  claim if @games.row(key) is none
      and @seasons.row(key.0) is some(season)
      and key.1 > season.nights.size {
    result
  }

  (number, night, _) = key
  (played, nights) =
    @seasons.read(number, season => (season.nights_played, season.nights.size)) else return false
  game = @games.get(key) else return night > nights
  1 <= night <= nights and (game.score is not none) == (night <= played)
}

// The latest night played has games, all with scores, and a night that's called off has none.
fn State.fits_games(self, number: Int, before: Season?, season: Season) -> Bool {
  claim if @is_valid() and identical(@seasons.row(number), some(season)) { result }

  latest = @games.all().under((number, season.nights_played)).keys()
  is_resized = before?.nights.size != season.nights.size
  (season.nights_played == 0 or @games.has((number, season.nights_played, 1)))
    and latest.all(key => @games.get(key)?.score is not none)
    and not (is_resized
      and @games.all().under(number).keys().any(key => key.1 > season.nights.size))
}
