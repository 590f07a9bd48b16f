// The stored data, and the rules that it follows. Rows are kept in memory, and each change is
// synced to a log on disk before its response is sent.
part change_rules, trade_rows, trade_rules, valid_state

import server/private_rows { Private }
import server/saved_state { Tx }
import server/store
import ./baseball/plan { Plan }
import ./baseball/players { Number, Roster }
import ./baseball/scorebook { Club, Score, Scorebook }
import ./baseball/swaps { Rosters, Swaps }
import ./baseball/totals { Totals }
import ./team_names { TeamName }

pub const commissioner_role = 1
pub const max_teams = 64

// `manager` is a member's id.
pub data Team { name: TeamName, manager: Text }
pub data TeamIndexes { name: store.Index<Text>, manager: store.Index<Text> }

pub TeamIndexes is store.Indexes<Text, Team> {
  fn add_keys(edit self, _id: Text, team: Team) {
    // A unique key would stop a league that has saved two such names from starting. `State.rules`
    // keeps new ones apart.
    @name.add(team_names.comparison_key(team.name))
    @manager.add_unique(team.manager)
  }
}

// `nights` has the time that each night's games were played, or will be.
pub data Season { teams: List<Text>, nights: List<Moment>, nights_played: Size = 0 }

// Returns none once the season is over.
pub fn Season.next_night_at(self) -> Moment? { @nights.get(@nights_played) }

pub data SeasonIndexes { next_night: store.Due }

pub SeasonIndexes is store.Indexes<Int, Season> {
  fn add_keys(edit self, _number: Int, season: Season) { @next_night.add(season.next_night_at()) }
}

pub type Night = Int where it >= 1

// A season, a night in that season, and a game on that night. Each counts from 1.
pub type GameKey = (Int, Int, Int)
pub data Game { away: Text, home: Text, score: Score? = none }
pub type Games = store.Table<GameKey, Game>

pub type State {
  pub teams: store.Table<Text, Team, store.InMemory, TeamIndexes> = store.Table(),
  // By team. A player's fatigue here is what they'll bring to the next night.
  pub rosters: store.Table<Text, Roster> = store.Table(),
  // A scorebook has only numbers, so this says who wore them. It's by team, and by the season and
  // night for which trades changed its players, and has the roster from before those trades.
  pub former_rosters: store.Table<(Text, Int, Int), Roster> = store.Table(),
  // By team, which is also each row's owner.
  pub plans: store.Table<Text, Private<Plan>> = store.Table(),
  pub seasons: store.Table<Int, Season, store.InMemory, SeasonIndexes> = store.Table(),
  pub games: store.Table<GameKey, Game> = store.Table(),
  pub scorebooks: store.Table<GameKey, Scorebook> = store.Table(),
  // By season and team. Each game is added in the change that saves its scorebook.
  pub totals: store.Table<(Int, Text), Totals> = store.Table(),
  // Oldest first. Routes read these through access.stet, since not all are for everyone.
  pub trades: store.Table<Text, Trade, store.InMemory, TradeIndexes> = store.Table(),
  // By team and shirt number, how often that shirt has had a new player or a new manager. Adding to
  // one voids its player's offers without touching them, so no pile of offers can hold that up.
  pub turnovers: store.Table<(Text, Int), Int> = store.Table(),
}

pub State is store.Tables

// These are for an id that's known to be a team's.
pub fn State.team(self, id: Str) -> Team { @teams.get(id) else panic("a team is never removed") }

pub fn State.roster(self, team_id: Str) -> Roster {
  @rosters.get(team_id) else panic("every team has a roster")
}

// Returns the players that a team had on a night, or has now if that's still to come. Their fatigue
// isn't that night's.
pub fn State.roster_on(self, team_id: Str, season: Int, night: Int) -> Roster {
  later = @former_rosters.all().under(team_id).after((team_id, season, night)).limit(1).values()
  later.first() else @roster(team_id)
}

// The same, for the end of a season. A trade after that is for night 1 of the next.
pub fn State.closing_roster(self, team_id: Str, season: Int) -> Roster {
  @roster_on(team_id, season + 1, 0)
}

// Gives a team other players, from the next night on.
pub fn State.change_players(edit self, team_id: Str, take roster: Roster) {
  (season, night) = @next_night()
  if not @former_rosters.has((team_id, season, night)) {
    @former_rosters.insert((team_id, season, night), @roster(team_id))
  }

  @rosters.put(team_id, roster)
}

pub fn State.edit_roster(edit self, team_id: Str, change: fn(edit Roster)) {
  var roster = @roster(team_id)
  change(edit roster)
  @rosters.put(team_id, roster)
}

pub fn State.totals_of(self, season: Int, team_id: Str) -> Totals {
  @totals.get((season, team_id)) else panic("every team in a season has totals")
}

// Only the latest season can be under way.
pub fn State.season_under_way(self) -> Season? {
  latest = try @seasons.get(@seasons.size())
  if latest.next_night_at() is none { none } else { latest }
}

// Returns the season and the night that will be played next.
pub fn State.next_night(self) -> (Int, Int) {
  season = @season_under_way() else return (@seasons.size() + 1, 1)
  (@seasons.size(), season.nights_played + 1)
}

pub const database = saved_state.Database<State>.new()

pub State is saved_state.Stored {
  keeps_members = true

  // This runs after every change, whichever route or job made it. If a rule is broken, nothing is
  // saved.
  fn rules(before: State, after: State, edit tx: Tx) {
    // A new table won't compile until it's listed here.
    State {
      teams,
      rosters: _,
      former_rosters: _,
      plans,
      seasons,
      games,
      scorebooks,
      totals: _,
      trades,
      turnovers: _,
    } = after

    by_commissioner = teams.all_changes(before.teams, (_, _, _) => tx.role >= commissioner_role)
    kept_teams = tx.keeps_rule("only the commissioner hands out teams", by_commissioner)
    proved require kept_teams

    names_differ = teams.all_new_values(
      before.teams,
      team => team_names.comparison_key(team.name),
      name => not name.is_empty() and teams.count_by(it => it.name, name) == 1,
    )
    tx.guard_rule("a team's new name can be seen, and told from the others", names_differ)

    by_manager = plans.all_changes(before.plans, (id, _, _) => {
      manager = before.teams.get(id)?.manager
      manager == tx.user_id or manager != teams.get(id)?.manager
    })

    kept_plans =
      tx.keeps_rule("while a team keeps its manager, nobody else changes its plan", by_manager)
    proved require kept_plans

    // This goes by the teams, since a plan that's left as it was would pass to the new manager.
    starts_afresh = teams.all_changes(before.teams, (id, was, now) => {
      was?.manager == now?.manager or plans.get(id) == Private(id, plan.standard())
    })

    kept_fresh_start = tx.keeps_rule("a new manager starts with the standard plan", starts_afresh)
    proved require kept_fresh_start

    by_consent = trades.all_changes(before.trades, (_, was, now) => match (was, now) {
      (none, some(made)) => before.is_new_offer(made, tx.user_id)
      (some(earlier), some(later)) => before.is_answer(earlier, later, tx.user_id, tx.role)
      else => false
    })

    kept_consent =
      tx.keeps_rule("a trade keeps its terms, and each step is its own person's", by_consent)
    proved require kept_consent

    results_stand = games.all_old_rows(before.games, game => game.score is none)
      and scorebooks.all_old_rows(before.scorebooks, _ => false)
    tx.guard_rule("a game that has been played never changes", results_stand)

    scores_match = games.all_changes(before.games, (key, _, _) => after.has_one_score(key))
      and scorebooks.all_changes(before.scorebooks, (key, _, _) => after.has_one_score(key))
    tx.guard_rule("a game's score is that of its scorebook", scores_match)

    in_order = seasons.all_changes(before.seasons, (_, was, now) => is_next_step(was, now))
    tx.guard_rule("a season keeps its teams, and goes forward a night at a time", in_order)

    nights_match = games.all_changes(before.games, (key, _, _) => after.fits_season(key))
      and seasons.all_changes(
        before.seasons,
        (number, was, now) => now is some(season) and after.fits_games(number, was, season),
      )
    tx.guard_rule("the games with scores are those of the nights played", nights_match)

    // These depend on rows that a change doesn't read, so they're proved from `is_valid`.
    if not tx.skips_proof {
      proved require if before.is_valid() { after.is_valid() }
      proved require if before.is_valid() { results_stand }
      proved require if before.is_valid() { scores_match }
      proved require if before.is_valid() { in_order }
      proved require if before.is_valid() { nights_match }
      proved require if before.is_valid() {
        makes_trade(before, after) or carries_fatigue(before, after)
      }

      proved require if before.is_valid() {
        makes_trade(before, after) or keeps_totals(before, after)
      }

      proved require makes_trade(before, after)
        or identical(after.former_rosters, before.former_rosters)
      proved require carries_out_trades(before, after)
      proved require offers_name_their_players(before, after)
      proved require counts_turnovers(before, after)
    }
  }
}

fn State.is_new_offer(self, trade: Trade, user_id: Str) -> Bool {
  Offer { from, to, .. } = trade.offer
  trade.stage is :offered
    and from.manager == user_id
    and @teams.get(from.team)?.manager == from.manager
    and @teams.get(to.team)?.manager == to.manager
}

fn State.is_answer(self, was: Trade, now: Trade, user_id: Str, role: Int) -> Bool {
  is_theirs = match (@status_of(was), now.stage) {
    (:offered, :withdrawn) => user_id == was.offer.from.manager
    (:offered, :declined | :accepted) => user_id == was.offer.to.manager
    (:accepted, :vetoed | :done) => role >= commissioner_role
    else => false
  }

  is_theirs and now.offer == was.offer
}

// A game has both a score and a scorebook, which agree, or it has neither.
fn State.has_one_score(self, key: GameKey) -> Bool {
  @games.get(key)?.score == @scorebooks.read(key, book => book.score())
}

fn is_next_step(before: Season?, after: Season?) -> Bool {
  now = after else return false
  was = before else return now.nights_played == 0
  now.teams == was.teams
    and now.nights_played - was.nights_played is 0 | 1
    and now.nights_played <= now.nights.size
}

// A game has a score once its night is played, and is only dropped if that night is called off.
fn State.fits_season(self, key: GameKey) -> Bool {
  claim if @is_valid() and @games.row(key) is not none { result }
  claim if @games.row(key) is none
      and @seasons.row(key.0) is some(season)
      and key.1 > season.nights.size {
    result
  }

  (number, night, _) = key
  (played, nights) =
    @seasons.read(number, season => (season.nights_played, season.nights.size)) else return false
  game = @games.get(key) else return night > nights
  1 <= night <= nights and (game.score is not none) == (night <= played)
}

// The latest night played has games, all with scores, and a night that's called off has none.
fn State.fits_games(self, number: Int, before: Season?, season: Season) -> Bool {
  claim if @is_valid() and identical(@seasons.row(number), some(season)) { result }

  latest = @games.all().under((number, season.nights_played)).keys()
  is_resized = before?.nights.size != season.nights.size
  (season.nights_played == 0 or @games.has((number, season.nights_played, 1)))
    and latest.all(key => @games.get(key)?.score is not none)
    and not (is_resized
      and @games.all().under(number).keys().any(key => key.1 > season.nights.size))
}
