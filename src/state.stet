// The stored data. Rows are kept in memory, and each change is synced to a log on disk before its
// response is sent. enforcement.stet has the rules that every change has to keep.
part change_rules, enforcement, trade_rows, trade_rules, valid_state

import server/private_rows { Private }
import server/saved_state { Tx }
import server/store
import ./access
import ./baseball/counting { one_if }
import ./baseball/plan { Plan }
import ./baseball/players { Number, Roster }
import ./baseball/scorebook { Club, Score, Scorebook }
import ./baseball/swaps { Rosters, Swaps }
import ./baseball/totals { Totals }
import ./team_names { TeamName }

pub const max_teams = 64

// `manager` is a member's id.
pub data Team { name: TeamName, manager: Text }
pub data TeamIndexes { name: store.Index<Text>, manager: store.Index<Text> }

pub TeamIndexes is store.Indexes<Text, Team> {
  fn add_keys(edit self, _id: Text, team: Team) {
    // A unique key would stop a league that has saved two such names from starting. `State.rules`
    // keeps new ones apart.
    @name.add(team_names.comparison_key(team.name))
    @manager.add_unique(team.manager)
  }
}

// `nights` has the time that each night's games were played, or will be.
pub data Season { teams: List<Text>, nights: List<Moment>, nights_played: Size = 0 }

// Returns none once the season is over.
pub fn Season.next_night_at(self) -> Moment? { @nights.get(@nights_played) }

pub data SeasonIndexes { next_night: store.Due }

pub SeasonIndexes is store.Indexes<Int, Season> {
  fn add_keys(edit self, _number: Int, season: Season) { @next_night.add(season.next_night_at()) }
}

pub type Night = Int where it >= 1

// A season, a night in that season, and a game on that night. Each counts from 1.
pub type GameKey = (Int, Int, Int)
pub data Game { away: Text, home: Text, score: Score? = none }
pub type Games = store.Table<GameKey, Game>

pub type State {
  pub teams: store.Table<Text, Team, store.InMemory, TeamIndexes> = store.Table(),
  // By team. A player's fatigue here is what they'll bring to the next night.
  pub rosters: store.Table<Text, Roster> = store.Table(),
  // A scorebook has only numbers, so this says who wore them. It's by team, and by the season and
  // night for which trades changed its players, and has the roster from before those trades.
  pub former_rosters: store.Table<(Text, Int, Int), Roster> = store.Table(),
  // By team, which is also each row's owner.
  pub plans: store.Table<Text, Private<Plan>> = store.Table(),
  pub seasons: store.Table<Int, Season, store.InMemory, SeasonIndexes> = store.Table(),
  pub games: store.Table<GameKey, Game> = store.Table(),
  pub scorebooks: store.Table<GameKey, Scorebook> = store.Table(),
  // By season and team. Each game is added in the change that saves its scorebook.
  pub totals: store.Table<(Int, Text), Totals> = store.Table(),
  // Oldest first. Routes read these through access.stet, since not all are for everyone.
  pub trades: store.Table<Text, Trade, store.InMemory, TradeIndexes> = store.Table(),
  // By team and shirt number, how often that shirt has had a new player or a new manager. Adding to
  // one voids its player's offers without touching them, so no pile of offers can hold that up.
  pub turnovers: store.Table<(Text, Int), Int> = store.Table(),
}

pub State is store.Tables

// These are for an id that's known to be a team's.
pub fn State.team(self, id: Str) -> Team { @teams.get(id) else panic("a team is never removed") }

pub fn State.roster(self, team_id: Str) -> Roster {
  @rosters.get(team_id) else panic("every team has a roster")
}

// Returns the players that a team had on a night, or has now if that's still to come. Their fatigue
// isn't that night's.
pub fn State.roster_on(self, team_id: Str, season: Int, night: Int) -> Roster {
  @roster_before_trades_for(team_id, season, night + 1)
}

// Returns the players that a team ended a season with, or has now if it isn't over. A trade after
// a season's end is for night 1 of the next, so that's the first to leave out.
pub fn State.closing_roster(self, team_id: Str, season: Int) -> Roster {
  @roster_before_trades_for(team_id, season + 1, 1)
}

// Returns a team's players, leaving out the trades that count from this night or a later one.
fn State.roster_before_trades_for(self, team_id: Str, season: Int, night: Int) -> Roster {
  saved = @former_rosters.all().under(team_id).from((team_id, season, night)).limit(1).values()
  saved.first() else @roster(team_id)
}

// Gives a team other players, from the next night on.
pub fn State.change_players(edit self, team_id: Str, take roster: Roster) {
  (season, night) = @next_night()
  if not @former_rosters.has((team_id, season, night)) {
    @former_rosters.insert((team_id, season, night), @roster(team_id))
  }

  @rosters.put(team_id, roster)
}

pub fn State.edit_roster(edit self, team_id: Str, change: fn(edit Roster)) {
  var roster = @roster(team_id)
  change(edit roster)
  @rosters.put(team_id, roster)
}

pub fn State.totals_of(self, season: Int, team_id: Str) -> Totals {
  @totals.get((season, team_id)) else panic("every team in a season has totals")
}

// Returns the season with its number. Only the latest can be under way.
pub fn State.season_under_way(self) -> (Int, Season)? {
  number = @seasons.size()
  latest = try @seasons.get(number)
  if latest.next_night_at() is none { none } else { (number, latest) }
}

pub fn State.next_season_number(self) -> Int { @seasons.size() + 1 }

// Returns the season and the night that will be played next.
pub fn State.next_night(self) -> (Int, Int) {
  (number, season) = @season_under_way() else return (@next_season_number(), 1)
  (number, season.nights_played + 1)
}

pub const database = saved_state.Database<State>.new()
