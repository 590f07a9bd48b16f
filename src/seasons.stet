// The routes by which the commissioner begins and ends seasons.
part seasons_proofs

import error
import json { Json }
import time
import tzdata
import zone { Zone }
import server/http { Created, Reply, Request, Response, SignedIn, Staff }
import server/verbs { Verbs }
import ./baseball/schedule
import ./baseball/totals { Totals }
import ./state { database, Game, GameKey, Games, Night, Season, State }

pub fn add_routes(edit router: http.Router<Text>) {
  router.read("GET /seasons", list)
  router.read("GET /seasons/:season", show)
  router.write("POST /seasons", begin)
  router.write("POST /seasons/:season/end", end_early)
}

const max_nights = 366

data SeasonReply { season: Int, nights: Int, nights_played: Int, next_night_at: Moment? }
SeasonReply is Json { writes_null = true }

data SeasonsReply is Json { seasons: List<SeasonReply> }

fn reply(number: Int, season: Season) -> SeasonReply {
  SeasonReply {
    season: number,
    nights: season.nights.size,
    nights_played: season.nights_played,
    next_night_at: season.next_night_at(),
  }
}

fn list(_: SignedIn<Text>, request: Request) -> SeasonsReply {
  database.read(request, state => SeasonsReply {
    seasons: state.seasons.all().map(row => reply(row.key(), row.value())),
  })
}

fn show(_: SignedIn<Text>, season: Int) -> SeasonReply {
  reply(season, error.found(database.state().seasons.get(season)))
}

type Rounds = Int where 1 <= it <= max_nights
data NewSeason is Json { rounds: Rounds, hour: time.Hour = 2, time_zone: Text = "UTC" }

fn begin(caller: Staff<Text>, request: Request, new: NewSeason) -> Response {
  local = tzdata.load(new.time_zone) else fail error.with_field(
    error.bad_request("must be a name such as America/Chicago"),
    "time_zone",
  )

  database.write(request, caller, (state, tx) => {
    if state.season_under_way() is some((unfinished, _)) {
      fail error.conflict("Season {unfinished} isn't over.", code: "season_under_way")
    }

    teams = state.teams.all().keys()
    if teams.size < 2 {
      fail error.conflict("A season needs two teams.", code: "too_few_teams")
    }

    night_count = new.rounds * schedule.nights_per_round(teams.size)
    if night_count > max_nights {
      fail error.bad_request(
        "That's {night_count} nights, and the most is {max_nights}.",
        code: "season_too_long",
      )
    }

    number = state.next_season_number()
    season = Season { teams, nights: game_times(local, new.hour, tx.now, night_count) }
    add_season(edit state, number, season)
    Created(reply(number, season)).respond()
  })
}

// Returns the next `count` times that the local clocks strike `hour`.
fn game_times(local: Zone, hour: time.Hour, after: Moment, count: Int) -> List<Moment> {
  nightly = zone.parse_cron("0 {hour} * * *") catch _ { panic("every hour makes a schedule") }
  var times = List<Moment>()
  for _ in 0..count {
    times.push(
      nightly.next(local, times.last() else after) else panic("another night always comes")
    )
  }

  times
}

fn add_season(edit state: State, number: Int, season: Season) {
  proved require season.nights_played == 0
    and season.teams.size >= 2
    and season.teams.all_distinct(team => team)
  proved require number == state.seasons.count_in(:all) + 1
  proved require if state.seasons.row(number - 1) is some(last) {
    last.nights_played >= last.nights.size
  }

  claim if (old state).is_valid() { state.is_valid() }
  claim are_fresh(old state, state, number, season.teams)
  claim (old state).seasons.row(number) is none
    and identical(state.seasons.row(number), some(season))
  claim state.seasons.differs_only_at((old state).seasons, number)
  claim every key: GameKey {
    if (old state).games.row(key) is not none {
      identical(state.games.row(key), (old state).games.row(key))
    }
  }

  claim state.games.has_same_origin((old state).games)
  claim identical(state.scorebooks, (old state).scorebooks)
    and identical(state.teams, (old state).teams)
    and identical(state.plans, (old state).plans)

  add_games(edit state.games, number, season)
  start_afresh(edit state, number, season.teams)
  state.seasons.insert(number, season)
}

fn add_games(edit games: Games, number: Int, season: Season) {
  proved require season.teams.size >= 2 and season.teams.all_distinct(team => team)
  claim adds_nights(old games, games, number, season.teams, season.nights.size)

  for done in 0..season.nights.size { add_night(edit games, number, done + 1, season.teams) }
}

fn add_night(edit games: Games, number: Int, night: Night, teams: [Text]) {
  proved require teams.size >= 2 and teams.all_distinct(team => team)
  claim games.has_same_origin(old games) and games.row((number, night, 1)) is not none
  claim every key: GameKey {
    if is_new(old games, games, key) {
      key.0 == number and key.1 == night and is_fixture(games, key, teams)
    } else {
      identical(games.row(key), (old games).row(key))
    }
  }

  claim are_new_games_apart(old games, games)

  pairings = schedule.pairings(teams.size, night)
  for index, pairing in pairings {
    invariant every key: GameKey {
      if key.0 == number and key.1 == night and 1 <= key.2 <= index {
        (old games).row(key) is none
          and games.row(key) is some(game)
          and game.score is none
          and game.away == teams[pairings[key.2 - 1].away]
          and game.home == teams[pairings[key.2 - 1].home]
      } else {
        identical(games.row(key), (old games).row(key))
      }
    }

    game = Game { away: teams[pairing.away], home: teams[pairing.home] }
    games.insert((number, night, index + 1), game)
  }
}

fn start_afresh(edit state: State, number: Int, teams: [Text]) {
  claim identical(state, State { ..old state, rosters: state.rosters, totals: state.totals })
  claim are_fresh(old state, state, number, teams)

  for team in teams {
    state.edit_roster(team, roster => roster.rest_fully())
    state.totals.insert((number, team), Totals {})
  }
}

// Calls off the nights that are left. Those that were played stand.
fn end_early(caller: Staff<Text>, request: Request, season: Int) -> Response {
  database.write(request, caller, (state, _) => {
    var ended = error.found(state.seasons.get(season))
    ended.nights.truncate(ended.nights_played)
    drop_games(edit state.games, season, ended.nights_played)
    state.seasons.put(season, ended)
    http.json_of(200, reply(season, ended))
  })
}

fn drop_games(edit games: Games, season: Int, last_night: Size) {
  claim games.has_same_origin(old games)
  claim every key: GameKey {
    if key.0 == season and key.1 > last_night {
      games.row(key) is none
    } else {
      identical(games.row(key), (old games).row(key))
    }
  }

  keys = games.all().under(season).keys().filter(key => key.1 > last_night)
  for done, key in keys {
    invariant games.has_same_origin(old games)
    invariant every other: GameKey {
      if keys[..done].has(other) {
        games.row(other) is none
      } else {
        identical(games.row(other), (old games).row(other))
      }
    }

    games.remove(key)
  }
}
