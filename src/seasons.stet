// The routes by which the commissioner begins and ends seasons.
import error
import json { Json }
import time
import tzdata
import zone { Zone }
import server/http { Created, Reply, Request, Response, SignedIn, Staff }
import server/verbs { Verbs }
import ./baseball/schedule
import ./baseball/totals { Totals }
import ./state { database, Game, Season, State }

pub fn add_routes(edit router: http.Router<Text>) {
  router.read("GET /seasons", list)
  router.read("GET /seasons/:season", show)
  router.write("POST /seasons", begin)
  router.write("POST /seasons/:season/end", end_early)
}

const max_nights = 366

data SeasonReply { season: Int, nights: Int, nights_played: Int, next_night_at: Moment? }
SeasonReply is Json { writes_null = true }

data SeasonsReply is Json { seasons: List<SeasonReply> }

fn reply(number: Int, season: Season) -> SeasonReply {
  SeasonReply {
    season: number,
    nights: season.nights.size,
    nights_played: season.nights_played,
    next_night_at: season.next_night_at(),
  }
}

fn list(_: SignedIn<Text>, request: Request) -> SeasonsReply {
  database.read(request, state => SeasonsReply {
    seasons: state.seasons.all().map(row => reply(row.key(), row.value())),
  })
}

fn show(_: SignedIn<Text>, season: Int) -> SeasonReply {
  reply(season, error.found(database.state().seasons.get(season)))
}

type Rounds = Int where 1 <= it <= max_nights
data NewSeason is Json { rounds: Rounds, hour: time.Hour = 2, time_zone: Text = "UTC" }

fn begin(caller: Staff<Text>, request: Request, new: NewSeason) -> Response {
  local = tzdata.load(new.time_zone) else fail error.with_field(
    error.bad_request("must be a name such as America/Chicago"),
    "time_zone",
  )

  database.write(request, caller, (state, tx) => {
    number = state.seasons.size() + 1
    if state.seasons.get(number - 1) is some(last) and last.next_night_at() is not none {
      fail error.conflict("Season {number - 1} isn't over.", code: "season_under_way")
    }

    teams = state.teams.all().keys()
    if teams.size < 2 {
      fail error.conflict("A season needs two teams.", code: "too_few_teams")
    }

    night_count = new.rounds * schedule.nights_per_round(teams.size)
    if night_count > max_nights {
      fail error.bad_request(
        "That's {night_count} nights, and the most is {max_nights}.",
        code: "season_too_long",
      )
    }

    season = Season { teams, nights: game_times(local, new.hour, tx.now, night_count) }
    add_season(edit state, number, season)
    Created(reply(number, season)).respond()
  })
}

// Returns the next `count` times that the local clocks strike `hour`.
fn game_times(local: Zone, hour: time.Hour, after: Moment, count: Int) -> List<Moment> {
  nightly = zone.parse_cron("0 {hour} * * *") catch _ { panic("every hour makes a schedule") }
  var times = List<Moment>()
  for _ in 0..count {
    times.push(
      nightly.next(local, times.last() else after) else panic("another night always comes")
    )
  }

  times
}

fn add_season(edit state: State, number: Int, season: Season) {
  teams = season.teams
  for night in 1..=season.nights.size {
    for index, pairing in schedule.pairings(teams.size, night) {
      game = Game { away: teams[pairing.away], home: teams[pairing.home] }
      state.games.insert((number, night, index + 1), game)
    }
  }

  for team in teams {
    state.edit_roster(team, roster => roster.rest_fully())
    state.totals.insert((number, team), Totals {})
  }

  state.seasons.insert(number, season)
}

// Calls off the nights that are left. Those that were played stand.
fn end_early(caller: Staff<Text>, request: Request, season: Int) -> Response {
  database.write(request, caller, (state, _) => {
    var ended = error.found(state.seasons.get(season))
    ended.nights.truncate(ended.nights_played)
    for key in state.games.all().under(season).from((season, ended.nights_played + 1)).keys() {
      state.games.remove(key)
    }

    state.seasons.put(season, ended)
    http.json_of(200, reply(season, ended))
  })
}
