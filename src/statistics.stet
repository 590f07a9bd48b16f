// The routes for a season's player totals and standings.
import error
import format { Flat }
import json { Json }
import server/http { Request, SignedIn }
import server/verbs { Verbs }
import ./baseball/counting { one_if }
import ./baseball/totals { Average, Batting, Pitching, RunAverage }
import ./games { TeamLabel }
import ./state { database, Game, State }
import ./baseball/standings { GamesBehind, Record }

pub fn add_routes(edit router: http.Router<Text>) {
  router.read("GET /seasons/:season/totals", show_totals)
  router.read("GET /seasons/:season/standings", show_standings)
}

// `traded` is true, or else left out.
data BatterLine { number: Int, name: Text, average: Average?, counts: Flat<Batting>, traded: Bool? }

data PitcherLine {
  number: Int,
  name: Text,
  run_average: RunAverage?,
  counts: Flat<Pitching>,
  traded: Bool?,
}

data TeamTotals { team: TeamLabel, batters: List<BatterLine>, pitchers: List<PitcherLine> }
data TotalsReply is Json { teams: List<TeamTotals> }

// `team` is an id. Without it, every team is listed.
data Wanted is http.Query { team: Text? }

fn show_totals(_: SignedIn<Text>, request: Request, season: Int, wanted: Wanted) -> TotalsReply {
  database.read(request, state => {
    teams = error.found(state.seasons.get(season)).teams
      .filter(id => wanted.team is none or wanted.team == id)
    if teams.is_empty() { fail error.not_found() }
    TotalsReply { teams: teams.map(id => team_totals(state, season, id)) }
  })
}

fn team_totals(state: State, season: Int, team_id: Str) -> TeamTotals {
  roster = state.closing_roster(team_id, season)
  so_far = state.totals_of(season, team_id)
  batters = roster.batters.map(it => batter_line(it.number, it.name, so_far.batter(it.number)))
    + so_far.traded_batters.map(it => batter_line(it.number, it.name, it.counts, traded: true))
  pitchers = roster.pitchers.map(it => pitcher_line(it.number, it.name, so_far.pitcher(it.number)))
    + so_far.traded_pitchers.map(it => pitcher_line(it.number, it.name, it.counts, traded: true))
  TeamTotals { team: games.label(state, team_id), batters, pitchers }
}

fn batter_line(number: Int, name: Str, counts: Batting, traded: Bool? = none) -> BatterLine {
  BatterLine { number, name, average: counts.average(), counts: Flat(counts), traded }
}

fn pitcher_line(number: Int, name: Str, counts: Pitching, traded: Bool? = none) -> PitcherLine {
  PitcherLine { number, name, run_average: counts.run_average(), counts: Flat(counts), traded }
}

data Standing { place: Int, team: TeamLabel, record: Flat<Record>, games_behind: GamesBehind }

data StandingsReply is Json { standings: List<Standing> }

fn show_standings(_: SignedIn<Text>, request: Request, season: Int) -> StandingsReply {
  database.read(request, state => {
    by_team = records(state, season)
    league = by_team.values()
    var rows = by_team.map((id, record) => Standing {
      place: record.place(league),
      team: games.label(state, id),
      record: Flat(record),
      games_behind: record.games_behind(league),
    })

    rows.sort_by(row => (row.place, row.team.name[..]))
    StandingsReply { standings: rows }
  })
}

fn records(state: State, season: Int) -> Map<Text, Record> {
  claim succeeds == (state.seasons.row(season) is not none)
  claim if succeeds and state.seasons.row(season) is some(found) {
    every id: Text { result.has(id) == found.teams.has(id) }
  }

  claim if succeeds {
    are_records_of(state.games.all().under(season).values(), result)
  }

  teams = error.found(state.seasons.get(season)).teams
  tally(teams, state.games.all().under(season).values())
}

fn tally(teams: [Text], played: [Game]) -> Map<Text, Record> {
  claim every id: Text { result.has(id) == teams.has(id) }
  claim are_records_of(played, result)

  var by_team = Map<Text, Record>()
  for done, id in teams {
    invariant every team: Text { by_team.has(team) == teams[..done].has(team) }
    invariant every _, record in by_team { record == Record {} }

    by_team[id] = Record {}
  }

  for done, game in played {
    invariant every team: Text { by_team.has(team) == teams.has(team) }
    invariant are_records_of(played[..done], by_team)

    score = game.score else continue
    by_team[game.away].add_game(score.away, score.home)
    by_team[game.home].add_game(score.home, score.away)
  }

  by_team
}

// Whether each team's record is that of these games.
spec fn are_records_of(played: [Game], by_team: Map<Text, Record>) -> Bool {
  every id, record in by_team {
    record.wins == played.sum(game => wins_in(game, id))
      and record.losses == played.sum(game => losses_in(game, id))
      and record.runs_for == played.sum(game => runs_for(game, id))
      and record.runs_against == played.sum(game => runs_against(game, id))
  }
}

spec fn wins_in(game: Game, id: Text) -> Int {
  score = game.score else return 0
  one_if(id == game.away and score.away > score.home)
    + one_if(id == game.home and score.home > score.away)
}

spec fn losses_in(game: Game, id: Text) -> Int {
  score = game.score else return 0
  one_if(id == game.away and score.away < score.home)
    + one_if(id == game.home and score.home < score.away)
}

spec fn runs_for(game: Game, id: Text) -> Int {
  score = game.score else return 0
  (if id == game.away { score.away } else { 0 }) + if id == game.home { score.home } else { 0 }
}

spec fn runs_against(game: Game, id: Text) -> Int {
  score = game.score else return 0
  (if id == game.away { score.home } else { 0 }) + if id == game.home { score.away } else { 0 }
}
