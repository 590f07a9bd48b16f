// The route for the players' totals in a season.
import error
import format { Flat }
import json { Json }
import server/http { Request, SignedIn }
import server/verbs { Verbs }
import ./baseball/totals { Average, Batting, Pitching, RunAverage }
import ./games { TeamLabel }
import ./state { database, State }

pub fn add_routes(edit router: http.Router<Text>) {
  router.read("GET /seasons/:season/totals", show)
}

data BatterLine { number: Int, name: Text, average: Average?, counts: Flat<Batting> }
data PitcherLine { number: Int, name: Text, run_average: RunAverage?, counts: Flat<Pitching> }
data TeamTotals { team: TeamLabel, batters: List<BatterLine>, pitchers: List<PitcherLine> }
data TotalsReply is Json { teams: List<TeamTotals> }

// `team` is an id. Without it, every team is listed.
data Wanted is http.Query { team: Text? }

fn show(_: SignedIn<Text>, request: Request, season: Int, wanted: Wanted) -> TotalsReply {
  database.read(request, state => {
    teams = error.found(state.seasons.get(season)).teams
      .filter(id => wanted.team is none or wanted.team == id)
    if teams.is_empty() { fail error.not_found() }
    TotalsReply { teams: teams.map(id => team_totals(state, season, id)) }
  })
}

fn team_totals(state: State, season: Int, team_id: Str) -> TeamTotals {
  roster = state.roster(team_id)
  so_far = state.totals_of(season, team_id)
  batters = roster.batters.map(batter => {
    counts = so_far.batter(batter.number)
    BatterLine {
      number: batter.number,
      name: batter.name,
      average: counts.average(),
      counts: Flat(counts),
    }
  })

  pitchers = roster.pitchers.map(pitcher => {
    counts = so_far.pitcher(pitcher.number)
    PitcherLine {
      number: pitcher.number,
      name: pitcher.name,
      run_average: counts.run_average(),
      counts: Flat(counts),
    }
  })

  TeamTotals { team: games.label(state, team_id), batters, pitchers }
}
