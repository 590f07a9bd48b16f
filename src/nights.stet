// Plays each night's games. A whole night is one change, so a crash can't leave it half played.
part nights_proofs

import error
import random { Rng }
import server/http { Request, Response, Staff }
import server/jobs
import server/private_rows { Private }
import server/saved_state { Tx }
import server/verbs { Verbs }
import ./baseball/game { Entrant }
import ./baseball/plan { Plan }
import ./baseball/scorebook { Club, Scorebook, Starters }
import ./games
import ./state {
  database, Game, GameKey, Night, State, adds_to_totals, carries_fatigue, keeps_totals,
}

pub fn add_routes(edit router: http.Router<Text>) {
  router.background(
    () => jobs.when_due(
      database,
      state => state.seasons.times(it => it.next_night),
      play_next_night,
    )
  )
  router.write("POST /seasons/:season/nights/:night/play", play_early)
}

// This goes by the schedule and not the job, so it notices a stall whatever the cause.
pub fn are_on_time() -> Bool {
  (_, season) = database.state().season_under_way() else return true
  due = season.next_night_at() else panic("a season under way has a next night")
  Clock.now() - due <= 5m
}

// The path names the night, so a request that's repeated, or that races the clock, can't play two.
fn play_early(caller: Staff<Text>, request: Request, season: Int, night: Night) -> Response {
  database.write(request, caller, (state, tx) => {
    current = error.found(state.seasons.get(season))
    if night > current.nights.size { fail error.not_found() }
    if night <= current.nights_played {
      fail error.conflict("Night {night} has been played.", code: "already_played")
    }

    if night > current.nights_played + 1 {
      fail error.conflict("Night {current.nights_played + 1} comes first.", code: "not_next")
    }

    play_next_night(edit state, edit tx, season)
    http.json_of(200, games.night_reply(state, season, night))
  })
}

fn play_next_night(edit state: State, edit tx: Tx, season_number: Int) {
  claim state.seasons.row(season_number) is some(now)
    and (old state).seasons.row(season_number) is some(was)
    and now.nights_played == was.nights_played + 1
  claim if (old state).is_valid() { carries_fatigue(old state, state) }
  claim if (old state).is_valid() { keeps_totals(old state, state) }
  claim if (old state).is_valid() and state.seasons.row(season_number) is some(now) {
    every index: Int {
      has_started(old state, state, (season_number, now.nights_played, index))
    }
  }

  var season = state.seasons.get(season_number) else panic("a season is never removed")
  night = season.nights_played + 1

  // The seed is new each night, so a manager can't try out plans against the dice in advance.
  var rng = random.new(Random.bytes(8).load_le64(0))
  play_games(edit state, edit rng, season_number, night)
  rest(edit state, season.teams)

  season.nights[night - 1] = tx.now
  season.nights_played = night
  state.seasons.put(season_number, season)
  tx.log_after_commit("played night {night} of season {season_number}")
}

fn play_games(edit state: State, edit rng: Rng, season: Int, night: Int) {
  claim has_same_league(old state, state, season)
  claim every key: GameKey {
    if key.0 == season and key.1 == night and (old state).games.row(key) is not none {
      is_played(old state, state, key)
    } else {
      is_untouched(old state, state, key)
    }
  }

  claim if (old state).is_valid() {
    every index: Int {
      teams_match_scorebook(old state, state, (season, night, index))
    }
  }

  claim every team: Text {
    if (old state).is_idle(season, night, team) { is_left_alone(old state, state, season, team) }
  }

  keys = state.games.all().under((season, night)).keys()
  prove every key in keys { key.0 == season and key.1 == night }
  for done, key in keys {
    invariant has_same_league(old state, state, season)
    invariant every other: GameKey {
      if keys[..done].has(other) {
        is_played(old state, state, other)
      } else {
        is_untouched(old state, state, other)
      }
    }

    invariant if (old state).is_valid() {
      every earlier in keys[..done] { teams_match_scorebook(old state, state, earlier) }
    }

    invariant every team: Text {
      if every earlier in keys[..done] { not plays_in(old state, earlier, team) } {
        is_left_alone(old state, state, season, team)
      }
    }

    spec before = state
    play_game(edit state, edit rng, key)
    proof if (old state).is_valid() { one_more_game(old state, before, state, keys[..done], key) }
  }
}

fn rest(edit state: State, teams: [Text]) {
  claim identical(state, State { ..old state, rosters: state.rosters })
  claim if teams.all_distinct(team => team) { have_rested(old state, state, teams) }

  for done, team in teams {
    invariant identical(state, State { ..old state, rosters: state.rosters })
    invariant if teams.all_distinct(it => it) { have_rested(old state, state, teams[..done]) }

    state.edit_roster(team, roster => roster.rest_overnight())
  }
}

fn play_game(edit state: State, edit rng: Rng, key: GameKey) {
  claim has_same_league(old state, state, key.0) and is_played(old state, state, key)
  claim every other: GameKey { other == key or is_untouched(old state, state, other) }
  claim if (old state).games.row(key) is some(game) and game.away != game.home {
    teams_match_scorebook(old state, state, key)
  }

  claim every team: Text {
    plays_in(old state, key, team) or is_left_alone(old state, state, key.0, team)
  }

  // Each team plays by its own plan.
  claim before game.play(_, visitors, hosts) {
    (old state).games.row(key) is some(fixture)
      and (old state).plans.row(fixture.away) == Private(fixture.away, visitors.plan)
      and (old state).plans.row(fixture.home) == Private(fixture.home, hosts.plan)
  }

  Game { away, home, .. } = state.games.get(key) else panic("the game is on the schedule")
  played = game.play(edit rng, entrant(state, away), entrant(state, home))
  state.rosters.put(away, played.away)
  state.rosters.put(home, played.home)
  state.games.put(key, Game { away, home, score: played.book.score() })
  add_to_totals(edit state, key.0, away, played.book, :away)
  add_to_totals(edit state, key.0, home, played.book, :home)
  state.scorebooks.insert(key, played.book)
}

fn add_to_totals(edit state: State, season: Int, team_id: Str, book: Scorebook, club: Club) {
  claim identical(state, State { ..old state, totals: state.totals })
  claim state.totals.differs_only_at((old state).totals, (season, team_id))
  claim adds_to_totals(old state, state, season, team_id, book, club)

  var totals = state.totals_of(season, team_id)
  totals.add_game(book, club)
  state.totals.put((season, team_id), totals)
}

fn entrant(state: State, team_id: Str) -> Entrant {
  claim state.plans.row(team_id) == Private(team_id, result.plan)

  stored = state.plans.get(team_id) else panic("every team has a plan")
  plan = stored.read(private_rows.read_as(team_id)) else panic("a plan belongs to its team")
  Entrant { roster: state.roster(team_id), plan }
}
