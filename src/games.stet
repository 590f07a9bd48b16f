// The routes for a season's schedule and its results.
import error
import json { Json }
import server/http { Request, SignedIn }
import server/verbs { Verbs }
import ./baseball/play_by_play { Cast }
import ./baseball/scorebook { Score, Scorebook }
import ./state { database, Game, GameKey, Night, State }

pub fn add_routes(edit router: http.Router<Text>) {
  router.read("GET /seasons/:season/nights/:night", show_night)
  router.read("GET /seasons/:season/nights/:night/games/:game", show_game)
  router.read("GET /seasons/:season/nights/:night/games/:game/play-by-play", tell_game)
}

pub data TeamLabel is Json { id: Text, name: Text }

pub fn label(state: State, id: Str) -> TeamLabel { TeamLabel { id, name: state.team(id).name } }

// A game that hasn't been played has no score.
pub data GameReply is Json { game: Int, away: TeamLabel, home: TeamLabel, score: Score? }

fn game_reply(state: State, key: GameKey, game: Game) -> GameReply {
  GameReply {
    game: key.2,
    away: label(state, game.away),
    home: label(state, game.home),
    score: game.score,
  }
}

pub data NightReply is Json { night: Int, at: Moment, games: List<GameReply> }

pub fn night_reply(state: State, season: Int, night: Night) -> NightReply {
  times = error.found(state.seasons.get(season)).nights
  at = error.found(times.get(night - 1))
  games =
    state.games.all().under((season, night)).map(row => game_reply(state, row.key(), row.value()))
  NightReply { night, at, games }
}

fn show_night(_: SignedIn<Text>, request: Request, season: Int, night: Night) -> NightReply {
  database.read(request, state => night_reply(state, season, night))
}

data PlayedReply is Json { away: TeamLabel, home: TeamLabel, score: Score, scorebook: Scorebook }

fn played_game(state: State, key: GameKey) -> PlayedReply {
  Game { away, home, .. } = error.found(state.games.get(key))
  book = state.scorebooks.get(key)
    else fail error.new(404, "That game hasn't been played yet.", code: "not_played")
  PlayedReply {
    away: label(state, away),
    home: label(state, home),
    score: book.score(),
    scorebook: book,
  }
}

fn show_game(
  _: SignedIn<Text>,
  request: Request,
  season: Int,
  night: Night,
  game: Int,
) -> PlayedReply {
  database.read(request, state => played_game(state, (season, night, game)))
}

fn tell_game(
  _: SignedIn<Text>,
  request: Request,
  season: Int,
  night: Night,
  game: Int,
) -> http.Response {
  database.read(request, state => {
    played = played_game(state, (season, night, game))
    away = cast(state, played.away, season, night)
    home = cast(state, played.home, season, night)
    http.text(200, play_by_play.tell(played.scorebook, away, home))
  })
}

fn cast(state: State, team: TeamLabel, season: Int, night: Night) -> Cast {
  Cast { name: team.name, roster: state.roster_on(team.id, season, night) }
}
