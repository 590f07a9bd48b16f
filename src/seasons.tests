import tasks
import server/scenarios
import ./scenes {
  League, add_ants, add_newts, begin_season, commissioner, new_league, new_manager, play_night,
  with_server,
}

test "the commissioner begins one season at a time" with scenarios {
  with_server(() => {
    boss = commissioner()
    ann = new_manager(boss, "ann", "Owls").client
    expect boss.post("/seasons", `{"rounds":1}`).text_at("error") == "too_few_teams"

    _ = (new_manager(boss, "bo", "Moles"), add_newts(boss))
    expect ann.post("/seasons", `{"rounds":1}`).status() == 403
    expect boss.post("/seasons", `{"rounds":123}`).text_at("error") == "season_too_long"
    for body in [`{"rounds":0}`, `{"rounds":1,"hour":24}`, `{"rounds":1,"time_zone":"Mars"}`] {
      expect boss.post("/seasons", body).status() == 400
    }

    wanted = `{"rounds":2,"hour":22,"time_zone":"America/Chicago"}`
    statuses =
      simulate(only: [], () => tasks.map_index(2, _ => boss.post("/seasons", wanted).status()))
    expect statuses.sorted() == [201, 409]
    expect ann.get("/seasons").json_at("seasons")
      == `[{"season":1,"nights":6,"nights_played":0,"next_night_at":"2027-03-02T04:00:00.000Z"}]`
    expect ann.get("/seasons/1/nights/6").int_at("games.size") == 1
    for path in ["/seasons/2", "/seasons/1/nights/0", "/seasons/1/nights/7"] {
      expect ann.get(path).status() == 404
    }
  })
}

test "a team that's added during a season plays in the next" with scenarios {
  with_server(() => {
    League { boss, owls, .. } = new_league()
    begin_season(boss, rounds: 5)
    _ = add_newts(boss)
    expect owls.client.post("/seasons/1/end", "").status() == 403
    expect boss.post("/seasons/1/end", "").int_at("nights") == 0
    expect boss.get("/seasons/1/nights/1").status() == 404
    expect boss.post("/seasons", `{"rounds":1}`).int_at("nights") == 3
  })
}

test "there's one game time each day, even when the clocks skip or repeat its hour" {
  chicago = tzdata.load("America/Chicago") else panic("that's a zone")
  new_year = time.parse("2027-01-01T12:00:00Z") else panic("that's a time")
  dates = game_times(chicago, each(0, 1, 2, 23), new_year, 366).map(it => chicago.to_local(it).date)
  for i in 1..366 { expect time.days_between(dates[i - 1], dates[i]) == 1 }
}

test "the longest season can be read before a game, and leaves out a later team" with scenarios {
  with_server(() => {
    boss = new_league().boss
    _ = add_newts(boss)
    begun = boss.post("/seasons", `{"rounds":122}`)
    expect begun.status() == 201 and begun.int_at("nights") == 366
    expect boss.get("/seasons/1/nights/366").status() == 200
    expect boss.get("/seasons/1/nights/367").status() == 404

    ants = add_ants(boss)
    standings = boss.get("/seasons/1/standings")
    expect standings.int_at("standings.size") == 3
    for i, name in ["Moles", "Newts", "Owls"] {
      expect standings.text_at("standings.{i}.team.name") == name
      expect standings.int_at("standings.{i}.place") == 1
      expect standings.json_at("standings.{i}.games_behind") == "0.0"
    }

    totals = boss.get("/seasons/1/totals")
    expect List.filled_by(totals.int_at("teams.size"), i => totals.text_at("teams.{i}.team.name"))
      == ["Owls", "Moles", "Newts"]
    expect boss.get("/seasons/1/totals?team={ants.team_id()}").status() == 404
  })
}

test "ending a season that's over changes nothing, and leaves the next under way" with scenarios {
  with_server(() => {
    boss = new_league().boss
    _ = add_newts(boss)
    begin_season(boss, rounds: 1)
    for night in 1..=3 { play_night(boss, night) }
    begin_season(boss, rounds: 1)
    paths = ["/seasons", "/seasons/1/standings", "/seasons/1/totals", "/seasons/2/nights/3"]
    before = paths.map(path => boss.get(path).body)

    ended = boss.post("/seasons/1/end", "")
    expect ended.status() == 200
    expect ended.body == `{"season":1,"nights":3,"nights_played":3,"next_night_at":null}`
    expect paths.map(path => boss.get(path).body) == before

    refusal = boss.post("/seasons", `{"rounds":1}`)
    expect refusal.status() == 409 and refusal.text_at("error") == "season_under_way"
    expect refusal.text_at("message") == "Season 2 isn't over."
    play_night(boss, 1, season: 2)
  })
}
