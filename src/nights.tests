import json
import tasks
import server/scenarios {
  TestClient, anonymous, becomes_true, day, kill, move_clock, set_disk_fault, start, wait,
}
import ./baseball/players { Roster }
import ./baseball/scorebook { Club, Scorebook }
import ./scenes {
  League, add_ants, add_newts, begin_season, new_league, play_night, roster_at, scorebook_in,
  with_server,
}

with scenarios

fn nights_played(client: TestClient) -> Int { client.get("/seasons/1").int_at("nights_played") }

test "a night's games are played at its hour, and missed nights when the server is back" {
  with_server(() => {
    League { boss, .. } = new_league()
    begin_season(boss, rounds: 5)
    wait(16h + 59m)
    expect boss.get("/seasons/1/nights/1/games/1").text_at("error") == "not_played"
    wait(2m)
    expect nights_played(boss) == 1

    kill()
    move_clock(day * 2)
    start([])
    wait(1m)
    expect nights_played(boss) == 3

    move_clock(day * -3)
    wait(day)
    expect nights_played(boss) == 3

    wait(day * 6)
    expect nights_played(boss) == 5
    expect boss.get("/seasons/1").json_at("next_night_at") == "null"
  })
}

fn health() -> Int { anonymous().get("/healthz").status() }

test "the health check fails while a night is stalled" {
  with_server(() => {
    expect health() == 200
    League { boss, .. } = new_league()
    begin_season(boss, rounds: 2)
    set_disk_fault(:full)
    wait(17h + 4m)
    expect health() == 200
    wait(2m)
    expect health() == 503 and nights_played(boss) == 0
    expect boss.get("/seasons/1/standings").status() == 200

    set_disk_fault(:ok)
    expect becomes_true(5m, () => nights_played(boss) == 1)
    expect health() == 200

    expect boss.post(each("/seasons/1/end", "/seasons/1/nights/2/play"), "").status() == 200
    wait(day * 2)
    expect health() == 200
  })
}

// The clock jumps to this long after the next night's time.
table Lateness | by: Duration {
  early        | -1h
  barely_fine  | 4m + 58s
  barely_late  | 5m
  days_late    | 50h
}

type Happening = jump(Lateness) | fill_disk | free_disk | pause | play_early | end | begin
type Happenings = List<Happening> where it.size <= 10

test "the service is healthy just if no night is over five minutes late" (happenings: Happenings) {
  set_time_limit(5m)
  with_server(() => {
    League { boss, .. } = new_league()
    begin_season(boss, rounds: 3)
    var season = 1
    for happening in happenings {
      path = "/seasons/{season}"
      match happening {
        :jump(lateness) => if next_night_at(boss, season) is some(due) {
          move_clock(due + lateness.by - Clock.now())
        }
        :fill_disk => set_disk_fault(:full, optional: true)
        :free_disk => set_disk_fault(:ok)
        :pause => wait(2m)
        :play_early => {
          _ = boss.post("{path}/nights/{boss.get(path).int_at("nights_played") + 1}/play", "")
        }
        :end => _ = boss.post("{path}/end", "")
        :begin => if boss.post("/seasons", `{"rounds":3}`).status() == 201 { season += 1 }
      }

      wait(1s)
      is_late = next_night_at(boss, season) is some(due) and Clock.now() > due + 5m
      expect health() == if is_late { 503 } else { 200 }
    }
  })
}

fn next_night_at(client: TestClient, season: Int) -> Moment? {
  json.decode<Moment?>(client.get("/seasons/{season}").json_at("next_night_at"))
}

test "a game follows the plan that the manager left" {
  with_server(() => {
    League { boss, owls, .. } = new_league()
    begin_season(boss, rounds: 1)
    pinch_hit = `{"instructions":[{"action":"pinch_hit","bring_in":13,"when":{"replacing":7}}]}`
    owls.set_lineup([9, 8, 7, 6, 5, 4, 3, 2, 1], [18])
    owls.set_instructions(pinch_hit)
    wait(day)

    played = boss.get("/seasons/1/nights/1/games/1")
    expect played.text_at("away.name") == "Owls"
    expect played.json_at("scorebook.away_starters")
      == `{"batting_order":[9,8,7,6,5,4,3,2,1],"pitcher":18}`
    expect played.json_at("scorebook.halves.0.events.2")
      == `{"type":"substitution","club":"away","action":"pinch_hit","leaving":7,"entering":13,"instruction":1}`
    expect played.json_at("score") == boss.get("/seasons/1/nights/1").json_at("games.0.score")

    roster = roster_at(boss, owls.team)
    story = owls.client.get("/seasons/1/nights/1/games/1/play-by-play")
    expect story.contains("Owls: {roster.name_of(13)} pinch-hits for {roster.name_of(7)}")
  })
}

// Works out from a game's scorebook how tired a team should be the next day.
fn morning_after(evening: Roster, book: Scorebook, club: Club) -> Roster {
  var roster = copy evening
  for half in book.halves {
    for event in half.events {
      :play(play) = event else continue
      if half.batting == club {
        roster.batter(play.batter).tire()
      } else {
        roster.pitcher(play.pitcher).tire(play.pitches)
      }
    }
  }

  roster.rest_overnight()
  roster
}

test "fatigue carries from night to night, and a team with the night off rests too" {
  with_server(() => {
    League { boss, owls, moles } = new_league()
    teams = [owls, moles, add_newts(boss)].map(it => it.team)
    begin_season(boss, rounds: 2)
    var expected = teams.map(team => roster_at(boss, team))
    for night in 1..=6 {
      play_night(boss, night)
      played = boss.get("/seasons/1/nights/{night}/games/1")
      book = scorebook_in(played)
      for i, team in teams {
        if Club.all.first_where(it => team.ends_with(played.text_at("{it.name}.id")))
            is some(club) {
          expected[i] = morning_after(expected[i], book, club)
          expect expected[i].pitchers.any(it => it.fatigue > 0)
        } else {
          expected[i].rest_overnight()
        }

        expect roster_at(boss, team) == expected[i]
      }
    }

    // Everyone begins a season fresh.
    begin_season(boss, rounds: 1)
    for team in teams {
      roster = roster_at(boss, team)
      expect roster.batters.all(it => it.fatigue == 0)
        and roster.pitchers.all(it => it.fatigue == 0)
    }
  })
}

test "the commissioner can play only the next night early, and only once" {
  with_server(() => {
    League { boss, owls, .. } = new_league()
    begin_season(boss, rounds: 3)
    expect owls.client.post("/seasons/1/nights/1/play", "").status() == 403
    expect boss.post("/seasons/1/nights/2/play", "").text_at("error") == "not_next"
    expect boss.post("/seasons/1/nights/4/play", "").status() == 404
    statuses = simulate(
      only: [],
      () => tasks.map_index(2, _ => boss.post("/seasons/1/nights/1/play", "").status()),
    )
    expect statuses.sorted() == [200, 409]

    move_clock(day)
    wait(5s)
    expect nights_played(boss) == 1
  })
}

fn time_of(client: TestClient, night: Int) -> Moment {
  json.decode<Moment>(client.get("/seasons/1/nights/{night}").json_at("at"))
}

test "a night that's played early shows when it was played, and moves no other" {
  with_server(() => {
    boss = new_league().boss
    _ = add_newts(boss)
    begin_season(boss, rounds: 1)
    scheduled = [1, 2, 3].map(night => time_of(boss, night))
    wait(1h)

    // A reply gives a time in whole milliseconds.
    asked_at = Clock.now()
    play_night(boss, 1)
    expect asked_at.ms() <= time_of(boss, 1).ms() <= Clock.now().ms() < scheduled[0].ms()
    expect time_of(boss, 2) == scheduled[1] and time_of(boss, 3) == scheduled[2]
    expect next_night_at(boss, 1) == scheduled[1]
  })
}

test "a season that's ended early keeps its results, and plays no more" {
  with_server(() => {
    League { boss, .. } = new_league()
    begin_season(boss, rounds: 3)
    first = boss.post("/seasons/1/nights/1/play", "").body
    expect boss.post("/seasons/1/end", "").int_at("nights") == 1
    wait(day * 4)
    expect nights_played(boss) == 1 and boss.get("/seasons/1/nights/1").body == first
    expect boss.get("/seasons/1/nights/2/games/1").text_at("error") == "not_found"
  })
}

test "whatever fails as the commissioner races the clock, the night is played exactly once" {
  set_time_limit(5m)
  with_server(() => {
    League { boss, .. } = new_league()
    begin_season(boss, rounds: 3)
    early = simulate(() => {
      move_clock(17h)
      reply = boss.post("/seasons/1/nights/1/play", "")
      wait(3s)
      reply
    })

    expect becomes_true(5m, () => nights_played(boss) > 0)
    wait(5s)
    expect nights_played(boss) == 1
    night = boss.get("/seasons/1/nights/1")
    expect night.json_at("games.0.score")
      == boss.get("/seasons/1/nights/1/games/1").json_at("score")
    if early.end is :status(200) { expect early.body == night.body }
  })
}

test "whatever fails on a night of two games, each is counted once and each team rests once" {
  set_time_limit(5m)
  with_server(() => {
    League { boss, owls, moles } = new_league()
    teams = [owls, moles, add_newts(boss), add_ants(boss)].map(it => it.team)
    begin_season(boss, rounds: 1)
    evening = teams.map(team => roster_at(boss, team))
    simulate(() => {
      move_clock(17h)
      wait(3s)
    })

    expect becomes_true(5m, () => nights_played(boss) > 0)
    wait(5s)
    expect nights_played(boss) == 1
    for (number, club) in [(1, Club.away), (1, :home), (2, :away), (2, :home)] {
      played = boss.get("/seasons/1/nights/1/games/{number}")
      book = scorebook_in(played)
      id = played.text_at("{club.name}.id")
      at = teams.find_where(it => it.ends_with(id)) else panic("it's one of the four")
      expect roster_at(boss, teams[at]) == morning_after(evening[at], book, club)

      totals = boss.get("/seasons/1/totals?team={id}")
      trips =
        List.filled_by(13, i => i).sum(i => totals.int_at("teams.0.batters.{i}.plate_appearances"))
      expect trips == book.halves.sum(half => if half.batting == club { half.batters } else { 0 })
    }
  })
}
