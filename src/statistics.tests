import random
import server/scenarios { TestClient }
import ./baseball/scorebook { Club, Play }
import ./scenes {
  League, Manager, add_newts, begin_season, complete, new_league, play_night, scorebook_in,
  take_step, usual_swaps, with_server,
}

test "a season's totals agree with its play-by-play" with scenarios {
  with_server(() => {
    League { boss, owls, .. } = new_league()
    begin_season(boss, rounds: 6)
    var batted = List<Play>(), pitched = List<Play>()
    for night in 1..=6 {
      play_night(boss, night)
      played = boss.get("/seasons/1/nights/{night}/games/1")
      club: Club = if played.text_at("home.name") == "Owls" { :home } else { :away }
      for half in scorebook_in(played).halves {
        for event in half.events {
          :play(play) = event else continue
          if half.batting == club { batted.push(play) } else { pitched.push(play) }
        }
      }
    }

    // The next season counts from nothing, and leaves this one as it was.
    begin_season(boss, rounds: 1)
    expect boss.get("/seasons/2/totals").int_at("teams.1.batters.0.games") == 0
    expect boss.get("/seasons/1/totals?team=nobody").status() == 404

    reply = boss.get("/seasons/1/totals?team={owls.team_id()}")
    [team] = json.decode<TotalsReply>(reply.body).teams else panic("one team was asked for")
    for BatterLine { number, counts, .. } in team.batters {
      expect counts.value.plate_appearances == batted.count(it => it.batter == number)
      expect counts.value.hits == batted.count(it => it.batter == number and it.outcome.is_hit)
      expect counts.value.runs == batted.count(it => it.scored.has(number))
    }

    for PitcherLine { number, counts, .. } in team.pitchers {
      expect counts.value.outs
        == pitched.filter(it => it.pitcher == number).sum(it => it.put_out.size)
    }

    expect team.pitchers.sum(it => it.counts.value.runs) == pitched.sum(it => it.scored.size)
  })
}

test "the standings agree with the play-by-play" with scenarios {
  with_server(() => {
    League { boss, .. } = new_league()
    begin_season(boss, rounds: 9)
    expect boss.get("/seasons/1/standings").int_at("standings.1.place") == 1
    expect boss.get("/seasons/2/standings").status() == 404

    var wins: Map<Text, Int> = Map.of_pairs([("Owls", 0), ("Moles", 0)]), runs = Map<Text, Int>()
    for night in 1..=7 {
      play_night(boss, night)
      played = boss.get("/seasons/1/nights/{night}/games/1")
      var home_lead = 0
      for half in scorebook_in(played).halves {
        runs.get_or_insert(played.text_at("{half.batting.name}.name"), 0) += half.runs
        home_lead += if half.batting is :home { half.runs } else { -half.runs }
      }

      winner = played.text_at(if home_lead > 0 { "home.name" } else { "away.name" })
      wins.increment(winner)
    }

    rows = json.decode<StandingsReply>(boss.get("/seasons/1/standings").body).standings
    expect rows.map(it => it.place) == [1, 2] and wins[rows[0].team.name] >= 4
    for i, row in rows {
      (name, rival) = (row.team.name, rows[1 - i].team.name)
      expect row.record.value == Record {
        wins: wins[name],
        losses: wins[rival],
        runs_for: runs[name],
        runs_against: runs[rival],
      }
    }
  })
}

// Also checks that the team's lines add up to its runs in the standings.
fn checked_totals(manager: Manager, season: Int) -> TeamTotals {
  body = manager.client.get("/seasons/{season}/totals?team={manager.team_id()}").body
  team = json.decode<TotalsReply>(body).teams[0]
  rows =
    json.decode<StandingsReply>(manager.client.get("/seasons/{season}/standings").body).standings
  row = rows.first_where(it => it.team == team.team) else panic("the team is in the season")
  expect team.batters.sum(it => it.counts.value.runs) == row.record.value.runs_for
  expect team.pitchers.sum(it => it.counts.value.runs) == row.record.value.runs_against
  team
}

test "figures stay with the player who earned them, under the team of the time" with scenarios {
  with_server(() => {
    League { boss, owls, moles } = new_league()
    begin_season(boss, rounds: 4)
    play_night(boss, 1)
    expect not boss.get("/seasons/1/totals").contains("traded")
    (before, old_moles) = (checked_totals(owls, 1), moles.roster())

    complete(boss, owls, moles, usual_swaps)
    var expected = copy before
    expected.batters[2] = batter_line(3, old_moles.name_of(7), Batting {})
    expected.pitchers[0] = pitcher_line(14, old_moles.name_of(17), Pitching {})
    expected.batters.push(BatterLine { ..before.batters[2], traded: true })
    expected.pitchers.push(PitcherLine { ..before.pitchers[0], traded: true })
    expect checked_totals(owls, 1) == expected

    // This sends all four back, before any of them has played again.
    complete(boss, owls, moles, usual_swaps)
    expected.batters[2].name = before.batters[2].name
    expected.pitchers[0].name = before.pitchers[0].name
    expect checked_totals(owls, 1) == expected

    play_night(boss, 2)
    batters = checked_totals(owls, 1).batters
    expect batters[2].counts.value.games == 1
    expect batters[13].counts.value == before.batters[2].counts.value
    expect checked_totals(moles, 1).batters[13].name == old_moles.name_of(7)
  })
}

fn first_season(client: TestClient) -> List<Text> {
  ["totals", "standings", "nights/1", "nights/1/games/1", "nights/1/games/1/play-by-play"].map(
    path => client.get("/seasons/1/{path}").body
  )
}

test "a trade after a season leaves it as it was, and counts from the next" with scenarios {
  with_server(() => {
    League { boss, owls, moles } = new_league()
    begin_season(boss, rounds: 1)
    play_night(boss, 1)
    (before, old_owls, old_moles) = (first_season(boss), owls.roster(), moles.roster())
    complete(boss, owls, moles, usual_swaps)
    expect first_season(boss) == before

    begin_season(boss, rounds: 2)
    (anns, bos) = (checked_totals(owls, 2), checked_totals(moles, 2))
    for team in [anns, bos] { expect team.batters.size == 13 and team.pitchers.size == 9 }
    expect anns.batters[2].name == old_moles.name_of(7)
      and anns.pitchers[0].name == old_moles.name_of(17)
    expect bos.batters[6].name == old_owls.name_of(3)
      and bos.pitchers[3].name == old_owls.name_of(14)

    play_night(boss, 1, season: 2)
    complete(boss, owls, moles, [(1, 1), (3, 2)])
    expect first_season(boss) == before
  })
}

test "a season that's ended just after a trade keeps the totals that it had" with scenarios {
  with_server(() => {
    League { boss, owls, moles } = new_league()
    begin_season(boss, rounds: 2)
    play_night(boss, 1)
    complete(boss, owls, moles, usual_swaps)
    before = first_season(boss)
    expect boss.post("/seasons/1/end", "").status() == 200
    complete(boss, owls, moles, usual_swaps)
    expect first_season(boss) == before
  })
}

test "an offer outlives its season, and counts in the one that approves it" with scenarios {
  with_server(() => {
    League { boss, owls, moles } = new_league()
    _ = add_newts(boss)
    (old_owls, old_moles) = (owls.roster(), moles.roster())
    begin_season(boss, rounds: 1)
    trade = owls.offer(moles, [(3, 7)])
    for night in 1..=3 { play_night(boss, night) }
    before = first_season(boss)

    begin_season(boss, rounds: 1)
    for night in 1..=2 { play_night(boss, night, season: 2) }
    expect not boss.get("/seasons/2/nights/1").contains("Owls")
    expect owls.client.get(trade).text_at("status") == "offered"
    expect take_step(moles.client, trade, "accept") == 200
    expect take_step(boss, trade, "approve") == 200

    batters = checked_totals(owls, 2).batters
    expect batters.size == 14 and batters[2] == batter_line(3, old_moles.name_of(7), Batting {})
    BatterLine { number, name, counts, traded, .. } = batters[13]
    expect number == 3
      and name == old_owls.name_of(3)
      and counts.value.games == 1
      and traded == true
    expect first_season(boss) == before
  })
}

// The lines that have a game in them, without saying whether their players have left.
fn earned(
  manager: Manager,
  season: Int,
) -> (Set<(Int, Text, Batting)>, Set<(Int, Text, Pitching)>) {
  team = checked_totals(manager, season)
  batted = team.batters.map(it => (it.number, it.name, it.counts.value))
  pitched = team.pitchers.map(it => (it.number, it.name, it.counts.value))
  (Set.of(batted.filter(it => it.2.games > 0)), Set.of(pitched.filter(it => it.2.games > 0)))
}

fn everyone(managers: [Manager]) -> List<Text> {
  managers.flat_map(it => it.roster().names()).sorted()
}

test "no mix of trades, nights and seasons changes the past or loses a player" with scenarios {
  var rng = random.new(each(0..5))
  with_server(() => {
    League { boss, owls, moles } = new_league()
    managers: List<Manager> = [owls, moles, add_newts(boss)]
    dealt = everyone(managers)
    var season = 0, past = Map<Text, Text>()
    for _ in 0..60 {
      latest = boss.get("/seasons/{season}")
      is_over = season == 0 or latest.json_at("next_night_at") == "null"
      if season > 0 and is_over {
        path = "/seasons/{season}/totals"
        _ = past.get_or_insert(path, boss.get(path).body)
      }

      if season > 0 and rng.below(3) > 0 {
        pair = rng.sample(managers, 2)
        before = managers.map(it => earned(it, season))
        sent = [(rng.between(1, 3), rng.between(1, 3)), (rng.between(14, 15), rng.between(14, 15))]
        complete(boss, pair[0], pair[1], sent)
        expect managers.map(it => earned(it, season)) == before and everyone(managers) == dealt
      } else if is_over {
        season = boss.post("/seasons", `{"rounds":1}`).int_at("season")
      } else if rng.below(4) == 0 {
        expect boss.post("/seasons/{season}/end", "").status() == 200
      } else {
        night = latest.int_at("nights_played") + 1
        play_night(boss, night, season)
        path = "/seasons/{season}/nights/{night}/games/1/play-by-play"
        past[path] = boss.get(path).body
      }

      for path, body in past { expect boss.get(path).body == body }
    }
  })
}
