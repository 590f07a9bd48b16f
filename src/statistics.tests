import server/scenarios
import ./baseball/scorebook { Club, Play, Scorebook }
import ./scenes { League, two_team_season, with_server }

test "a season's totals agree with its play-by-play" with scenarios {
  with_server(() => {
    League { boss, ann, .. } = two_team_season(6)
    var batted = List<Play>(), pitched = List<Play>()
    for night in 1..=6 {
      expect boss.post("/seasons/1/nights/{night}/play", "").status() == 200
      played = boss.get("/seasons/1/nights/{night}/games/1")
      owls: Club = if played.text_at("home.name") == "Owls" { :home } else { :away }
      for half in json.decode<Scorebook>(played.json_at("scorebook")).halves {
        for event in half.events {
          :play(play) = event else continue
          if half.batting == owls { batted.push(play) } else { pitched.push(play) }
        }
      }
    }

    // The next season counts from nothing, and leaves this one as it was.
    expect boss.post("/seasons", `{"rounds":1}`).status() == 201
    expect boss.get("/seasons/2/totals").int_at("teams.1.batters.0.games") == 0
    expect boss.get("/seasons/1/totals?team=nobody").status() == 404

    reply = boss.get("/seasons/1/totals?team={ann.team.trim_prefix("/teams/")}")
    [team] = json.decode<TotalsReply>(reply.body).teams else panic("one team was asked for")
    for BatterLine { number, counts, .. } in team.batters {
      expect counts.value.plate_appearances == batted.count(it => it.batter == number)
      expect counts.value.hits == batted.count(it => it.batter == number and it.outcome.is_hit)
      expect counts.value.runs == batted.count(it => it.scored.has(number))
    }

    for PitcherLine { number, counts, .. } in team.pitchers {
      expect counts.value.outs
        == pitched.filter(it => it.pitcher == number).sum(it => it.put_out.size)
    }

    expect team.pitchers.sum(it => it.counts.value.runs) == pitched.sum(it => it.scored.size)
  })
}

test "the standings agree with the play-by-play" with scenarios {
  with_server(() => {
    League { boss, .. } = two_team_season(9)
    expect boss.get("/seasons/1/standings").int_at("standings.1.place") == 1
    expect boss.get("/seasons/2/standings").status() == 404

    var wins: Map<Text, Int> = Map.of_pairs([("Owls", 0), ("Moles", 0)]), runs = Map<Text, Int>()
    for night in 1..=7 {
      expect boss.post("/seasons/1/nights/{night}/play", "").status() == 200
      played = boss.get("/seasons/1/nights/{night}/games/1")
      var home_lead = 0
      for half in json.decode<Scorebook>(played.json_at("scorebook")).halves {
        runs.get_or_insert(played.text_at("{half.batting.name}.name"), 0) += half.runs
        home_lead += if half.batting is :home { half.runs } else { -half.runs }
      }

      winner = played.text_at(if home_lead > 0 { "home.name" } else { "away.name" })
      wins.increment(winner)
    }

    rows = json.decode<StandingsReply>(boss.get("/seasons/1/standings").body).standings
    expect rows.map(it => it.place) == [1, 2] and wins[rows[0].team.name] >= 4
    for i, row in rows {
      (name, rival) = (row.team.name, rows[1 - i].team.name)
      expect row.record.value == Record {
        wins: wins[name],
        losses: wins[rival],
        runs_for: runs[name],
        runs_against: runs[rival],
      }
    }
  })
}
