fn round_of(teams: TeamCount, round: Int) -> List<Pairing> {
  nights = nights_per_round(teams)
  var games = List<Pairing>()
  for night in round * nights + 1..=(round + 1) * nights {
    var playing = Set<Int>()
    for game in pairings(teams, night) {
      for team in [game.away, game.home] {
        expect 0 <= team < teams and not playing.has(team)
        playing.add(team)
      }

      games.push(game)
    }

    expect playing.size >= teams - 1
  }

  games
}

test "in a league of any size, each pair meets once a round, and nobody plays twice a night" {
  teams = each(2..=64)
  (first, second) = (round_of(teams, 0), round_of(teams, 1))
  pairs = Set.of(first.map(game => (min(game.away, game.home), max(game.away, game.home))))
  expect first.size == teams * (teams - 1) / 2 and pairs.size == first.size

  expect second == first.map(game => Pairing { away: game.home, home: game.away })
  for team in 0..teams {
    expect (first.count(it => it.home == team) - first.count(it => it.away == team)).abs() <= 1
  }
}
