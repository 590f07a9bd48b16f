test "teams rank by wins less losses, and then by run difference" {
  league = [
    Record { wins: 1, losses: 2, runs_for: 30, runs_against: 5 },
    Record { wins: 2, losses: 1, runs_for: 9, runs_against: 9 },
    Record { wins: 2, losses: 1, runs_for: 9, runs_against: 8 },
    Record { wins: 2, losses: 1, runs_for: 4, runs_against: 4 },
    Record { wins: 1, losses: 1 },
  ]
  expect league.map(it => it.place(league)) == [5, 2, 1, 2, 4]
  expect league.map(it => "{it.games_behind(league)}") == ["1.0", "0.0", "0.0", "0.0", "0.5"]
}
