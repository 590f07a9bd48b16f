import ./samples { fresh_roster }

test "a start of 100 pitches takes four nights to sleep off" {
  var roster = fresh_roster()
  for _ in 0..25 { roster.pitcher(14).tire(4) }
  for expected in [75, 55, 35, 15, 0, 0] {
    expect roster.pitcher(14).fatigue == expected
    roster.rest_overnight()
  }
}

test "a closer is exhausted after 40 pitches" {
  var roster = fresh_roster()
  for _ in 0..10 { roster.pitcher(22).tire(4) }
  expect roster.pitcher(22).fatigue == exhausted
}

test "a batter who plays every night levels out" {
  var roster = fresh_roster()
  for _ in 0..100 {
    for _ in 0..5 { roster.batter(1).tire() }
    roster.rest_overnight()
  }

  expect roster.batter(1).fatigue == 27
}
