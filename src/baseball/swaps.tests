import ./samples { fresh_roster }

fn fresh_rosters() -> Rosters { Rosters { ours: fresh_roster(1), theirs: fresh_roster(2) } }

test "each player takes the other's number, and keeps all else" {
  var before = fresh_rosters()
  before.ours.pitcher(14).fatigue = 55
  var after = copy before, expected = copy before
  after.exchange([Swap { give: 3, get: 7 }, Swap { give: 7, get: 3 }, Swap { give: 14, get: 22 }])
  for (give, get) in [(3, 7), (7, 3)] {
    expected.ours.batter(give) = Batter { ..before.theirs.batter(get), number: give }
    expected.theirs.batter(get) = Batter { ..before.ours.batter(give), number: get }
  }

  expected.ours.pitcher(14) = Pitcher { ..before.theirs.pitcher(22), number: 14 }
  expected.theirs.pitcher(22) = Pitcher { ..before.ours.pitcher(14), number: 22 }
  expect after == expected
}

test "making a swap twice undoes it" {
  (give, get) = each((1, 13), (13, 13), (14, 22), (22, 14))
  var rosters = fresh_rosters()
  rosters.exchange([Swap { give, get }])
  expect rosters.ours.name_of(give) == fresh_rosters().theirs.name_of(get)
  rosters.exchange([Swap { give, get }])
  expect rosters == fresh_rosters()
}

test "namesakes are teammates with the same full name, whether they bat or pitch" {
  var rosters = fresh_rosters()
  rosters.ours.batter(1).name = "Al Same"
  rosters.ours.batter(2).name = "Bo Same"
  rosters.theirs.pitcher(22).name = "Al Same"
  expect not rosters.have_namesakes()
  rosters.exchange([each(Swap { give: 1, get: 5 }, Swap { give: 14, get: 22 })])
  expect rosters.have_namesakes()
}
