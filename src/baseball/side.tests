import ./samples { side_under_way }

test "a replaced batter can't return, in their own slot or another" {
  var side = side_under_way()
  expect side.substitute(:new_batter(2, 10)) == 3
  expect side.order == [1, 2, 10, 4, 5, 6, 7, 8, 9]
  expect not side.is_legal(:new_batter(each(0..9), 3))
  expect side.is_legal(:new_batter(2, 11))
}

test "a batter can't have two slots" { expect not side_under_way().is_legal(:new_batter(0, 2)) }

test "a pitcher has to face a batter before leaving, and can't return" {
  var side = side_under_way()
  expect side.substitute(:new_pitcher(20)) == 14
  expect not side.is_legal(:new_pitcher(21))
  side.finish_pitching(1)
  expect side.is_legal(:new_pitcher(21))
  expect not side.is_legal(:new_pitcher(14)) and not side.is_legal(:new_pitcher(20))
}

test "the order comes around again, and only those who played are tired" {
  var side = side_under_way()
  for _ in 0..10 { side.finish_batting() }
  expect side.batter().number == 2
  expect side.roster.batters.map(it => it.fatigue) == [4, 2, 2, 2, 2, 2, 2, 2, 2, 0, 0, 0, 0]
  expect side.roster.pitchers.map(it => it.fatigue) == [3, 0, 0, 0, 0, 0, 0, 0, 0]
}
