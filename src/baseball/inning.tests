// In these, "1-3" has slot 1 on first base and slot 3 on third, and slot 0 is batting.
fn bases_from(picture: Str) -> Bases {
  Bases {
    first: if picture[0] == '1' { 1 } else { none },
    second: if picture[1] == '2' { 2 } else { none },
    third: if picture[2] == '3' { 3 } else { none },
  }
}

fn mark(base: Slot?) -> Text {
  if base is some(slot) { "{slot}" } else { "-" }
}

fn after(picture: Str, outs: Int, swing: Swing) -> Text {
  Movement { outcome, bases, scored, out } = advance(bases_from(picture), outs, 0, swing)
  "{outcome.name} {mark(bases.first)}{mark(bases.second)}{mark(bases.third)} in {scored} out {out}"
}

test "a walk moves only the runners who are forced" {
  expect after("-23", 0, :walk) == "walk 023 in [] out []"
  expect after("1-3", 0, :walk) == "walk 013 in [] out []"
  expect after("123", 2, :walk) == "walk 012 in [3] out []"
}

test "runners move as far as the batter on a hit, and a base further on a long one" {
  expect after("123", 0, :single) == "single 012 in [3] out []"
  expect after("123", 0, :long_single) == "single 0-1 in [3, 2] out []"
  expect after("123", 0, :double) == "double -01 in [3, 2] out []"
  expect after("123", 0, :long_double) == "double -0- in [3, 2, 1] out []"
  expect after("123", 0, :triple) == "triple --0 in [3, 2, 1] out []"
  expect after("123", 0, :home_run) == "home_run --- in [3, 2, 1, 0] out []"
}

test "a double play needs a runner on first and fewer than two outs" {
  expect after("123", 0, :hard_grounder) == "double_play --2 in [3] out [1, 0]"
  expect after("123", 1, :hard_grounder) == "double_play -23 in [] out [1, 0]"
  expect after("123", 2, :hard_grounder) == "ground_out 123 in [] out [0]"
  expect after("-2-", 0, :hard_grounder) == "ground_out --2 in [] out [0]"
  expect after("123", 1, :slow_grounder) == "ground_out -12 in [3] out [0]"
}

test "a sacrifice fly needs a runner on third and fewer than two outs" {
  expect after("1-3", 1, :deep_fly) == "sacrifice_fly 1-- in [3] out [0]"
  expect after("1-3", 2, :deep_fly) == "fly_out 1-3 in [] out [0]"
  expect after("12-", 0, :deep_fly) == "fly_out 12- in [] out [0]"
  expect after("--3", 0, :pop_up) == "pop_out --3 in [] out [0]"
  expect after("--3", 0, :strikeout) == "strikeout --3 in [] out [0]"
}

test "nobody passes the runner ahead, or goes back a base" {
  bases = bases_from(each("---", "1--", "-2-", "--3", "12-", "1-3", "-23", "123"))
  movement = advance(bases, each(0..3), 0, each(Swing.all))
  expect (movement.scored + movement.bases.runners()).reversed().is_sorted()
  expect (movement.bases.first else 0) <= 1 and (movement.bases.second else 0) <= 2
}

test "a team that bats around has its leadoff batter counted twice" {
  var half = HalfInning()
  for slot in 0..9 { _ = half.play(slot, :walk) }
  for slot in 0..3 {
    expect not half.is_over()
    _ = half.play(slot, :strikeout)
  }

  expect half.is_over() and half.batted.size == 12
  expect half.scored == [0, 1, 2, 3, 4, 5] and half.out == [0, 1, 2]
  expect half.bases.runners() == [6, 7, 8]
}
