import ./samples { side_under_way }

// It's the eighth, with a lead of two, one out, and numbers 5 and 4 on first and third.
const fielding = Situation {
  is_batting: false,
  inning: 8,
  lead: 2,
  outs: 1,
  bases: Bases { first: 4, third: 3 },
  facing: :left,
}

const batting = Situation { ..fielding, is_batting: true }

fn instruction(action: Str, bring_in: Int, when: Str = `{}`) -> Instruction {
  json.decode_strict<Instruction>(
    "\{\"action\":\"{action}\",\"bring_in\":{bring_in},\"when\":{when}}"
  )
}

fn relieves(when: Str) -> Bool {
  choose([instruction("replace_pitcher", 20, when)], side_under_way(), fielding) is not none
}

test "a range includes both of its ends, and nothing beyond them" {
  (name, value) = each(("inning", 8), ("lead", 2), ("outs", 1), ("runners", 2), ("fatigue", 3))
  expect relieves("\{\"{name}\":\{\"min\":{value},\"max\":{value}}}")
  expect not relieves("\{\"{name}\":\{\"min\":{value + 1}}}")
  expect not relieves("\{\"{name}\":\{\"max\":{value - 1}}}")
}

test "every condition has to hold" {
  expect relieves(`{}`)
  expect relieves(`{"facing":"left","replacing":14}`)
  expect not relieves(`{"facing":"right","replacing":14}`)
  expect not relieves(`{"facing":"left","replacing":15}`)
}

test "the first that applies and is legal is used" {
  var side = side_under_way()
  _ = side.substitute(:new_pitcher(18))
  side.finish_pitching(3)
  list = [
    instruction("pinch_hit", 10),
    instruction("replace_pitcher", 22, `{"inning":{"min":9}}`),
    instruction("replace_pitcher", 14),
    instruction("replace_pitcher", 18),
    instruction("replace_pitcher", 20),
    instruction("replace_pitcher", 21),
  ]
  expect choose(list, side, fielding) == Choice { position: 4, move: :new_pitcher(20) }
  expect choose(list[..4], side, fielding) is none
  expect choose(list, side, batting) == Choice { position: 0, move: :new_batter(0, 10) }
  expect choose(list[1..], side, batting) is none
  expect choose([], side, batting) is none
}

test "a pinch runner takes over from the leading runner who fits" {
  side = side_under_way()
  expect instruction("pinch_run", 10).move_for(side, batting) == :new_batter(3, 10)
  expect instruction("pinch_run", 10, `{"replacing":5}`).move_for(side, batting)
    == :new_batter(4, 10)
  expect instruction("pinch_run", 10, `{"replacing":1}`).move_for(side, batting) is none
  expect instruction("pinch_run", 10).move_for(side, Situation { ..batting, bases: Bases {} })
    is none
  expect instruction("pinch_run", 10).move_for(side, fielding) is none
}

test "an instruction that could never be used is refused" {
  expect instruction("replace_pitcher", each(13, 23)) fails json.Error { .. }
  expect instruction("pinch_hit", each(0, 14)) fails json.Error { .. }
  for when in [
    `{"replacing":14}`,
    `{"replacing":10}`,
    `{"lead":{"min":2,"max":1}}`,
    `{"outs":{"min":3}}`,
    `{"inning":{"max":0}}`,
    `{"runners":{"min":4}}`,
    `{"fatigue":{"min":101}}`,
  ] {
    expect instruction("pinch_hit", 10, when) fails json.Error { .. }
  }
}
