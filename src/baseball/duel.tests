const plain_batter = Batter {
  number: 1,
  name: "Bat",
  hand: :right,
  contact: 5,
  power: 5,
  eye: 5,
  speed: 5,
}

const plain_pitcher = Pitcher {
  number: 14,
  name: "Arm",
  hand: :right,
  stuff: 5,
  control: 5,
  stamina: 5,
}

const reaching: List<Swing> = [
  :walk,
  :single,
  :long_single,
  :double,
  :long_double,
  :triple,
  :home_run,
]

// Returns how many of 10,000 duels end in one of these swings.
fn how_often(
  swings: [Swing],
  batter: Batter = plain_batter,
  pitcher: Pitcher = plain_pitcher,
  runner: Batter? = none,
) -> Int {
  var rng = random.new(1), count = 0
  for _ in 0..10_000 {
    if swings.has(play(edit rng, batter, pitcher, runner).swing) { count += 1 }
  }

  count
}

test "an average batter reaches base about a third of the time" {
  expect 3_000 < how_often(reaching) < 3_500
}

test "each rating does its job" {
  expect how_often([:strikeout], Batter { ..plain_batter, contact: 9 }) < how_often([:strikeout])
  expect how_often([:home_run], Batter { ..plain_batter, power: 9 }) > how_often([:home_run])
  expect how_often([:walk], Batter { ..plain_batter, eye: 9 }) > how_often([:walk])
  expect how_often([:hard_grounder], Batter { ..plain_batter, speed: 9 })
    < how_often([:hard_grounder])
  expect how_often([:long_single], runner: Batter { ..plain_batter, speed: 9 })
    > how_often([:long_single])
  expect how_often([:strikeout], pitcher: Pitcher { ..plain_pitcher, stuff: 9 })
    > how_often([:strikeout])
  expect how_often([:walk], pitcher: Pitcher { ..plain_pitcher, control: 9 }) < how_often([:walk])
  expect how_often(reaching, Batter { ..plain_batter, hand: :left }) > how_often(reaching)
}

test "tired players do worse" {
  usual = how_often(reaching)
  expect how_often(reaching, pitcher: Pitcher { ..plain_pitcher, fatigue: 40 }) == usual
  expect how_often(reaching, pitcher: Pitcher { ..plain_pitcher, fatigue: 100 }) > usual + 1_000
  expect how_often(reaching, Batter { ..plain_batter, fatigue: 40 }) < usual - 300
}

test "in the worst mismatch, outs still come often enough to end an inning" {
  star = Batter { ..plain_batter, hand: :left, contact: 9, power: 9, eye: 9, speed: 9 }
  spent = Pitcher { ..plain_pitcher, stuff: 1, control: 1, fatigue: 100 }
  expect how_often(reaching, star, spent) < 7_000
}

test "a walk takes four pitches and a strikeout three" (
  seed: u64,
  batter: Batter,
  pitcher: Pitcher,
  runner: Batter?,
) {
  var rng = random.new(seed)
  Duel { swing, pitches } = play(edit rng, batter, pitcher, runner)
  if swing is :walk { expect pitches >= 4 }
  if swing is :strikeout { expect pitches >= 3 }
}
