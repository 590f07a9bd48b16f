test "every team has the same talent, and 22 different names" (seed: u64) {
  var rng = random.new(seed)
  roster = new_roster(edit rng)
  expect roster.batters.sum(it => it.contact + it.power + it.eye + it.speed) == 260
  expect roster.pitchers.sum(it => it.stuff + it.control + it.stamina) == 143

  for number in 1..=13 { expect roster.batter(number).number == number }
  for number in 14..=22 { expect roster.pitcher(number).number == number }

  var names = Set<Text>()
  for number in 1..=22 { names.add(roster.name_of(number)) }
  expect names.size == 22
}
