import ./samples { fresh_roster }

test "without roles, a listing reads just as its roster does" (seed: Int) {
  roster = fresh_roster(seed)
  expect json.encode(Listing.without_roles(roster)) == json.encode(roster)
}

test "a role follows a player's own fields, with a slot or a start only where there is one" {
  roster = fresh_roster()
  listed = json.parse(json.encode(Listing.with_roles(roster, plan.standard().lineup)))
  plain = json.parse(json.encode(roster))
  (group, index, added) = each(
    ("batters", 8, `,"role":"lineup","slot":9}`),
    ("batters", 9, `,"role":"bench"}`),
    ("pitchers", 0, `,"role":"rotation","starts_next":true}`),
    ("pitchers", 1, `,"role":"rotation"}`),
    ("pitchers", 4, `,"role":"bullpen"}`),
  )
  own_fields = plain.at(group).item(index).json()
  expect listed.at(group).item(index).json() == own_fields.replace("}", added)
}

test "the best-rested of the rotation starts next, and a tie goes by its order, not by shirt" {
  (fatigues, starter) = each(([0, 0, 0], 20), ([9, 8, 8], 22), ([100, 100, 99], 15))
  lineup = Lineup { ..plan.standard().lineup, rotation: [20, 22, 15] }
  var roster = fresh_roster()
  for i, number in lineup.rotation { roster.pitcher(number).fatigue = fatigues[i] }
  marked = Listing.with_roles(roster, lineup).pitchers.filter(it => it.starts_next is not none)
  expect marked.map(it => Int(it.player.value.number)) == [starter]
}
