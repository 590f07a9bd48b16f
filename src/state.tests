// These tests break each rule in `State.rules` on purpose. The routes never do, so nothing else
// would notice if a rule were weakened or removed.

// Returns whether the rules let `user_id` make this edit, in a league where Ann manages the Owls.
fn is_allowed(user_id: Str, make_edit: fn(edit State)) -> Bool {
  var before = State {}
  before.teams.insert("owls", Team { name: "Owls", manager: "ann" })
  before.plans.insert("owls", Private("owls", plan.standard()))

  role = if user_id == "commissioner" { commissioner_role } else { 0 }
  var after = copy before, tx = saved_state.fake_tx(user_id, Moment.epoch(), role)
  make_edit(edit after)
  saved_state.run_rules(before, after, edit tx)
  tx.broken_rule is none
}

test "only the commissioner hands out teams" {
  team = Team { name: "Owls", manager: "bo" }
  expect is_allowed("commissioner", state => state.teams.put("owls", team))
  expect not is_allowed(each("ann", "bo", ""), state => state.teams.put("owls", team))
}

test "once a team exists, only its manager changes its plan" {
  bare = Private("owls", Plan { ..plan.standard(), instructions: [] })
  expect is_allowed("ann", state => state.plans.put("owls", bare))

  other = each("bo", "commissioner", "")
  expect not is_allowed(other, state => state.plans.put("owls", bare))
  expect not is_allowed(other, state => state.plans.remove("owls"))
}
