// These tests break each rule in `State.rules` on purpose. The routes never do, so nothing else
// would notice if a rule were weakened or removed.

const no_starters = scorebook.Starters { batting_order: [], pitcher: 14 }
const blank_book = Scorebook { away_starters: no_starters, home_starters: no_starters, halves: [] }

fn final_score(away: Int, home: Int) -> Game {
  Game { away: "owls", home: "moles", score: Score { away, home } }
}

// Returns whether the rules let `user_id` make this edit, in a league where Ann manages the Owls.
// They've played on the first night, and not yet on the second.
fn is_allowed(user_id: Str, make_edit: fn(edit State)) -> Bool {
  var before = State {}
  before.teams.insert("owls", Team { name: "Owls", manager: "ann" })
  before.plans.insert("owls", Private("owls", plan.standard()))
  before.games.insert((1, 1, 1), final_score(3, 2))
  before.scorebooks.insert((1, 1, 1), blank_book)
  before.games.insert((1, 2, 1), Game { away: "owls", home: "moles" })

  role = if user_id == "commissioner" { commissioner_role } else { 0 }
  var after = copy before, tx = saved_state.fake_tx(user_id, Moment.epoch(), role)
  make_edit(edit after)
  saved_state.run_rules(before, after, edit tx)
  tx.broken_rule is none
}

test "only the commissioner hands out teams" {
  team = Team { name: "Owls", manager: "bo" }
  expect is_allowed("commissioner", state => state.teams.put("owls", team))
  expect not is_allowed(each("ann", "bo", ""), state => state.teams.put("owls", team))
}

test "while a team keeps its manager, nobody else changes its plan" {
  bare = Private("owls", Plan { ..plan.standard(), instructions: [] })
  expect is_allowed("ann", state => state.plans.put("owls", bare))

  other = each("bo", "commissioner", "")
  expect not is_allowed(other, state => state.plans.put("owls", bare))
  expect not is_allowed(other, state => state.plans.remove("owls"))
}

test "a game that has been played never changes" {
  who = each("commissioner", "")
  expect is_allowed(who, state => state.games.put((1, 2, 1), final_score(2, 3)))
  expect not is_allowed(who, state => state.games.put((1, 1, 1), final_score(2, 3)))
  expect not is_allowed(who, state => state.games.remove((1, 1, 1)))
  expect not is_allowed(who, state => state.scorebooks.remove((1, 1, 1)))
}
