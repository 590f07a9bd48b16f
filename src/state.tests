// These tests break each rule in `State.rules` on purpose. The routes never do, so nothing else
// would notice if a rule were weakened or removed.

const no_starters = scorebook.Starters { batting_order: [], pitcher: 14 }
const blank_book = Scorebook { away_starters: no_starters, home_starters: no_starters, halves: [] }

fn final_score(away: Int, home: Int) -> Game {
  Game { away: "owls", home: "moles", score: Score { away, home } }
}

fn anns_plan() -> Plan {
  Plan { ..plan.standard(), instructions: plan.standard().instructions[1..] }
}

// Returns whether the rules let `user_id` make this edit, in a league where Ann manages the Owls.
// They've played on the first night, and not yet on the second.
fn is_allowed(user_id: Str, make_edit: fn(edit State)) -> Bool {
  var before = State {}
  before.teams.insert("owls", Team { name: "Owls", manager: "ann" })
  before.plans.insert("owls", Private("owls", anns_plan()))
  before.games.insert((1, 1, 1), final_score(3, 2))
  before.scorebooks.insert((1, 1, 1), blank_book)
  before.games.insert((1, 2, 1), Game { away: "owls", home: "moles" })

  role = if user_id == "commissioner" { commissioner_role } else { 0 }
  var after = copy before, tx = saved_state.fake_tx(user_id, Moment.epoch(), role)
  make_edit(edit after)
  saved_state.run_rules(before, after, edit tx)
  tx.broken_rule is none
}

fn hand_to_bo(edit state: State) {
  state.teams.put("owls", Team { name: "Owls", manager: "bo" })
  state.plans.put("owls", Private("owls", plan.standard()))
}

test "only the commissioner hands out teams" {
  expect is_allowed("commissioner", hand_to_bo)
  expect not is_allowed(each("ann", "bo", ""), hand_to_bo)
}

test "a new manager starts with the standard plan, and never the old manager's" {
  bare = Plan { ..plan.standard(), instructions: [] }
  wrong = each(Private("owls", anns_plan()), Private("owls", bare), Private("bo", plan.standard()))
  expect not is_allowed("commissioner", state => {
    hand_to_bo(edit state)
    state.plans.put("owls", wrong)
  })

  expect not is_allowed("commissioner", state => state.teams.remove("owls"))
  expect not is_allowed("commissioner", state => {
    state.teams.put("newts", Team { name: "Newts", manager: "cy" })
  })
}

test "while a team keeps its manager, nobody else changes its plan" {
  bare = Private("owls", Plan { ..plan.standard(), instructions: [] })
  expect is_allowed("ann", state => state.plans.put("owls", bare))

  other = each("bo", "commissioner", "")
  expect not is_allowed(other, state => state.plans.put("owls", bare))
  expect not is_allowed(other, state => state.plans.remove("owls"))
}

test "a game that has been played never changes" {
  who = each("commissioner", "")
  expect is_allowed(who, state => state.games.put((1, 2, 1), final_score(2, 3)))
  expect not is_allowed(who, state => state.games.put((1, 1, 1), final_score(2, 3)))
  expect not is_allowed(who, state => state.games.remove((1, 1, 1)))
  expect not is_allowed(who, state => state.scorebooks.remove((1, 1, 1)))
}
