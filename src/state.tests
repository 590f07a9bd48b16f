// These tests break each guarded rule in `State.rules` on purpose. The routes never do, so nothing
// else would notice if a rule were weakened or removed.

import ./baseball/samples { fresh_roster }
import ./baseball/scorebook { Half }

const no_starters = scorebook.Starters { batting_order: [], pitcher: 14 }

fn book_for(away: Size, home: Size) -> Scorebook {
  top = Half {
    inning: 1,
    batting: :away,
    batters: away + 3,
    outs: 3,
    runs: away,
    left_on_base: 0,
    events: [],
  }

  bottom = Half { ..top, batting: :home, batters: home + 3, runs: home }
  Scorebook { away_starters: no_starters, home_starters: no_starters, halves: [top, bottom] }
}

const unplayed = Game { away: "owls", home: "moles" }

fn final_score(away: Int, home: Int) -> Game { Game { ..unplayed, score: Score { away, home } } }

fn save_result(edit state: State, key: GameKey, away: Size, home: Size) {
  state.games.put(key, final_score(away, home))
  state.scorebooks.put(key, book_for(away, home))
}

fn season_of(nights: Size, played: Size) -> Season {
  Season {
    teams: ["owls", "moles"],
    nights: List.filled(nights, Moment.epoch()),
    nights_played: played,
  }
}

fn play_second_night(edit state: State) {
  save_result(edit state, (1, 2, 1), 2, 3)
  save_result(edit state, (1, 2, 2), 1, 0)
  state.seasons.put(1, season_of(3, played: 2))
}

fn anns_plan() -> Plan {
  Plan { ..plan.standard(), instructions: plan.standard().instructions[1..] }
}

// Returns the rule that stops `user_id` from making this edit to the league.
fn broken_rule_in(before: State, user_id: Str, make_edit: fn(edit State)) -> Text? {
  role = if user_id == "commissioner" { access.commissioner_role } else { access.coworker_role }
  var after = copy before, tx = saved_state.fake_tx(user_id, Moment.epoch(), role)
  make_edit(edit after)
  saved_state.run_rules(before, after, edit tx)
  tx.broken_rule.map(rule => "{rule.text()}")
}

// Ann manages the Owls, and has a plan of her own. The first of three nights has been played, and
// the second has two games.
fn usual_league() -> State {
  var state = State {}
  state.teams.insert("owls", Team { name: "Owls", manager: "ann" })
  state.plans.insert("owls", Private("owls", anns_plan()))
  state.seasons.insert(1, season_of(3, played: 1))
  save_result(edit state, (1, 1, 1), 3, 2)
  for key in [(1, 2, 1), (1, 2, 2), (1, 3, 1)] { state.games.insert(key, unplayed) }
  state
}

fn broken_rule(user_id: Str, make_edit: fn(edit State)) -> Text? {
  broken_rule_in(usual_league(), user_id, make_edit)
}

fn is_allowed(user_id: Str, make_edit: fn(edit State)) -> Bool {
  broken_rule(user_id, make_edit) is none
}

fn hand_to_bo(edit state: State) {
  state.teams.put("owls", Team { name: "Owls", manager: "bo" })
  state.plans.put("owls", Private("owls", plan.standard()))
}

test "only the commissioner hands out teams" {
  expect is_allowed("commissioner", hand_to_bo)
  expect not is_allowed(each("ann", "bo", ""), hand_to_bo)
}

test "a new manager starts with the standard plan, and never the old manager's" {
  bare = Plan { ..plan.standard(), instructions: [] }
  wrong = each(Private("owls", anns_plan()), Private("owls", bare), Private("bo", plan.standard()))
  expect not is_allowed("commissioner", state => {
    hand_to_bo(edit state)
    state.plans.put("owls", wrong)
  })

  expect not is_allowed("commissioner", state => state.teams.remove("owls"))
  expect not is_allowed("commissioner", state => {
    state.teams.put("newts", Team { name: "Newts", manager: "cy" })
  })
}

fn add_team(edit state: State, name: TeamName) {
  state.teams.insert("newts", Team { name, manager: "cy" })
  state.plans.insert("newts", Private("newts", plan.standard()))
}

test "a team's new name can be seen, and told from the others" {
  expect is_allowed("commissioner", state => add_team(edit state, "Newts"))
  name = each("Owls", "OWLS", "Owls\u{200b}", "\u{200b}")
  expect broken_rule("commissioner", state => add_team(edit state, name))
    == "a team's new name can be seen, and told from the others"
}

test "a team that was saved with a name like another's can still change hands" {
  var before = usual_league()
  add_team(edit before, "Owls\u{200b}")
  expect broken_rule_in(before, "commissioner", hand_to_bo) is none
}

test "while a team keeps its manager, nobody else changes its plan" {
  bare = Private("owls", Plan { ..plan.standard(), instructions: [] })
  expect is_allowed("ann", state => state.plans.put("owls", bare))

  other = each("bo", "commissioner", "")
  expect not is_allowed(other, state => state.plans.put("owls", bare))
  expect not is_allowed(other, state => state.plans.remove("owls"))
}

test "a game that has been played never changes" {
  who = each("commissioner", "")
  rule = "a game that has been played never changes"
  expect is_allowed(who, play_second_night)
  expect broken_rule(who, state => state.games.put((1, 1, 1), final_score(2, 3))) == rule
  expect broken_rule(who, state => save_result(edit state, (1, 1, 1), 2, 3)) == rule
  expect broken_rule(who, state => state.games.remove((1, 1, 1))) == rule
  expect broken_rule(who, state => state.scorebooks.remove((1, 1, 1))) == rule
}

// Returns the rule that's broken if the second night is played with this slip.
fn broken_by_slip(slip: fn(edit State)) -> Text? {
  broken_rule("", state => {
    play_second_night(edit state)
    slip(edit state)
  })
}

test "a game's score is that of its scorebook" {
  rule = "a game's score is that of its scorebook"
  expect broken_by_slip(state => state.scorebooks.remove((1, 2, 1))) == rule
  expect broken_by_slip(state => state.games.put((1, 2, 1), final_score(3, 2))) == rule
  expect broken_by_slip(state => state.scorebooks.put(each((1, 3, 1), (9, 1, 1)), book_for(1, 0)))
    == rule
}

test "a season keeps its teams, and goes forward a night at a time" {
  rule = "a season keeps its teams, and goes forward a night at a time"
  expect broken_rule("", state => state.seasons.remove(1)) == rule
  expect broken_rule("", state => state.seasons.put(2, season_of(1, played: 1))) == rule
  for season in [
    season_of(3, played: 0),
    season_of(3, played: 3),
    season_of(0, played: 1),
    Season { ..season_of(3, played: 1), teams: ["owls"] },
  ] {
    expect broken_rule("", state => state.seasons.put(1, season)) == rule
  }
}

test "the games with scores are those of the nights played" {
  rule = "the games with scores are those of the nights played"
  expect broken_by_slip(state => state.seasons.put(1, season_of(3, played: 1))) == rule
  expect broken_by_slip(state => save_result(edit state, (1, 3, 1), 1, 0)) == rule
  expect broken_rule("", state => {
    save_result(edit state, (1, 2, 1), 2, 3)
    state.seasons.put(1, season_of(3, played: 2))
  }) == rule

  stray = each((1, 1, 2), (1, 0, 1), (1, 4, 1), (2, 1, 1))
  expect broken_rule("", state => state.games.put(stray, unplayed)) == rule
}

test "a game is dropped just if its night is called off" {
  (is_called_off, is_dropped) = (each(true, false), each(true, false))
  expect (is_called_off == is_dropped) == is_allowed("commissioner", state => {
    if is_called_off { state.seasons.put(1, season_of(2, played: 1)) }
    if is_dropped { state.games.remove((1, 3, 1)) }
  })
}

test "each night and each season keeps the players that it had" {
  var state = State {}
  state.rosters.put("owls", fresh_roster(1))
  state.rosters.put("moles", fresh_roster(9))
  state.seasons.put(1, season_of(3, played: 1))
  state.change_players("owls", fresh_roster(2))
  state.change_players("owls", fresh_roster(3))
  state.seasons.put(1, season_of(3, played: 2))
  state.change_players("owls", fresh_roster(4))
  expect state.closing_roster("owls", 1) == fresh_roster(4)

  // The last night is called off.
  state.seasons.put(1, season_of(2, played: 2))
  state.change_players("owls", fresh_roster(5))
  state.seasons.put(2, season_of(2, played: 0))
  state.change_players("owls", fresh_roster(6))

  expect state.roster_on("owls", 1, 1) == fresh_roster(1)
  expect state.roster_on("owls", 1, 2) == fresh_roster(3)
  expect state.closing_roster("owls", 1) == fresh_roster(4)
  expect state.roster_on("owls", 2, 1) == fresh_roster(6)
  expect state.roster_on("moles", 1, 1) == fresh_roster(9)
}

const anns_offer = Offer {
  from: Party {
    team: "owls",
    manager: "ann",
    players: [OfferedPlayer { name: "Abe Barlow", turnover: 0 }],
  },
  to: Party {
    team: "moles",
    manager: "bo",
    players: [OfferedPlayer { name: "Bea Cobbler", turnover: 1 }],
  },
  swaps: [swaps.Swap { give: 3, get: 7 }],
}

const stages = Status.all.filter(it => it is not :void)

fn trade_at(stage: Status) -> Trade { Trade { offer: anns_offer, stage } }

fn may_save(user_id: Str, was: Trade?, now: Trade?) -> Bool {
  var before = usual_league()
  before.teams.insert("moles", Team { name: "Moles", manager: "bo" })
  before.turnovers.put(("moles", 7), 1)
  if was is some(trade) { before.trades.insert("trade", trade) }

  broken_rule_in(before, user_id, state => {
    if now is some(trade) { state.trades.put("trade", trade) } else { state.trades.remove("trade") }
  }) is none
}

test "a trade begins as its own manager's offer to the other team's" {
  who = each("ann", "bo", "commissioner", "")
  status = each(stages)
  expect may_save(who, none, trade_at(status)) == (who == "ann" and status is :offered)

  var forged = trade_at(:offered)
  forged.offer.from.manager = who
  forged.offer.to.manager = who
  expect not may_save(who, none, forged)
}

test "each step of a trade is its own person's" {
  steps: List<(Text, Status, Status)> = [
    ("ann", :offered, :withdrawn),
    ("bo", :offered, :declined),
    ("bo", :offered, :accepted),
    ("commissioner", :accepted, :vetoed),
    ("commissioner", :accepted, :done),
  ]

  who: Text = each("ann", "bo", "commissioner", "")
  for was in stages {
    for now in stages.filter(it => it != was) {
      expect may_save(who, trade_at(was), trade_at(now)) == steps.has((who, was, now))
    }
  }
}

test "a void trade goes no further" {
  (who, was, now) =
    each(("bo", Status.offered, Status.accepted), ("commissioner", :accepted, :done))
  var stale = trade_at(was)
  stale.offer.to.players[0].turnover = 0
  expect not may_save(who, stale, Trade { ..stale, stage: now })
}

test "a trade is never reworded or removed" {
  var reworded = trade_at(:accepted)
  reworded.offer.swaps = [swaps.Swap { give: 3, get: 13 }]
  expect not may_save("bo", trade_at(:offered), reworded)
  expect not may_save("ann", trade_at(:offered), none)
}
