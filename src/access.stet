// Who counts as the commissioner, who may read a team's plan, and who may see or answer a trade.
// All else in the league can be read by anyone who's signed in.
import error
import server/http
import server/private_rows { Private }
import server/saved_state { Tx }
import ./baseball/plan { Plan }
import ./baseball/roles { Listing }
import ./state { State, Trade }

// Whoever signs up is an ordinary coworker.
pub const coworker_role = 0
pub const commissioner_role = 1

pub fn is_commissioner(role: Int) -> Bool {
  // `State.rules` asks this too, so it wouldn't notice a slip here that let a coworker in.
  claim result == (role > coworker_role)

  role >= commissioner_role
}

pub check Viewer { pub readonly id: Text }

pub fn viewer_for(caller: http.SignedIn<Text>) -> Viewer {
  claim result.id == caller.id

  Viewer { id: caller.id }
}

// Who a change is for, which a handler can't set.
pub fn writer_for(tx: Tx) -> Viewer {
  claim result.id == tx.user_id

  Viewer { id: tx.user_id }
}

// Fails unless the viewer manages the team. The commissioner is no exception, being a rival too.
pub fn managed_plan(state: State, viewer: Viewer, team_id: Str) -> Plan {
  claim succeeds == (state.teams.get(team_id) is some(managed) and managed.manager == viewer.id)
  claim if succeeds { state.plans.get(team_id) == Private(team_id, result) }

  team = error.found(state.teams.get(team_id))
  if team.manager != viewer.id {
    fail error.forbidden("Only the team's manager may do that.", code: "not_your_team")
  }

  stored = state.plans.get(team_id) else panic("every team has a plan")
  stored.read(private_rows.read_as(team_id)) else panic("a plan belongs to its team")
}

// Anyone may see a team's players. Their roles spell out its lineup, so those are for its manager.
pub fn visible_roster(state: State, viewer: Viewer, team_id: Str) -> Listing {
  claim succeeds == (state.teams.get(team_id) is not none)
  claim if succeeds {
    state.rosters.row(team_id) is some(saved) and result.has_players_of(saved)
  }

  claim if succeeds and state.teams.get(team_id)?.manager == viewer.id {
    state.rosters.row(team_id) is some(saved) and every own: Plan {
      if state.plans.row(team_id) == Private(team_id, own) {
        result.has_roles_of(saved, own.lineup)
      }
    }
  }

  team = error.found(state.teams.get(team_id))
  roster = state.roster(team_id)
  if team.manager != viewer.id { return Listing.without_roles(roster) }
  Listing.with_roles(roster, managed_plan(state, viewer, team_id).lineup)
}

// Replacing a team's plan makes no difference to what anyone else gets by asking for any plan or
// roster, even if that's a refusal. Nothing calls this, which is here to be proved.
pub fn keeps_plan_secret(
  edit state: State,
  viewer: Viewer,
  asked_id: Str,
  team_id: Str,
  other: Plan,
) -> ProofOnly<Bool> fails nothing {
  claim result

  if state.teams.get(team_id)?.manager == viewer.id { return proof_only(true) }
  before = (ask_for_plan(state, viewer, asked_id), ask_for_roster(state, viewer, asked_id))
  state.plans.put(team_id, Private(team_id, other))
  after = (ask_for_plan(state, viewer, asked_id), ask_for_roster(state, viewer, asked_id))
  proof_only(identical(before, after))
}

type Answer = shown(Plan) | listed(Listing) | refused(error.Error)

fn ask_for_plan(state: State, viewer: Viewer, team_id: Str) -> Answer {
  :shown(managed_plan(state, viewer, team_id) catch refusal { return :refused(refusal) })
}

fn ask_for_roster(state: State, viewer: Viewer, team_id: Str) -> Answer {
  :listed(visible_roster(state, viewer, team_id) catch refusal { return :refused(refusal) })
}

// Returns the id of the team that the viewer manages.
pub fn own_team(state: State, viewer: Viewer) -> Text {
  (id, _) = state.teams.find(it => it.manager, viewer.id)
    else fail error.forbidden("Only a team's manager may do that.", code: "no_team")
  id
}

fn may_see(viewer: Viewer, trade: Trade) -> Bool {
  trade.is_public() or viewer.id == trade.offer.from.manager or viewer.id == trade.offer.to.manager
}

spec fn is_known_to(trade: Trade, member: Text) -> Bool {
  trade.stage is not :offered | :withdrawn | :declined
    or [trade.offer.from.manager, trade.offer.to.manager].has(member)
}

// A trade that the viewer may not see is refused as if there were none.
pub fn visible_trade(state: State, viewer: Viewer, id: Str) -> Trade {
  claim succeeds == (state.trades.row(id) is some(saved) and is_known_to(saved, viewer.id))
  claim if succeeds { state.trades.row(id) == result }

  if state.trades.get(id) is some(trade) and may_see(viewer, trade) { return trade }
  fail error.not_found()
}

const page_size = 1000

pub type PageSize = Int where 1 <= it <= page_size

// Each trade is with its id, newest first.
pub data TradePage { trades: List<(Text, Trade)>, has_more: Bool }

// Returns the newest trades that the viewer may see, of those offered before the one with this id.
pub fn visible_trades(
  state: State,
  viewer: Viewer,
  before: Text?,
  size: PageSize = page_size,
) -> TradePage {
  claim succeeds
    == (if before is some(start) {
      state.trades.row(start) is some(saved) and is_known_to(saved, viewer.id)
    })

  // However many offers are made, nobody's list is too long to send.
  claim if succeeds { result.trades.size <= size }
  claim if succeeds {
    every (id, trade) in result.trades {
      state.trades.row(id) == trade and is_known_to(trade, viewer.id)
    }
  }

  if before is some(id) { _ = visible_trade(state, viewer, id) }

  // One more than a page shows whether there are older trades.
  ids = newest_ids(state, viewer, before, size + 1)
  TradePage { trades: state.trades.get_all(ids.first_items(size)), has_more: ids.size > size }
}

// Ids sort by age. The indexes keep other people's offers from costing the viewer any time.
fn newest_ids(state: State, viewer: Viewer, before: Text?, count: Size) -> List<Text> {
  claim every id in result {
    state.trades.row(id) is some(trade) and is_known_to(trade, viewer.id)
  }

  public = state.trades.all_with_key(it => it.is_public, true).before(before)
  private = state.trades.all_with_key(it => it.private_to, viewer.id).before(before)
  var ids = public.reversed().limit(count).keys() + private.reversed().limit(count).keys()
  prove every id in ids {
    state.trades.row(id) is some(trade) and is_known_to(trade, viewer.id)
  }

  ids.sort()
  ids.reverse()
  ids.truncate(count)
  ids
}

pub type TradeRole = offering_manager | other_manager | commissioner

// Fails unless the caller can see the trade, and has this role in it.
pub fn trade_to_answer(state: State, tx: Tx, id: Str, role: TradeRole) -> Trade {
  trade = visible_trade(state, writer_for(tx), id)
  has_role = match role {
    :offering_manager => tx.user_id == trade.offer.from.manager
    :other_manager => tx.user_id == trade.offer.to.manager
    :commissioner => is_commissioner(tx.role)
  }

  if not has_role {
    fail error.forbidden("That step is someone else's.", code: "not_your_step")
  }

  trade
}
