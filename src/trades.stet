// The routes by which managers trade players.
import error
import json { Json }
import server/http { Created, Reply, Request, Response, SignedIn }
import server/verbs { Verbs }
import ./access
import ./baseball/players { Number, Roster }
import ./baseball/swaps { Rosters, Swaps }
import ./games { TeamLabel }
import ./state {
  database, Offer, Party, State, Status, Trade, OfferedPlayer, differs_only_in_players_and_trades,
  has_traded, is_bystander, keeps_record, turns_over,
}

pub fn add_routes(edit router: http.Router<Text>) {
  router.read("GET /trades", list)
  router.read("GET /trades/:id", show)
  router.write("POST /trades", make_offer)
  router.write("POST /trades/:id/:step", answer)
}

data Shirt { number: Int, name: Text }
data SwapReply { give: Shirt, get: Shirt }

data TradeReply is Json {
  id: Text,
  status: Status,
  from: TeamLabel,
  to: TeamLabel,
  swaps: List<SwapReply>,
}

// `more` is true, or else it's left out.
data TradesReply is Json { trades: List<TradeReply>, more: Bool? }

fn reply(state: State, id: Str, trade: Trade) -> TradeReply {
  offer = trade.offer
  TradeReply {
    id,
    status: state.status_of(trade),
    from: games.label(state, offer.from.team),
    to: games.label(state, offer.to.team),
    swaps: List.filled_by(offer.swaps.size, i => SwapReply {
      give: Shirt { number: offer.swaps[i].give, name: offer.from.players[i].name },
      get: Shirt { number: offer.swaps[i].get, name: offer.to.players[i].name },
    }),
  }
}

// An empty `before` is an id that no trade has.
data PageQuery { before: Text? }
PageQuery is http.Query { null_is_none = false }

fn list(caller: SignedIn<Text>, request: Request, query: PageQuery) -> TradesReply {
  database.read(request, state => {
    page = access.visible_trades(state, access.viewer_for(caller), query.before)
    TradesReply {
      trades: page.trades.map(((id, trade)) => reply(state, id, trade)),
      more: if page.has_more { true } else { none },
    }
  })
}

fn show(caller: SignedIn<Text>, id: Str) -> TradeReply {
  state = database.state()
  reply(state, id, access.visible_trade(state, access.viewer_for(caller), id))
}

data NewOffer is Json { to: Text, swaps: Swaps }

fn make_offer(caller: SignedIn<Text>, request: Request, new: NewOffer) -> Response {
  database.write(request, caller, (state, tx) => {
    from = access.own_team(state, access.writer_for(tx))
    if new.to == from {
      fail error.bad_request("That's your own team.", code: "own_team")
    }

    if not state.teams.has(new.to) {
      fail error.bad_request("There's no such team.", code: "unknown_team")
    }

    if state.season_under_way() is some((_, season))
        and not (season.teams.has(from) and season.teams.has(new.to)) {
      fail error.conflict("Both teams must be in the season under way.", code: "not_in_season")
    }

    offer = Offer {
      from: party(state, from, new.swaps.map(swap => swap.give)),
      to: party(state, new.to, new.swaps.map(swap => swap.get)),
      swaps: new.swaps,
    }

    _ = rosters_after(state, offer)
    (id, trade) = (tx.new_id(), Trade { offer })
    state.trades.insert(id, trade)
    Created(reply(state, id, trade)).respond()
  })
}

fn party(state: State, team: Str, numbers: [Number]) -> Party {
  roster = state.roster(team)
  offered = numbers.map(number => OfferedPlayer {
    name: roster.name_of(number),
    turnover: state.turnover(team, number),
  })

  Party { team, manager: state.team(team).manager, players: offered }
}

// Fails if the trade would leave two teammates with one name.
fn rosters_after(state: State, offer: Offer) -> Rosters {
  var rosters = Rosters { ours: state.roster(offer.from.team), theirs: state.roster(offer.to.team) }
  rosters.exchange(offer.swaps)
  if rosters.have_namesakes() {
    fail error.conflict("Two teammates would have the same name.", code: "same_name")
  }

  rosters
}

table Step | who: access.TradeRole | from: Status | to: Status {
  withdraw | :offering_manager     | :offered     | :withdrawn
  decline  | :other_manager        | :offered     | :declined
  accept   | :other_manager        | :offered     | :accepted
  veto     | :commissioner         | :accepted    | :vetoed
  approve  | :commissioner         | :accepted    | :done
}

Step is Json

fn answer(caller: SignedIn<Text>, request: Request, id: Str, step: Step) -> Response {
  database.write(request, caller, (state, tx) => {
    var trade = access.trade_to_answer(state, tx, id, step.who)
    status = state.status_of(trade)
    if status != step.from {
      fail error.conflict("The trade is {status}, and not {step.from}.", code: "wrong_status")
    }

    trade.stage = step.to
    state.trades.put(id, trade)
    if step is :approve { move_players(edit state, trade.offer) }
    http.json_of(200, reply(state, id, trade))
  })
}

fn move_players(edit state: State, offer: Offer) {
  claim if succeeds { has_traded(old state, state, offer) }

  rosters = rosters_after(state, offer)
  replace_players(edit state, offer.from.team, offer.swaps.map(swap => swap.give), rosters.ours)
  replace_players(edit state, offer.to.team, offer.swaps.map(swap => swap.get), rosters.theirs)
}

// Does one team's half of a trade.
fn replace_players(edit state: State, team: Str, leaving: [Number], roster: Roster) {
  proved require state.rosters.row(team) is not none
  claim state.rosters.row(team) == roster and keeps_record(old state, state, team, leaving)
  claim differs_only_in_players_and_trades(old state, state)
  claim every other: Text { other == team or is_bystander(old state, state, other) }
  claim turns_over(old state, state, team, number => leaving.has(number))

  if state.season_under_way() is some((season, _)) {
    var totals = state.totals_of(season, team)
    totals.close_lines(state.roster(team), leaving)
    state.totals.put((season, team), totals)
  }

  state.change_players(team, roster)
  state.void_trades(team, number => leaving.has(number))
}
