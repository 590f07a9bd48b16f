// What a trade does, and when one is void. `State.rules` proves these of every change. Nothing here
// runs.
part of state

spec fn approves(before: State, after: State, id: Text) -> Bool {
  after.trades.row(id)?.stage is some(:done) and before.trades.row(id)?.stage is not some(:done)
}

spec fn makes_trade(before: State, after: State) -> Bool {
  any id: Text { approves(before, after, id) }
}

// The change that marks a trade as done does all of it.
spec fn carries_out_trades(before: State, after: State) -> Bool {
  every id: Text {
    if approves(before, after, id) and after.trades.row(id) is some(trade) {
      has_traded(before, after, trade.offer)
    }
  }
}

pub spec fn has_traded(before: State, after: State, offer: Offer) -> Bool {
  (from, to) = (offer.from.team, offer.to.team)
  was = before.rosters_in(offer) else return false
  now = after.rosters_in(offer) else return false
  now.are_exchanged(was, offer.swaps)
    and now.have_same_people(was)
    and keeps_record(before, after, from, offer.swaps.map(swap => swap.give))
    and keeps_record(before, after, to, offer.swaps.map(swap => swap.get))
    and turns_over(before, after, from, number => offer.has_player(from, number))
    and turns_over(before, after, to, number => offer.has_player(to, number))
    and differs_only_in_players_and_trades(before, after)
    and every team: Text {
      team == from or team == to or is_bystander(before, after, team)
    }
}

spec fn State.rosters_in(self, offer: Offer) -> Rosters? {
  Rosters { ours: try @rosters.row(offer.from.team), theirs: try @rosters.row(offer.to.team) }
}

// The leavers' lines are closed in the season under way, and no other. The team's roster is saved,
// unless an earlier trade has saved one for the next night.
pub spec fn keeps_record(before: State, after: State, team: Text, leaving: [Number]) -> Bool {
  roster = before.rosters.row(team) else return false
  (every season: Int {
    if before.is_under_way(season) {
      before.totals.row((season, team)) is some(was)
        and after.totals.row((season, team)) is some(now)
        and now.closes_lines(was, roster, leaving)
    } else {
      after.totals.row((season, team)) == before.totals.row((season, team))
    }
  })
    and every key: (Text, Int, Int) {
      if key.0 == team {
        saved = before.former_rosters.row(key)
        if saved is none and before.is_next_night(key.1, key.2) {
          after.former_rosters.row(key) == roster
        } else {
          after.former_rosters.row(key) == saved
        }
      }
    }
}

spec fn State.is_under_way(self, number: Int) -> Bool {
  number == @seasons.count_in(:all)
    and @seasons.row(number) is some(season)
    and season.nights_played < season.nights.size
}

spec fn State.is_next_night(self, number: Int, night: Int) -> Bool {
  latest = @seasons.count_in(:all)
  if @is_under_way(latest) {
    number == latest and @seasons.row(latest) is some(season) and night == season.nights_played + 1
  } else {
    number == latest + 1 and night == 1
  }
}

// What may differ is the rosters, their former copies, the totals, the trades and the turnovers.
pub spec fn differs_only_in_players_and_trades(before: State, after: State) -> Bool {
  identical(after.teams, before.teams)
    and identical(after.plans, before.plans)
    and identical(after.seasons, before.seasons)
    and identical(after.games, before.games)
    and identical(after.scorebooks, before.scorebooks)
}

pub spec fn is_bystander(before: State, after: State, team: Text) -> Bool {
  after.rosters.row(team) == before.rosters.row(team)
    and turns_over(before, after, team, _ => false)
    and (every season: Int {
      after.totals.row((season, team)) == before.totals.row((season, team))
    })
    and every key: (Text, Int, Int) {
      key.0 != team or after.former_rosters.row(key) == before.former_rosters.row(key)
    }
}

// A new offer names the players who wear its numbers.
spec fn offers_name_their_players(before: State, after: State) -> Bool {
  every id: Text {
    if before.trades.row(id) is none and after.trades.row(id)?.offer is some(offer) {
      after.rosters_in(offer) is some(rosters) and every i, swap in offer.swaps {
        offer.from.players[i].name == rosters.ours.name_of(swap.give)
          and offer.from.players[i].turnover == after.turnover(offer.from.team, swap.give)
          and offer.to.players[i].name == rosters.theirs.name_of(swap.get)
          and offer.to.players[i].turnover == after.turnover(offer.to.team, swap.get)
      }
    }
  }
}

spec fn counts_turnovers(before: State, after: State) -> Bool {
  every team: Text {
    turns_over(
      before,
      after,
      team,
      number => has_new_player_or_manager(before, after, team, number),
    )
  }
}

// So an open trade becomes void just when one of its shirts gets a new player or a new manager, and
// then it stays void.
pub proof fn is_voided_for_good(before: State, after: State, trade: Trade) {
  require counts_turnovers(before, after), before.has_reached_turnovers_of(trade.offer)
  claim after.has_reached_turnovers_of(trade.offer)
  claim if before.status_of(trade) is :offered | :accepted
      and is_overtaken(before, after, trade.offer) {
    after.status_of(trade) is :void
  } else {
    after.status_of(trade) == before.status_of(trade)
  }
}

// None of the offer's turnovers is still to come. That's so of a new offer, and it stays so.
spec fn State.has_reached_turnovers_of(self, offer: Offer) -> Bool {
  every i, swap in offer.swaps {
    offer.from.players[i].turnover <= @turnover(offer.from.team, swap.give)
      and offer.to.players[i].turnover <= @turnover(offer.to.team, swap.get)
  }
}

spec fn is_overtaken(before: State, after: State, offer: Offer) -> Bool {
  any swap in offer.swaps {
    has_new_player_or_manager(before, after, offer.from.team, swap.give)
      or has_new_player_or_manager(before, after, offer.to.team, swap.get)
  }
}

// The team has changed hands, or its player with this number has been traded.
spec fn has_new_player_or_manager(before: State, after: State, team: Text, number: Number) -> Bool {
  (before.teams.row(team) is some(was) and after.teams.row(team)?.manager != was.manager)
    or any id: Text {
      approves(before, after, id)
        and after.trades.row(id) is some(made)
        and made.offer.has_player(team, number)
    }
}

pub spec fn Offer.has_player(self, team: Text, number: Number) -> Bool {
  any swap in @swaps {
    (team, number) == (@from.team, swap.give) or (team, number) == (@to.team, swap.get)
  }
}

pub spec fn turns_over(
  before: State,
  after: State,
  team: Text,
  is_affected: fn(Number) -> Bool,
) -> Bool {
  every number: Number {
    after.turnover(team, number) == before.turnover(team, number) + one_if(is_affected(number))
  }
}
