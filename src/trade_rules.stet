// What a trade does, and when one is void. `State.rules` proves these of every change. Nothing here
// runs.
part of state

spec fn approves(before: State, after: State, id: Text) -> Bool {
  after.trades.row(id)?.status is some(:done) and before.trades.row(id)?.status is not some(:done)
}

spec fn makes_trade(before: State, after: State) -> Bool {
  any id: Text { approves(before, after, id) }
}

// The change that marks a trade as done does all of it.
spec fn carries_out_trades(before: State, after: State) -> Bool {
  every id: Text {
    if approves(before, after, id) and after.trades.row(id) is some(trade) {
      has_traded(before, after, trade.offer)
    }
  }
}

pub spec fn has_traded(before: State, after: State, offer: Offer) -> Bool {
  (from, to) = (offer.from.team, offer.to.team)
  was = before.rosters_in(offer) else return false
  now = after.rosters_in(offer) else return false
  now.are_exchanged(was, offer.swaps)
    and now.have_same_people(was)
    and keeps_record(before, after, from, offer.swaps.map(swap => swap.give))
    and keeps_record(before, after, to, offer.swaps.map(swap => swap.get))
    and has_same_games_and_plans(before, after)
    and every team: Text {
      team == from or team == to or is_bystander(before, after, team)
    }
}

spec fn State.rosters_in(self, offer: Offer) -> Rosters? {
  Rosters { ours: try @rosters.row(offer.from.team), theirs: try @rosters.row(offer.to.team) }
}

// The leavers' lines are closed in the season under way, and no other. The team's roster is saved,
// unless an earlier trade has saved one for the next night.
pub spec fn keeps_record(before: State, after: State, team: Text, leaving: [Number]) -> Bool {
  roster = before.rosters.row(team) else return false
  (every season: Int {
    if before.is_under_way(season) {
      before.totals.row((season, team)) is some(was)
        and after.totals.row((season, team)) is some(now)
        and now.closes_lines(was, roster, leaving)
    } else {
      after.totals.row((season, team)) == before.totals.row((season, team))
    }
  })
    and every key: (Text, Int, Int) {
      if key.0 == team {
        saved = before.former_rosters.row(key)
        if saved is none and before.is_next_night(key.1, key.2) {
          after.former_rosters.row(key) == roster
        } else {
          after.former_rosters.row(key) == saved
        }
      }
    }
}

spec fn State.is_under_way(self, number: Int) -> Bool {
  number == @seasons.count_in(:all)
    and @seasons.row(number) is some(season)
    and season.nights_played < season.nights.size
}

spec fn State.is_next_night(self, number: Int, night: Int) -> Bool {
  latest = @seasons.count_in(:all)
  if @is_under_way(latest) {
    number == latest and @seasons.row(latest) is some(season) and night == season.nights_played + 1
  } else {
    number == latest + 1 and night == 1
  }
}

pub spec fn has_same_games_and_plans(before: State, after: State) -> Bool {
  identical(after.teams, before.teams)
    and identical(after.plans, before.plans)
    and identical(after.seasons, before.seasons)
    and identical(after.games, before.games)
    and identical(after.scorebooks, before.scorebooks)
}

pub spec fn is_bystander(before: State, after: State, team: Text) -> Bool {
  after.rosters.row(team) == before.rosters.row(team)
    and (every season: Int {
      after.totals.row((season, team)) == before.totals.row((season, team))
    })
    and every key: (Text, Int, Int) {
      key.0 != team or after.former_rosters.row(key) == before.former_rosters.row(key)
    }
}

// A new offer names the players who wear its numbers.
spec fn offers_name_their_players(before: State, after: State) -> Bool {
  every id: Text {
    if before.trades.row(id) is none and after.trades.row(id)?.offer is some(offer) {
      after.rosters_in(offer) is some(rosters) and every i, swap in offer.swaps {
        offer.from.players[i] == rosters.ours.name_of(swap.give)
          and offer.to.players[i] == rosters.theirs.name_of(swap.get)
      }
    }
  }
}

// No trade stays open once it's overtaken, and none is voided otherwise.
spec fn voids_overtaken_trades(before: State, after: State) -> Bool {
  every id: Text {
    if before.trades.row(id) is some(was) and after.trades.row(id) is some(now) {
      (if now.status is :offered | :accepted { not is_overtaken(before, after, was.offer) })
        and if now.status is :void and was.status is not :void {
          is_overtaken(before, after, was.offer)
        }
    }
  }
}

// One of the offer's teams has changed hands, or one of its players has been traded.
spec fn is_overtaken(before: State, after: State, offer: Offer) -> Bool {
  changes_hands(before, after, offer.from.team)
    or changes_hands(before, after, offer.to.team)
    or any id: Text {
      approves(before, after, id)
        and after.trades.row(id) is some(made)
        and offer.overlaps(made.offer)
    }
}

spec fn changes_hands(before: State, after: State, team: Text) -> Bool {
  before.teams.row(team) is some(was) and after.teams.row(team)?.manager != was.manager
}

pub spec fn Offer.overlaps(self, other: Offer) -> Bool {
  any swap in other.swaps {
    @has_player(other.from.team, swap.give) or @has_player(other.to.team, swap.get)
  }
}

pub spec fn Offer.has_player(self, team: Text, number: Number) -> Bool {
  any swap in @swaps {
    (team, number) == (@from.team, swap.give) or (team, number) == (@to.team, swap.get)
  }
}

// Just the open trades that are affected have been voided.
pub spec fn are_voided(before: Trades, after: Trades, is_affected: fn(Offer) -> Bool) -> Bool {
  after.has_same_origin(before) and every id: Text {
    if before.row(id) is some(was)
        and was.status is :offered | :accepted
        and is_affected(was.offer) {
      after.row(id) == Trade { ..was, status: :void }
    } else {
      identical(after.row(id), before.row(id))
    }
  }
}
