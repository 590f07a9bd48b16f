// A trade as it's saved, and how an open one becomes void.
part of state

// `turnover` was that of the player's shirt, so it tells them from whoever wears it later.
pub data OfferedPlayer { name: Text, turnover: Int }

// One side of an offer as it was when the offer was made, with its player for each swap.
pub data Party { team: Text, manager: Text, players: List<OfferedPlayer> }

pub data Offer { from: Party, to: Party, swaps: Swaps }
  where from.team != to.team, from.players.size == swaps.size, to.players.size == swaps.size

pub type Status = offered | withdrawn | declined | accepted | vetoed | done | void

// `stage` is where its last step left it. `State.status_of` says whether it's void.
pub data Trade { offer: Offer, stage: Status = :offered } where stage is not :void

pub fn Trade.is_public(self) -> Bool { @stage is :accepted | :vetoed | :done }

// A trade is in just one of these. `private_to` has its two managers' ids.
pub data TradeIndexes { is_public: store.Index<Bool>, private_to: store.Index<Text> }

pub TradeIndexes is store.Indexes<Text, Trade> {
  fn add_keys(edit self, _id: Text, trade: Trade) {
    if trade.is_public() {
      @is_public.add(true)
    } else {
      @private_to.add(trade.offer.from.manager)
      @private_to.add(trade.offer.to.manager)
    }
  }
}

// A shirt has no row until its first turnover.
pub fn State.turnover(self, team_id: Str, number: Number) -> Int {
  @turnovers.get((team_id, number)) else 0
}

// Voids the open trades of the team's players whose numbers are affected.
pub fn State.void_trades(edit self, team_id: Str, is_affected: pure fn(Number) -> Bool) {
  claim identical(self, State { ..old self, turnovers: @turnovers })
  claim every team: Text {
    turns_over(old self, self, team, it => team == team_id and is_affected(it))
  }

  for number in 1..players.roster_size + 1 {
    invariant every team: Text {
      turns_over(old self, self, team, it => team == team_id and it < number and is_affected(it))
    }

    if is_affected(number) {
      @turnovers.put((team_id, number), @turnover(team_id, number) + 1)
    }
  }
}

pub fn State.status_of(self, trade: Trade) -> Status {
  Offer { from, to, .. } = trade.offer
  is_current = every i, swap in trade.offer.swaps {
    from.players[i].turnover == @turnover(from.team, swap.give)
      and to.players[i].turnover == @turnover(to.team, swap.get)
  }

  if trade.stage is :offered | :accepted and not is_current { :void } else { trade.stage }
}
