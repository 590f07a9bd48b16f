// Exchanges players between two rosters.
import ./counting { has_no_repeats }
import ./players { Batter, Number, Pitcher, Roster, batter_count }

// `give` is a number on our team, and `get` is one on theirs.
pub data Swap { give: Number, get: Number }
  where (give <= batter_count) == (get <= batter_count),
    "must be a batter for a batter (1 to 13), or a pitcher for a pitcher (14 to 22)"

pub type Swaps = List<Swap>
  where 1 <= it.size <= 5, "must be one to five swaps",
    has_nobody_twice(it), "can't name a player twice"

fn has_nobody_twice(swaps: [Swap]) -> Bool {
  every i in 0..swaps.size {
    every j in 0..i {
      swaps[i].give != swaps[j].give and swaps[i].get != swaps[j].get
    }
  }
}

pub data Rosters { ours: Roster, theirs: Roster }

// Each player takes the number of the one who is swapped for them, and keeps all else.
pub fn Rosters.exchange(edit self, swaps: Swaps) {
  claim @are_exchanged(old self, swaps)
  claim @have_same_people(old self)

  for done, swap in swaps {
    invariant @are_exchanged(old self, swaps[..done])
    invariant @have_same_people(old self)

    @exchange_pair(swap)
  }
}

fn Rosters.exchange_pair(edit self, swap: Swap) {
  claim @have_same_people(old self)

  Swap { give, get } = swap
  if give <= batter_count {
    leaving = Batter { ..@ours.batter(give), number: get }
    @ours.batter(give) = Batter { ..@theirs.batter(get), number: give }
    @theirs.batter(get) = leaving
  } else {
    leaving = Pitcher { ..@ours.pitcher(give), number: get }
    @ours.pitcher(give) = Pitcher { ..@theirs.pitcher(get), number: give }
    @theirs.pitcher(get) = leaving
  }
}

// Whether two teammates share a full name, which would make an account of a game ambiguous.
pub fn Rosters.have_namesakes(self) -> Bool {
  not has_no_repeats(@ours.names()) or not has_no_repeats(@theirs.names())
}

// Whether just these players have changed places, alike in all but number.
pub spec fn Rosters.are_exchanged(self, before: Rosters, swaps: [Swap]) -> Bool {
  opaque

  (every swap in swaps {
    has_moved(before.theirs, swap.get, @ours, swap.give)
      and has_moved(before.ours, swap.give, @theirs, swap.get)
  })
    and every number: Number {
      (swaps.any(swap => swap.give == number) or has_stayed(before.ours, @ours, number))
        and (swaps.any(swap => swap.get == number) or has_stayed(before.theirs, @theirs, number))
    }
}

spec fn has_moved(from: Roster, was: Number, to: Roster, number: Number) -> Bool {
  if number <= 13 {
    was <= 13 and to.batters[number - 1] == Batter { ..from.batters[was - 1], number }
  } else {
    was > 13 and to.pitchers[number - 14] == Pitcher { ..from.pitchers[was - 14], number }
  }
}

spec fn has_stayed(before: Roster, after: Roster, number: Number) -> Bool {
  if number <= 13 {
    after.batters[number - 1] == before.batters[number - 1]
  } else {
    after.pitchers[number - 14] == before.pitchers[number - 14]
  }
}

// Nobody is made, lost or altered: numbers aside, the two teams have as many players of each
// description as they had.
pub spec fn Rosters.have_same_people(self, before: Rosters) -> Bool {
  opaque

  (every batter: Batter { @batters_like(batter) == before.batters_like(batter) })
    and every pitcher: Pitcher { @pitchers_like(pitcher) == before.pitchers_like(pitcher) }
}

spec fn Rosters.batters_like(self, batter: Batter) -> Int {
  @ours.batters.count(it => it == Batter { ..batter, number: it.number })
    + @theirs.batters.count(it => it == Batter { ..batter, number: it.number })
}

spec fn Rosters.pitchers_like(self, pitcher: Pitcher) -> Int {
  @ours.pitchers.count(it => it == Pitcher { ..pitcher, number: it.number })
    + @theirs.pitchers.count(it => it == Pitcher { ..pitcher, number: it.number })
}
