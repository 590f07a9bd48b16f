// Exchanges players between two rosters.
import ./players { Batter, Number, Pitcher, Roster, batter_count }
import ./side { has_no_repeats }

// `give` is a number on our team, and `get` is one on theirs.
pub data Swap { give: Number, get: Number }
  where (give <= batter_count) == (get <= batter_count),
    "must be a batter for a batter (1 to 13), or a pitcher for a pitcher (14 to 22)"

pub type Swaps = List<Swap>
  where 1 <= it.size <= 5, "must be one to five swaps",
    has_nobody_twice(it), "can't name a player twice"

fn has_nobody_twice(swaps: [Swap]) -> Bool {
  every i in 0..swaps.size {
    every j in 0..i {
      swaps[i].give != swaps[j].give and swaps[i].get != swaps[j].get
    }
  }
}

pub data Rosters { ours: Roster, theirs: Roster }

// Each player takes the number of the one who is swapped for them, and keeps all else.
pub fn Rosters.exchange(edit self, swaps: Swaps) {
  for swap in swaps { @exchange_pair(swap) }
}

fn Rosters.exchange_pair(edit self, swap: Swap) {
  Swap { give, get } = swap
  if give <= batter_count {
    leaving = Batter { ..@ours.batter(give), number: get }
    @ours.batter(give) = Batter { ..@theirs.batter(get), number: give }
    @theirs.batter(get) = leaving
  } else {
    leaving = Pitcher { ..@ours.pitcher(give), number: get }
    @ours.pitcher(give) = Pitcher { ..@theirs.pitcher(get), number: give }
    @theirs.pitcher(get) = leaving
  }
}

// Whether two teammates share a full name, which would make an account of a game ambiguous.
pub fn Rosters.have_namesakes(self) -> Bool {
  not has_no_repeats(@ours.names()) or not has_no_repeats(@theirs.names())
}
