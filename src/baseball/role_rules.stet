// What a listing should say, for the claims. Nothing here runs.
part of roles

// Whether it has just the roster's players, unaltered and in order.
pub spec fn Listing.has_players_of(self, roster: Roster) -> Bool {
  @batters.size == roster.batters.size
    and @pitchers.size == roster.pitchers.size
    and (every i, listed in @batters { listed.player.value == roster.batters[i] })
    and every i, listed in @pitchers { listed.player.value == roster.pitchers[i] }
}

pub spec fn Listing.has_roles_of(self, roster: Roster, lineup: Lineup) -> Bool {
  (every batter in @batters { batter.fits(lineup.batting_order) })
    and every pitcher in @pitchers { pitcher.fits(roster, lineup) }
}

spec fn ListedBatter.fits(self, order: [BatterNumber]) -> Bool {
  number = @player.value.number
  match (@role, @slot) {
    (some(:lineup), some(slot)) => 1 <= slot <= order.size and order[slot - 1] == number
    (some(:bench), none) => not order.has(number)
    else => false
  }
}

spec fn ListedPitcher.fits(self, roster: Roster, lineup: Lineup) -> Bool {
  number = @player.value.number
  (if lineup.rotation.has(number) { @role is some(:rotation) } else { @role is some(:bullpen) })
    and if lineup.is_next_up(roster, number) { @starts_next == true } else { @starts_next is none }
}

// Those whom a listing says will start are just those who start a game from its roster and lineup.
pub proof fn shown_players_start(
  listing: Listing,
  roster: Roster,
  lineup: Lineup,
  starters: Starters,
) {
  require listing.has_roles_of(roster, lineup), lineup.calls_for(roster, starters)
  claim every batter in listing.batters {
    every at, number in starters.batting_order {
      (batter.slot == at + 1) == (batter.player.value.number == number)
    }
  }

  claim every pitcher in listing.pitchers {
    (pitcher.starts_next == true) == (pitcher.player.value.number == starters.pitcher)
  }
}
