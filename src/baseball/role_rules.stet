// What a listing should say, for the claims. Nothing here runs.
part of roles

// Whether it has just the roster's players, unaltered and in order.
pub spec fn Listing.has_players_of(self, roster: Roster) -> Bool {
  @batters.size == roster.batters.size
    and @pitchers.size == roster.pitchers.size
    and (every i, listed in @batters { listed.player.value == roster.batters[i] })
    and every i, listed in @pitchers { listed.player.value == roster.pitchers[i] }
}

pub spec fn Listing.has_roles_of(self, roster: Roster, lineup: Lineup) -> Bool {
  (every batter in @batters { batter.fits(lineup.batting_order) })
    and every pitcher in @pitchers { pitcher.fits(roster, lineup) }
}

spec fn ListedBatter.fits(self, order: [BatterNumber]) -> Bool {
  number = @player.value.number
  match (@role, @slot) {
    (some(:lineup), some(slot)) => 1 <= slot <= order.size and order[slot - 1] == number
    (some(:bench), none) => not order.has(number)
    else => false
  }
}

spec fn ListedPitcher.fits(self, roster: Roster, lineup: Lineup) -> Bool {
  number = @player.value.number
  (if lineup.rotation.has(number) { @role is some(:rotation) } else { @role is some(:bullpen) })
    and if lineup.is_next_up(roster, number) { @starts_next == true } else { @starts_next is none }
}
