// Lists a roster's players with what a lineup has each of them do.
part role_rules

import format { Flat }
import json { Json }
import ./plan { Lineup }
import ./players { Batter, BatterNumber, Pitcher, Roster }
import ./scorebook { Starters }

pub type BatterRole = lineup | bench
pub type PitcherRole = rotation | bullpen

// `slot` is a place in the batting order, counting from 1.
pub data ListedBatter { player: Flat<Batter>, role: BatterRole? = none, slot: Int? = none }

// `starts_next` is true or none, so that only the starter's JSON has it.
pub data ListedPitcher {
  player: Flat<Pitcher>,
  role: PitcherRole? = none,
  starts_next: Bool? = none,
}

pub data Listing { batters: List<ListedBatter>, pitchers: List<ListedPitcher> }
pub Listing is Json

pub fn Listing.without_roles(roster: Roster) -> Listing {
  claim result.has_players_of(roster)

  Listing {
    batters: roster.batters.map(batter => ListedBatter { player: Flat(batter) }),
    pitchers: roster.pitchers.map(pitcher => ListedPitcher { player: Flat(pitcher) }),
  }
}

pub fn Listing.with_roles(roster: Roster, lineup: Lineup) -> Listing {
  claim result.has_players_of(roster) and result.has_roles_of(roster, lineup)

  starter = lineup.starter(roster)
  Listing {
    batters: roster.batters.map(batter => match lineup.batting_order.find(batter.number) {
      some(index) => ListedBatter { player: Flat(batter), role: :lineup, slot: index + 1 }
      none => ListedBatter { player: Flat(batter), role: :bench }
    }),
    pitchers: roster.pitchers.map(pitcher => ListedPitcher {
      player: Flat(pitcher),
      role: if lineup.rotation.has(pitcher.number) { :rotation } else { :bullpen },
      starts_next: if pitcher.number == starter { true } else { none },
    }),
  }
}
