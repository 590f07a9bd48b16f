// The record of a game, from which its score, its account and the players' totals all come.
part scorebook_rules

import json { Json }
import ./counting { one_if }
import ./inning { Outcome }
import ./instructions { Action }
import ./players { BatterNumber, Number, PitcherNumber, Pitches, Rating, Roster }

pub type Club = away | home

pub table Club.other(self) -> Club {
  :away => :home
  :home => :away
}

pub data Runners {
  first: BatterNumber? = none,
  second: BatterNumber? = none,
  third: BatterNumber? = none,
}

// `outs` and `on_base` are as the play left them.
pub data Play {
  batter: BatterNumber,
  pitcher: PitcherNumber,
  outcome: Outcome,
  pitches: Pitches,
  scored: List<BatterNumber>,
  put_out: List<BatterNumber>,
  outs: Int,
  on_base: Runners,
}

// `instruction` says which of the manager's was used, counting from 1.
pub data Substitution {
  club: Club,
  action: Action,
  leaving: Number,
  entering: Number,
  instruction: Int,
}

pub type Event = play(Play) | substitution(Substitution)
pub Event is Json { tag = :member("type") }

pub data Half {
  inning: Int,
  batting: Club,
  batters: Size,
  outs: Size,
  runs: Size,
  left_on_base: Size,
  events: List<Event>,
}

pub data Starters { batting_order: List<BatterNumber>, pitcher: PitcherNumber }

pub data Scorebook { away_starters: Starters, home_starters: Starters, halves: List<Half> }
pub Scorebook is Json

pub data Score { away: Int, home: Int }
pub Score is Json

pub fn Scorebook.score(self) -> Score {
  claim result.away == runs_by(@halves, :away) and result.home == runs_by(@halves, :home)

  Score { away: @runs(:away), home: @runs(:home) }
}

pub fn Scorebook.runs(self, club: Club) -> Int {
  @halves.sum(half => if half.batting == club { half.runs } else { 0 })
}

pub fn Scorebook.starters(self, club: Club) -> read Starters {
  match club {
    :away => @away_starters
    :home => @home_starters
  }
}
