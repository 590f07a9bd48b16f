// What each of the totals counts, for the claims on `add_game` and `close_lines`. These call none
// of the code that adds them up.
part of totals

pub type BattingStat =
  | games
  | plate_appearances
  | at_bats
  | hits
  | doubles
  | triples
  | home_runs
  | walks
  | strikeouts
  | runs
  | runs_batted_in

// This leaves out runs. Only their sum is proved, and not which pitcher is charged with each.
pub type PitchingStat =
  | games
  | starts
  | batters_faced
  | pitches
  | outs
  | hits
  | home_runs
  | walks
  | strikeouts

// Whether these are the totals from `before`, and just what the scorebook credits to the club.
pub spec fn Totals.adds_game(self, before: Totals, book: Scorebook, club: Club) -> Bool {
  opaque

  starters = if club is :away { book.away_starters } else { book.home_starters }
  (every number: BatterNumber {
    every stat: BattingStat {
      started = if stat is :games { starters.batting_order.count(it => it == number) } else { 0 }
      @batted(number, stat)
        == before.batted(number, stat) + started + batting_in(book.halves, club, number, stat)
    }
  })
    and (every number: PitcherNumber {
      every stat: PitchingStat {
        started = one_if(starters.pitcher == number and stat is :games | :starts)
        @pitched(number, stat)
          == before.pitched(number, stat) + started + pitching_in(book.halves, club, number, stat)
      }
    })
    and @runs_allowed() == before.runs_allowed() + runs_against(book.halves, club)
    and @traded_batters == before.traded_batters
    and @traded_pitchers == before.traded_pitchers
}

spec fn Totals.adds_batting(self, before: Totals, events: [Event], club: Club) -> Bool {
  @pitching == before.pitching and every number: BatterNumber {
    every stat: BattingStat {
      @batted(number, stat)
        == before.batted(number, stat)
          + events.sum(event => batting_credit(event, club, number, stat))
    }
  }
}

spec fn Totals.adds_runs(self, before: Totals, scored: [BatterNumber]) -> Bool {
  @pitching == before.pitching and every number: BatterNumber {
    every stat: BattingStat {
      runs = if stat is :runs { scored.count(runner => runner == number) } else { 0 }
      @batted(number, stat) == before.batted(number, stat) + runs
    }
  }
}

spec fn Totals.adds_pitching(self, before: Totals, events: [Event]) -> Bool {
  @batting == before.batting
    and @runs_allowed() == before.runs_allowed() + scorebook.runs_in(events)
    and every number: PitcherNumber {
      every stat: PitchingStat {
        @pitched(number, stat)
          == before.pitched(number, stat)
            + events.sum(event => pitching_credit(event, number, stat))
      }
    }
}

spec fn Totals.adds_runs_allowed(self, before: Totals, runs: Int) -> Bool {
  @batting == before.batting
    and @runs_allowed() == before.runs_allowed() + runs
    and every number: PitcherNumber {
      every stat: PitchingStat { @pitched(number, stat) == before.pitched(number, stat) }
    }
}

spec fn batting_in(halves: [Half], club: Club, number: Int, stat: BattingStat) -> Int {
  halves.sum(half => if half.batting == club {
    half.events.sum(event => batting_credit(event, club, number, stat))
  } else {
    0
  })
}

spec fn pitching_in(halves: [Half], club: Club, number: Int, stat: PitchingStat) -> Int {
  halves.sum(half => if half.batting == club {
    0
  } else {
    half.events.sum(event => pitching_credit(event, number, stat))
  })
}

spec fn runs_against(halves: [Half], club: Club) -> Int {
  halves.sum(half => if half.batting == club { 0 } else { scorebook.runs_in(half.events) })
}

spec fn batting_credit(event: Event, club: Club, number: Int, stat: BattingStat) -> Int {
  :play(play) =
    event else return one_if(stat is :games and scorebook.brings_in(event, club, number))
  if stat is :runs { return play.scored.count(runner => runner == number) }
  if play.batter != number { return 0 }
  match stat {
    :games | :runs => 0
    :plate_appearances => 1
    :at_bats => one_if(play.outcome is not :walk and play.outcome is not :sacrifice_fly)
    :hits => one_if(play.outcome is :single | :double | :triple | :home_run)
    :doubles => one_if(play.outcome is :double)
    :triples => one_if(play.outcome is :triple)
    :home_runs => one_if(play.outcome is :home_run)
    :walks => one_if(play.outcome is :walk)
    :strikeouts => one_if(play.outcome is :strikeout)
    :runs_batted_in => if play.outcome is :double_play { 0 } else { play.scored.size }
  }
}

spec fn pitching_credit(event: Event, number: Int, stat: PitchingStat) -> Int {
  match event {
    :substitution(made) =>
      one_if(stat is :games and made.action is :replace_pitcher and made.entering == number)
    :play(play) if play.pitcher != number => 0
    :play(play) => match stat {
      :games | :starts => 0
      :batters_faced => 1
      :pitches => play.pitches
      :outs => play.put_out.size
      :hits => one_if(play.outcome is :single | :double | :triple | :home_run)
      :home_runs => one_if(play.outcome is :home_run)
      :walks => one_if(play.outcome is :walk)
      :strikeouts => one_if(play.outcome is :strikeout)
    }
  }
}

spec fn Totals.batted(self, number: BatterNumber, stat: BattingStat) -> Int {
  line = @batting[number - 1]
  match stat {
    :games => line.games
    :plate_appearances => line.plate_appearances
    :at_bats => line.at_bats
    :hits => line.hits
    :doubles => line.doubles
    :triples => line.triples
    :home_runs => line.home_runs
    :walks => line.walks
    :strikeouts => line.strikeouts
    :runs => line.runs
    :runs_batted_in => line.runs_batted_in
  }
}

spec fn Totals.pitched(self, number: PitcherNumber, stat: PitchingStat) -> Int {
  line = @pitching[number - 14]
  match stat {
    :games => line.games
    :starts => line.starts
    :batters_faced => line.batters_faced
    :pitches => line.pitches
    :outs => line.outs
    :hits => line.hits
    :home_runs => line.home_runs
    :walks => line.walks
    :strikeouts => line.strikeouts
  }
}

spec fn Totals.runs_allowed(self) -> Int { @pitching.sum(line => line.runs) }

// Whether the leavers' numbers start again from zero, and their lines that have a game in them now
// follow the other traded ones, by number.
pub spec fn Totals.closes_lines(self, before: Totals, roster: Roster, leaving: [Number]) -> Bool {
  opaque

  @closes_batters(before, roster, leaving, 14) and @closes_pitchers(before, roster, leaving, 23)
}

spec fn Totals.closes_batters(
  self,
  before: Totals,
  roster: Roster,
  leaving: [Number],
  below: Int,
) -> Bool {
  @traded_batters == before.batters_gone(roster, leaving, below) and every number: BatterNumber {
    @batting[number - 1]
      == if number < below and leaving.has(number) {
        Batting {}
      } else {
        before.batting[number - 1]
      }
  }
}

spec fn Totals.batters_gone(self, roster: Roster, leaving: [Number], below: Int) -> [TradedBatter] {
  number = below - 1
  if number < 1 or number > 13 { return @traded_batters }
  line = TradedBatter {
    number,
    name: roster.batters[number - 1].name,
    counts: @batting[number - 1],
  }

  earlier = @batters_gone(roster, leaving, number)
  if leaving.has(number) and line.counts.games > 0 { earlier + [line] } else { earlier }
}

spec fn Totals.closes_pitchers(
  self,
  before: Totals,
  roster: Roster,
  leaving: [Number],
  below: Int,
) -> Bool {
  @traded_pitchers == before.pitchers_gone(roster, leaving, below) and every number: PitcherNumber {
    @pitching[number - 14]
      == if number < below and leaving.has(number) {
        Pitching {}
      } else {
        before.pitching[number - 14]
      }
  }
}

spec fn Totals.pitchers_gone(
  self,
  roster: Roster,
  leaving: [Number],
  below: Int,
) -> [TradedPitcher] {
  number = below - 1
  if number < 14 or number > 22 { return @traded_pitchers }
  line = TradedPitcher {
    number,
    name: roster.pitchers[number - 14].name,
    counts: @pitching[number - 14],
  }

  earlier = @pitchers_gone(roster, leaving, number)
  if leaving.has(number) and line.counts.games > 0 { earlier + [line] } else { earlier }
}
