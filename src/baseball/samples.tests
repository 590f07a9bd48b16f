// Teams and a scorebook for tests.
import random
import ./draft
import ./inning { Outcome }
import ./instructions { Action }
import ./players { BatterNumber, Number, PitcherNumber, Roster }
import ./scorebook { Club, Event, Half, Play, Runners, Scorebook, Starters, Substitution }
import ./side { Side }

pub fn fresh_roster(seed: Int = 1) -> Roster {
  var rng = random.new(seed)
  draft.new_roster(edit rng)
}

// Numbers 1 to 9 are batting, and 14 has faced one batter.
pub fn side_under_way() -> Side {
  var side = Side(fresh_roster(), [1, 2, 3, 4, 5, 6, 7, 8, 9], 14)
  side.finish_pitching(4)
  side
}

fn play(
  batter: BatterNumber,
  pitcher: PitcherNumber,
  outcome: Outcome,
  outs: Int,
  on_base: Runners = Runners {},
  scored: List<BatterNumber> = [],
  put_out: List<BatterNumber> = [],
) -> Event {
  :play(Play { batter, pitcher, outcome, pitches: 4, scored, put_out, outs, on_base })
}

fn substitution(club: Club, action: Action, leaving: Number, entering: Number) -> Event {
  :substitution(Substitution { club, action, leaving, entering, instruction: 1 })
}

// The top of a first inning, scored by hand, with a substitution of each kind.
pub fn short_book() -> Scorebook {
  events: List<Event> = [
    play(1, 14, :triple, 0, Runners { third: 1 }),
    play(2, 14, :sacrifice_fly, 1, scored: [1], put_out: [2]),
    play(3, 14, :walk, 1, Runners { first: 3 }),
    substitution(:home, :replace_pitcher, 14, 20),
    substitution(:away, :pinch_run, 3, 10),
    play(4, 20, :home_run, 1, scored: [10, 4]),
    substitution(:away, :pinch_hit, 5, 11),
    play(11, 20, :double, 1, Runners { second: 11 }),
    play(6, 20, :single, 1, Runners { first: 6, third: 11 }),
    play(7, 20, :strikeout, 2, Runners { first: 6, third: 11 }, put_out: [7]),
    play(8, 20, :pop_out, 3, Runners { first: 6, third: 11 }, put_out: [8]),
  ]

  starters = Starters { batting_order: [1, 2, 3, 4, 5, 6, 7, 8, 9], pitcher: 14 }
  half = Half { inning: 1, batting: :away, batters: 8, outs: 3, runs: 3, left_on_base: 2, events }
  Scorebook { away_starters: starters, home_starters: starters, halves: [half] }
}
