// Adds up what each of a team's players has done, from the scorebooks of its games.
part totals_rules

import json { Json }
import ./counting { one_if }
import ./players { BatterNumber, Number, PitcherNumber, Roster, batter_count, pitcher_count }
import ./scorebook { Club, Event, Half, Play, Scorebook }

pub data Batting is Json {
  games: Int = 0,
  plate_appearances: Int = 0,
  at_bats: Int = 0,
  hits: Int = 0,
  doubles: Int = 0,
  triples: Int = 0,
  home_runs: Int = 0,
  walks: Int = 0,
  strikeouts: Int = 0,
  runs: Int = 0,
  runs_batted_in: Int = 0,
}

pub data Pitching is Json {
  games: Int = 0,
  starts: Int = 0,
  batters_faced: Int = 0,
  pitches: Int = 0,
  outs: Int = 0,
  hits: Int = 0,
  home_runs: Int = 0,
  walks: Int = 0,
  strikeouts: Int = 0,
  runs: Int = 0,
}

pub type Average = Decimal(3)
pub type RunAverage = Decimal(2)

// Returns none until there's been an at-bat.
pub fn Batting.average(self) -> Average? {
  Average.units(try @hits.mul_div(1_000, @at_bats, :half_up))
}

// Returns the runs allowed for each nine innings, or none until there's been an out.
pub fn Pitching.run_average(self) -> RunAverage? {
  RunAverage.units(try @runs.mul_div(27 * 100, @outs, :half_up))
}

// What a player had done for the team when they left it.
pub data TradedBatter { number: BatterNumber, name: Text, counts: Batting }
pub data TradedPitcher { number: PitcherNumber, name: Text, counts: Pitching }

// The team's players are in the order of their numbers, and the traded ones in order of leaving.
pub data Totals {
  batting: [Batting; batter_count] = [Batting {}; batter_count],
  pitching: [Pitching; pitcher_count] = [Pitching {}; pitcher_count],
  traded_batters: List<TradedBatter> = [],
  traded_pitchers: List<TradedPitcher> = [],
}

pub fn Totals.batter(self, number: BatterNumber) -> edit Batting { @batting[number - 1] }

pub fn Totals.pitcher(self, number: PitcherNumber) -> edit Pitching {
  @pitching[number - batter_count - 1]
}

// Sets aside the lines of the players who are leaving this roster, if they have a game in them, and
// starts whoever takes their numbers at zero.
pub fn Totals.close_lines(edit self, roster: Roster, leaving: [Number]) {
  claim @closes_lines(old self, roster, leaving)

  for number in 1..batter_count + 1 {
    invariant @closes_batters(old self, roster, leaving, number)

    if not leaving.has(number) { continue }
    counts = replace(edit @batter(number), Batting {})
    if counts.games > 0 {
      @traded_batters.push(TradedBatter { number, name: roster.name_of(number), counts })
    }
  }

  for number in batter_count + 1..players.roster_size + 1 {
    invariant @closes_pitchers(old self, roster, leaving, number)

    if not leaving.has(number) { continue }
    counts = replace(edit @pitcher(number), Pitching {})
    if counts.games > 0 {
      @traded_pitchers.push(TradedPitcher { number, name: roster.name_of(number), counts })
    }
  }
}

// Adds a game in which this team was `club`.
pub fn Totals.add_game(edit self, book: Scorebook, club: Club) {
  claim @adds_game(old self, book, club)

  starters = book.starters(club)
  for number in starters.batting_order { @batter(number).games += 1 }
  @pitcher(starters.pitcher).games += 1
  @pitcher(starters.pitcher).starts += 1
  for half in book.halves {
    if half.batting == club { @add_batting(half) } else { @add_pitching(half) }
  }
}

fn Totals.add_batting(edit self, half: Half) {
  claim @adds_batting(old self, half.events, half.batting)

  for index, event in half.events {
    invariant @adds_batting(old self, half.events[..index], half.batting)

    match event {
      :substitution(made) => if made.club == half.batting { @batter(made.entering).games += 1 }
      :play(play) => {
        @batter(play.batter).add(play)
        @credit_runs(play.scored)
      }
    }
  }
}

fn Totals.credit_runs(edit self, scored: [BatterNumber]) {
  claim @adds_runs(old self, scored)

  for runner in scored { @batter(runner).runs += 1 }
}

fn Totals.add_pitching(edit self, half: Half) {
  claim @adds_pitching(old self, half.events)

  // A run is charged to the pitcher who let the runner on, even if they've left since.
  var charged_to = Map<Number, PitcherNumber>()
  for index, event in half.events {
    invariant @adds_pitching(old self, half.events[..index])

    match event {
      :substitution(made) => match made.action {
        :replace_pitcher => @pitcher(made.entering).games += 1
        :pinch_run =>
          charged_to[made.entering] = charged_to.get(made.leaving) else panic("a runner has batted")
        :pinch_hit => {}
      }
      :play(play) => {
        charged_to[play.batter] = play.pitcher
        @pitcher(play.pitcher).add(play)
        @charge_runs(play.scored, charged_to)
      }
    }
  }
}

fn Totals.charge_runs(edit self, scored: [BatterNumber], charged_to: Map<Number, PitcherNumber>) {
  claim @adds_runs_allowed(old self, scored.size)

  for runner in scored {
    @pitcher(charged_to.get(runner) else panic("a runner has batted")).runs += 1
  }
}

fn Batting.add(edit self, play: Play) {
  @plate_appearances += 1
  if play.outcome.is_at_bat { @at_bats += 1 }
  if play.outcome.is_hit { @hits += 1 }
  if play.outcome is :double { @doubles += 1 }
  if play.outcome is :triple { @triples += 1 }
  if play.outcome is :home_run { @home_runs += 1 }
  if play.outcome is :walk { @walks += 1 }
  if play.outcome is :strikeout { @strikeouts += 1 }
  if play.outcome is not :double_play { @runs_batted_in += play.scored.size }
}

fn Pitching.add(edit self, play: Play) {
  @batters_faced += 1
  @pitches += play.pitches
  @outs += play.put_out.size
  if play.outcome.is_hit { @hits += 1 }
  if play.outcome is :home_run { @home_runs += 1 }
  if play.outcome is :walk { @walks += 1 }
  if play.outcome is :strikeout { @strikeouts += 1 }
}
