import ./samples { fresh_roster, short_book }
import ./scorebook { Runners }

fn totals_for(club: Club) -> Totals {
  var totals = Totals {}
  totals.add_game(short_book(), club)
  totals
}

test "batters are credited with what the scorebook says" {
  totals = totals_for(:away)
  came_up = Batting { games: 1, plate_appearances: 1 }
  hit = Batting { ..came_up, at_bats: 1, hits: 1 }
  expect totals.batter(1) == Batting { ..hit, triples: 1, runs: 1 }
  expect totals.batter(2) == Batting { ..came_up, runs_batted_in: 1 }
  expect totals.batter(3) == Batting { ..came_up, walks: 1 }
  expect totals.batter(4) == Batting { ..hit, home_runs: 1, runs: 1, runs_batted_in: 2 }
  expect totals.batter(5) == Batting { games: 1 }
  expect totals.batter(6) == hit
  expect totals.batter(7) == Batting { ..came_up, at_bats: 1, strikeouts: 1 }
  expect totals.batter(10) == Batting { games: 1, runs: 1 }
  expect totals.batter(11) == Batting { ..hit, doubles: 1 }
  expect totals.batter(12) == Batting {}
}

test "a reliever isn't charged with an inherited runner, or with their pinch runner" {
  totals = totals_for(:home)
  expect totals.pitcher(14) == Pitching {
    games: 1,
    starts: 1,
    batters_faced: 3,
    pitches: 12,
    outs: 1,
    hits: 1,
    walks: 1,
    runs: 2,
  }

  expect totals.pitcher(20) == Pitching {
    games: 1,
    batters_faced: 5,
    pitches: 20,
    outs: 2,
    hits: 3,
    home_runs: 1,
    strikeouts: 1,
    runs: 1,
  }
}

test "a run that scores on a double play isn't batted in" {
  var batting = Batting {}
  batting.add(Play {
    batter: 3,
    pitcher: 14,
    outcome: :double_play,
    pitches: 1,
    scored: [1],
    put_out: [2, 3],
    outs: 2,
    on_base: Runners {},
  })

  expect batting == Batting { plate_appearances: 1, at_bats: 1 }
}

test "averages are rounded, and there's none until there's something to divide by" {
  expect Batting { hits: 2, at_bats: 3 }.average() == Average.read("0.667")
  expect Pitching { runs: 3, outs: 21 }.run_average() == RunAverage.read("3.86")
  expect Batting { walks: 1 }.average() is none and Pitching { runs: 2 }.run_average() is none
}

test "leavers' lines are kept in order of leaving and then by number, if they have a game" {
  (before, roster) = (totals_for(:away), fresh_roster())
  var totals = copy before
  totals.close_lines(roster, [15, 12, 5, 14, 4])
  totals.close_lines(roster, [4, 1])
  kept: List<BatterNumber> = [4, 5, 1]
  expect totals.traded_batters == kept.map(number => TradedBatter {
    number,
    name: roster.name_of(number),
    counts: before.batter(number),
  })

  expect totals.traded_pitchers
    == [TradedPitcher { number: 14, name: roster.name_of(14), counts: before.pitcher(14) }]
  expect totals.pitcher(14) == Pitching {}
  for number in 1..=13 {
    expect totals.batter(number)
      == if kept.has(number) { Batting {} } else { before.batter(number) }
  }
}
