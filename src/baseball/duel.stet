// One batter against one pitcher. All of a game's chance is in here.
import random { Rng }
import ./inning { Swing }
import ./players { Batter, Pitcher, Pitches, Rating, average_rating }

pub data Duel { swing: Swing, pitches: Pitches }

// These two return how far a rating is above average, once fatigue has taken its toll.
fn batter_form(batter: Batter, rating: Rating) -> F64 {
  F64(rating - average_rating) - F64(batter.fatigue) / 20.0
}

// A pitcher is at full strength up to a fatigue of 40, and then fades quickly.
fn pitcher_form(pitcher: Pitcher, rating: Rating) -> F64 {
  F64(rating - average_rating) - F64(max(pitcher.fatigue - 40, 0)) / 10.0
}

// `lead_runner` is the one who's nearest to home. Their speed decides whether the runners take an
// extra base on a hit.
pub fn play(edit rng: Rng, batter: Batter, pitcher: Pitcher, lead_runner: Batter?) -> Duel {
  platoon = if batter.hand == pitcher.hand { -0.5 } else { 0.5 }
  stuff = pitcher_form(pitcher, pitcher.stuff)
  contact = batter_form(batter, batter.contact) + platoon - stuff
  power = batter_form(batter, batter.power) + platoon - stuff / 2.0
  eye = batter_form(batter, batter.eye) - pitcher_form(pitcher, pitcher.control)
  speed = batter_form(batter, batter.speed)
  runner_speed = lead_runner.map(runner => batter_form(runner, runner.speed)) else 0.0

  singles = odds(165.0, 1.05, contact)
  doubles = odds(48.0, 1.08, power)
  grounders = 215.0
  long_share = 0.5 + 0.04 * runner_speed
  hard_share = 0.45 - 0.04 * speed
  chances: [(Swing, F64); 12] = [
    (:strikeout, odds(180.0, 1.12, -contact)),
    (:walk, odds(85.0, 1.12, eye)),
    (:single, singles * (1.0 - long_share)),
    (:long_single, singles * long_share),
    (:double, doubles * (1.0 - long_share)),
    (:long_double, doubles * long_share),
    (:triple, odds(6.0, 1.25, speed)),
    (:home_run, odds(28.0, 1.2, power)),
    (:hard_grounder, grounders * hard_share),
    (:slow_grounder, grounders * (1.0 - hard_share)),
    (:pop_up, 100.0),
    (:deep_fly, 173.0),
  ]

  picked = rng.weighted(chances.map(((_, weight)) => weight)) else panic("every weight is positive")
  swing = chances[picked].0
  Duel { swing, pitches: fewest_pitches(swing) + rng.below(3) + rng.below(3) }
}

// Returns about how many times in 1,000 something happens. That's `usual` in an even match, and
// each point of `edge` multiplies it by `per_point`.
fn odds(usual: F64, per_point: F64, edge: F64) -> F64 { usual * per_point.pow(edge) }

table fewest_pitches(swing: Swing) -> Int {
  :walk      => 4
  :strikeout => 3
  else       => 1
}
