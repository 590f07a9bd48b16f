// Teams for tests.
import random
import ./draft
import ./players { Roster }
import ./side { Side }

pub fn fresh_roster(seed: Int = 1) -> Roster {
  var rng = random.new(seed)
  draft.new_roster(edit rng)
}

// Numbers 1 to 9 are batting, and 14 has faced one batter.
pub fn side_under_way() -> Side {
  var side = Side(fresh_roster(), [1, 2, 3, 4, 5, 6, 7, 8, 9], 14)
  side.finish_pitching(4)
  side
}
