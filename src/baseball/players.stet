// A team's players, and how they tire and recover.
import json { Json }

pub const batter_count = 13
pub const pitcher_count = 9
pub const roster_size = batter_count + pitcher_count

// A player is known by a shirt number. Batters don't pitch, and pitchers don't bat.
pub type Number = Int where 1 <= it <= roster_size
pub type BatterNumber = Int where 1 <= it <= batter_count
pub type PitcherNumber = Int where batter_count < it <= roster_size

pub const average_rating = 5
pub type Rating = Int where 1 <= it <= 9

pub const exhausted = 100
pub type Fatigue = Int where 0 <= it <= exhausted

// The pitches that are thrown to one batter.
pub type Pitches = Int where 1 <= it <= 12

pub type Hand = left | right

pub data Batter {
  number: BatterNumber,
  name: Text,
  hand: Hand,
  contact: Rating,
  power: Rating,
  eye: Rating,
  speed: Rating,
  fatigue: Fatigue = 0,
}

pub data Pitcher {
  number: PitcherNumber,
  name: Text,
  hand: Hand,
  stuff: Rating,
  control: Rating,
  stamina: Rating,
  fatigue: Fatigue = 0,
}

// Both lists are in the order of the players' numbers.
pub data Roster { batters: List<Batter>, pitchers: List<Pitcher> }
  where batters.size == batter_count, pitchers.size == pitcher_count

pub Roster is Json

pub fn Roster.batter(self, number: BatterNumber) -> edit Batter { @batters[number - 1] }

pub fn Roster.pitcher(self, number: PitcherNumber) -> edit Pitcher {
  @pitchers[number - batter_count - 1]
}

pub fn Roster.name_of(self, number: Number) -> Str {
  if number <= batter_count { @batter(number).name } else { @pitcher(number).name }
}

pub fn Roster.names(self) -> List<Text> {
  @batters.map(it => it.name) + @pitchers.map(it => it.name)
}

pub spec fn Roster.fatigue_of(self, number: Number) -> Int {
  if number <= 13 { @batters[number - 1].fatigue } else { @pitchers[number - 14].fatigue }
}

// A batter has none, so this is 1 for them.
pub spec fn Roster.stamina_of(self, number: Number) -> Rating {
  if number <= 13 { 1 } else { @pitchers[number - 14].stamina }
}

pub spec fn Roster.differs_only_in_fatigue(self, before: Roster) -> Bool {
  (every i, batter in @batters {
    batter == Batter { ..before.batters[i], fatigue: batter.fatigue }
  })
    and every i, pitcher in @pitchers {
      pitcher == Pitcher { ..before.pitchers[i], fatigue: pitcher.fatigue }
    }
}

pub spec fn Roster.is_rested_from(self, before: Roster) -> Bool {
  opaque

  @differs_only_in_fatigue(before) and every number: Number {
    @fatigue_of(number) == after_rest(number, before.fatigue_of(number))
  }
}

// What's left of a player's fatigue after one night's rest.
pub spec fn after_rest(number: Number, fatigue: Int) -> Int {
  if number <= 13 { fatigue * 3 / 4 } else { max(fatigue - 20, 0) }
}

// Tires a batter by one trip to the plate.
pub fn Batter.tire(edit self) {
  claim @fatigue > old @fatigue or @fatigue == exhausted

  @fatigue = min(@fatigue + 2, exhausted)
}

pub fn Pitcher.tire(edit self, pitches: Pitches) {
  claim @fatigue > old @fatigue or @fatigue == exhausted

  @fatigue = min(@fatigue + (pitches * average_rating).ceil_div(@stamina), exhausted)
}

// A batter sleeps off a quarter, so one who plays every night levels out, and isn't ruined by a
// manager who's away.
fn Batter.rest(edit self) {
  claim @fatigue == old @fatigue * 3 / 4

  @fatigue -= @fatigue.ceil_div(4)
}

// A pitcher needs about four nights after a start, so a team can't lean on its ace.
fn Pitcher.rest(edit self) {
  claim if old @fatigue > 20 { @fatigue == old @fatigue - 20 } else { @fatigue == 0 }

  @fatigue = max(@fatigue - 20, 0)
}

pub fn Roster.rest_overnight(edit self) {
  claim @is_rested_from(old self)

  for edit batter in @batters { batter.rest() }
  for edit pitcher in @pitchers { pitcher.rest() }
}

pub fn Roster.rest_fully(edit self) {
  claim @differs_only_in_fatigue(old self)
  claim every number: Number { @fatigue_of(number) == 0 }

  for edit batter in @batters { batter.fatigue = 0 }
  for edit pitcher in @pitchers { pitcher.fatigue = 0 }
}
