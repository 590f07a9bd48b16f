// All that a manager leaves behind for the night's game.
import json { Json }
import ./counting { has_no_repeats }
import ./instructions { Conditions, Instruction, Range }
import ./players { PitcherNumber, Roster }
import ./scorebook { Starters }
import ./side { BattingOrder }

pub type Rotation = List<PitcherNumber>
  where it.size >= 1 and has_no_repeats(it), "must be one or more different pitchers"

pub data Lineup { batting_order: BattingOrder, rotation: Rotation }
pub Lineup is Json

// A request's list has the same limit as a saved plan's, with `NewInstruction` for its items.
pub type Instructions<T = Instruction> = List<T> where it.size <= 100, "can't be more than 100"

pub data Plan { lineup: Lineup, instructions: Instructions }
pub Plan is Json

// Returns the best-rested pitcher in the rotation, or the first of those who are tied.
pub fn Lineup.starter(self, roster: Roster) -> PitcherNumber {
  claim every number: PitcherNumber { @is_next_up(roster, number) == (number == result) }

  @rotation.min_by(number => roster.pitcher(number).fatigue) else panic("a rotation is never empty")
}

// Whether this pitcher is in the rotation, fresher than all who come earlier in it, and no more
// tired than any who come later.
pub spec fn Lineup.is_next_up(self, roster: Roster, number: PitcherNumber) -> Bool {
  fatigue = roster.fatigue_of(number)
  any place in 0..@rotation.size {
    @rotation[place] == number and every i, other in @rotation {
      if i < place {
        fatigue < roster.fatigue_of(other)
      } else {
        fatigue <= roster.fatigue_of(other)
      }
    }
  }
}

pub spec fn Lineup.calls_for(self, roster: Roster, starters: Starters) -> Bool {
  starters.batting_order == @batting_order and @is_next_up(roster, starters.pitcher)
}

// A new team's plan, which is good enough to play a season without its manager.
pub fn standard() -> Plan {
  small_lead = Range { min: 0, max: 3 }
  tiring = Conditions { lead: small_lead, fatigue: Range { min: 65 } }
  spent = Conditions { fatigue: Range { min: 80 } }
  late_and_close = Conditions { inning: Range { min: 8 }, lead: Range { min: -2, max: 0 } }
  Plan {
    lineup: Lineup { batting_order: [1, 2, 3, 4, 5, 6, 7, 8, 9], rotation: [14, 15, 16, 17] },
    instructions: [
      relief(22, Conditions { inning: Range { min: 9 }, lead: Range { min: 1, max: 3 } }),
      relief(21, Conditions { ..tiring, inning: Range { min: 7 } }),
      relief(20, tiring),
      relief(18, spent),
      relief(19, spent),
      relief(20, spent),
      relief(21, spent),
      relief(22, spent),
      Instruction {
        action: :pinch_hit,
        bring_in: 10,
        when: Conditions { ..late_and_close, replacing: 8 },
      },
      Instruction {
        action: :pinch_hit,
        bring_in: 11,
        when: Conditions { ..late_and_close, replacing: 9 },
      },
    ],
  }
}

fn relief(bring_in: PitcherNumber, when: Conditions) -> Instruction {
  Instruction { action: :replace_pitcher, bring_in, when }
}
