// The standing instructions that a manager leaves behind, and which of them is used.
part instruction_rules

import json { Json }
import ./inning { Bases, Slot }
import ./players { Fatigue, Hand, Number, batter_count }
import ./side { Move, Side }

// Includes both ends. An end that's left out is open.
pub data Range { min: Int? = none, max: Int? = none }

fn allows(range: Range?, value: Int) -> Bool {
  (range?.min else value) <= value <= (range?.max else value)
}

fn Range.overlaps(self, low: Int = Int.min_value(), high: Int = Int.max_value()) -> Bool {
  max(@min else low, low) <= min(@max else high, high)
}

// A range that could never be met is a mistake, which the manager should hear about before they go.
pub type InningRange = Range where it.overlaps(low: 1), "must include a number from 1 up"
pub type LeadRange = Range where it.overlaps(), "can't have a min above its max"
pub type OutsRange = Range where it.overlaps(0, 2), "must include a number from 0 to 2"
pub type RunnersRange = Range where it.overlaps(0, 3), "must include a number from 0 to 3"
pub type FatigueRange = Range where it.overlaps(0, 100), "must include a number from 0 to 100"

// An instruction applies when all that are given hold. `fatigue` and `replacing` are about the
// player who would leave.
pub data Conditions {
  inning: InningRange? = none,
  lead: LeadRange? = none,
  outs: OutsRange? = none,
  runners: RunnersRange? = none,
  facing: Hand? = none,
  fatigue: FatigueRange? = none,
  replacing: Number? = none,
}

pub type Action = replace_pitcher | pinch_hit | pinch_run

fn Action.suits(self, number: Number) -> Bool {
  (self is :replace_pitcher) == (number > batter_count)
}

pub data Instruction { action: Action, bring_in: Number, when: Conditions = Conditions {} }
  where action.suits(bring_in) and action.suits(when.replacing else bring_in),
    "must name pitchers (14 to 22) for replace_pitcher, and otherwise batters (1 to 13)",
    when.replacing != bring_in, "can't replace a player with the same player"

pub Instruction is Json

// What a manager may send. A saved plan needn't pass these tests, and still has to load.
pub type NewInstruction = Instruction
  where it.action is not :pinch_run or (it.when.runners?.max else 1) >= 1,
    "must allow for a runner on base, to pinch-run for",
    it.action is not :replace_pitcher or (it.when.fatigue?.max else 1) >= 1,
    "must allow for some fatigue, since a pitcher has to face a batter before leaving"

// The game as one team sees it, just before a batter comes up. `lead` is negative if it's behind,
// and `facing` is the hand of the other team's batter or pitcher.
pub data Situation {
  is_batting: Bool,
  inning: Int,
  lead: Int,
  outs: Int,
  bases: Bases,
  facing: Hand,
}

fn Conditions.fit_game(self, situation: Situation) -> Bool {
  allows(@inning, situation.inning)
    and allows(@lead, situation.lead)
    and allows(@outs, situation.outs)
    and allows(@runners, situation.bases.runners().size)
    and (@facing is none or @facing == situation.facing)
}

fn Conditions.fit_player(self, number: Number, fatigue: Fatigue) -> Bool {
  allows(@fatigue, fatigue) and (@replacing is none or @replacing == number)
}

// Returns the move that this asks for, legal or not, or none if it doesn't apply.
fn Instruction.move_for(self, side: Side, situation: Situation) -> Move? {
  claim (result is not none) == applies(self, side, situation)
  claim if result is some(move) { asks_for(self, side, situation, move) }

  if not @when.fit_game(situation) { return none }
  if @action is :replace_pitcher {
    applies = not situation.is_batting and @when.fit_player(side.on_mound, side.pitcher().fatigue)
    return if applies { :new_pitcher(@bring_in) } else { none }
  }

  if not situation.is_batting { return none }
  slots: List<Slot> = if @action is :pinch_hit { [side.due_up] } else { situation.bases.runners() }
  slot = try slots.first_where(it => @when.fit_player(side.order[it], side.batter_in(it).fatigue))
  :new_batter(slot, @bring_in)
}

// `position` is the instruction's index in the manager's list.
pub data Choice { position: Int, move: Move }

pub fn choose(instructions: [Instruction], side: Side, situation: Situation) -> Choice? {
  claim is_first_usable(instructions, side, situation, result?.position)
  claim if result is some(choice) {
    asks_for(instructions[choice.position], side, situation, choice.move)
      and side.is_legal(choice.move)
  }

  for position, instruction in instructions {
    if instruction.move_for(side, situation) is some(move) and side.is_legal(move) {
      return Choice { position, move }
    }
  }

  none
}
