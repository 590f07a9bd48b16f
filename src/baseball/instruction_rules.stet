// What README.md means by "applies" and "legal", for the claims on `choose`. These call none of the
// code that they judge, so that one slip can't change both.
part of instructions

// The instruction at `position` applies and is legal, and no earlier one does. If there's no
// position, none of them does.
pub spec fn is_first_usable(
  instructions: [Instruction],
  side: Side,
  now: Situation,
  position: Int?,
) -> Bool {
  match position {
    some(at) => 0 <= at < instructions.size
      and is_usable(instructions[at], side, now)
      and every earlier in 0..at { not is_usable(instructions[earlier], side, now) }
    none => every instruction in instructions { not is_usable(instruction, side, now) }
  }
}

spec fn is_usable(instruction: Instruction, side: Side, now: Situation) -> Bool {
  applies(instruction, side, now) and is_legal(instruction, side)
}

// The player who would come in hasn't been in the game, and a pitcher who would leave has faced a
// batter.
spec fn is_legal(instruction: Instruction, side: Side) -> Bool {
  instruction.bring_in != side.on_mound
    and (every batter in side.order { batter != instruction.bring_in })
    and not side.replaced.has(instruction.bring_in)
    and (side.has_pitched or instruction.action is not :replace_pitcher)
}

spec fn applies(instruction: Instruction, side: Side, now: Situation) -> Bool {
  when = instruction.when
  runners = [now.bases.first, now.bases.second, now.bases.third].count(base => base is not none)
  has_someone_to_replace = match instruction.action {
    :replace_pitcher => not now.is_batting and describes(when, side, side.on_mound)
    :pinch_hit => now.is_batting and describes_slot(when, side, side.due_up)
    :pinch_run => now.is_batting and leading_runner(when, side, now.bases) is not none
  }

  has_someone_to_replace
    and is_within(when.inning, now.inning)
    and is_within(when.lead, now.lead)
    and is_within(when.outs, now.outs)
    and is_within(when.runners, runners)
    and if when.facing is some(hand) { hand == now.facing } else { true }
}

// Whether the move puts the instruction's player in the place that it means.
spec fn asks_for(instruction: Instruction, side: Side, now: Situation, move: Move) -> Bool {
  match move {
    :new_pitcher(number) =>
      number == instruction.bring_in and instruction.action is :replace_pitcher
    :new_batter(slot, number) => number == instruction.bring_in and match instruction.action {
      :replace_pitcher => false
      :pinch_hit => slot == side.due_up
      :pinch_run => leading_runner(instruction.when, side, now.bases) == slot
    }
  }
}

// The player whom an instruction that applies takes out of the game.
pub spec fn leaving_by(instruction: Instruction, side: Side, now: Situation) -> Number? {
  match instruction.action {
    :replace_pitcher => side.on_mound
    :pinch_hit => side.order[side.due_up]
    :pinch_run => side.order[try leading_runner(instruction.when, side, now.bases)]
  }
}

// The runner nearest to home who fits the conditions.
spec fn leading_runner(when: Conditions, side: Side, bases: Bases) -> Slot? {
  if describes_slot(when, side, bases.third) { return bases.third }
  if describes_slot(when, side, bases.second) { return bases.second }
  if describes_slot(when, side, bases.first) { bases.first } else { none }
}

spec fn describes_slot(when: Conditions, side: Side, slot: Slot?) -> Bool {
  slot is some(at) and describes(when, side, side.order[at])
}

// Whether the conditions on the player who would leave hold of this one.
spec fn describes(when: Conditions, side: Side, number: Number) -> Bool {
  is_within(when.fatigue, side.roster.fatigue_of(number))
    and if when.replacing is some(named) { named == number } else { true }
}

spec fn is_within(condition: Range?, value: Int) -> Bool {
  range = condition else return true
  not (range.min is some(low) and value < low) and not (range.max is some(high) and value > high)
}
