// One team during a game: who is playing, who has been replaced, and how tired they all are.
import ./counting { has_no_repeats }
import ./inning { Slot, lineup_size }
import ./players { Batter, BatterNumber, Number, Pitcher, PitcherNumber, Pitches, Roster }

pub type BattingOrder = List<BatterNumber>
  where it.size == lineup_size and has_no_repeats(it), "must be nine different batters"

pub type Move = new_pitcher(PitcherNumber) | new_batter(Slot, BatterNumber)

pub type Side {
  pub readonly roster: Roster,
  pub readonly order: List<BatterNumber>,
  pub readonly on_mound: PitcherNumber,
  pub readonly replaced: List<Number> = [],
  pub readonly due_up: Slot = 0,
  // Whether the pitcher on the mound has faced a batter.
  pub readonly has_pitched: Bool = false,
}
  claim @order.size == lineup_size and has_no_repeats(@order)
  // A replaced player never returns: whoever leaves the game is listed, stays listed, and doesn't
  // play while they're listed.
  claim every number in @replaced {
    number != @on_mound and every batter in @order { batter != number }
  }
  claim every method {
    every number: Number {
      if (old self).has_appeared(number) { @has_appeared(number) }
    }
  }
  claim every method {
    every number in old @replaced { @replaced.has(number) }
  }

pub fn Side.new(roster: Roster, order: BattingOrder, starter: PitcherNumber) -> Side {
  claim result.order == order and result.on_mound == starter and result.roster == roster
  claim result.replaced.is_empty() and result.due_up == 0 and not result.has_pitched

  Side { roster, order, on_mound: starter }
}

pub fn Side.batter(self) -> read Batter { @batter_in(@due_up) }

pub fn Side.batter_in(self, slot: Slot) -> read Batter { @roster.batter(@order[slot]) }

pub fn Side.pitcher(self) -> read Pitcher { @roster.pitcher(@on_mound) }

// Whether this player is in the game, or has been.
pub fn Side.has_appeared(self, number: Number) -> Bool {
  @on_mound == number or @order.any(batter => batter == number) or @replaced.has(number)
}

pub fn Side.is_legal(self, move: Move) -> Bool {
  match move {
    :new_pitcher(number) => @has_pitched and not @has_appeared(number)
    :new_batter(_, number) => not @has_appeared(number)
  }
}

// Returns the player who leaves the game.
pub fn Side.substitute(edit self, move: Move) -> Number {
  proved require @is_legal(move)
  claim @replaced == old @replaced + [result]
  claim match move {
    :new_pitcher(number) => @on_mound == number and result == old @on_mound and not @has_pitched
    :new_batter(slot, number) => @order[slot] == number and result == (old @order)[slot]
  }

  leaving: Number = match move {
    :new_pitcher(number) => {
      @has_pitched = false
      replace(edit @on_mound, number)
    }
    :new_batter(slot, number) => replace(edit @order[slot], number)
  }

  @replaced.push(leaving)
  leaving
}

// The batter who was due up has batted.
pub fn Side.finish_batting(edit self) {
  @roster.batter(@order[@due_up]).tire()
  @due_up = (@due_up + 1) % lineup_size
}

// The pitcher has faced a batter.
pub fn Side.finish_pitching(edit self, pitches: Pitches) {
  @roster.pitcher(@on_mound).tire(pitches)
  @has_pitched = true
}
